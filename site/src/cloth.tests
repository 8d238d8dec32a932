import ./support/lives { home_life, spelled, with_two_mends }

test "the cloth catches up with a chart, even after giving up on another" {
  carpet = spelled(home_life, with_two_mends)
  (first, second) = (chart.chart(carpet.first.bands), chart.of_carpet(carpet))
  var cloth = Cloth()
  expect cloth.lines_to_tie(first).size == chart.height
  for line in 0..100 { cloth.tie_line(line, first) }

  expect cloth.lines_to_tie(first).first() == 100
  for line in cloth.lines_to_tie(second) { cloth.tie_line(line, second) }

  expect cloth.knots == second
}
