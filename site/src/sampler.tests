import ./support/lives { home_life, sample_life, spelled }

fn life(code: Str) -> Life { spelled(code, code).first }

test "the lines go by age and then in the story's order, and leave out what wasn't open to her" {
  all = lines(life(home_life))
  expect all.map(line => Int(line.row)) == [0, 0, 1, 1, 2, 2, 3, 3, 4, 4, 5]
  expect all[..2].map(line => line.choice.title) == ["Follow the goats", "Listen at the school"]
  expect (all[0].anyway, all[0].holes().size) == (1, 10)
  expect (all[10].anyway, all[10].holes()) == (5, [7])
}

test "the rows that most hung on may tie, or be none at all" {
  expect most_hung_on(lines(life(home_life))) == [0]
  expect most_hung_on(lines(life(sample_life))) == [0, 1]
  expect most_hung_on(lines(life("cccccccccccc"))) == []
  expect most_hung_on([]) == []
}

test "the rows in every life are counted from 35 up" {
  expect in_every_life(life(home_life)) == []
  expect in_every_life(life(sample_life)) == [8, 9, 11]
  expect in_every_life(life("cccccccccccc")) == [6, 7, 8, 9, 10, 11]
}
