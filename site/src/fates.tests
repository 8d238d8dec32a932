import ./support/lives {
  home_life, spelled, with_goats, with_pilgrims, with_school, with_two_mends,
}

fn names(carpet: Carpet) -> Text { fates(carpet).map(it => Text(it.name)).join(" ") }

test "school in place of Nana's loom leads to the same life, by other threads" {
  carpet = spelled(home_life, with_school)
  expect names(carpet)
    == "unpicked held substituted substituted held held substituted held held held held held"
  expect substitutes(carpet.first.bands[6], carpet.bands[6]) == [
    Substitute { at: 0, lost: :nana, found: :anush },
    Substitute { at: 1, lost: :knotting, found: :leyla },
  ]
}

test "with the goats she loses nearly everything, and two mends bring most of it back" {
  expect fates(spelled(home_life, with_goats)).count(it => it == :hole) == 10
  expect names(spelled(home_life, with_two_mends))
    == "unpicked held mended substituted mended substituted hole held held held held held"
}

test "the rows before the unpicked one are untouched" {
  // Without Sona, nobody wakes the village, and Ruben stands in for her in the last three rows.
  expect names(spelled(home_life, with_pilgrims))
    == "untouched ".repeat(5) + "unpicked held hole held substituted substituted substituted"
}
