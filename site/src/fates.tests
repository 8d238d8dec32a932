import ./support/lives {
  home_life, spelled, with_goats, with_pilgrims, with_school, with_two_mends,
}

fn names(carpet: Carpet) -> Text { fates(carpet).map(it => Text(it.name)).join(" ") }

test "school in place of Nana's loom leads to the same life, by other threads" {
  carpet = spelled(home_life, with_school)
  expect names(carpet)
    == "unpicked held substituted substituted held held substituted held held held held held"
  expect substitutes(carpet.first.bands[6], carpet.bands[6]) == [
    Substitute { at: 0, lost: :nana, found: :anush },
    Substitute { at: 1, lost: :knotting, found: :leyla },
  ]
}

test "with the goats she loses nearly everything, and two mends bring most of it back" {
  expect fates(spelled(home_life, with_goats)).count(it => it == :hole) == 10
  expect names(spelled(home_life, with_two_mends))
    == "unpicked held mended substituted mended substituted hole held held held held held"
}

test "the rows before the unpicked one are untouched" {
  // Without Sona, nobody wakes the village, and Ruben stands in for her in the last three rows.
  expect names(spelled(home_life, with_pilgrims))
    == "untouched ".repeat(5) + "unpicked held hole held substituted substituted substituted"
}

test "the odds count every other choice that she could have made before a row" {
  all = odds(spelled(home_life, home_life).first)
  expect all[0] == Odds { kept: 0, out_of: 0 }
  expect all[1] == Odds { kept: 2, out_of: 2 }

  // The dyer takes her unless she follows the goats.
  expect all[2] == Odds { kept: 3, out_of: 4 }

  // She can't marry Aram after the goats, or with only the lute for a dowry.
  expect all[3] == Odds { kept: 4, out_of: 6 }
}

test "the odds of the later rows count the sixth row too, and no row after it" {
  all = odds(spelled(home_life, home_life).first)

  // Each of the first five rows has two other choices. In the sixth she can't afford a workshop.
  expect all.map(it => it.out_of) == [0, 2, 4, 6, 8, 10, 11, 11, 11, 11, 11, 11]

  // The flood finds her ready only after the school, the bracelet, Mother's sickbed or the sheep.
  expect all[7] == Odds { kept: 4, out_of: 11 }
}
