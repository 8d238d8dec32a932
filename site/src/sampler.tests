import ./support/lives { home_life, sample_life, spelled }

fn life(code: Str) -> Life { spelled(code, code).first }

test "the lines go by age and then in the story's order, and leave out what wasn't open to her" {
  all = lines(life(home_life))
  expect all.map(line => Int(line.row)) == [0, 0, 1, 1, 2, 2, 3, 3, 4, 4, 5]
  expect all[..2].map(line => line.choice.title) == ["Follow the goats", "Listen at the school"]
  expect (all[0].anyway, all[0].holes().size) == (1, 10)
  expect (all[10].anyway, all[10].holes()) == (5, [7])
}

test "the rows that most hung on may tie, or be none at all" {
  expect most_hung_on(lines(life(home_life))) == [0]
  expect most_hung_on(lines(life(sample_life))) == [0, 1]
  expect most_hung_on(lines(life("cccccccccccc"))) == []
  expect most_hung_on([]) == []
}

test "the rows in every life are counted from 35 up" {
  expect in_every_life(life(home_life)) == []
  expect in_every_life(life(sample_life)) == [8, 9, 11]
  expect in_every_life(life("cccccccccccc")) == [6, 7, 8, 9, 10, 11]
}

test "the odds count every other choice that she could have made before a row" {
  all = odds(life(home_life))
  expect all[0] == Odds { kept: 0, out_of: 0 }
  expect all[1] == Odds { kept: 2, out_of: 2 }

  // The dyer takes her unless she follows the goats.
  expect all[2] == Odds { kept: 3, out_of: 4 }

  // She can't marry Aram after the goats, or with only the lute for a dowry.
  expect all[3] == Odds { kept: 4, out_of: 6 }
}

test "the odds of the later rows count the sixth row too, and no row after it" {
  all = odds(life(home_life))

  // Each of the first five rows has two other choices. In the sixth she can't afford a workshop.
  expect all.map(it => it.out_of) == [0, 2, 4, 6, 8, 10, 11, 11, 11, 11, 11, 11]

  // The flood finds her ready only after the school, the bracelet, Mother's sickbed or the sheep.
  expect all[7] == Odds { kept: 4, out_of: 11 }
}
