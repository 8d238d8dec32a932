import ./story { chapters }
import ./support/lives { home_life, spelled, with_goats, with_two_mends }

fn foreseen(first: Str, now: Str, row: Size, option: Size) -> Effects? {
  forecast(spelled(first, now), row, chapters[row].choices[option])
}

test "two mends of one hole can bring back very different rows" {
  expect foreseen(home_life, with_goats, 2, 1)
    == Effects { brought_back: [3], cost: [], undone: [] }
  expect foreseen(home_life, with_goats, 2, 2)
    == Effects { brought_back: [4, 5, 7, 8, 9, 10, 11], cost: [], undone: [] }
}

test "a mend is measured against the carpet as it stands, and isn't undone by being changed" {
  expect foreseen(home_life, with_two_mends, 2, 2)
    == Effects { brought_back: [4], cost: [3], undone: [4] }
}

test "a higher mend can go to its first event or to a hole, or stand" {
  expect foreseen("bbbbbabbccaa", "cb---cabccb-", 3, 2)
    == Effects { brought_back: [5], cost: [], undone: [5, 6] }
}

test "nothing is foretold of a mend that can't be made" {
  // She has no place to lay it, the foal needs no mending, and the goats were an unpicking.
  for (row, option) in [(11, 1), (1, 1), (0, 2)] {
    expect foreseen(home_life, with_goats, row, option) is none
  }
}
