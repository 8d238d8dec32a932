import ./support/lives { home_life, spelled, with_school }

test "a substitute changes the tune of its own line, and no other" {
  carpet = spelled(home_life, with_school)
  (before, after) = (tune(carpet.first.bands[2]), tune(carpet.bands[2]))
  expect before.size == 18
  expect after[..6] == before[..6] and after[12..] == before[12..]
  expect after[6..12] != before[6..12]
}

test "any words give a phrase that ends where it should" (words: Text) {
  expect phrase(words, is_last: true).last()?.semitones == 0
  expect phrase(words, is_last: false).last()?.semitones == 7
}

expect (Note { semitones: 12, beats: 1.0 }.frequency() - 587.32).abs() < 0.01
