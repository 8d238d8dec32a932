test "a life that breaks the rules or the spelling isn't read" {
  expect read_life("bab") is not none

  // The goatherd has nothing that would win the dyer over.
  for code in ["baa", "d", "A", "a-", "é", "c".repeat(13)] { expect read_life(code) is none }
}

test "a carpet that breaks the rules or the spelling isn't read" {
  first = read_life("aaaaaaaaaaaa") else panic("that's a life")
  expect read_carpet(first, "caaaaaaaaaaa") is not none
  for code in [
    "",              // It's too short.
    "aaaaaaaaaaac",  // The last row isn't an early one.
    "ccaaaaaaaaaa",  // Two rows are unpicked.
    "baaaaaaaaaaa",  // The holes are missing.
    "caaaaaaaaaa-",  // There's a hole where the row holds.
    "caaaaaaaaaaz",
  ] {
    expect read_carpet(first, code) is none
  }
}
