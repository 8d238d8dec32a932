import ./support/lives { home_life, sample_life, spelled, with_pilgrims, with_school }
import ./support/samples { gaining, spending, woven }

test "a loss is put down to a sale if there was one" {
  bands = spelled(home_life, home_life).bands
  expect loss(bands[..5], :mare) == "She gave up the mare at 19."
  expect loss(bands[..5], :lute) == "She has come this far without the lute."
}

test "a thing that was given up twice was lost the second time" {
  bands = woven([gaining([:silver]), spending([:silver]), gaining([:silver]), spending([:silver])])
  expect loss(bands, :silver) == "She gave up the silver at 19."
}

test "her last words follow how much had to change" {
  for (first, now, opening) in [
    ("cccccccccccc", "accccccccccc", "I lay awake"),
    (home_life, with_school, "I thought my whole life"),
    (home_life, "bababacaaaaa", "A darn or two"),
    (sample_life, "baccbccacbcc", "I hardly know her"),
  ] {
    expect last_words(spelled(first, now))[0].starts_with(opening)
  }
}

test "a note names each of a row's substitutes, and nothing that stayed" {
  carpet = spelled(home_life, with_school)
  expect note(carpet, 6) == "Anush for Nana, Leyla for fine knotting"
  expect note(carpet, 3) == "Leyla for Nana"
  expect note(carpet, 4) == "held"
  expect note(spelled(home_life, with_pilgrims), 3) is none
}

expect counted(:hole, 2) == "2 holes"

expect likelihood(Odds { kept: 1, out_of: 4 })
  == "Of the 4 ways to unpick an earlier row, 1 leaves this standing."

expect likelihood(Odds { kept: 10, out_of: 11 })
  == "Of the 11 ways to unpick an earlier row, 10 leave this standing."

expect what_mending_did(Effects { brought_back: [3, 5], cost: [8, 9, 11], undone: [] }) == [
  "Mending brought back 2 more, at 19 and 29.",
  "Mending cost 3 that had held, at 48, 56 and 80.",
]
