import test_tabs { BrowserTab, css, open_tab }

with test_tabs

fn weave(titles: [Str]) -> BrowserTab {
  tab = open_tab("/")
  tab.click("Weave her life")
  for title in titles { tab.click(title) }

  tab
}

test "each choice is sung, and leads to the next age" {
  tab = weave(["Follow the goats", "Choose the gray foal", "Join the salt caravan"])
  expect tab.texts(css(".verse p")) == [
    "When Davit’s camels came, I begged to go.",
    "I brought the mare, and she could bear a load,",
    "And so I learned to buy when salt is low.",
  ]
  expect tab.texts(css("#heading")) == ["Row 4 of 12 · Age 19"]
  expect tab.is_focused(css("#sung"))
}

test "a choice that she can't make is closed, and says what's lacking" {
  tab = weave(["Follow the goats", "Choose the gray foal"])
  expect tab.is_disabled("Learn from the dyer") and tab.is_enabled("Join the salt caravan")
  expect tab.texts(css(".lack"))
    == ["She lacks a way to win her over: fine knotting, reading or the bracelet."]
}

test "a choice with two needs says what meets each, or that nothing does" {
  tab = weave(["Sit at Nana’s loom", "Ask for the cracked lute", "Learn from the dyer"])
  expect tab.texts(css("#option-0 .term"))[..2] == [
    "A go-between: Nana (Anush would also do)",
    "She lacks a dowry: the loom, the bracelet or the mare.",
  ]
}

test "a choice says what it will cost, and that leaves her belongings until it's taken back" {
  tab = weave(["Follow the goats", "Bargain for a bracelet"])
  expect tab.texts(css("#option-0 .term"))[0] == "A way to win her over: the bracelet given up"
  tab.click("Learn from the dyer")
  expect tab.texts(css(".belongings .chip-of"))
    == ["Idris", "Anush", "pathfinding", "haggling", "dye craft"]
  tab.click("Take back a row")
  expect tab.texts(css(".belongings .chip-of"))
    == ["Idris", "pathfinding", "haggling", "the bracelet"]
}

test "what would also do is all that she has, and nothing that she gave up" {
  // The mare would have served for a road, but it went for her dowry.
  tab = open_tab("/?life=aababa")
  expect tab.texts(css("#option-1 .term"))[0] == "A road: Davit"
  tab.visit("/?life=babb")
  expect tab.texts(css("#option-1 .term"))[0]
    == "A way through the snow: pathfinding (the mare would also do)"
  tab.visit("/?life=bab")
  expect tab.texts(css("#option-1 .term"))[0]
    == "A way over the pass: the mare (Idris or Davit would also do)"
}

test "a double click weaves one row, and there's nothing to take back before the first" {
  tab = weave([])
  expect tab.is_disabled("Take back a row")
  tab.double_click(css(".option:first-child"))
  expect tab.texts(css("#heading")) == ["Row 2 of 12 · Age 11"]
}

test "she can choose the rest herself" {
  tab = weave(["Follow the goats"])
  tab.click("Let her choose the rest")
  expect tab.texts(css("#heading")) == ["The carpet is finished"]
}

test "an earlier row can be heard again, without losing the place" {
  tab = weave(["Follow the goats", "Choose the gray foal"])
  expect tab.is_disabled(css("#row-2"))
  tab.click(css("#row-0"))
  expect tab.texts(css(".verse p"))[0] == "I followed Idris and his goats all day,"
  tab.click("Join the salt caravan")
  expect tab.texts(css(".rows .title"))
    == ["Follow the goats", "Choose the gray foal", "Join the salt caravan"]
  expect tab.texts(css(".verse p"))[0] == "When Davit’s camels came, I begged to go."
}

test "a choice shows all that it brings, each with its own figure" {
  tab = weave([])
  expect tab.texts(css("#option-1 .chip-of")) == ["Idris", "pathfinding"]

  // The middle of Idris's figure is his green coat, and Leyla's is her coral dress.
  expect tab.color_at(css("#option-1 .person canvas"), 9.0, 13.0).g == 178
  expect tab.color_at(css("#option-2 .person canvas"), 13.0, 13.0).g == 112
}

// What a card says of its gifts. The row at 35 offers the great carpet first, and the neighbors
// last.
fn gifts_on(tab: BrowserTab, option: Int) -> List<Text> {
  tab.texts(css("#option-{option} .gifts"))
}

test "a card doesn't offer what she still has, but does offer what she gave up" {
  tab = open_tab("/?life=aabbcc")
  expect gifts_on(tab, 0) == ["Already in her life: the silver"]
  expect gifts_on(tab, 2) == ["Brings Leyla"]
  tab.visit("/?life=aaabbb")
  expect gifts_on(tab, 0) == ["Brings the silver"]
}
