import test_tabs { BrowserTab, css, open_tab }
import ../support/lives { with_goats, with_pilgrims, with_school }
import ../support/tabs { home_address, mended_address, rewoven_address, sample_address }

with test_tabs

// The sample's early rows are Nana's loom, the foal, the dyer, the city, the sheep and the
// workshop.
fn unpick(first: Str, instead: Str) -> BrowserTab {
  tab = open_tab("/")
  tab.click("Unpick this carpet")
  tab.click("Unpick {first}")
  tab.click(instead)
  tab
}

test "a finished carpet offers its six early rows, with the threads that lead back to each" {
  tab = open_tab("/")
  tab.click("Unpick this carpet")
  expect tab.texts(css(".threads"))
    == ["3 threads", "2 threads", "2 threads", "1 thread", "3 threads", "2 threads"]
}

test "substitutes keep the later rows, and are named beside them and in the verse" {
  tab = unpick("Sit at Nana’s loom", "Listen at the school")
  expect tab.texts(css("#heading")) == ["11 of the 11 later rows would have happened anyway"]
  expect tab.texts(css(".legend li")) == ["8 held", "3 held by another thread"]
  expect tab.texts(css(".note.substituted"))
    == ["reading for fine knotting", "dye craft for fine knotting", "Anush for Nana"]
  tab.click(css("#row-6"))
  expect tab.texts(css(".verse p"))[1] == "Anush laid colors out along the floor,"
  expect tab.texts(css(".leaning")) == [
    "A design: Anush in place of Nana, from when she was 15",
    "Good hands: Emin, from when she was 29",
  ]
}

test "a row with two substitutes names both, wherever the page speaks of it" {
  tab = open_tab(rewoven_address(with_school))
  expect tab.texts(css("#row-6 .note")) == ["Anush for Nana, Leyla for fine knotting"]
  expect tab.texts(css(".changes li")) == [
    "At 15, reading stood in for fine knotting.",
    "At 19, Leyla stood in for Nana.",
    "At 35, Anush stood in for Nana.",
    "At 35, Leyla stood in for fine knotting.",
  ]
  tab.click(css("#row-6"))
  expect tab.texts(css(".verse p"))[1..3]
    == ["Anush laid colors out along the floor,", "And Leyla sat beside me for three years,"]
  expect tab.texts(css(".leaning")) == [
    "A design: Anush in place of Nana, from when she was 15",
    "Good hands: Leyla in place of fine knotting, from when she was 7",
  ]
  tab.click("Song")
  expect tab.texts(css(".song section:nth-of-type(7) .difference"))
    == ["With Anush in place of Nana.", "With Leyla in place of fine knotting."]
}

test "a substitute for just the second need is put down to that need" {
  tab = open_tab(rewoven_address("abaaaaaaaaaa"))
  tab.click(css("#row-3"))
  expect tab.texts(css(".leaning")) == [
    "A go-between: Nana, from when she was 7",
    "A dowry: the bracelet in place of the mare, from when she was 11, given up",
  ]
}

test "a row with no substitute is a hole, and says what it lacks" {
  tab = unpick("Run away to the city", "Marry the beekeeper")
  expect tab.texts(css("#heading")) == ["7 of the 8 later rows would have happened anyway"]
  expect tab.texts(css(".legend li")) == ["4 held", "3 held by another thread", "1 hole"]
  tab.click(css("#row-5"))
  expect tab.texts(css(".leaning")) == [
    "She has come this far without the silver. She lacks a start: the loom, the silver or the bracelet.",
    "A craft: fine knotting, from when she was 7",
  ]
}

test "a hole shows the verse that's lost, and says when she gave up what it lacks" {
  // With the bracelet spent on the dyer, she has no dowry.
  tab = open_tab("/?life=abaacccccccc&then=bba-cccccccc")
  tab.click(css("#row-3"))
  expect tab.texts(css(".verse b")) == ["Nana", "the bracelet"]
  expect tab.texts(css(".leaning")) == [
    "A go-between: Anush in place of Nana, from when she was 15",
    "She gave up the bracelet at 15. She lacks a dowry: the loom, the bracelet or the mare.",
  ]
  tab.click(css("#row-0"))
  expect tab.is_visible("In the first carpet, this row was “Sit at Nana’s loom”.")
}

test "a hole says so when a substitute that would have saved it was given up earlier" {
  // With no house, the silver goes on the baby at 29. At 56 it would have stood in for the house.
  tab = open_tab("/?life=aaabaaccaabc&then=aaabcacca-bc")
  tab.click(css("#row-9"))
  expect tab.texts(css(".leaning"))[0]
    == "She has come this far without the house. She gave up the silver at 29. "
      + "She lacks a place to meet: the house, the orchard or the silver."
}

test "a hole doesn't say that she gave up what it would have cost" {
  // There's no wedding, so the mare isn't sold for its dowry.
  tab = open_tab(rewoven_address(with_goats))
  tab.click(css("#row-3"))
  expect tab.texts(css(".leaning"))[1] == "A dowry: the mare, from when she was 11"
}

test "a mend's card and its detail keep what it brings apart from what she already has" {
  lists: List<Text> = ["Brings the flock", "Already in her life: Idris"]
  tab = open_tab(rewoven_address("baba--------"))
  expect tab.texts(css("[aria-label='Go after the lost sheep'] .gifts")) == lists
  tab.visit(mended_address)
  tab.click(css("#row-4"))
  expect tab.texts(css(".detail .gifts")) == lists
}

// What a card says of its needs and its gifts.
fn terms_on(tab: BrowserTab, title: Str) -> List<Text> {
  tab.texts(css("[aria-label='{title}'] .term"))
}

test "a mend's card says that a thing would also do only if she has it by then" {
  tab = open_tab(rewoven_address(with_goats))
  expect terms_on(tab, "Join the salt caravan")[0]
    == "A place in the line: the mare (pathfinding would also do)"
  tab.click(css("#row-4"))
  expect terms_on(tab, "Go after the lost sheep")[0]
    == "A way through the snow: pathfinding (the mare would also do)"
  tab.click(css("#row-11"))
  expect tab.is_disabled("Spread it for a feast")
  expect terms_on(tab, "Spread it for a feast")[1] == "Someone who remembers: Idris"
}

test "silver that's earned twice is brought once, and spent once" {
  tab = open_tab("/?life=aabbbcabbccc&then=aabbccab-ccc")
  tab.click(css("#row-6"))
  expect tab.texts(css(".detail .gifts")) == ["Already in her life: the silver"]
  tab.click(css("#row-8"))
  expect tab.texts(css("#row-8 .note")) == ["a hole"]
  expect tab.texts(css(".leaning"))[0].contains("She gave up the silver at 41.")
}

test "only an early row can be unpicked, and only one at a time" {
  tab = open_tab("/")
  tab.click(css("#row-6"))
  expect tab.is_visible("Only the rows up to age 29 can be unpicked.")
  expect tab.count(css(".option")) == 0
  tab.click(css("#row-5"))
  tab.click("Walk with the pilgrims")
  tab.click(css("#row-0"))
  expect tab.is_visible("One row at a time. To unpick this one, put the first choice back.")
  expect tab.count(css(".option")) == 0
}

test "the first choice can be put back by its button, or by choosing it again" {
  by_button = each(true, false)
  tab = unpick("Choose the gray foal", "Ask for the cracked lute")
  if by_button {
    tab.click("Put the first choice back")
  } else {
    tab.click(css("#row-1"))
    tab.click("Choose the gray foal")
  }

  expect tab.texts(css("#heading")) == ["The first carpet is back"]
  expect tab.texts(css(".knots")) == ["0 of its 23,166 knots differ from the first weaving."]
  expect tab.count(css(".note")) == 0
}

test "a row says how often it would happen anyway, and Escape closes it" {
  tab = open_tab("/")
  tab.click(css("#row-2"))
  expect tab.texts(css(".odds"))
    == ["Of the 4 ways to unpick an earlier row, 3 leave this standing."]
  tab.click(css("#row-8"))
  expect tab.texts(css(".odds")) == ["Unpick any earlier row, and this still happens."]
  tab.press("escape")
  expect tab.is_focused(css("#row-8"))
  expect tab.texts(css("#heading")) == ["The carpet is finished"]
}

test "the odds of a late row count each of the six early ones" {
  tab = open_tab(home_address)
  tab.click(css("#row-7"))
  expect tab.texts(css(".odds"))
    == ["Of the 11 ways to unpick an earlier row, 4 leave this standing."]
}

test "mending the last hole makes the carpet whole, and compares the two lives" {
  tab = unpick("Run away to the city", "Marry the beekeeper")
  expect tab.texts(css("#detail")) == ["At 29 · A hole: Open a workshop"]
  expect not tab.is_visible("The carpet is whole")
  tab.click("Take in the baby")
  expect tab.is_visible("The carpet is whole")
  expect tab.texts(css(".changes li")) == [
    "At 24, Aram stood in for the mare.",
    "At 29, “Open a workshop” became “Take in the baby”.",
    "At 35, fine knotting stood in for Emin.",
    "At 66, Sona stood in for Emin.",
  ]
  expect tab.texts(css(".belongings:nth-of-type(1) .chip-of")) == ["Aram", "Sona"]
  expect tab.texts(css(".belongings:nth-of-type(2) .chip-of")) == ["Emin", "the mare"]
  expect tab.texts(css(".belongings:nth-of-type(3) .chip-of")).join(", ")
    == "Nana, Idris, Anush, fine knotting, dye craft, herb lore, the silver, the house, the flock, "
      + "the blue, the spectacles"
  expect tab.texts(css(".verse p:first-child"))
    == ["I picked her up, and could not put her down.", "A darn or two, some color that is new,"]
}

test "an unpicking that nothing hung on lists no change, but compares what she has" {
  tab = open_tab("/?life=cccccccccccc&then=accccccccccc")
  expect tab.texts(css("#heading")) == ["11 of the 11 later rows would have happened anyway"]
  expect tab.texts(css(".tally + .sung :is(h3, p)")) == [
    "The carpet is whole",
    "I lay awake some nights about that day,",
    "And nothing hung upon it, either way.",
  ]
  expect tab.count(css(".changes li")) == 0
  expect tab.texts(css(".belongings"))[..2]
    == ["Only in this life: Nana", "Only in the first: reading"]
}

test "a mend can be changed, and the rows above it follow" {
  tab = unpick("Run away to the city", "Marry the beekeeper")
  tab.click("Take in the baby")
  tab.click(css("#row-5"))
  expect tab.is_disabled("Open a workshop")
  tab.click("Walk with the pilgrims")
  expect tab.texts(css("#row-10 .note")) == ["Aram for Emin"]
}

test "mending the lowest hole brings back later rows by itself" {
  tab = unpick("Sit at Nana’s loom", "Follow the goats")
  expect tab.texts(css("#heading")) == ["6 of the 11 later rows would have happened anyway"]
  expect tab.count(css(".note.hole")) == 5
  tab.click("Join the salt caravan")
  expect tab.texts(css("#row-3 .note")) == ["haggling for dye craft"]
  expect tab.texts(css("#heading")) == ["6 of the 11 later rows would have happened anyway"]
}

// The heading, and the sentences under it.
fn tally(tab: BrowserTab) -> List<Text> { tab.texts(css("#heading, .mending")) }

test "the rows that mends bring back wouldn't have happened anyway" {
  tab = open_tab(rewoven_address(with_goats))
  heading = "1 of the 11 later rows would have happened anyway"
  expect tally(tab) == [heading]
  tab.click("Join the salt caravan")
  expect tally(tab) == [heading, "Mending brought back 1 more, at 19."]
  tab.click("Go after the lost sheep")
  brought_back = "Mending brought back 7 more, at 19, 29, 41, 48, 56, 66 and 80."
  expect tally(tab) == [heading, brought_back]
  expect tab.texts(css("#row-3 .note")) == ["Davit for Nana"]
  expect tab.texts(css(".legend li"))
    == ["6 held", "2 held by another thread", "1 hole", "2 mended"]
  expect tab.texts(css(".strip .hole")) == ["35"]
  tab.reload()
  expect tally(tab) == [heading, brought_back]
}

test "a row that a mend costs would still have happened anyway" {
  tab = open_tab("/?life=ccccacaaabcb&then=ccacacaa-bcb")
  heading = "8 of the 9 later rows would have happened anyway"
  expect tally(tab) == [heading]
  tab.click("Buy him back")
  expect tally(tab) == [heading, "Mending cost 1 that had held, at 56."]
  tab.click("Mend the old rugs")
  expect tally(tab) == [heading, "Mending cost 1 that had held, at 56."]
  tab.click(css("#row-8"))
  tab.click("Wait it out in the hills")
  expect tally(tab) == [heading]
}

test "what mending brought back isn't netted against what it cost" {
  expect tally(open_tab("/?life=abacccacabca&then=acacccacb-ca")) == [
    "8 of the 10 later rows would have happened anyway",
    "Mending brought back 1 more, at 80.",
    "Mending cost 1 that had held, at 56.",
  ]
}

test "the first carpet can be looked at, without losing the rewoven one" {
  tab = unpick("Run away to the city", "Marry the beekeeper")
  tab.click("See the first carpet")
  expect tab.texts(css("#row-3 .title")) == ["Run away to the city"]
  expect tab.count(css(".note")) == 0 and not tab.is_visible("The carpet is whole")
  tab.click("See the first carpet")
  expect tab.texts(css("#row-3 .title")) == ["Marry the beekeeper"]

  // Picking a row comes back to the rewoven carpet, since that's the one that the panel is about.
  tab.click("See the first carpet")
  tab.click(css("#row-5"))
  expect tab.texts(css("#row-5 .note")) == ["a hole"]
}

test "a row opens by a double click or the keyboard, and closes when it's pressed again" {
  tab = open_tab(home_address)
  tab.double_click(css("#row-3"))
  expect tab.texts(css("#detail")) == ["At 19 · Marry the beekeeper"]
  tab.press_in(css("#row-4"), "enter")
  expect tab.texts(css("#detail")) == ["At 24 · Nurse the sick"] and tab.is_focused(css("#detail"))
  tab.click(css("#row-4"))
  expect tab.count(css("#detail")) == 0
}

test "a row where she had no other choice says so" {
  tab = open_tab("/?life=acbccccccccc")
  tab.click(css("#row-4"))
  expect tab.is_visible("Nothing else was open to her then")
  tab.click(css("#row-3"))
  expect tab.is_visible("Unpick it, and choose again")
}

test "a mend that has no other way says so" {
  // After the goats, she can neither marry nor run away.
  tab = open_tab(rewoven_address("ba-c-a-aaaaa"))
  tab.click(css("#row-3"))
  expect tab.count(css(".option:enabled")) == 0
  expect tab.texts(css(".eyebrow")).last() == "Nothing else was open to her then"
}

test "the strip and the count of knots follow an unpicking" {
  // Only the first row changes. Its ground is 13 lines of 99 knots, less its medallion and figures.
  tab = open_tab("/?life=cccccccccccc&then=accccccccccc")
  changed = tab.texts(css(".knots"))[0].replace(",", "").cut(' ').0.to_int() else 0
  expect 13 * 99 / 2 < changed < 13 * 99
  tab.visit(rewoven_address(with_pilgrims))
  expect tab.texts(css(".strip .hole")) == ["41"]
  expect tab.texts(css(".strip .substituted")) == ["56", "66", "80"]
}

test "she doesn't see ahead, and gives up what a later row needs though another thing would do" {
  tab = open_tab("/?life=aabababaaaab&then=aacaba-aaaab")
  tab.click(css("#row-2"))
  expect tab.texts(css(".detail .gifts .chip-of")).has("the loom")
  tab.click(css("#row-3"))
  expect tab.texts(css(".leaning"))[1] == "A dowry: the mare, from when she was 11, given up"
  tab.click(css("#row-6"))
  expect tab.texts(css("#row-6 .note")) == ["a hole"]
  expect tab.texts(css(".leaning"))[0].contains("She gave up the mare at 19.")
}

test "a mend takes the first things that she has, even when a lower mend changes them" {
  tab = open_tab("{sample_address}&then=aca---a-cbbc")
  tab.click(css("#row-10"))
  expect tab.texts(css(".verse b")) == ["fine knotting", "The lute"]
  tab.click(css("#row-5"))
  tab.click("Walk with the pilgrims")
  tab.click(css("#row-10"))
  expect tab.texts(css(".verse b")) == ["the pattern book", "The lute"]
  expect tab.texts(css(".leaning")) == [
    "Patterns to pass on: the pattern book, from when she was 29",
    "A tune to count by: the lute, from when she was 11",
  ]
}
