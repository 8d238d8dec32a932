import test_tabs { BrowserTab, css, open_tab }
import ../support/lives { with_goats }
import ../support/tabs { home_address, mended_address, rewoven_address, undid }

with test_tabs

fn foretold(tab: BrowserTab, title: Str) -> List<Text> {
  tab.texts(css("[aria-label='{title}'] .prospect"))
}

test "each mend says what it would bring back, and one that can't be pressed foretells nothing" {
  address = rewoven_address(with_goats)
  tab = open_tab(address)
  expect foretold(tab, "Join the salt caravan") == ["Would bring back 19."]
  expect foretold(tab, "Stay and nurse Mother")
    == ["Would bring back 24, 29, 41, 48, 56, 66 and 80."]
  tab.click(css("#row-4"))
  expect foretold(tab, "Knot by the lamp") == ["Would neither bring back nor cost a later row."]
  tab.click(css("#row-11"))
  expect tab.is_disabled("Spread it for a feast") and foretold(tab, "Spread it for a feast") == []
  expect tab.count(css(".prospect")) == 1
  expect tab.address() == address and tab.count(css(".note.hole")) == 10
}

test "a mend can bring one row back in place of its mend, and cost another" {
  tab = open_tab(mended_address)
  tab.click(css("#row-2"))
  expect foretold(tab, "Stay and nurse Mother")
    == ["Would bring back 24.", "Would cost 19.", "Would undo the mend at 24."]
  tab.click("Stay and nurse Mother")
  expect tab.address() == rewoven_address("bac-aa-aaaaa")
}

test "a mend that would only cost a row says only that" {
  tab = open_tab("/?life=ccccacaaabcb&then=ccacacaa-bcb")
  expect foretold(tab, "Buy him back") == ["Would cost 56."]
}

test "a mend names the mends that would go, to their first event or to a hole" {
  tab = open_tab("/?life=bbbbbabbccaa&then=cb---cabccb-")
  tab.click(css("#row-3"))
  expect foretold(tab, "Say no, and plant trees")
    == ["Would bring back 29.", "Would undo the mends at 29 and 35."]
  tab.click("Say no, and plant trees")
  expect tab.address() == "/?life=bbbbbabbccaa&then=cb-c-a-bccb-"
  expect tab.texts(css("#row-6 .note, #row-10 .note")) == ["a hole", "mended"]
  expect tab.is_visible(undid("2 mends"))
}

test "cards for weaving and unpicking foretell nothing" {
  tab = open_tab(each("/?life=ba", home_address, mended_address))
  tab.click(css("#row-0"))
  expect tab.count(css(".option:enabled")) == 2 and tab.count(css(".prospect")) == 0
}
