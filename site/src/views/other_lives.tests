import test_tabs { BrowserTab, css, open_tab }
import ../support/lives { with_pilgrims }
import ../support/tabs {
  home_address, mended_address, open_calm, rewoven_address, sample_address, undid,
}

with test_tabs

fn open_sampler(address: Str) -> BrowserTab {
  tab = open_tab(address)
  tab.click("Other lives")
  tab
}

// The columns count from 1. The first has the lines' ages, and the last their counts.
fn column_texts(tab: BrowserTab, number: Int) -> List<Text> {
  tab.texts(css(".sampler td:nth-child({number})"))
}

// The ages that head a line's cells of one fate, as a screen reader finds them.
fn ages_with(tab: BrowserTab, line: Int, fate: Fate) -> List<Text> {
  var ages = List<Text>()
  for at, age in tab.texts(css(".sampler th")) {
    cell = ".sampler tbody tr:nth-child({line + 1}) td:nth-child({at + 1})"
    if tab.count(css("{cell} .{fate.name}[aria-label='{fate.label}']")) == 1 { ages.push(age) }
  }

  ages
}

test "the sampler has a line for each unpicking, with its fates under their ages" {
  tab = open_sampler(sample_address)
  expect column_texts(tab, 1).join(" ") == "7 7 11 11 15 15 19 19 24 24 29 29"
  titles = column_texts(tab, 2)
  expect (titles[0], titles[11]) == ("Follow the goats", "Walk with the pilgrims")
  expect column_texts(tab, 14).join(", ")
    == "6 of 11, 11 of 11, 7 of 10, 5 of 10, 9 of 9, 8 of 9, "
      + "7 of 8, 6 of 8, 6 of 7, 6 of 7, 6 of 6, 5 of 6"
  expect ages_with(tab, 0, :hole) == ["15", "19", "29", "35", "66"]
  expect ages_with(tab, 0, :substituted) == ["56"]
  expect ages_with(tab, 11, :held) == ["41", "48", "56", "80"]
  expect tab.count(css(".fate")) == 2 * (11 + 10 + 9 + 8 + 7 + 6)
  expect tab.texts(css(".hung-on, .every-life")) == [
    "Most hung on her choices at 7 and 11.",
    "In every life: 48 (needs nothing), 56 and 80 (needs nothing).",
  ]
}

test "a life that needs nothing hangs on nothing" {
  tab = open_sampler("/?life=cccccccccccc")
  expect column_texts(tab, 1).join(" ") == "7 7 11 11 15 15 19 24 29 29"
  expect tab.texts(css(".hung-on, .every-life")) == [
    "Nothing hung on any one choice.",
    "In every life: 35 (needs nothing), 41 (needs nothing), 48 (needs nothing), "
      + "56 (needs nothing), 66 (needs nothing) and 80 (needs nothing).",
  ]
}

test "mends don't change the sampler" {
  tab = open_sampler(mended_address)
  expect column_texts(tab, 14).size == 11 and column_texts(tab, 14)[0] == "1 of 11"
  expect ages_with(tab, 0, :hole).size == 10
  expect tab.texts(css(".hung-on, .every-life")) == ["Most hung on her choice at 7."]
  expect tab.texts(css(".sampler")) == open_sampler(home_address).texts(css(".sampler"))
}

test "only a finished carpet has other lives, and Back to one that isn't shuts the sampler" {
  tab = open_tab("/?life=aabbcc")
  expect not tab.is_visible("Other lives")
  tab.visit("/")
  expect not tab.is_visible("Other lives")
  tab.click("Unpick this carpet")
  expect tab.is_visible("Other lives")
  tab.click("Other lives")
  tab.back()
  tab.forward()
  expect tab.is_visible("Other lives") and tab.count(css(".sampler")) == 0
}

test "a look at the sampler changes nothing, whether Escape or its button shuts it" {
  tab = open_tab(mended_address)
  tab.click(css("#row-4"))
  before = tab.screen()
  tab.click("Other lives")
  expect tab.count(css(".sampler")) == 1 and tab.address() == mended_address
  if each(true, false) { tab.press("escape") } else { tab.click("Close the other lives") }
  expect tab.screen() == before and tab.address() == mended_address
  expect tab.is_focused("Other lives")
}

test "the sampler fits a phone, with each age over its column" {
  set_time_limit(120s)
  width = each(390, 320)
  tab = open_calm(sample_address, size: (width, 800))
  tab.click("Other lives")
  for part in ["html", "dialog", ".sampler", ".data-table"] {
    expect not tab.overflows_horizontally(css(part))
  }

  table = tab.bounding_box(css(".sampler table"))
  expect 0.0 <= table.x and table.x + table.width <= F64(width)
  heads = tab.bounding_boxes(css(".sampler th"))[2..13]
  for at, cell in tab.bounding_boxes(css(".sampler tbody tr:first-child .fate")) {
    expect heads[at].x <= cell.x and cell.x + cell.width <= heads[at].x + heads[at].width
    expect cell.width >= 10.0
  }
}

fn marked(tab: BrowserTab) -> List<Text> { tab.texts(css(".sampler [aria-current=true]")) }

test "pressing a line weaves that life, and it's marked from then on" {
  tab = open_sampler(sample_address)
  expect marked(tab) == []
  tab.click("Ask for the cracked lute")
  expect tab.count(css(".sampler")) == 0 and tab.count(css(".toast")) == 0
  expect tab.address() == "{sample_address}&then=aca---a-cb-c"
  expect tab.texts(css("#heading")) == ["5 of the 10 later rows would have happened anyway"]
  expect tab.is_focused(css("#sung"))
    and tab.texts(css("#sung")) == ["At 11 · Ask for the cracked lute"]
  tab.click("Other lives")
  expect marked(tab) == ["Ask for the cracked lute"]
}

test "pressing the marked line only shuts the sampler" {
  tab = open_tab(mended_address)
  tab.click(each(css("#row-4"), "See the first carpet"))
  before = tab.screen()
  tab.click("Other lives")
  expect marked(tab) == ["Follow the goats"]
  tab.click("Follow the goats")
  expect tab.screen() == before and tab.address() == mended_address
}

test "another row's line puts the first choice back, and one Back restores the mends below it" {
  tab = open_sampler(mended_address)
  tab.click("Walk with the pilgrims")
  expect tab.address() == rewoven_address(with_pilgrims)
  expect tab.texts(css("#heading")) == ["5 of the 6 later rows would have happened anyway"]
  expect tab.texts(css("#row-0 .title")) == ["Sit at Nana’s loom"]
  expect tab.is_visible(undid("2 mends"))
  tab.back()
  expect tab.address() == mended_address and tab.count(css(".note.mended")) == 2
}

test "a mend is undone even by the line that has its own row and choice" {
  tab = open_sampler(rewoven_address("baba--------"))
  tab.click("Join the salt caravan")
  expect tab.address() == rewoven_address("aaba--a---a-")
  expect tab.is_visible(undid("1 mend"))
}

test "a double click on a line doesn't go on to press what's under the sampler" {
  tab = open_sampler(mended_address)
  tab.double_click("Walk with the pilgrims")
  expect tab.address() == rewoven_address(with_pilgrims)
  expect tab.count(css(".rows [aria-pressed=true]")) == 0
}

test "a screen reader hears a line's age, its count and its holes" {
  tab = open_sampler(sample_address)
  for (title, words) in [
    ("Follow the goats", "At 7. 6 of 11 would happen anyway. Holes at 15, 19, 29, 35 and 66."),
    ("Join the salt caravan", "At 15. 9 of 9 would happen anyway. No holes."),
    ("Walk with the pilgrims", "At 29. 5 of 6 would happen anyway. A hole at 66."),
  ] {
    id = tab.attribute(title, "aria-describedby") else panic("{title} has no description")
    expect tab.texts(css("#{id}")) == [words]
  }
}

test "each line foretells the strip and the heading that a press anywhere on it gives" {
  set_time_limit(120s)
  tab = open_calm("/?life=bbbbbabbccaa&then=cb---cabccb-")
  tab.click("Other lives")
  kinds = [Fate.held, :substituted, :hole]
  for line, share in column_texts(tab, 14) {
    foretold = kinds.map(kind => ages_with(tab, line, kind))
    tab.point_at(css(".sampler tbody tr:nth-child({line + 1})"), 500.0, 15.0)
    tab.pointer_down()
    tab.pointer_up()
    expect kinds.map(kind => tab.texts(css(".strip .{kind.name}"))) == foretold
    expect tab.texts(css("#heading"))
      == ["{share.replace("of", "of the")} later rows would have happened anyway"]
    tab.click("Other lives")
  }
}
