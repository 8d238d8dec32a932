// The address and the history: reloads, links, Back and Forward.
import random
import test_tabs { BrowserTab, css, open_tab, wait }
import ./support/canvases { outlines }
import ./support/tabs {
  home_address, mended_address, open_calm, rewoven_address, sample_address, undid,
}

with test_tabs

test "a life that's half woven is still there after a reload" {
  tab = open_tab("/")
  tab.click("Weave her life")
  tab.reload()
  tab.click("Follow the goats")
  tab.click("Ask for the cracked lute")
  expect tab.address() == "/?life=bc"
  tab.reload()
  expect tab.texts(css(".rows .title")) == ["Follow the goats", "Ask for the cracked lute"]
}

test "a link opens the same carpet, with its holes and mends" {
  tab = open_tab(home_address)
  tab.click(css("#row-0"))
  tab.click("Follow the goats")
  tab.click("Join the salt caravan")
  tab.click("Go after the lost sheep")
  expect tab.address() == mended_address
  friend = open_tab(tab.address(), browser: "friend")
  expect friend.texts(css(".rows button")) == tab.texts(css(".rows button"))
  friend.click("Put the first choice back")
  expect friend.address() == home_address
}

test "Back returns to the welcome, and Forward to the carpet" {
  tab = open_tab("/")
  tab.click(css("#row-11"))
  tab.back()
  expect tab.is_visible("Weave her life") and tab.count(css(".current")) == 0
  tab.forward()
  expect tab.is_visible("The carpet is finished")
}

test "a link that can't be woven says so, and the page still works" {
  tab = open_tab(each("/?life=baa", "/?then=aaa", "/?life=aa&then=ca", rewoven_address("b")))
  expect tab.count(css(".alert")) == 1
  tab.click("Weave her life")
  expect tab.texts(css("#heading")) == ["Row 1 of 12 · Age 7"]
}

test "Back brings back the mends that putting the first choice back undid" {
  tab = open_tab("/")
  tab.visit(mended_address)
  tab.click("Put the first choice back")
  expect tab.is_visible(undid("2 mends"))
  tab.back()
  expect tab.address() == mended_address
  expect tab.count(css(".note.mended")) == 2
}

// The age and the choice of each mend, apart from one in the row that's about to be chosen again.
fn mends_shown(tab: BrowserTab, except_row: Int) -> List<Text> {
  tab.texts(css(".rows button:has(.mended):not(#row-{except_row})"))
}

test "Back returns to each carpet whose mends a press undid, and to no other" {
  set_time_limit(120s)
  presses: List<(Int, Text)> = [
    (0, "Follow the goats"),
    (3, "Say no, and plant trees"),
    (2, "Join the salt caravan"),  // The wedding comes back, in place of the trees.
    (4, "Go after the lost sheep"),
    (6, "Trade at the sea myself"),
    (4, "Knot by the lamp"),  // With no flock, she has nothing to trade.
    (4, "Go after the lost sheep"),
    (0, "Listen at the school"),  // Another unpicking drops the mends.
    (0, "Follow the goats"),
    (2, "Stay and nurse Mother"),
    (0, "Sit at Nana’s loom"),  // So does the first choice.
    (0, "Follow the goats"),
    (0, "Put the first choice back"),
  ]
  tab = open_calm("/")
  tab.visit(home_address)
  var kept: List<Text> = ["/"]
  for (row, control) in presses {
    (address, mends) = (tab.address(), mends_shown(tab, row))
    tab.click(css("#row-{row}"))
    tab.click(control)
    if mends.any(mend => not mends_shown(tab, row).has(mend)) { kept.push(address) }
  }

  expect kept.size == 1 + 4
  for address in kept.reversed() {
    tab.back()
    expect tab.address() == address
  }
}

const offer = "Go on with her life"

test "after Back from a half-woven life, the welcome offers to go on with it" {
  tab = open_tab("/")
  expect not tab.is_visible(offer)
  tab.click("Weave her life")
  tab.back()
  expect tab.texts(css(".welcome button")) == ["Weave her life", "Unpick this carpet"]
  for step in [
    "Weave her life",
    "Sit at Nana’s loom",
    "Choose the gray foal",
    "Learn from the dyer",
  ] {
    tab.click(step)
  }

  tab.back()
  expect tab.texts(css(".welcome button")) == [offer, "Weave her life", "Unpick this carpet"]
  tab.click(offer)
  expect tab.address() == "/?life=aaa" and tab.count(css(".rows .title")) == 3
  expect tab.texts(css("#heading")) == ["Row 4 of 12 · Age 19"]
  expect tab.is_visible("Marry the beekeeper")
}

// Presses one of the buttons that change what's on the loom, at random.
fn press_any(tab: BrowserTab, edit draws: random.Rng) {
  buttons = tab.texts(css(".welcome button, .panel .row > button:enabled"))
    + tab.texts(css(".option:enabled:not(.early) strong"))
    + tab.texts(css(".tools > button:enabled")).filter(words => words is "Other lives" | "New life")
  pressed = buttons[draws.below(buttons.size)]
  wait(1s)
  tab.click(pressed)
  if pressed == "Other lives" {
    titles = tab.texts(css(".sampler .row-link"))
    wait(1s)
    tab.click(css(".row-link", text: titles[draws.below(titles.size)]))
  }
}

test "whatever was done, the life that Back leaves for the welcome can be gone on with" {
  set_time_limit(120s)
  var draws = random.new(each(0..8))
  tab = open_calm("/")
  tab.set_frame_rate(4)
  for _ in 0..5 {
    for _ in 0..=draws.below(6) { press_any(tab, edit draws) }

    var address = "", rows = List<Text>()
    while tab.count(css(".welcome")) == 0 {
      address = tab.address()
      rows = tab.texts(css(".rows button:enabled"))
      tab.back()
    }

    expect tab.is_visible(offer) == not rows.is_empty()
    if rows.is_empty() { continue }
    tab.click(offer)
    expect tab.address() == address and tab.texts(css(".rows button:enabled")) == rows
    if draws.below(2) == 0 { tab.back() }
  }
}

test "going on with a finished carpet keeps its unpicking, its mends and their stitches" {
  set_time_limit(120s)
  tab = open_calm("/")
  tab.click("Weave her life")
  for chapter in chapters { tab.click(chapter.choices[0].title) }

  for step in ["Other lives", "Follow the goats", "Join the salt caravan"] { tab.click(step) }

  tab.back()
  tab.click(offer)
  expect tab.address() == rewoven_address("baba--------")
  wait(100ms)
  expect outlines(tab) == "- 15 -"
  tab.back()
  tab.click("Weave her life")
  expect tab.address() == "/?life=" and tab.count(css(".rows .title")) == 0
}

test "Back to a link that can't be woven says so again, with an offer that a reload drops" {
  complaint = "That link doesn’t spell a carpet that she could weave, so here is another."
  tab = open_tab("/?life=baa")
  expect tab.is_visible(complaint)
  tab.click("Weave her life")
  tab.click("Follow the goats")
  tab.back()
  expect tab.is_visible(complaint)
  tab.click(offer)
  expect tab.address() == "/?life=b"
  tab.back()
  tab.reload()
  expect tab.is_visible(complaint)
  expect tab.texts(css(".welcome button")) == ["Weave her life", "Unpick this carpet"]
}

test "a band that's pressed on the welcome is open, and going on with its life opens no row" {
  tab = open_tab("/")
  tab.click(css("#row-6"))
  expect tab.address() == sample_address
  expect tab.texts(css("#detail")) == ["At 35 · Weave the great carpet"]
  expect tab.is_visible("Of the 12 ways to unpick an earlier row, 11 leave this standing.")
  tab.back()
  tab.click(offer)
  expect tab.texts(css("#heading")) == ["The carpet is finished"]
  expect tab.count(css("#detail, .rows [aria-pressed=true]")) == 0
}
