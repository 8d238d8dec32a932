import test_tabs { becomes_true, css, open_tab }
import ../chart { chart }
import ../support/lives { home_life, spelled, with_pilgrims }
import ../support/tabs { home_address, mended_address, rewoven_address }

with test_tabs

const rewoven = rewoven_address(with_pilgrims)

test "the song has each verse that holds, and names every substitute" {
  tab = open_tab(rewoven)
  tab.click("Song")
  expect tab.count(css(".song .verse")) == 11
  expect tab.texts(css(".difference")) == [
    "In the first carpet, this was “Take in the baby”.",
    "Here there is a hole, and she only hums.",
    "With Ruben in place of Sona.",
    "With Aram in place of Sona.",
    "With Ruben in place of Sona.",
  ]
  tab.press("escape")
  expect tab.count(css(".song")) == 0
}

test "the song is the first carpet's during a look at that" {
  tab = open_tab(mended_address)
  tab.click("Song")
  expect tab.count(css(".song .verse")) == 11
  expect tab.count(css(".difference", text: "Here there is a hole, and she only hums.")) == 1
  for step in ["Close the song", "See the first carpet", "Song"] { tab.click(step) }

  expect tab.count(css(".song .verse")) == 12 and tab.count(css(".difference")) == 0
}

test "a half-woven life has its song so far, and she goes on from it to one that Back keeps" {
  tab = open_tab("/?life=bab")
  tab.click("Song")
  expect tab.texts(css(".song h3")) == ["At 7", "At 11", "At 15"]
  tab.click("Close the song")
  tab.click("Let her choose the rest")
  finished = tab.address()
  expect finished.starts_with("/?life=bab") and finished.size == "/?life=".size + 12
  tab.click("New life")
  expect tab.address() == "/?life="
  expect tab.is_visible(
    "The loom is cleared. Your browser’s Back button brings the last carpet back."
  )
  tab.back()
  expect tab.address() == finished
}

test "the link that's copied is this carpet's" {
  tab = open_tab(rewoven)
  tab.click("Link")
  expect (tab.copied() else "").ends_with(rewoven)
  expect tab.is_visible("The link to this carpet is copied.")
}

test "a link that's copied during a look at the first carpet opens the rewoven one" {
  tab = open_tab(rewoven)
  tab.click("See the first carpet")
  tab.click("Link")
  expect (tab.copied() else "").ends_with(rewoven)
}

test "an address that unpicks nothing opens the first carpet, whose link has no `then`" {
  tab = open_tab(rewoven_address(home_life))
  expect tab.texts(css("#heading")) == ["The carpet is finished"]
  expect tab.count(css(".note")) == 0
  tab.click("Link")
  expect (tab.copied() else "").ends_with(home_address)
}

test "the picture is saved as a PNG" {
  tab = open_tab(rewoven)
  tab.click("Picture")
  expect becomes_true(10s, () => tab.downloads().size == 1)
  file = tab.downloads()[0]
  expect file.name == "carpet.png" and file.body[1..4] == "PNG".bytes
  expect (file.body.be32(16), file.body.be32(20)) == (some(1410), some(2300))
}

test "the picture has the carpet's last row too" {
  set_time_limit(120s)
  tab = open_tab("/")
  for at, life in [home_life, "aaaaaaaaaaac"] {
    tab.visit("/?life={life}")
    tab.click("Picture")
    expect becomes_true(10s, () => tab.downloads().size == at + 1)
  }

  expect tab.downloads()[0].body != tab.downloads()[1].body
}

test "a new life clears the loom, and Back brings the last carpet back" {
  tab = open_tab(rewoven)
  tab.double_click("New life")
  expect tab.count(css(".rows .title")) == 0 and tab.is_disabled("Song")
  tab.back()
  expect tab.texts(css("#row-7 .note")) == ["a hole"]
}

test "sound is off until it's asked for, and the page carries on while she hums" {
  tab = open_tab(rewoven)
  expect tab.attribute("Sound", "aria-pressed") == "false"
  tab.click("Sound")
  for step in [
    css("#row-7"),
    "Dig out and begin again",
    "New life",
    "Follow the goats",
    "Take back a row",
  ] {
    tab.click(step)
  }

  expect tab.attribute("Sound", "aria-pressed") == "true"
  expect tab.browser_messages().is_empty()
}

test "the picture of a restored carpet is the first one's, byte for byte" {
  set_time_limit(120s)
  tab = open_tab(home_address)
  visits: List<List<Text>> = [
    [],
    [css("#row-0"), "Follow the goats", "Join the salt caravan"],
    ["Put the first choice back"],
  ]
  for at, steps in visits {
    for step in steps { tab.click(step) }

    tab.click("Picture")
    expect becomes_true(10s, () => tab.downloads().size == at + 1)
  }

  pictures = tab.downloads()
  expect pictures[1].body != pictures[0].body
  expect pictures[2].body == pictures[0].body
}

test "the picture has the stitches, unless the first carpet is showing" {
  set_time_limit(120s)

  // Woven as a first life, the mended carpet's choices give the same knots, but for the stitches.
  (first, mended) = ("ccccccbbcccb", "cccaccbbcccc")
  expect chart(spelled(first, mended).bands) == chart(spelled(mended, mended).bands)
  tab = open_tab("/")
  for at, query in [mended, first, "{first}&then={mended}"] {
    tab.visit("/?life={query}")
    tab.click("Picture")
    expect becomes_true(10s, () => tab.downloads().size == at + 1)
  }

  tab.click("See the first carpet")
  tab.click("Picture")
  expect becomes_true(10s, () => tab.downloads().size == 4)
  pictures = tab.downloads()
  expect pictures[2].body != pictures[0].body and pictures[2].body != pictures[1].body
  expect pictures[3].body == pictures[1].body
}
