// The page in windows of every size and shape, from 320 by 256 up.
import random
import test_tabs { BoundingBox, BrowserTab, css, open_blank_tab }
import ./chart
import ./scene
import ./support/lives { with_goats }
import ./support/tabs { mended_address, open_calm, phone, rewoven_address }

with test_tabs

// A scroll stops at a whole pixel, so this allows for one.
fn is_within(inner: BoundingBox, outer: BoundingBox) -> Bool {
  outer.x - 1.0 <= inner.x
    and inner.x + inner.width <= outer.x + outer.width + 1.0
    and outer.y - 1.0 <= inner.y
    and inner.y + inner.height <= outer.y + outer.height + 1.0
}

fn is_in_panel(tab: BrowserTab, part: Str) -> Bool {
  is_within(tab.bounding_box(css(part)), tab.bounding_box(css("#panel")))
}

fn expect_page_fits(tab: BrowserTab, width: Int, height: Int) {
  for row in tab.bounding_boxes(css(".rows button")) { expect row.height >= 20.0 }

  ages = tab.bounding_boxes(css(".rows .age"))
  for at in 1..12 { expect not ages[at].overlaps(ages[at - 1]) }

  expect not tab.overflows_horizontally(css("html, .stage, .panel, .tools"))
  whole = BoundingBox { x: 0.0, y: 0.0, width: F64(width), height: F64(height) }
  for part in tab.bounding_boxes(css(".stage, .panel, .tools > button")) {
    expect is_within(part, whole)
  }
}

fn expect_lines_scroll_into_sight(tab: BrowserTab) {
  panel = tab.bounding_box(css("#panel"))
  for number in 1..=3 {
    line = ".detail .verse p:nth-child({number})"
    tab.scroll_by(css("#panel"), 0.0, tab.bounding_box(css(line)).y - panel.y)
    expect is_in_panel(tab, line)
  }
}

test "in a small, wide window, a row can be pressed and read, and the foot reached" {
  set_time_limit(120s)
  (width, height) = each((412, 400), (390, 380), (500, 480), (568, 320), (320, 256))
  tab = open_calm(mended_address, size: (width, height))
  expect_page_fits(tab, width, height)
  tab.click(css("#row-4"))
  expect is_within(tab.bounding_box(css("#row-4")), tab.bounding_box(css(".stage")))
  expect tab.texts(css("#detail")) == ["At 24 · Go after the lost sheep"]
  expect_page_fits(tab, width, height)

  // The lowest panel has to scroll to show the whole verse.
  expect is_in_panel(tab, ".detail .verse p:first-child")
  if height == 256 {
    expect_lines_scroll_into_sight(tab)
  } else {
    expect is_in_panel(tab, ".detail .verse")
  }

  // Pointing at a button fails if anything covers it.
  expect tab.count(css(".tools > button")) == 6
  for number in 1..=6 {
    tab.point_at(css(".tools > button:nth-of-type({number})"), 15.0, 15.0)
  }
}

// Every layout is tightest just beside a width or a height at which it changes, and those are
// whole numbers of rems.
fn sizes_to_try(least: Int, most: Int) -> List<Int> {
  List.filled_by(most - least + 1, at => least + at).filter(size => size % 16 is 15 | 0 | 1)
}

test "the page fits as a window is widened, whatever its height" {
  set_time_limit(120s)
  height = each(256, 481, 640)
  tab = open_calm(mended_address, size: (320, height))
  for width in sizes_to_try(320, 960) {
    tab.resize(width, height)
    expect_page_fits(tab, width, height)
  }
}

test "in any window, the row in hand is in sight, and each woven row can be seen and pressed" {
  set_time_limit(120s)
  seed = each(0..16)
  is_finished = seed % 2 == 0

  // Squaring makes small windows the likeliest.
  var draws = random.new(seed)
  (width, height) = (320 + draws.below(41).pow(2), 256 + draws.below(31).pow(2))
  address = if is_finished { mended_address } else { "/?life=aaaaaaa" }
  tab = open_calm(address, size: (width, height))
  stage = tab.bounding_box(css(".stage"))
  expect is_within(tab.bounding_box(css("#row-6")), stage)
  for row in 0..if is_finished { 12 } else { 7 } {
    tab.click(css("#row-{row}"))
    expect tab.attribute(css("#row-{row}"), "aria-pressed") == "true"
    expect is_within(tab.bounding_box(css("#row-{row}")), stage)
  }

  expect_page_fits(tab, width, height)
}

test "a low stage with a large carpet still shows the whole row in hand" {
  tab = open_calm(mended_address, size: (560, 256))
  expect is_within(tab.bounding_box(css("#row-6")), tab.bounding_box(css(".stage")))
}

test "in each layout, the style sheet lays every row's button over the band that's painted there" {
  tab = open_calm(mended_address, size: each((1280, 720), (768, 1024), phone, (844, 390)))
  picture = tab.bounding_box(css("#knots"))
  knot = picture.width / F64(scene.width)
  expect (picture.height - F64(scene.height) * knot).abs() < 0.5
  ages = tab.bounding_boxes(css(".rows .age"))
  for row, button in tab.bounding_boxes(css(".rows button")) {
    expect (button.x - picture.x - F64(scene.left) * knot).abs() < 0.5
    expect (button.y - picture.y - F64(scene.band_top(row)) * knot).abs() < 0.5
    expect (button.height - F64(chart.band_height) * knot).abs() < 0.5

    // The age comes just after the carpet's edge.
    expect 6.0 < ages[row].x - button.x - F64(chart.width) * knot < 11.0
  }
}

test "the page fits a phone either way up, and keeps the row in hand in sight" {
  (width, height) = each((360, 740), (844, 390))
  tab = open_blank_tab()
  tab.resize(width, height)
  tab.visit(rewoven_address(with_goats))
  for part in ["html", ".stage", ".panel", ".tools"] {
    expect not tab.overflows_horizontally(css(part))
  }

  (stage, row) = (tab.bounding_box(css(".stage")), tab.bounding_box(css("#row-2")))
  expect stage.y <= row.y and row.y + row.height <= stage.y + stage.height
}

test "on any screen, each press brings its verse into sight, with the heading that has the focus" {
  set_time_limit(120s)
  (width, height) = each((844, 340), (667, 320), (360, 560), (1280, 600))
  tab = open_calm("/?life=aaaaaaaaaa", size: (width, height))
  for control in [
    "Go to the surgeon",
    css("#row-3"),
    "Hand it down",
    css("#row-0"),
    "Follow the goats",
    css("#row-1"),  // This holds.
    css("#row-3"),  // This is a hole.
    "Say no, and plant trees",
    css("#row-3"),
    "Close this row",
  ] {
    tab.click(control)
    expect is_in_panel(tab, "#panel > :nth-child(1 of :has(.verse)) .verse")
    if control != "Close this row" { expect is_in_panel(tab, ":focus") }
  }
}

fn expect_way_to_mends(tab: BrowserTab, age: Int) {
  expect tab.texts(css(".to-mends")) == ["Mend the hole at {age}"]
  expect is_in_panel(tab, ".to-mends")
  for part in [".sung .verse", "#heading"] {
    expect is_in_panel(tab, part)
    expect not tab.bounding_box(css(part)).overlaps(tab.bounding_box(css(".to-mends")))
  }
}

test "on a phone, a button beneath the verse and the heading leads to the next hole's cards" {
  tab = open_calm(rewoven_address("baba--------"), size: phone)
  tab.click("Go after the lost sheep")
  expect_way_to_mends(tab, 35)
  expect not is_in_panel(tab, "[aria-label='Trade at the sea myself']")
  tab.click("Mend the hole at 35")
  expect is_in_panel(tab, "[aria-label='Trade at the sea myself']") and is_in_panel(tab, "#cards")
  expect tab.is_focused(css("#alternatives"))
  expect tab.address() == mended_address
  tab.click("Trade at the sea myself")
  expect tab.count(css(".to-mends")) == 0
}

test "the way to the mends is in sight however the lowest hole comes up, and only then" {
  set_time_limit(120s)
  tab = open_calm(mended_address, size: phone)
  expect_way_to_mends(tab, 35)
  for (away, back) in [
    (css("#row-6"), "Close this row"),
    ("See the first carpet", "See the first carpet"),
  ] {
    tab.click(away)
    expect tab.count(css(".to-mends")) == 0
    tab.click(back)
    expect_way_to_mends(tab, 35)
  }

  tab.click("Mend the hole at 35")
  tab.click("Other lives")
  tab.click("Walk with the pilgrims")
  expect_way_to_mends(tab, 41)
  tab.click("Mend the hole at 41")
  tab.back()
  expect_way_to_mends(tab, 35)

  // This leaves a verse of four lines, and both sentences on mending.
  tab.visit("/?life=abacccacabca&then=acacccac-bc-")
  tab.click("Buy him back")
  expect tab.count(css(".sung .verse p")) == 4 and tab.count(css(".mending")) == 2
  expect_way_to_mends(tab, 56)
}
