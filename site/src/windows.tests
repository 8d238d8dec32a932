// The page in windows of every size and shape, from 320 by 256 up.
import random
import test_tabs { BoundingBox, BrowserTab, css, open_blank_tab }
import ./support/tabs { mended_address, open_calm }

with test_tabs

// A scroll stops at a whole pixel, so this allows for one.
fn is_within(inner: BoundingBox, outer: BoundingBox) -> Bool {
  outer.x - 1.0 <= inner.x
    and inner.x + inner.width <= outer.x + outer.width + 1.0
    and outer.y - 1.0 <= inner.y
    and inner.y + inner.height <= outer.y + outer.height + 1.0
}

fn expect_page_fits(tab: BrowserTab, width: Int, height: Int) {
  for row in tab.bounding_boxes(css(".rows button")) { expect row.height >= 20.0 }

  ages = tab.bounding_boxes(css(".rows .age"))
  for at in 1..12 { expect not ages[at].overlaps(ages[at - 1]) }

  expect not tab.overflows_horizontally(css("html, .stage, .panel, .tools"))
  whole = BoundingBox { x: 0.0, y: 0.0, width: F64(width), height: F64(height) }
  for part in tab.bounding_boxes(css(".stage, .panel, .tools > button")) {
    expect is_within(part, whole)
  }
}

fn expect_lines_scroll_into_sight(tab: BrowserTab, panel: BoundingBox) {
  for number in 1..=3 {
    line = css(".detail .verse p:nth-child({number})")
    tab.scroll_by(css("#panel"), 0.0, tab.bounding_box(line).y - panel.y)
    expect is_within(tab.bounding_box(line), panel)
  }
}

test "in a small, wide window, a row can be pressed and read, and the foot reached" {
  set_time_limit(120s)
  (width, height) = each((412, 400), (390, 380), (500, 480), (568, 320), (320, 256))
  tab = open_calm(mended_address, size: (width, height))
  expect_page_fits(tab, width, height)
  tab.click(css("#row-4"))
  expect is_within(tab.bounding_box(css("#row-4")), tab.bounding_box(css(".stage")))
  expect tab.texts(css("#detail")) == ["At 24 · Go after the lost sheep"]
  expect_page_fits(tab, width, height)

  // The lowest panel has to scroll to show the whole verse.
  panel = tab.bounding_box(css("#panel"))
  expect is_within(tab.bounding_box(css(".detail .verse p:first-child")), panel)
  if height == 256 {
    expect_lines_scroll_into_sight(tab, panel)
  } else {
    expect is_within(tab.bounding_box(css(".detail .verse")), panel)
  }

  // Pointing at a button fails if anything covers it.
  expect tab.count(css(".tools > button")) == 6
  for number in 1..=6 {
    tab.point_at(css(".tools > button:nth-of-type({number})"), 15.0, 15.0)
  }
}

// Every layout is tightest just beside a width or a height at which it changes, and those are
// whole numbers of rems.
fn sizes_to_try(least: Int, most: Int) -> List<Int> {
  List.filled_by(most - least + 1, at => least + at).filter(size => size % 16 is 15 | 0 | 1)
}

test "the page fits as a window is widened, whatever its height" {
  set_time_limit(120s)
  height = each(256, 481, 640)
  tab = open_calm(mended_address, size: (320, height))
  for width in sizes_to_try(320, 960) {
    tab.resize(width, height)
    expect_page_fits(tab, width, height)
  }
}

test "in any window, the row in hand is in sight, and each woven row can be seen and pressed" {
  set_time_limit(120s)
  seed = each(0..16)
  is_finished = seed % 2 == 0

  // Squaring makes small windows the likeliest.
  var draws = random.new(seed)
  (width, height) = (320 + draws.below(41).pow(2), 256 + draws.below(31).pow(2))
  tab = open_calm(
    if is_finished { mended_address } else { "/?life=aaaaaaa" },
    size: (width, height),
  )
  stage = tab.bounding_box(css(".stage"))
  expect is_within(tab.bounding_box(css("#row-6")), stage)
  for row in 0..if is_finished { 12 } else { 7 } {
    tab.click(css("#row-{row}"))
    expect tab.attribute(css("#row-{row}"), "aria-pressed") == "true"
    expect is_within(tab.bounding_box(css("#row-{row}")), stage)
  }

  expect_page_fits(tab, width, height)
}

test "a low stage with a large carpet still shows the whole row in hand" {
  tab = open_calm(mended_address, size: (560, 256))
  expect is_within(tab.bounding_box(css("#row-6")), tab.bounding_box(css(".stage")))
}
