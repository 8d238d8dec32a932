// The stitches round the mends, on the loom's canvas.
import test_tabs { BrowserTab, css, wait }
import ./support/canvases {
  is_stitched, knot, lines_unlike_chart, open_woven, outlines, weaving_time,
}
import ./support/lives { with_goats }
import ./support/tabs { mended_address, open_calm, phone, rewoven_address }

with test_tabs

fn knots_differing(tab: BrowserTab) -> Text { tab.texts(css(".knots"))[0].cut(' ').0 }

test "the shuttle ties a mend's stitches, and leaves the holes bare" {
  set_time_limit(120s)
  tab = open_woven(rewoven_address(with_goats))
  expect outlines(tab) == "" and knots_differing(tab) == "10,028"
  tab.click("Stay and nurse Mother")
  expect tab.address() == rewoven_address("bac-aa-aaaaa")
  expect not is_stitched(tab, 3, 9, 14)
  wait(weaving_time)
  expect outlines(tab) == "- 15 -"
  for row in 0..12 { expect (knot(tab, row, 22, 7).a == 0) == (row is 3 | 6) }

  tab.click("Say no, and plant trees")
  wait(weaving_time)
  expect outlines(tab) == "- 15 19 -"
}

test "the unpicked row has no stitches, and a mend in the top row has all four sides" {
  expect outlines(open_woven(rewoven_address("aacaaaaaaaaa"))) == ""
  expect outlines(open_woven("/?life=ccccccbbcccb&then=cccaccbbcccc")) == "- 80 -"
}

test "a mend's stitches go when it's undone, and come back with Back" {
  set_time_limit(120s)
  tab = open_woven(mended_address)

  // Without the stitches, 4,279 knots differ. Each of the four seams adds 75, and the sides add
  // none, since a mend's ground differs already.
  expect outlines(tab) == "- 15 - - 24 -" and knots_differing(tab) == "4,579"
  tab.click(css("#row-2"))
  tab.click("Stay and nurse Mother")
  wait(weaving_time)
  expect tab.address() == rewoven_address("bac-aa-aaaaa") and outlines(tab) == "- 15 -"
  expect lines_unlike_chart(tab, "bac-aa-aaaaa") == []
  tab.back()
  wait(weaving_time)
  expect outlines(tab) == "- 15 - - 24 -"
}

test "the first carpet has no stitches, whether it's looked at or put back" {
  set_time_limit(120s)
  tab = open_woven(mended_address)
  for expected in ["", "- 15 - - 24 -"] {
    tab.click("See the first carpet")
    wait(200ms)
    expect outlines(tab) == expected
  }

  tab.click("Put the first choice back")
  wait(weaving_time)
  expect outlines(tab) == "" and knots_differing(tab) == "0"
}

test "on a phone, the whole outline of a mend two rows below the hole is in sight" {
  tab = open_calm(mended_address, size: phone)
  wait(100ms)
  expect outlines(tab) == "- 15 - - 24 -"
  (stage, row) = (tab.bounding_box(css(".stage")), tab.bounding_box(css("#row-4")))
  expect stage.y < row.y and row.y + row.height <= stage.y + stage.height
}
