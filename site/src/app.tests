import test_tabs { BrowserTab, TestColor, css, open_blank_tab, open_tab, wait }
import ./chart
import ./story { chapters }
import ./support/lives { home_life, spelled, with_goats, with_pilgrims, with_school }
import ./support/tabs { home_address, mended_address, open_calm, rewoven_address }

with test_tabs

// Long enough for the shuttle to cross the whole carpet, and for the loose wool to fall.
const weaving_time = 5s

fn open_woven(address: Str) -> BrowserTab {
  tab = open_tab(address)
  tab.set_frame_rate(10)
  wait(weaving_time)
  tab
}

// The color on one of the loom's canvases, at a point that's measured in knots.
fn color(tab: BrowserTab, canvas: Str, x: F64, y: F64) -> TestColor {
  knot = tab.bounding_box(css(canvas)).width / 153.0
  tab.color_at(css(canvas), x * knot, y * knot)
}

// `x` counts from the carpet's left edge, and `y` down from the top of the row.
fn knot(tab: BrowserTab, row: Int, x: Int, y: Int) -> TestColor {
  color(tab, "#knots", F64(32 + x) + 0.4, F64(19 + (11 - row) * 15 + y) + 0.4)
}

// Knots are shaded by up to 8% either way.
fn is_dyed(color: TestColor, r: Int, g: Int, b: Int) -> Bool {
  color.a == 255
    and [(color.r, r), (color.g, g), (color.b, b)].all(
      ((seen, dye)) => (seen - dye).abs() <= dye * 8 / 100 + 1
    )
}

// Some knots from each place in each of the rows up to this one.
fn swatches(tab: BrowserTab, rows: Int) -> List<TestColor> {
  var colors = List<TestColor>()
  for row in 0..rows {
    for x in [15, 22, 28, 41, 101] { colors.push(knot(tab, row, x, 7)) }
  }

  colors
}

// Reads a knot from every line of the canvas, going across as it goes up, and returns the lines
// where it isn't the chart's.
fn lines_unlike_chart(tab: BrowserTab, code: Str) -> List<Int> {
  knots = chart.of_carpet(spelled(home_life, code))
  size = tab.bounding_box(css("#knots")).width / 153.0
  var unlike = List<Int>()
  for line in 0..198 {
    x = line * 29 % 117
    seen = tab.color_at(css("#knots"), (F64(32 + x) + 0.4) * size, (F64(207 - line) + 0.4) * size)
    is_like = match knots[line * 117 + x] {
      some(dye) => is_dyed(seen, dye.red, dye.green, dye.blue)
      none => seen.a == 0
    }

    if not is_like { unlike.push(line) }
  }

  unlike
}

test "every line of the canvas follows the chart, through an unpicking, a mend and a restoring" {
  set_time_limit(120s)
  tab = open_woven(home_address)
  expect lines_unlike_chart(tab, home_life) == []
  tab.click(css("#row-5"))
  for (step, code) in [
    ("Walk with the pilgrims", with_pilgrims),
    ("Dig out and begin again", "aaaaacacaaaa"),
    ("Put the first choice back", home_life),
  ] {
    tab.click(step)
    wait(weaving_time)
    expect lines_unlike_chart(tab, code) == []
  }
}

test "the carpet is woven from the bottom up" {
  tab = open_tab("/")
  wait(1s)
  expect knot(tab, 0, 22, 7).a == 255 and knot(tab, 11, 22, 7).a == 0
  wait(3s)
  expect knot(tab, 11, 22, 7).a == 255
}

test "each row is painted with its own choice's ground and figures" {
  tab = open_woven("/?life=ba")

  // The goats are on rust and the foal on indigo, with Idris's white belt and the mare's coral
  // saddle.
  expect is_dyed(knot(tab, 0, 22, 7), 134, 62, 28) and is_dyed(knot(tab, 1, 22, 7), 32, 48, 98)
  expect is_dyed(knot(tab, 0, 40, 8), 240, 226, 196) and is_dyed(knot(tab, 1, 40, 6), 232, 112, 82)
  expect knot(tab, 2, 22, 7).a == 0
}

test "a hole shows the bare warp until it's mended, and the earlier rows never change" {
  tab = open_woven(home_address)
  before = swatches(tab, 5)
  tab.click(css("#row-5"))
  tab.click("Walk with the pilgrims")
  wait(weaving_time)
  for row in 0..12 { expect (knot(tab, row, 22, 7).a == 0) == (row == 7) }

  tab.click("Dig out and begin again")
  wait(weaving_time)
  expect is_dyed(knot(tab, 7, 22, 7), 30, 72, 52)
  expect swatches(tab, 5) == before
}

test "restoring repaints the first carpet, even while the shuttle is still tearing it" {
  set_time_limit(120s)
  tab = open_woven(home_address)
  before = swatches(tab, 12)
  tab.click(css("#row-0"))
  tab.click("Follow the goats")
  wait(2s)
  expect knot(tab, 3, 22, 7).a == 0
  tab.click("Put the first choice back")
  tab.resize(1200, 1000)
  tab.resize(1280, 720)
  wait(weaving_time)
  expect swatches(tab, 12) == before
}

test "the first carpet is shown at once, and so is everything if motion is reduced" {
  tab = open_calm(rewoven_address(with_goats))
  wait(100ms)
  expect knot(tab, 11, 58, 7).a == 255 and knot(tab, 11, 22, 7).a == 0
  tab.set_reduced_motion(false)
  tab.click("See the first carpet")
  wait(100ms)
  expect knot(tab, 11, 22, 7).a == 255
}

type WayBack = restoring | second_press | first_choice | forward

test "however a look at the first carpet ends, the next unpicking is woven line by line" {
  set_time_limit(120s)
  way = each(WayBack.restoring, :second_press, :first_choice, :forward)
  tab = open_tab(mended_address)
  tab.set_frame_rate(4)

  // This leaves the first carpet for Forward to go to.
  tab.click("Put the first choice back")
  tab.back()
  tab.click("See the first carpet")
  wait(500ms)
  match way {
    :restoring => tab.click("Put the first choice back")
    :second_press => {
      tab.click("See the first carpet")
      tab.click("Put the first choice back")
    }
    :first_choice => {
      tab.click(css("#row-0"))
      tab.click("Sit at Nana’s loom")
    }
    :forward => tab.forward()
  }

  wait(weaving_time)
  tab.click(css("#row-0"))
  tab.click("Follow the goats")
  wait(500ms)
  expect knot(tab, 11, 22, 7).a == 255
  wait(weaving_time)
  expect knot(tab, 11, 22, 7).a == 0
}

test "a thread rings the figure that was needed, and the one in the row that brought it" {
  // The caravan in the third row needed the mare, from the second.
  tab = open_woven("/?life=bab")
  expect is_dyed(color(tab, "#threads", 47.5 + 6.9, 161.5), 134, 191, 224)
  expect is_dyed(color(tab, "#threads", 73.5 + 6.9, 176.5), 134, 191, 224)
  expect color(tab, "#threads", 73.5 + 6.9, 191.5).a == 0
}

// Reads the carpet's edge, where each place in each band has a lane. A thread has to end in the
// lane of each figure that's needed or leaned on, and in no other. A substitute's begins with
// white.
fn expect_threads_shown(tab: BrowserTab, code: Str) {
  carpet = spelled(home_life, code)
  var ends = Set<(Int, Int)>(), white = Set<(Int, Int)>()
  for row, band in carpet.bands {
    first = carpet.first.bands[row]
    for at, thread in band.threads {
      _ = ends.add((row, at))
      it = thread else continue
      gift = carpet.bands[it.from].choice.gifts.find(it.way.thing) else panic("it wasn't brought")
      _ = ends.add((it.from, 2 - gift))
      if band.choice == first.choice and first.threads[at]?.way != it.way {
        _ = white.add((row, at))
      }
    }
  }

  for row in 0..12 {
    for place in 0..3 {
      seen = color(tab, "#threads", 32.4, F64(22 + (11 - row) * 15) + 4.5 * F64(place))
      expect (seen.a > 0) == ends.has((row, place))
      if place < carpet.bands[row].threads.size {
        expect (min(seen.r, seen.b) > 200) == white.has((row, place))
      }
    }
  }
}

test "the threads on the canvas are those of the carpet that's showing, with substitutes marked" {
  set_time_limit(120s)
  (title, code) = each(("Listen at the school", with_school), ("Follow the goats", with_goats))
  tab = open_woven(home_address)
  tab.click(css("#row-0"))
  tab.click(title)
  wait(weaving_time)
  expect_threads_shown(tab, code)
  tab.click("See the first carpet")
  wait(200ms)
  expect_threads_shown(tab, home_life)
}

test "picking a row shades the rows that no thread joins to it" {
  // At 24 she needed Anush, from 15, and the house that it brought was needed at 29.
  tab = open_woven(home_address)
  tab.click(css("#row-4"))
  wait(100ms)
  for row in 0..12 {
    is_clear = color(tab, "#threads", 120.0, F64(26 + (11 - row) * 15)).a == 0
    expect is_clear == (row is 2 | 4 | 5)
  }
}

test "the page fits a phone either way up, and keeps the row in hand in sight" {
  (width, height) = each((360, 740), (844, 390))
  tab = open_blank_tab()
  tab.resize(width, height)
  tab.visit(rewoven_address(with_goats))
  for part in ["html", ".stage", ".panel", ".tools"] {
    expect not tab.overflows_horizontally(css(part))
  }

  (stage, row) = (tab.bounding_box(css(".stage")), tab.bounding_box(css("#row-2")))
  expect stage.y <= row.y and row.y + row.height <= stage.y + stage.height
}

fn is_in_sight(tab: BrowserTab, part: Str) -> Bool {
  (panel, box) = (tab.bounding_box(css("#panel")), tab.bounding_box(css(part)))
  panel.y - 1.0 <= box.y and box.y + box.height <= panel.y + panel.height + 1.0
}

test "on any screen, each press brings its verse into sight, with the heading that has the focus" {
  set_time_limit(120s)
  (width, height) = each((844, 340), (667, 320), (360, 560), (1280, 600))
  tab = open_calm("/?life=aaaaaaaaaa", size: (width, height))
  for control in [
    "Go to the surgeon",
    css("#row-3"),
    "Hand it down",
    css("#row-0"),
    "Follow the goats",
    css("#row-1"),  // This holds.
    css("#row-3"),  // This is a hole.
    "Say no, and plant trees",
    css("#row-3"),
    "Close this row",
  ] {
    tab.click(control)
    expect is_in_sight(tab, "#panel > :nth-child(1 of :has(.verse)) .verse")
    if control != "Close this row" { expect is_in_sight(tab, ":focus") }
  }
}

const phone = (390, 800)

fn expect_way_to_mends(tab: BrowserTab, age: Int) {
  expect tab.texts(css(".to-mends")) == ["Mend the hole at {age}"]
  expect is_in_sight(tab, ".to-mends")
  for part in [".sung .verse", "#heading"] {
    expect is_in_sight(tab, part)
    expect not tab.bounding_box(css(part)).overlaps(tab.bounding_box(css(".to-mends")))
  }
}

test "on a phone, a button beneath the verse and the heading leads to the next hole's cards" {
  tab = open_calm(rewoven_address("baba--------"), size: phone)
  tab.click("Go after the lost sheep")
  expect_way_to_mends(tab, 35)
  expect not is_in_sight(tab, "[aria-label='Trade at the sea myself']")
  tab.click("Mend the hole at 35")
  expect is_in_sight(tab, "[aria-label='Trade at the sea myself']") and is_in_sight(tab, "#cards")
  expect tab.is_focused(css("#alternatives"))
  expect tab.address() == mended_address
  tab.click("Trade at the sea myself")
  expect tab.count(css(".to-mends")) == 0
}

test "the way to the mends is in sight however the lowest hole comes up, and only then" {
  set_time_limit(120s)
  tab = open_calm(mended_address, size: phone)
  expect_way_to_mends(tab, 35)
  for (away, back) in [
    (css("#row-6"), "Close this row"),
    ("See the first carpet", "See the first carpet"),
  ] {
    tab.click(away)
    expect tab.count(css(".to-mends")) == 0
    tab.click(back)
    expect_way_to_mends(tab, 35)
  }

  tab.click("Mend the hole at 35")
  tab.click("Other lives")
  tab.click("Walk with the pilgrims")
  expect_way_to_mends(tab, 41)
  tab.click("Mend the hole at 41")
  tab.back()
  expect_way_to_mends(tab, 35)

  // This leaves a verse of four lines, and both sentences on mending.
  tab.visit("/?life=abacccacabca&then=acacccac-bc-")
  tab.click("Buy him back")
  expect tab.count(css(".sung .verse p")) == 4 and tab.count(css(".mending")) == 2
  expect_way_to_mends(tab, 56)
}

test "nothing that's pressed at random makes the page panic" {
  set_time_limit(120s)
  tab = open_tab(each("/", mended_address))
  tab.set_frame_rate(4)
  tab.run_random_steps(60)
}

// Reads the outlines on the canvas from the bottom up, as a dash for a seam with stitches and the
// age of a row with stitches at both sides.
fn outlines(tab: BrowserTab) -> Text {
  var seen = List<Text>()
  for row, age in [7, 11, 15, 19, 24, 29, 35, 41, 48, 56, 66, 80] {
    if is_stitched(tab, row, 9, 14) { seen.push("-") }
    if is_stitched(tab, row, 9, 7) { seen.push("{age}") }
  }

  if is_stitched(tab, 11, 9, 0) { seen.push("-") }
  seen.join(" ")
}

// The two halves of the carpet have to agree. The blue is that of the strip's "mended".
fn is_stitched(tab: BrowserTab, row: Int, x: Int, y: Int) -> Bool {
  [left, right] = [x, 116 - x].map(at => is_dyed(knot(tab, row, at, y), 156, 198, 226))
    else panic("there are two halves")
  expect left == right
  left
}

fn knots_differing(tab: BrowserTab) -> Text { tab.texts(css(".knots"))[0].cut(' ').0 }

test "the shuttle ties a mend's stitches, and leaves the holes bare" {
  set_time_limit(120s)
  tab = open_woven(rewoven_address(with_goats))
  expect outlines(tab) == "" and knots_differing(tab) == "10,028"
  tab.click("Stay and nurse Mother")
  expect tab.address() == rewoven_address("bac-aa-aaaaa")
  expect not is_stitched(tab, 3, 9, 14)
  wait(weaving_time)
  expect outlines(tab) == "- 15 -"
  for row in 0..12 { expect (knot(tab, row, 22, 7).a == 0) == (row is 3 | 6) }

  tab.click("Say no, and plant trees")
  wait(weaving_time)
  expect outlines(tab) == "- 15 19 -"
}

test "the unpicked row has no stitches, and a mend in the top row has all four sides" {
  expect outlines(open_woven(rewoven_address("aacaaaaaaaaa"))) == ""
  expect outlines(open_woven("/?life=ccccccbbcccb&then=cccaccbbcccc")) == "- 80 -"
}

test "a mend's stitches go when it's undone, and come back with Back" {
  set_time_limit(120s)
  tab = open_woven(mended_address)

  // Without the stitches, 4,279 knots differ. Each of the four seams adds 75, and the sides add
  // none, since a mend's ground differs already.
  expect outlines(tab) == "- 15 - - 24 -" and knots_differing(tab) == "4,579"
  tab.click(css("#row-2"))
  tab.click("Stay and nurse Mother")
  wait(weaving_time)
  expect tab.address() == rewoven_address("bac-aa-aaaaa") and outlines(tab) == "- 15 -"
  expect lines_unlike_chart(tab, "bac-aa-aaaaa") == []
  tab.back()
  wait(weaving_time)
  expect outlines(tab) == "- 15 - - 24 -"
}

test "the first carpet has no stitches, whether it's looked at or put back" {
  set_time_limit(120s)
  tab = open_woven(mended_address)
  for expected in ["", "- 15 - - 24 -"] {
    tab.click("See the first carpet")
    wait(200ms)
    expect outlines(tab) == expected
  }

  tab.click("Put the first choice back")
  wait(weaving_time)
  expect outlines(tab) == "" and knots_differing(tab) == "0"
}

test "on a phone, the whole outline of a mend two rows below the hole is in sight" {
  tab = open_calm(mended_address, size: phone)
  wait(100ms)
  expect outlines(tab) == "- 15 - - 24 -"
  (stage, row) = (tab.bounding_box(css(".stage")), tab.bounding_box(css("#row-4")))
  expect stage.y < row.y and row.y + row.height <= stage.y + stage.height
}

test "going on with a finished carpet keeps its unpicking, its mends and their stitches" {
  set_time_limit(120s)
  tab = open_calm("/")
  tab.click("Weave her life")
  for chapter in chapters { tab.click(chapter.choices[0].title) }

  for step in ["Other lives", "Follow the goats", "Join the salt caravan"] { tab.click(step) }

  tab.back()
  tab.click("Go on with her life")
  expect tab.address() == rewoven_address("baba--------")
  wait(100ms)
  expect outlines(tab) == "- 15 -"
  tab.back()
  tab.click("Weave her life")
  expect tab.address() == "/?life=" and tab.count(css(".rows .title")) == 0
}
