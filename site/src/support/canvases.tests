// Reads the loom's canvases back. The numbers are written out, and not taken from scene.stet or
// chart.stet, so that a slip in those shows here.
import test_tabs { BrowserTab, TestColor, css, open_tab, wait }
import ../chart
import ./lives { home_life, spelled }

// Long enough for the shuttle to cross the whole carpet, and for the loose wool to fall.
pub const weaving_time = 5s

pub fn open_woven(address: Str) -> BrowserTab {
  tab = open_tab(address)
  tab.set_frame_rate(10)
  wait(weaving_time)
  tab
}

// The color on one of the loom's canvases, at a point that's measured in knots.
pub fn color(tab: BrowserTab, canvas: Str, x: F64, y: F64) -> TestColor {
  knot = tab.bounding_box(css(canvas)).width / 153.0
  tab.color_at(css(canvas), x * knot, y * knot)
}

// `x` counts from the carpet's left edge, and `y` down from the top of the row.
pub fn knot(tab: BrowserTab, row: Int, x: Int, y: Int) -> TestColor {
  color(tab, "#knots", F64(32 + x) + 0.4, F64(19 + (11 - row) * 15 + y) + 0.4)
}

// Knots are shaded by up to 8% either way.
pub fn is_dyed(color: TestColor, r: Int, g: Int, b: Int) -> Bool {
  color.a == 255
    and [(color.r, r), (color.g, g), (color.b, b)].all(
      ((seen, dye)) => (seen - dye).abs() <= dye * 8 / 100 + 1
    )
}

// Reads a knot from every line of the canvas, going across as it goes up, and returns the lines
// where it isn't the chart's.
pub fn lines_unlike_chart(tab: BrowserTab, code: Str) -> List<Int> {
  knots = chart.of_carpet(spelled(home_life, code))
  size = tab.bounding_box(css("#knots")).width / 153.0
  var unlike = List<Int>()
  for line in 0..198 {
    x = line * 29 % 117
    seen = tab.color_at(css("#knots"), (F64(32 + x) + 0.4) * size, (F64(207 - line) + 0.4) * size)
    is_like = match knots[line * 117 + x] {
      some(dye) => is_dyed(seen, dye.red, dye.green, dye.blue)
      none => seen.a == 0
    }

    if not is_like { unlike.push(line) }
  }

  unlike
}

// Reads the outlines on the canvas from the bottom up, as a dash for a seam with stitches and the
// age of a row with stitches at both sides.
pub fn outlines(tab: BrowserTab) -> Text {
  var seen = List<Text>()
  for row, age in [7, 11, 15, 19, 24, 29, 35, 41, 48, 56, 66, 80] {
    if is_stitched(tab, row, 9, 14) { seen.push("-") }
    if is_stitched(tab, row, 9, 7) { seen.push("{age}") }
  }

  if is_stitched(tab, 11, 9, 0) { seen.push("-") }
  seen.join(" ")
}

// The two halves of the carpet have to agree. The blue is that of the strip's "mended".
pub fn is_stitched(tab: BrowserTab, row: Int, x: Int, y: Int) -> Bool {
  [left, right] = [x, 116 - x].map(at => is_dyed(knot(tab, row, at, y), 156, 198, 226))
    else panic("there are two halves")
  expect left == right
  left
}
