// The knots on the loom's canvas, as the shuttle ties them.
import test_tabs { BrowserTab, TestColor, css, open_tab, wait }
import ./support/canvases { is_dyed, knot, lines_unlike_chart, open_woven, weaving_time }
import ./support/lives { home_life, with_goats, with_pilgrims }
import ./support/tabs { home_address, mended_address, open_calm, rewoven_address }

with test_tabs

// Some knots from each place in each of the rows up to this one.
fn swatches(tab: BrowserTab, rows: Int) -> List<TestColor> {
  var colors = List<TestColor>()
  for row in 0..rows {
    for x in [15, 22, 28, 41, 101] { colors.push(knot(tab, row, x, 7)) }
  }

  colors
}

test "every line of the canvas follows the chart, through an unpicking, a mend and a restoring" {
  set_time_limit(120s)
  tab = open_woven(home_address)
  expect lines_unlike_chart(tab, home_life) == []
  tab.click(css("#row-5"))
  for (step, code) in [
    ("Walk with the pilgrims", with_pilgrims),
    ("Dig out and begin again", "aaaaacacaaaa"),
    ("Put the first choice back", home_life),
  ] {
    tab.click(step)
    wait(weaving_time)
    expect lines_unlike_chart(tab, code) == []
  }
}

test "the carpet is woven from the bottom up" {
  tab = open_tab("/")
  wait(1s)
  expect knot(tab, 0, 22, 7).a == 255 and knot(tab, 11, 22, 7).a == 0
  wait(3s)
  expect knot(tab, 11, 22, 7).a == 255
}

test "each row is painted with its own choice's ground and figures" {
  tab = open_woven("/?life=ba")

  // The goats are on rust and the foal on indigo, with Idris's white belt and the mare's coral
  // saddle.
  expect is_dyed(knot(tab, 0, 22, 7), 134, 62, 28) and is_dyed(knot(tab, 1, 22, 7), 32, 48, 98)
  expect is_dyed(knot(tab, 0, 40, 8), 240, 226, 196) and is_dyed(knot(tab, 1, 40, 6), 232, 112, 82)
  expect knot(tab, 2, 22, 7).a == 0
}

test "a hole shows the bare warp until it's mended, and the earlier rows never change" {
  tab = open_woven(home_address)
  before = swatches(tab, 5)
  tab.click(css("#row-5"))
  tab.click("Walk with the pilgrims")
  wait(weaving_time)
  for row in 0..12 { expect (knot(tab, row, 22, 7).a == 0) == (row == 7) }

  tab.click("Dig out and begin again")
  wait(weaving_time)
  expect is_dyed(knot(tab, 7, 22, 7), 30, 72, 52)
  expect swatches(tab, 5) == before
}

test "restoring repaints the first carpet, even while the shuttle is still tearing it" {
  set_time_limit(120s)
  tab = open_woven(home_address)
  before = swatches(tab, 12)
  tab.click(css("#row-0"))
  tab.click("Follow the goats")
  wait(2s)
  expect knot(tab, 3, 22, 7).a == 0
  tab.click("Put the first choice back")
  tab.resize(1200, 1000)
  tab.resize(1280, 720)
  wait(weaving_time)
  expect swatches(tab, 12) == before
}

test "the first carpet is shown at once, and so is everything if motion is reduced" {
  tab = open_calm(rewoven_address(with_goats))
  wait(100ms)
  expect knot(tab, 11, 58, 7).a == 255 and knot(tab, 11, 22, 7).a == 0
  tab.set_reduced_motion(false)
  tab.click("See the first carpet")
  wait(100ms)
  expect knot(tab, 11, 22, 7).a == 255
}

type WayBack = restoring | second_press | first_choice | forward

test "however a look at the first carpet ends, the next unpicking is woven line by line" {
  set_time_limit(120s)
  way = each(WayBack.restoring, :second_press, :first_choice, :forward)
  tab = open_tab(mended_address)
  tab.set_frame_rate(4)

  // This leaves the first carpet for Forward to go to.
  tab.click("Put the first choice back")
  tab.back()
  tab.click("See the first carpet")
  wait(500ms)
  match way {
    :restoring => tab.click("Put the first choice back")
    :second_press => {
      tab.click("See the first carpet")
      tab.click("Put the first choice back")
    }
    :first_choice => {
      tab.click(css("#row-0"))
      tab.click("Sit at Nana’s loom")
    }
    :forward => tab.forward()
  }

  wait(weaving_time)
  tab.click(css("#row-0"))
  tab.click("Follow the goats")
  wait(500ms)
  expect knot(tab, 11, 22, 7).a == 255
  wait(weaving_time)
  expect knot(tab, 11, 22, 7).a == 0
}
