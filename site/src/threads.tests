// The threads on the loom's canvas, and the rows that they pick out.
import test_tabs { BrowserTab, css, wait }
import ./support/canvases { color, is_dyed, open_woven, weaving_time }
import ./support/lives { home_life, spelled, with_goats, with_school }
import ./support/tabs { home_address }

with test_tabs

test "a thread rings the figure that was needed, and the one in the row that brought it" {
  // The caravan in the third row needed the mare, from the second.
  tab = open_woven("/?life=bab")
  expect is_dyed(color(tab, "#threads", 47.5 + 6.9, 161.5), 134, 191, 224)
  expect is_dyed(color(tab, "#threads", 73.5 + 6.9, 176.5), 134, 191, 224)
  expect color(tab, "#threads", 73.5 + 6.9, 191.5).a == 0
}

// Reads the carpet's edge, where each place in each band has a lane. A thread has to end in the
// lane of each figure that's needed or leaned on, and in no other. A substitute's begins with
// white.
fn expect_threads_shown(tab: BrowserTab, code: Str) {
  carpet = spelled(home_life, code)
  var ends = Set<(Int, Int)>(), white = Set<(Int, Int)>()
  for row, band in carpet.bands {
    first = carpet.first.bands[row]
    for at, thread in band.threads {
      _ = ends.add((row, at))
      it = thread else continue
      gift = carpet.bands[it.from].choice.gifts.find(it.way.thing) else panic("it wasn't brought")
      _ = ends.add((it.from, 2 - gift))
      if band.choice == first.choice and first.threads[at]?.way != it.way {
        _ = white.add((row, at))
      }
    }
  }

  for row in 0..12 {
    for place in 0..3 {
      seen = color(tab, "#threads", 32.4, F64(22 + (11 - row) * 15) + 4.5 * F64(place))
      expect (seen.a > 0) == ends.has((row, place))
      if place < carpet.bands[row].threads.size {
        expect (min(seen.r, seen.b) > 200) == white.has((row, place))
      }
    }
  }
}

test "the threads on the canvas are those of the carpet that's showing, with substitutes marked" {
  set_time_limit(120s)
  (title, code) = each(("Listen at the school", with_school), ("Follow the goats", with_goats))
  tab = open_woven(home_address)
  tab.click(css("#row-0"))
  tab.click(title)
  wait(weaving_time)
  expect_threads_shown(tab, code)
  tab.click("See the first carpet")
  wait(200ms)
  expect_threads_shown(tab, home_life)
}

test "picking a row shades the rows that no thread joins to it" {
  // At 24 she needed Anush, from 15, and the house that it brought was needed at 29.
  tab = open_woven(home_address)
  tab.click(css("#row-4"))
  wait(100ms)
  for row in 0..12 {
    is_clear = color(tab, "#threads", 120.0, F64(26 + (11 - row) * 15)).a == 0
    expect is_clear == (row is 2 | 4 | 5)
  }
}
