import test_tabs { BrowserTab, css, open_tab }
import ./support/lives { home_life, spelled, with_school }
import ./support/tabs { open_calm, rewoven_address }
import ./tunes { phrase }

type Listener {}

Listener is Speaker {
  fn play(self, _notes: List<Note>) {}
}

with test_tabs, Speaker = Listener {}

fn heard() -> List<Note> { Speaker.play.calls.last()?.args.notes else [] }

test "she keeps to the verse in the panel while the first carpet is on the loom" {
  rewoven = spelled(home_life, with_school).bands[0]
  tab = open_tab(rewoven_address(with_school))
  tab.click("Sound")
  expect heard() == tune(rewoven)
  tab.click("See the first carpet")
  expect tab.texts(css("#sung")) == ["At 7 · Listen at the school"]
  expect heard() == tune(rewoven)
}

// The tune of the words at the top of the panel. A hole's words are struck out, and aren't sung.
fn tune_shown(tab: BrowserTab) -> List<Note> {
  lines = tab.texts(css("#panel > section:nth-child(1 of :has(.verse)):not(.hole) .verse p"))
  if lines.is_empty() { return [Note { semitones: 0, beats: 4.0 }] }
  var notes = List<Note>()
  for at, line in lines { notes.append(phrase(line, is_last: at == lines.size - 1)) }

  notes
}

test "after any kind of press, she hums the words that the panel shows, until the sound is off" {
  set_time_limit(120s)
  tab = open_calm("/?life=aaaaaaaaa")
  expect heard() == []
  for control in [
    "Sound",
    "Gather the weavers",
    css("#row-3"),
    "Take back a row",
    "Gather the weavers",
    "Go to the surgeon",
    "Hand it down",
    css("#row-0"),
    "Follow the goats",
    css("#row-3"),  // This is a hole.
    "Close this row",
    "Join the salt caravan",
    "See the first carpet",
    css("#row-3"),  // Now it holds, with a substitute.
    "See the first carpet",
    "See the first carpet",
    "Put the first choice back",
  ] {
    tab.click(control)
    expect heard() == tune_shown(tab)
  }

  tab.click("Sound")
  expect heard() == []
}
