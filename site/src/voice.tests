import test_tabs { css, open_tab }
import ./samples { spelled }

type Listener {}

Listener is Speaker {
  fn play(self, _notes: List<Note>) {}
}

with test_tabs, Speaker = Listener {}

fn heard() -> List<Note> { Speaker.play.calls.last()?.args.notes else [] }

test "she keeps to the verse in the panel while the first carpet is on the loom" {
  rewoven = spelled("aaaaaaaaaaaa", "caaaaaaaaaaa").bands[0]
  tab = open_tab("/?life=aaaaaaaaaaaa&then=caaaaaaaaaaa")
  tab.click("Sound")
  expect heard() == tune(rewoven)
  tab.click("See the first carpet")
  expect tab.texts(css("#sung")) == ["At 7 · Listen at the school"]
  expect heard() == tune(rewoven)
}
