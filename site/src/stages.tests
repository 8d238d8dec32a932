import ./story { chapters }
import ./support/lives { Pick, Row, lived }

// Reads an address as the page does, from its two parts.
fn opened(address: Str) -> Stage? {
  (life, then) = address.cut_text("&then=")
  Stage.read(life.strip_prefix("?life=").map(it => Text(it)), then.map(it => Text(it)))
}

// Tries each change as an unpicking and then as a mend, so that most of them are made.
fn played(picks: [Pick; 12], changes: [(Row, Pick)]) -> Stage {
  var carpet = Carpet(lived(picks))
  for (row, pick) in changes {
    choice = chapters[row].choices[pick]
    if not carpet.unpick(row, choice) { _ = carpet.mend(row, choice) }
  }

  :finished(carpet)
}

test "the welcome, and each row of a first weaving, opens from its address" (picks: [Pick; 12]) {
  expect opened(Stage.welcome.address().text()) == Stage.welcome
  var life = lived(picks)
  for rows in reverse 0..=12 {
    stage = Stage.of_life(life)
    expect (stage is :finished(_)) == (rows == 12) and stage.has_rows() == (rows > 0)
    expect opened(stage.address().text()) == stage
    life.take_back()
  }
}

test "any carpet opens from its address" (picks: [Pick; 12], changes: List<(Row, Pick)>) {
  stage = played(picks, changes)
  expect opened(stage.address().text()) == stage
}

test "a link with a wrong letter is refused, or else opens just what it spells" (
  picks: [Pick; 12],
  changes: List<(Row, Pick)>,
  row: Row,
) {
  :finished(carpet) = played(picks, changes) else panic("it's finished")
  (life, then) = (codes.spell(carpet.first.bands), codes.spell(carpet.bands))
  for letter in ["a", "b", "c", "-", "d", "é", ""] {
    mistyped = "{then[..row]}{letter}{then[row + 1..]}"
    stage = Stage.read(life, mistyped) else continue
    expect stage is :finished(it) and it.first == carpet.first and codes.spell(it.bands) == mistyped
  }
}
