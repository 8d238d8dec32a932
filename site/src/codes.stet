// Spells a carpet as letters for the page's address: a, b or c for the choice in each row, and a
// dash for a hole. Reading one replays it through the rules, so no address can break them.
import ./bands { Band }
import ./carpet { Carpet }
import ./choices { Choice }
import ./life { Life }
import ./story { chapters }

const letters = "abc"

pub fn spell(bands: [Band]) -> Text {
  var code = ""
  for row, band in bands {
    at = option_number(row, band.choice)
    code.add(if band.holds() { letters[at..at + 1] } else { "-" })
  }

  code
}

// The position of a choice among those of its row.
pub fn option_number(row: Size, choice: Choice) -> Size {
  chapters[row].choices.find(choice) else panic("the choice belongs to another row")
}

fn choice_for(row: Size, letter: u8) -> Choice? {
  chapter = try chapters.get(row)
  chapter.choices.get(try letters.find(letter))
}

pub fn read_life(code: Str) -> Life? {
  var life = Life()
  for row, letter in code.bytes {
    if not life.add(try choice_for(row, letter)) { return none }
  }

  life
}

// The first row that differs from the first life was unpicked, and any others were mended.
pub fn read_carpet(first: Life, code: Str) -> Carpet? {
  var carpet = Carpet(first)
  if code.size != first.bands.size { return none }
  for row, letter in code.bytes {
    choice = choice_for(row, letter) else continue
    if choice == carpet.bands[row].choice { continue }
    _ = if carpet.unpicked is none { carpet.unpick(row, choice) } else { carpet.mend(row, choice) }
  }

  if spell(carpet.bands) == code { carpet } else { none }
}
