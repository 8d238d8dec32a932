// Her other lives: every way to unpick the first carpet, as a line of the sampler and as a part of
// each row's odds. They come from the first life alone, so no mend can change them.
import ./anyway { count_anyway }
import ./bands { can_weave }
import ./carpet { Carpet, early_rows, same_choices_give_same_carpet }
import ./choices { Choice }
import ./fates { Fate, fates }
import ./life { Life }
import ./specs { happens_anyway, is_rising, is_unmended, is_unpicked_before, unpicking }
import ./story { chapters, row_count }

// There's one carpet for each way to unpick one of the first six rows, with nothing mended.
pub fn other_lives(first: Life) -> List<Carpet> {
  claim result.map(unpicking) == unpickings_below(first, min(6, first.bands.size))
  claim every carpet in result { carpet.first == first and is_unmended(carpet) }
  claim every carpet in result { carpet.unpicked is not none }

  var carpets = List<Carpet>()
  for row in 0..min(early_rows, first.bands.size) {
    invariant carpets.map(unpicking) == unpickings_below(first, row)

    for at, choice in chapters[row].choices {
      invariant carpets.map(unpicking)
        == unpickings_below(first, row) + unpickings(first, row, chapters[row].choices[..at])
      invariant every carpet in carpets { carpet.first == first and is_unmended(carpet) }

      var carpet = Carpet(first)
      if carpet.unpick(row, choice) and carpet.unpicked is not none { carpets.push(carpet) }
    }
  }

  carpets
}

// The ways to unpick a row, which are any of these choices that she could have made and didn't.
spec fn unpickings(first: Life, row: Int, choices: [Choice]) -> [(Int, Choice)?] {
  require 0 <= row < first.bands.size

  choices
    .filter(choice => choice != first.bands[row].choice and can_weave(first.bands[..row], choice))
    .map(choice => some((row, choice)))
}

spec fn unpickings_below(first: Life, rows: Int) -> [(Int, Choice)?] {
  require rows <= first.bands.size and rows <= row_count

  if rows <= 0 { return [] }
  unpickings_below(first, rows - 1) + unpickings(first, rows - 1, chapters[rows - 1].choices)
}

// One way to unpick the first carpet, and the fate that it gives every row.
pub data SamplerLine { row: Size, choice: Choice, fates: List<Fate>, anyway: Int }

pub fn lines(first: Life) -> List<SamplerLine> {
  claim result.size == other_lives(first).size
  claim every at, line in result { shows(line, other_lives(first)[at]) }

  other_lives(first).map(line_of)
}

fn line_of(carpet: Carpet) -> SamplerLine {
  row = carpet.unpicked else panic("each other life has an unpicked row")
  SamplerLine {
    row,
    choice: carpet.bands[row].choice,
    fates: fates(carpet),
    anyway: count_anyway(carpet),
  }
}

// The line has the carpet's unpicking, its strip, and the count in its heading.
spec fn shows(line: SamplerLine, carpet: Carpet) -> Bool {
  carpet.unpicked == line.row
    and carpet.bands[line.row].choice == line.choice
    and line.fates == fates(carpet)
    and line.anyway == count_anyway(carpet)
}

// Whatever is unpicked or mended now, a press on a line gives the carpet that the line was read
// from. The marked line changes nothing, and is that carpet with the mends left out.
pub proof fn a_press_gives_its_line(carpet: Carpet, at: Size) {
  require at < lines(carpet.first).size

  spec line = lines(carpet.first)[at]
  spec after = after_press(carpet, line)
  claim if carpet.is_unpicked_to(line.row, line.choice) {
    identical(after, carpet) and shows(line, carpet.unmended())
  } else {
    shows(line, after)
  }

  claim line.anyway == count_anyway(after)

  other = other_lives(carpet.first)[at]
  prove shows(line, other) and other.first == carpet.first
  if carpet.is_unpicked_to(line.row, line.choice) {
    same_choices_give_same_carpet(other, carpet.unmended())
  } else {
    prove can_weave(carpet.first.bands[..line.row], line.choice)
    same_choices_give_same_carpet(other, after)
  }
}

fn after_press(take carpet: Carpet, line: SamplerLine) -> Carpet {
  _ = carpet.switch_to(line.row, line.choice)
  carpet
}

pub fn SamplerLine.holes(self) -> List<Size> {
  claim every row: Size { result.has(row) == (@fates.get(row) == :hole) }
  claim is_rising(result) and result.size == @fates.count(it => it == :hole)

  var rows = List<Size>()
  for row, it in @fates {
    if it == :hole { rows.push(row) }
  }

  rows
}

// The rows that have a line with the most holes, unless no line has any.
pub fn most_hung_on(all: [SamplerLine]) -> List<Size> {
  claim is_rising(result)
  claim every row: Size {
    result.has(row)
      == (row < 6 and any line in all {
        line.row == row
          and line.holes().size > 0
          and every other in all { other.holes().size <= line.holes().size }
      })
  }

  var rows = List<Size>()
  most = all.map(line => line.holes().size).max() else return rows
  if most == 0 { return rows }
  for row in 0..early_rows {
    if all.any(line => line.row == row and line.holes().size == most) { rows.push(row) }
  }

  rows
}

// The rows that are too late to unpick, and are a hole in no line.
pub fn in_every_life(first: Life) -> List<Size> {
  claim is_rising(result)
  claim every row: Size {
    result.has(row)
      == (6 <= row < first.bands.size and every line in lines(first) { line.fates[row] != :hole })
  }

  all = lines(first)
  var rows = List<Size>()
  for row in early_rows..first.bands.size {
    if all.all(line => line.fates[row] != :hole) { rows.push(row) }
  }

  rows
}

// Out of all the ways to unpick a row before some row, how many keep it without any mending.
pub data Odds { kept: Int = 0, out_of: Int = 0 }

pub fn odds(first: Life) -> List<Odds> {
  claim result.size == first.bands.size
  claim every row, it in result {
    it.out_of == other_lives(first).count(carpet => is_unpicked_before(carpet, row))
      and it.kept == other_lives(first).count(carpet => happens_anyway(carpet, row))
  }

  var all = List.filled(first.bands.size, Odds {})
  for carpet in other_lives(first) {
    for row, it in fates(carpet) {
      if it is :untouched | :unpicked { continue }
      all[row].out_of += 1
      if it.is_kept { all[row].kept += 1 }
    }
  }

  all
}

// A row's odds can be read down its column.
pub proof fn columns_give_the_odds(first: Life, row: Size) {
  require row < first.bands.size
  claim odds(first)[row].out_of == lines(first).count(line => line.row < row)
  claim odds(first)[row].kept == lines(first).count(line => line.fates[row].is_kept)

  (all, carpets) = (lines(first), other_lives(first))
  prove every done in 0..=all.size {
    all[..done].count(line => line.row < row)
      == carpets[..done].count(carpet => is_unpicked_before(carpet, row))
  }

  prove every at, line in all { line.fates[row].is_kept == happens_anyway(carpets[at], row) }
  prove every done in 0..=all.size {
    all[..done].count(line => line.fates[row].is_kept)
      == carpets[..done].count(carpet => happens_anyway(carpet, row))
  }
}
