// Her other lives side by side. They come from the first life alone, so no mend can change them.
import ./bands { can_weave }
import ./carpet { Carpet, early_rows, same_choices_give_same_carpet }
import ./choices { Choice }
import ./fates {
  Fate, count_anyway, fates, happens_anyway, is_rising, is_unpicked_before, odds, other_lives,
}
import ./life { Life }

// One way to unpick the first carpet, and the fate that it gives every row.
pub data Line { row: Size, choice: Choice, fates: List<Fate>, anyway: Int }

pub fn lines(first: Life) -> List<Line> {
  claim result.size == other_lives(first).size
  claim every at, line in result { shows(line, other_lives(first)[at]) }

  other_lives(first).map(line_of)
}

fn line_of(carpet: Carpet) -> Line {
  row = carpet.unpicked else panic("each other life has an unpicked row")
  Line { row, choice: carpet.bands[row].choice, fates: fates(carpet), anyway: count_anyway(carpet) }
}

// The line has the carpet's unpicking, its strip, and the count in its heading.
spec fn shows(line: Line, carpet: Carpet) -> Bool {
  carpet.unpicked == line.row
    and carpet.bands[line.row].choice == line.choice
    and line.fates == fates(carpet)
    and line.anyway == count_anyway(carpet)
}

// Whatever is unpicked or mended now, a press on a line gives the carpet that the line was read
// from. The marked line changes nothing, and is that carpet with the mends left out.
pub proof fn a_press_gives_its_line(carpet: Carpet, at: Size) {
  require at < lines(carpet.first).size

  spec line = lines(carpet.first)[at]
  spec after = after_press(carpet, line)
  claim if carpet.is_unpicked_to(line.row, line.choice) {
    identical(after, carpet) and shows(line, carpet.unmended())
  } else {
    shows(line, after)
  }

  claim line.anyway == count_anyway(after)

  other = other_lives(carpet.first)[at]
  prove shows(line, other) and other.first == carpet.first
  if carpet.is_unpicked_to(line.row, line.choice) {
    same_choices_give_same_carpet(other, carpet.unmended())
  } else {
    prove can_weave(carpet.first.bands[..line.row], line.choice)
    same_choices_give_same_carpet(other, after)
  }
}

fn after_press(take carpet: Carpet, line: Line) -> Carpet {
  _ = carpet.switch_to(line.row, line.choice)
  carpet
}

// A row's odds can be read down its column.
pub proof fn columns_give_the_odds(first: Life, row: Size) {
  require row < first.bands.size
  claim odds(first)[row].out_of == lines(first).count(line => line.row < row)
  claim odds(first)[row].kept == lines(first).count(line => line.fates[row].is_kept)

  (all, carpets) = (lines(first), other_lives(first))
  prove every done in 0..=all.size {
    all[..done].count(line => line.row < row)
      == carpets[..done].count(carpet => is_unpicked_before(carpet, row))
  }

  prove every done in 0..=all.size {
    all[..done].count(line => line.fates[row].is_kept)
      == carpets[..done].count(carpet => happens_anyway(carpet, row))
  }
}

pub fn Line.holes(self) -> List<Size> {
  claim every row: Size { result.has(row) == (@fates.get(row) == :hole) }
  claim is_rising(result) and result.size == @fates.count(it => it == :hole)

  var rows = List<Size>()
  for row, it in @fates {
    if it == :hole { rows.push(row) }
  }

  rows
}

// The rows that have a line with the most holes, unless no line has any.
pub fn most_hung_on(all: [Line]) -> List<Size> {
  claim is_rising(result)
  claim every row: Size {
    result.has(row)
      == (row < 6 and any line in all {
        line.row == row
          and line.holes().size > 0
          and every other in all { other.holes().size <= line.holes().size }
      })
  }

  var rows = List<Size>()
  most = all.map(line => line.holes().size).max() else return rows
  if most == 0 { return rows }
  for row in 0..early_rows {
    if all.any(line => line.row == row and line.holes().size == most) { rows.push(row) }
  }

  rows
}

// The rows that are too late to unpick, and are a hole in no line.
pub fn in_every_life(first: Life) -> List<Size> {
  claim is_rising(result)
  claim every row: Size {
    result.has(row)
      == (6 <= row < first.bands.size and every line in lines(first) { line.fates[row] != :hole })
  }

  all = lines(first)
  var rows = List<Size>()
  for row in early_rows..first.bands.size {
    if all.all(line => line.fates[row] != :hole) { rows.push(row) }
  }

  rows
}
