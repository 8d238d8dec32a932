// What became of each row after an unpicking, and what stands in for the things that are gone.
import ./bands { Band, can_weave, has }
import ./carpet { Carpet }
import ./things { Thing }

pub table Fate | label: Str               | is_kept: Bool = false {
  untouched    | "untouched"
  unpicked     | "rewoven"
  held         | "held"                   | true
  substituted  | "held by another thread" | true
  hole         | "a hole"
  mended       | "mended"
}

// A thing that stands in for one that's gone, to meet the need at this position in the choice.
pub data Substitute { at: Size, lost: Thing, found: Thing }

// The event is the same, and meets one of its needs by another thing than it first did.
pub spec fn stands_in(first: Band, band: Band, swap: Substitute) -> Bool {
  band.choice == first.choice
    and first.threads.get(swap.at) is some(some(was))
    and band.threads.get(swap.at) is some(some(now))
    and was.way.thing == swap.lost
    and now.way.thing == swap.found
    and swap.lost != swap.found
}

pub fn fate(carpet: Carpet, row: Size) -> Fate {
  require row < carpet.bands.size

  // A later row is said to be kept exactly when what it first needed can still be met.
  claim result.is_kept
    == (carpet.unpicked is some(unpicked)
      and row > unpicked
      and can_weave(carpet.bands[..row], carpet.first.bands[row].choice))
  claim (result == :hole) == not carpet.bands[row].holds()

  // No substitute hides in a row that's said to be untouched, or to have held as it was.
  claim (result == :substituted)
    == (carpet.bands[row].holds()
      and any swap: Substitute { stands_in(carpet.first.bands[row], carpet.bands[row], swap) })
  claim (result == :untouched) == if carpet.unpicked is some(unpicked) { row < unpicked }
  claim (result == :unpicked) == (carpet.unpicked == row)

  unpicked = carpet.unpicked else return :untouched
  if row < unpicked { return :untouched }
  if row == unpicked { return :unpicked }
  band = carpet.bands[row]
  if not band.holds() { return :hole }
  if band.choice != carpet.first.bands[row].choice { return :mended }
  if substitutes(carpet.first.bands[row], band).is_empty() { :held } else { :substituted }
}

pub fn fates(carpet: Carpet) -> List<Fate> {
  claim result.size == carpet.bands.size and every row, it in result { it == fate(carpet, row) }

  List.filled_by(carpet.bands.size, row => fate(carpet, row))
}

// Lists each substitute once, in the order of the needs.
pub fn substitutes(first: Band, band: Band) -> List<Substitute> {
  claim every swap in result { stands_in(first, band, swap) }
  claim every swap: Substitute {
    if stands_in(first, band, swap) { result.has(swap) }
  }

  claim every later in 1..result.size { result[later - 1].at < result[later].at }

  var found = List<Substitute>()
  if band.choice != first.choice { return found }
  for at, thread in band.threads {
    if thread is some(now) and first.threads[at] is some(was) and now.way.thing != was.way.thing {
      found.push(Substitute { at, lost: was.way.thing, found: now.way.thing })
    }
  }

  found
}

// She's never said to have lost a thing that she still has, or to have found one that she hasn't.
pub proof fn substitutes_are_for_what_is_gone(carpet: Carpet, row: Size, swap: Substitute) {
  require row < carpet.bands.size and stands_in(carpet.first.bands[row], carpet.bands[row], swap)
  claim has(carpet.bands[..row], swap.found) and not has(carpet.bands[..row], swap.lost)
}

// The rows that are mended, from the bottom up.
pub fn mends(carpet: Carpet) -> List<Size> {
  claim every row: Size {
    result.has(row) == (row < carpet.bands.size and fate(carpet, row) == :mended)
  }

  var rows = List<Size>()
  for row in 0..carpet.bands.size {
    if fate(carpet, row) == :mended { rows.push(row) }
  }

  rows
}
