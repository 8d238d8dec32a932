// What became of each row after an unpicking, and how much would have happened anyway.
import ./bands { Band, can_weave, has }
import ./carpet { Carpet, early_rows, same_choices_give_same_carpet }
import ./choices { Choice }
import ./life { Life }
import ./story { chapters, row_count }
import ./things { Thing }

pub table Fate | label: Str               | is_kept: Bool = false {
  untouched    | "untouched"
  unpicked     | "rewoven"
  held         | "held"                   | true
  substituted  | "held by another thread" | true
  hole         | "a hole"
  mended       | "mended"
}

// A thing that stands in for one that's gone, to meet the need at this position in the choice.
pub data Substitute { at: Size, lost: Thing, found: Thing }

// The event is the same, and meets one of its needs by another thing than it first did.
pub spec fn stands_in(first: Band, band: Band, swap: Substitute) -> Bool {
  band.choice == first.choice
    and first.threads.get(swap.at) is some(some(was))
    and band.threads.get(swap.at) is some(some(now))
    and was.way.thing == swap.lost
    and now.way.thing == swap.found
    and swap.lost != swap.found
}

pub fn fate(carpet: Carpet, row: Size) -> Fate {
  require row < carpet.bands.size

  // A later row is said to be kept exactly when what it first needed can still be met.
  claim result.is_kept
    == (carpet.unpicked is some(unpicked)
      and row > unpicked
      and can_weave(carpet.bands[..row], carpet.first.bands[row].choice))
  claim (result == :hole) == not carpet.bands[row].holds()

  // No substitute hides in a row that's said to be untouched, or to have held as it was.
  claim (result == :substituted)
    == (carpet.bands[row].holds()
      and any swap: Substitute { stands_in(carpet.first.bands[row], carpet.bands[row], swap) })
  claim (result == :untouched) == if carpet.unpicked is some(unpicked) { row < unpicked }
  claim (result == :unpicked) == (carpet.unpicked == row)

  unpicked = carpet.unpicked else return :untouched
  if row < unpicked { return :untouched }
  if row == unpicked { return :unpicked }
  band = carpet.bands[row]
  if not band.holds() { return :hole }
  if band.choice != carpet.first.bands[row].choice { return :mended }
  if substitutes(carpet.first.bands[row], band).is_empty() { :held } else { :substituted }
}

pub fn fates(carpet: Carpet) -> List<Fate> {
  claim result.size == carpet.bands.size and every row, it in result { it == fate(carpet, row) }

  List.filled_by(carpet.bands.size, row => fate(carpet, row))
}

// Lists each substitute once, in the order of the needs.
pub fn substitutes(first: Band, band: Band) -> List<Substitute> {
  claim every swap in result { stands_in(first, band, swap) }
  claim every swap: Substitute {
    if stands_in(first, band, swap) { result.has(swap) }
  }

  claim every later in 1..result.size { result[later - 1].at < result[later].at }

  var found = List<Substitute>()
  if band.choice != first.choice { return found }
  for at, thread in band.threads {
    if thread is some(now) and first.threads[at] is some(was) and now.way.thing != was.way.thing {
      found.push(Substitute { at, lost: was.way.thing, found: now.way.thing })
    }
  }

  found
}

// She's never said to have lost a thing that she still has, or to have found one that she hasn't.
pub proof fn substitutes_are_for_what_is_gone(carpet: Carpet, row: Size, swap: Substitute) {
  require row < carpet.bands.size and stands_in(carpet.first.bands[row], carpet.bands[row], swap)
  claim has(carpet.bands[..row], swap.found) and not has(carpet.bands[..row], swap.lost)
}

// The rows that are mended, from the bottom up.
pub fn mends(carpet: Carpet) -> List<Size> {
  claim every row: Size {
    result.has(row) == (row < carpet.bands.size and fate(carpet, row) == :mended)
  }

  var rows = List<Size>()
  for row in 0..carpet.bands.size {
    if fate(carpet, row) == :mended { rows.push(row) }
  }

  rows
}

// How many later rows would have happened anyway.
pub fn count_anyway(carpet: Carpet) -> Int {
  // They're the rows that the odds would count for this unpicking, whatever has been mended since.
  claim every alone: Carpet {
    if is_before_mending(alone, carpet) {
      result == range_list(0, carpet.bands.size).count(row => happens_anyway(alone, row))
    }
  }

  unmended = carpet.unmended()
  prove every alone: Carpet {
    if is_before_mending(alone, carpet) { alone == unmended }
  } by {
    if is_before_mending(alone, carpet) { same_choices_give_same_carpet(alone, unmended) }
  }

  fates(unmended).count(it => it.is_kept)
}

// `alone` has the same first life and the same unpicking as the carpet, with nothing mended.
spec fn is_before_mending(alone: Carpet, carpet: Carpet) -> Bool {
  alone.first == carpet.first and unpicking(alone) == unpicking(carpet) and is_unmended(alone)
}

pub spec fn is_rising(rows: [Size]) -> Bool {
  every later in 1..rows.size { rows[later - 1] < rows[later] }
}

// Out of all the ways to unpick a row before some row, how many keep it without any mending.
pub data Odds { kept: Int = 0, out_of: Int = 0 }

pub fn odds(first: Life) -> List<Odds> {
  claim result.size == first.bands.size
  claim every row, it in result {
    it.out_of == other_lives(first).count(carpet => is_unpicked_before(carpet, row))
      and it.kept == other_lives(first).count(carpet => happens_anyway(carpet, row))
  }

  var all = List.filled(first.bands.size, Odds {})
  for carpet in other_lives(first) {
    for row, it in fates(carpet) {
      if it is :untouched | :unpicked { continue }
      all[row].out_of += 1
      if it.is_kept { all[row].kept += 1 }
    }
  }

  all
}

pub spec fn is_unpicked_before(carpet: Carpet, row: Int) -> Bool {
  carpet.unpicked is some(unpicked) and unpicked < row < carpet.bands.size
}

pub spec fn happens_anyway(carpet: Carpet, row: Int) -> Bool {
  is_unpicked_before(carpet, row) and can_weave(carpet.bands[..row], carpet.first.bands[row].choice)
}

// The row that a carpet has unpicked, and the choice that's there now.
spec fn unpicking(carpet: Carpet) -> (Int, Choice)? {
  row = try carpet.unpicked
  (row, carpet.bands[row].choice)
}

// The ways to unpick a row, which are any of these choices that she could have made and didn't.
spec fn unpickings(first: Life, row: Int, choices: [Choice]) -> [(Int, Choice)?] {
  require 0 <= row < first.bands.size

  choices
    .filter(choice => choice != first.bands[row].choice and can_weave(first.bands[..row], choice))
    .map(choice => some((row, choice)))
}

spec fn unpickings_below(first: Life, rows: Int) -> [(Int, Choice)?] {
  require rows <= first.bands.size and rows <= row_count

  if rows <= 0 { return [] }
  unpickings_below(first, rows - 1) + unpickings(first, rows - 1, chapters[rows - 1].choices)
}

spec fn is_unmended(carpet: Carpet) -> Bool {
  every row, band in carpet.bands {
    row == carpet.unpicked or band.choice == carpet.first.bands[row].choice
  }
}

// There's one carpet for each way to unpick one of the first six rows, with nothing mended.
pub fn other_lives(first: Life) -> List<Carpet> {
  claim result.map(unpicking) == unpickings_below(first, min(6, first.bands.size))
  claim every carpet in result { carpet.first == first and is_unmended(carpet) }
  claim every carpet in result { carpet.unpicked is not none }

  var carpets = List<Carpet>()
  for row in 0..min(early_rows, first.bands.size) {
    invariant carpets.map(unpicking) == unpickings_below(first, row)

    for at, choice in chapters[row].choices {
      invariant carpets.map(unpicking)
        == unpickings_below(first, row) + unpickings(first, row, chapters[row].choices[..at])
      invariant every carpet in carpets { carpet.first == first and is_unmended(carpet) }

      var carpet = Carpet(first)
      if carpet.unpick(row, choice) and carpet.unpicked is not none { carpets.push(carpet) }
    }
  }

  carpets
}
