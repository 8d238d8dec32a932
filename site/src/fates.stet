// What became of each row after an unpicking, and how much would have happened anyway.
import ./bands { Band, can_weave, source }
import ./carpet { Carpet, early_rows }
import ./life { Life }
import ./story { chapters }
import ./things { Thing }

pub table Fate | label: Str               | is_kept: Bool = false {
  untouched    | "untouched"
  unpicked     | "rewoven"
  held         | "held"                   | true
  substituted  | "held by another thread" | true
  hole         | "a hole"
  mended       | "mended"
}

// A thing that stands in for one that's gone, to meet the need at this position in the choice.
pub data Substitute { at: Size, lost: Thing, found: Thing }

pub fn fate(carpet: Carpet, row: Size) -> Fate {
  require row < carpet.bands.size

  // A later row is said to be kept exactly when what it first needed can still be met.
  claim result.is_kept
    == (carpet.unpicked is some(unpicked)
      and row > unpicked
      and can_weave(carpet.bands[..row], carpet.first.bands[row].choice))
  claim (result == :hole) == not carpet.bands[row].holds()

  unpicked = carpet.unpicked else return :untouched
  if row < unpicked { return :untouched }
  if row == unpicked { return :unpicked }
  band = carpet.bands[row]
  if not band.holds() { return :hole }
  if band.choice != carpet.first.bands[row].choice { return :mended }
  if substitutes(carpet.first.bands[row], band).is_empty() { :held } else { :substituted }
}

pub fn fates(carpet: Carpet) -> List<Fate> {
  List.filled_by(carpet.bands.size, row => fate(carpet, row))
}

pub fn substitutes(first: Band, band: Band) -> List<Substitute> {
  var found = List<Substitute>()
  if band.choice != first.choice { return found }
  for at, thread in band.threads {
    if thread is some(now) and first.threads[at] is some(was) and now.way.thing != was.way.thing {
      found.push(Substitute { at, lost: was.way.thing, found: now.way.thing })
    }
  }

  found
}

// The things that she has after these bands.
pub fn belongings(bands: [Band]) -> List<Thing> {
  Thing.all.filter(thing => source(bands, thing) is not none)
}

// How many threads of later rows lead back to this one.
pub fn threads_from(bands: [Band], row: Size) -> Int {
  bands.sum(band => band.threads.count(thread => thread?.from == row))
}

// Out of all the ways to unpick a row before some row, how many keep it without any mending.
pub data Odds { kept: Int = 0, out_of: Int = 0 }

pub fn odds(first: Life) -> List<Odds> {
  var all = List.filled(first.bands.size, Odds {})
  for carpet in other_lives(first) {
    for row, it in fates(carpet) {
      if it is :untouched | :unpicked { continue }
      all[row].out_of += 1
      if it.is_kept { all[row].kept += 1 }
    }
  }

  all
}

fn other_lives(first: Life) -> List<Carpet> {
  var carpets = List<Carpet>()
  for row in 0..min(early_rows, first.bands.size) {
    for choice in chapters[row].choices {
      var carpet = Carpet(first)
      if carpet.unpick(row, choice) and carpet.unpicked is not none { carpets.push(carpet) }
    }
  }

  carpets
}
