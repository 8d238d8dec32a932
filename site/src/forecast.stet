// What a mend would do to the rows above it. It's found by making the mend on a copy.
import ./bands { can_weave }
import ./carpet { Carpet }
import ./choices { Choice }
import ./fates { after_mend, fates, first_event_holds, is_rising, undone_mends }

// A mend that gives way to its first event is both undone and brought back.
pub data Forecast { brought_back: List<Size>, cost: List<Size>, undone: List<Size> }

// Returns none if the mend can't be made.
pub fn forecast(carpet: Carpet, row: Size, choice: Choice) -> Forecast? {
  claim (result is not none) == (carpet.can_mend(row) and can_weave(carpet.bands[..row], choice))
  claim if result is some(it) { foretells(it, carpet, after_mend(carpet, row, choice)) }

  var mended = copy carpet
  if not mended.mend(row, choice) { return none }
  (now, then) = (fates(carpet), fates(mended))
  var brought_back = List<Size>(), cost = List<Size>()
  for later in 0..now.size {
    if then[later].is_kept and not now[later].is_kept { brought_back.push(later) }
    if now[later].is_kept and not then[later].is_kept { cost.push(later) }
  }

  Forecast { brought_back, cost, undone: undone_mends(carpet, mended) }
}

spec fn foretells(it: Forecast, now: Carpet, then: Carpet) -> Bool {
  is_rising(it.brought_back)
    and is_rising(it.cost)
    and it.undone == undone_mends(now, then)
    and every row: Size {
      it.brought_back.has(row) == (first_event_holds(then, row) and not first_event_holds(now, row))
        and it.cost.has(row) == (first_event_holds(now, row) and not first_event_holds(then, row))
    }
}

// A mend holds no surprise: a row that its card doesn't name keeps its event, or stays a hole. And
// the card names only rows above its own.
pub proof fn only_the_rows_named_change(carpet: Carpet, row: Size, choice: Choice, other: Size) {
  require other < carpet.bands.size

  spec (now, then) = (carpet.bands[other], after_mend(carpet, row, choice).bands[other])
  claim if forecast(carpet, row, choice) is some(it) {
    (it.brought_back.has(other) or it.cost.has(other) or it.undone.has(other))
      == (other > row and (then.choice != now.choice or then.holds() != now.holds()))
  }
}
