// What mending does to the rows above it: what the mends have done, and what one more would do.
import ./anyway { count_anyway }
import ./bands { can_weave }
import ./carpet { Carpet }
import ./choices { Choice }
import ./fates { fate, fates }
import ./specs { is_rising, is_unpicked_before }

// The rows whose first events a change brought back, those whose first events it cost, and those
// whose mends it took away. A mend that gives way to its first event is both undone and brought
// back. One that's only mended another way isn't undone.
pub data Effects { brought_back: List<Size>, cost: List<Size>, undone: List<Size> }

pub fn effects(before: Carpet, after: Carpet) -> Effects {
  require before.first == after.first
  claim are_effects(result, before, after)
  claim fates(before).count(it => it.is_kept) + result.brought_back.size - result.cost.size
    == fates(after).count(it => it.is_kept)

  (was, now) = (fates(before), fates(after))
  var brought_back = List<Size>(), cost = List<Size>(), undone = List<Size>()
  for row in 0..now.size {
    invariant was[..row].count(it => it.is_kept) + brought_back.size - cost.size
      == now[..row].count(it => it.is_kept)
    invariant every it: Size {
      brought_back.has(it) == (it < row and now[it].is_kept and not was[it].is_kept)
        and cost.has(it) == (it < row and was[it].is_kept and not now[it].is_kept)
        and undone.has(it) == (it < row and was[it] == :mended and now[it] != :mended)
    }

    if now[row].is_kept and not was[row].is_kept { brought_back.push(row) }
    if was[row].is_kept and not now[row].is_kept { cost.push(row) }
    if was[row] == :mended and now[row] != :mended { undone.push(row) }
  }

  Effects { brought_back, cost, undone }
}

// What the mends that stand have done, against the carpet as the unpicking left it.
pub fn mending(carpet: Carpet) -> Effects {
  spec alone = carpet.unmended()
  spec rows = range_list(0, carpet.bands.size)
  claim every row: Size {
    result.brought_back.has(row)
      == (first_event_holds(carpet, row) and not alone.bands[row].holds())
  }

  claim every row: Size {
    result.cost.has(row) == (first_event_holds(alone, row) and fate(carpet, row) is :hole | :mended)
  }

  claim is_rising(result.brought_back) and is_rising(result.cost)

  // With the rows that would have happened anyway, they account for all that holds now.
  claim count_anyway(carpet) + result.brought_back.size - result.cost.size
    == rows.count(row => first_event_holds(carpet, row))

  spec all = fates(carpet)
  prove every done in 0..=all.size {
    all[..done].count(it => it.is_kept) == rows[..done].count(row => first_event_holds(carpet, row))
  }

  effects(carpet.unmended(), carpet)
}

// What a mend would do, or none if it can't be made. It's found by making the mend on a copy.
pub fn forecast(carpet: Carpet, row: Size, choice: Choice) -> Effects? {
  claim (result is not none) == (carpet.can_mend(row) and can_weave(carpet.bands[..row], choice))
  claim if result is some(it) { are_effects(it, carpet, after_mend(carpet, row, choice)) }

  var mended = copy carpet
  if not mended.mend(row, choice) { return none }
  effects(carpet, mended)
}

// A mend holds no surprise: a row that its card doesn't name keeps its event, or stays a hole. And
// the card names only rows above its own.
pub proof fn only_the_rows_named_change(carpet: Carpet, row: Size, choice: Choice, other: Size) {
  require other < carpet.bands.size

  spec (now, then) = (carpet.bands[other], after_mend(carpet, row, choice).bands[other])
  claim if forecast(carpet, row, choice) is some(it) {
    (it.brought_back.has(other) or it.cost.has(other) or it.undone.has(other))
      == (other > row and (then.choice != now.choice or then.holds() != now.holds()))
  }
}

pub proof fn no_mend_changes_what_happens_anyway(carpet: Carpet, row: Size, choice: Choice) {
  claim count_anyway(after_mend(carpet, row, choice)) == count_anyway(carpet)
}

fn after_mend(take carpet: Carpet, row: Size, choice: Choice) -> Carpet {
  _ = carpet.mend(row, choice)
  carpet
}

spec fn are_effects(it: Effects, now: Carpet, then: Carpet) -> Bool {
  is_rising(it.brought_back) and is_rising(it.cost) and is_rising(it.undone) and every row: Size {
    it.brought_back.has(row) == (first_event_holds(then, row) and not first_event_holds(now, row))
      and it.cost.has(row) == (first_event_holds(now, row) and not first_event_holds(then, row))
      and it.undone.has(row) == (is_mend(now, row) and not is_mend(then, row))
  }
}

// The row comes after the unpicked one, and is neither a hole nor a mend.
spec fn first_event_holds(carpet: Carpet, row: Int) -> Bool {
  is_unpicked_before(carpet, row)
    and carpet.bands[row].holds()
    and carpet.bands[row].choice == carpet.first.bands[row].choice
}

spec fn is_mend(carpet: Carpet, row: Int) -> Bool {
  is_unpicked_before(carpet, row) and carpet.bands[row].choice != carpet.first.bands[row].choice
}
