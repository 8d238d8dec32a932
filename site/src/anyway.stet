// How much would have happened anyway, which is what holds after the unpicking alone.
import ./carpet { Carpet, same_choices_give_same_carpet }
import ./fates { fates }
import ./specs { happens_anyway, is_unmended, unpicking }

// How many later rows would have happened anyway.
pub fn count_anyway(carpet: Carpet) -> Int {
  // They're the rows that the odds would count for this unpicking, whatever has been mended since.
  claim every alone: Carpet {
    if is_before_mending(alone, carpet) {
      result == range_list(0, carpet.bands.size).count(row => happens_anyway(alone, row))
    }
  }

  unmended = carpet.unmended()
  prove every alone: Carpet {
    if is_before_mending(alone, carpet) { alone == unmended }
  } by {
    if is_before_mending(alone, carpet) { same_choices_give_same_carpet(alone, unmended) }
  }

  fates(unmended).count(it => it.is_kept)
}

// `alone` has the same first life and the same unpicking as the carpet, with nothing mended.
spec fn is_before_mending(alone: Carpet, carpet: Carpet) -> Bool {
  alone.first == carpet.first and unpicking(alone) == unpicking(carpet) and is_unmended(alone)
}
