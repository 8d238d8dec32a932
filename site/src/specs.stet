// Spec functions that the claims of several files are worded with. No code runs them.
import ./bands { can_weave }
import ./carpet { Carpet }
import ./choices { Choice }

pub spec fn is_unpicked_before(carpet: Carpet, row: Int) -> Bool {
  carpet.unpicked is some(unpicked) and unpicked < row < carpet.bands.size
}

pub spec fn happens_anyway(carpet: Carpet, row: Int) -> Bool {
  is_unpicked_before(carpet, row) and can_weave(carpet.bands[..row], carpet.first.bands[row].choice)
}

// The row that a carpet has unpicked, and the choice that's there now.
pub spec fn unpicking(carpet: Carpet) -> (Int, Choice)? {
  row = try carpet.unpicked
  (row, carpet.bands[row].choice)
}

pub spec fn is_unmended(carpet: Carpet) -> Bool {
  every row, band in carpet.bands {
    row == carpet.unpicked or band.choice == carpet.first.bands[row].choice
  }
}

pub spec fn is_rising(rows: [Size]) -> Bool {
  every later in 1..rows.size { rows[later - 1] < rows[later] }
}
