// A finished carpet, in which one early row can be unpicked and the holes above it mended.
import ./bands { Band, can_weave, is_sound, is_well_formed, reweave, stays_tied, weave }
import ./choices { Choice }
import ./life { Life }

// Only this many rows, from the start, can be unpicked.
pub const early_rows = 6

pub type Carpet {
  pub readonly first: Life,
  pub readonly bands: List<Band>,
  pub readonly unpicked: Size?,
}
  claim @bands.size == @first.bands.size
  // No band leans on something that she never had, or had already spent.
  claim every row, band in @bands { is_sound(@bands[..row], band) }
  // Apart from the row that's unpicked, an event is kept whenever its needs can still be met.
  claim every row, band in @bands {
    row == @unpicked or is_kept_if_possible(@bands[..row], @first.bands[row], band)
  }
  // A band's threads don't depend on the order of the mends, which a link doesn't record.
  claim every row, band in @bands { is_settled(@bands[..row], @first.bands[row], band) }
  // The unpicked row is an early one, it really is changed, and the rows before it are not.
  claim match @unpicked {
    some(row) => row < early_rows
      and row < @bands.size
      and @bands[row].choice != @first.bands[row].choice
      and @bands[row].holds()
      and @bands[..row] == @first.bands[..row]
    none => @bands == @first.bands
  }

// A band is the first one rewoven, which is a hole if it can't hold. Only such a hole may be
// replaced, and only by a mend that holds.
spec fn is_kept_if_possible(earlier: [Band], first: Band, band: Band) -> Bool {
  if band.choice == first.choice {
    band.holds() == can_weave(earlier, first.choice)
      and every at, before in first.threads { stays_tied(earlier, before, band.threads[at]) }
  } else {
    band.holds() and not can_weave(earlier, first.choice)
  }
}

// The first event is rewoven from its first threads, and any other is woven afresh.
spec fn is_settled(earlier: [Band], first: Band, band: Band) -> Bool {
  if band.choice == first.choice {
    is_well_formed(first) and band == reweave(earlier, first)
  } else {
    band == weave(earlier, band.choice)
  }
}

// A row keeps its latest choice for as long as that holds and its first one doesn't. Otherwise it
// has its first choice again, so nothing is ever chosen for the visitor.
spec fn keeps_mend(earlier: [Band], first: Band, latest: Choice, band: Band) -> Bool {
  stays = can_weave(earlier, latest) and not can_weave(earlier, first.choice)
  band.choice == if stays { latest } else { first.choice }
}

// However it came about, a carpet with all of its first choices is the first carpet.
pub proof fn first_choices_give_first_carpet(carpet: Carpet) {
  claim if every row, band in carpet.bands { band.choice == carpet.first.bands[row].choice } {
    carpet.bands == carpet.first.bands
  }
}

// Two visitors who come to the same choices have the same carpet, whatever each did on the way.
pub proof fn same_choices_give_same_carpet(one: Carpet, other: Carpet) {
  require one.first == other.first
  require every row, band in one.bands { band.choice == other.bands[row].choice }
  claim one == other

  prove every rows in 0..=one.bands.size { one.bands[..rows] == other.bands[..rows] }
}

pub fn Carpet.new(take first: Life) -> Carpet {
  claim result.first == first and result.bands == first.bands

  Carpet { bands: first.bands, first, unpicked: none }
}

// One row at a time, since putting another back could alter a band that's earlier than this one.
pub fn Carpet.can_unpick(self, row: Size) -> Bool {
  claim result == (row < 6 and row < @bands.size and (@unpicked is none or @unpicked == row))

  row < min(early_rows, @bands.size) and (@unpicked else row) == row
}

// Puts a choice in an early row, and drops any mends. The row's first choice restores the carpet.
pub fn Carpet.unpick(edit self, row: Size, choice: Choice) -> Bool {
  claim result == (old @can_unpick(row) and can_weave((old @bands)[..row], choice))
  claim if not result { identical(self, old self) }
  claim if result {
    @bands[row].choice == choice and @bands[..row] == (old @bands)[..row]
  }

  claim @first == old @first
  claim if result {
    every other, band in @bands { other == row or band.choice == @first.bands[other].choice }
  }

  claim if result and choice == @first.bands[row].choice { @bands == @first.bands }

  if not @can_unpick(row) or not can_weave(@bands[..row], choice) { return false }
  @bands = changed(@first, @first.bands, row, choice)
  @unpicked = if choice == @first.bands[row].choice { none } else { row }
  true
}

// The first carpet isn't copied back. It's woven again from the first choice, and comes out the
// same.
pub fn Carpet.restore(edit self) {
  claim @first == old @first and @bands == @first.bands

  if @unpicked is some(row) { _ = @unpick(row, copy @first.bands[row].choice) }
}

pub fn Carpet.is_unpicked_to(self, row: Size, choice: Choice) -> Bool {
  @unpicked == row and @bands[row].choice == choice
}

// Goes from any unpicking to another, by putting the first choice back and then unpicking the row.
// The present unpicking is refused, so that it keeps its mends.
pub fn Carpet.switch_to(edit self, row: Size, choice: Choice) -> Bool {
  claim result
    == (row < 6
      and row < @bands.size
      and can_weave(@first.bands[..row], choice)
      and not (old @unpicked == row and (old @bands)[row].choice == choice))
  claim if not result { identical(self, old self) }
  claim @first == old @first
  claim if result {
    every other, band in @bands {
      band.choice == if other == row { choice } else { @first.bands[other].choice }
    }
  }

  if @is_unpicked_to(row, choice) { return false }
  var other = copy self
  other.restore()
  if not other.unpick(row, choice) { return false }
  self = other
  true
}

// The carpet as the unpicking left it, before any mending.
pub fn Carpet.unmended(self) -> Carpet {
  claim result.first == @first and result.unpicked == @unpicked
  claim every row, band in result.bands {
    band.choice == if row == @unpicked { @bands[row].choice } else { @first.bands[row].choice }
  }

  var alone = Carpet(@first)
  if @unpicked is some(row) { _ = alone.unpick(row, @bands[row].choice) }
  alone
}

// A row can be mended if its first choice no longer holds. That includes one that's been mended.
pub fn Carpet.can_mend(self, row: Size) -> Bool {
  // No hole is beyond mending, and no event that's kept can be thrown away as if it were one.
  claim result
    == (row < @bands.size
      and row != @unpicked
      and (not @bands[row].holds() or @bands[row].choice != @first.bands[row].choice))
  claim if result { @unpicked is some(unpicked) and row > unpicked }

  row < @bands.size and row != @unpicked and not can_weave(@bands[..row], @first.bands[row].choice)
}

pub fn Carpet.mend(edit self, row: Size, choice: Choice) -> Bool {
  claim result == (old @can_mend(row) and can_weave((old @bands)[..row], choice))
  claim if not result { identical(self, old self) }
  claim if result {
    @bands[row].choice == choice and @bands[..row] == (old @bands)[..row]
  }

  claim @first == old @first and @unpicked == old @unpicked
  claim if result {
    every later in row + 1..@bands.size {
      keeps_mend(@bands[..later], @first.bands[later], (old @bands)[later].choice, @bands[later])
    }
  }

  if not @can_mend(row) or not can_weave(@bands[..row], choice) { return false }
  @bands = changed(@first, @bands, row, choice)
  true
}

// Returns the bands with a new choice in one row, and each later row woven again over it.
fn changed(first: Life, bands: [Band], row: Size, choice: Choice) -> List<Band> {
  proved require bands.size == first.bands.size and row < bands.size
  claim result.size == bands.size
  claim result[..row] == bands[..row] and result[row] == weave(bands[..row], choice)
  claim every later in row + 1..result.size {
    is_sound(result[..later], result[later])
      and is_kept_if_possible(result[..later], first.bands[later], result[later])
      and is_settled(result[..later], first.bands[later], result[later])
  }

  claim every later in row + 1..result.size {
    keeps_mend(result[..later], first.bands[later], bands[later].choice, result[later])
  }

  claim if bands == first.bands and choice == bands[row].choice { result == first.bands }

  var woven: List<Band> = bands[..row]
  woven.push(weave(bands[..row], choice))
  for later in row + 1..bands.size {
    woven.push(follow(woven, first.bands[later], bands[later].choice))
  }

  woven
}

// The first event comes back wherever it can. Failing that, a mend stays for as long as it holds.
fn follow(earlier: [Band], first: Band, latest: Choice) -> Band {
  proved require is_well_formed(first)
  claim is_sound(earlier, result) and is_kept_if_possible(earlier, first, result)
  claim if first.holds() and is_sound(earlier, first) { result == first }
  claim keeps_mend(earlier, first, latest, result) and is_settled(earlier, first, result)

  again = reweave(earlier, first)
  if not again.holds() and can_weave(earlier, latest) { weave(earlier, latest) } else { again }
}
