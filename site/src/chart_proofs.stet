part of chart

// What's proved of a whole carpet's knots: that a change leaves those below it, and that the
// stitches go round just the mends. None of this runs.

pub proof fn first_choices_give_first_knots(carpet: Carpet) {
  claim if every row, band in carpet.bands { band.choice == carpet.first.bands[row].choice } {
    of_carpet(carpet) == chart(carpet.first.bands)
  }

  // The bands are the same, and the chart is made from nothing else.
  first_choices_give_first_carpet(carpet)
}

// Nothing calls this. It states, for the prover, that unpicking or mending a row leaves every knot
// below it as it was, the border's too.
pub fn change_leaves_earlier_knots(
  carpet: Carpet,
  row: Size,
  choice: Choice,
  is_mend: Bool,
) -> ProofOnly<Bool> {
  claim result

  var changed = copy carpet
  is_made = if is_mend { changed.mend(row, choice) } else { changed.unpick(row, choice) }
  (before, after) = (of_carpet(carpet), of_carpet(changed))
  proof if is_made { same_bands_give_same_knots(carpet, changed, row) }
  proof_only(
    if is_made { after[..start_of(row)] == before[..start_of(row)] } else { after == before }
  )
}

// Two carpets of one life agree on every knot below the first row in which their bands differ.
pub proof fn same_bands_give_same_knots(before: Carpet, after: Carpet, row: Size) {
  require before.first == after.first
  require row <= before.bands.size and before.bands[..row] == after.bands[..row]
  claim if of_carpet(before) returns old_knots and of_carpet(after) returns new_knots {
    old_knots[..start_of(row)] == new_knots[..start_of(row)]
  }

  if row > 0 { same_bands_give_same_knots(before, after, row - 1) }
}

// Below, `x` counts from the carpet's left edge, and `y` up from the bottom of the row. The claims
// write their numbers out on purpose, so that a slip in chart.stet can't change them too.
//
//   x from 0 to 116        the carpet's width, so 116 - x is the mirror of x
//   9 <= x < 108           inside the border
//   x is 9 | 10            the stitches up the left side, and 106 | 107 those up the right
//   y is 0 | 14            a band's bottom and top lines, which are the seams
//   x % 4 == 0             the gaps between the stitches along a seam
//   y is 5 | 9             the gaps between the stitches up a side
//   row == 11              the top row

spec fn knot_at(knots: Knots, row: Int, x: Int, y: Int) -> Dye? {
  knots[start_of(row) + y * width + x]
}

// This finds one knot of the chart in its own band, for the proofs below.
proof fn knot_is_its_bands(bands: [Band], mends: [Size], row: Size, x: Size, y: Size) {
  require row < bands.size and x < width and y < band_height
  claim (y * width + x) % width == x and (y * width + x) / width == y
  claim if chart(bands, mends: mends) returns knots {
    knot_at(knots, row, x, y) == band_knots(row, bands[row], darn(mends, row))[y * width + x]
  }
}

spec fn is_mended(carpet: Carpet, row: Int) -> Bool {
  0 <= row < carpet.bands.size and fates.fate(carpet, row) == :mended
}

// A patch's outline has the seams that lie between a mend and anything else, and its rows' sides.
spec fn is_on_seam(carpet: Carpet, row: Int, x: Int, y: Int) -> Bool {
  9 <= x < 108
    and (y == 0 and is_mended(carpet, row) != is_mended(carpet, row - 1)
      or y == 14 and row == 11 and is_mended(carpet, row))
}

spec fn is_on_side(carpet: Carpet, row: Int, x: Int, y: Int) -> Bool {
  is_mended(carpet, row) and x is 9 | 10 | 106 | 107 and 0 < y < 14
}

// The outlines enclose just the mends. `plain` has the same bands, with no stitches.
pub proof fn outlines_enclose_just_the_mends(carpet: Carpet, row: Size, x: Size, y: Size) {
  require row < carpet.bands.size and x < width and y < band_height

  // Every edge is stitched, but for the gaps between one stitch and the next. At the sides, that's
  // only said of the outer knots, since a figure may lie over the inner ones.
  claim if of_carpet(carpet) returns knots {
    if is_on_seam(carpet, row, x, y) and x % 4 != 0
        or is_on_side(carpet, row, x, y) and x is 9 | 107 and y is not (5 | 9) {
      knot_at(knots, row, x, y) == Dye.darning
    }
  }

  claim if of_carpet(carpet) returns knots and chart(carpet.bands) returns plain {
    if not is_on_seam(carpet, row, x, y) and not is_on_side(carpet, row, x, y) {
      knot_at(knots, row, x, y) == knot_at(plain, row, x, y)
    }
  }

  // The other seams and sides have none, so the claim above can't be met by stitching them all.
  claim if of_carpet(carpet) returns knots and (y is 0 | 14 or x is 9 | 107) {
    if knot_at(knots, row, x, y) == Dye.darning {
      is_on_seam(carpet, row, x, y) or is_on_side(carpet, row, x, y)
    }
  }

  knot_is_its_bands(carpet.bands, fates.mends(carpet), row, x, y)
  knot_is_its_bands(carpet.bands, [], row, x, y)
}

// A stitch only ever takes the place of a seam's knot or the ground's, and never of bare warp.
pub proof fn stitches_cover_only_plain_wool(carpet: Carpet, row: Size, x: Size, y: Size) {
  require row < carpet.bands.size and x < width and y < band_height
  claim if of_carpet(carpet) returns knots and chart(carpet.bands) returns plain {
    under = knot_at(plain, row, x, y)
    if knot_at(knots, row, x, y) != under {
      under is not none
        and border <= x < width - border
        and (y is 0 | 14 or under == ground(row, option_number(row, carpet.bands[row].choice)))
    }
  }

  knot_is_its_bands(carpet.bands, fates.mends(carpet), row, x, y)
  knot_is_its_bands(carpet.bands, [], row, x, y)
}

// Whatever is mended, a band that holds shows every knot of each of its figures, in both halves.
// The places are 13 knots apart, and the first figure's top left knot is at x = 10 and y = 12.
pub proof fn figures_are_whole(carpet: Carpet, row: Size, place: Size, across: Size, down: Size) {
  require row < carpet.bands.size and carpet.bands[row].holds() and place < places
  claim if of_carpet(carpet) returns knots
      and placed_figures(carpet.bands[row])[place].at(across, down) is some(dye) {
    (x, y) = (10 + 13 * place + across, 12 - down)
    knot_at(knots, row, x, y) == dye and knot_at(knots, row, 116 - x, y) == dye
  }
}
