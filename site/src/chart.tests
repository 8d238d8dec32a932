import ./samples { Pick, Row, lived, spelled }
import ./things { Thing }

const home_life = "aaaaaaaaaaaa"

fn rows_of(knots: Knots, from: Int, to: Int) -> Knots {
  knots[band_bottom(from) * width..band_bottom(to) * width]
}

// Whether the thing's figure is knotted at a place in both halves of a row.
fn shows(knots: Knots, row: Int, place: Int, thing: Thing) -> Bool {
  for y in 0..11 {
    for x in 0..11 {
      dye = figures.of_thing(thing).at(x, y) else continue
      (left, start) = (10 + 13 * place + x, (21 + 15 * row - y) * 117)
      if knots[start + left] != dye or knots[start + 116 - left] != dye { return false }
    }
  }

  true
}

test "a band has room for all that its choice needs and brings" {
  for choice in chapters.flat_map(chapter => chapter.choices) {
    expect choice.needs.size + choice.gifts.size <= places
  }
}

test "a band shows what it needed on the outside, and what it brought on the inside" {
  knots = chart(spelled(home_life, home_life).bands)
  expect shows(knots, 3, 0, :nana) and shows(knots, 3, 1, :mare) and shows(knots, 3, 2, :aram)
}

test "a substitute's figure takes the place of the one that's gone" {
  knots = chart(spelled(home_life, "caaaaaaaaaaa").bands)
  expect shows(knots, 3, 0, :leyla) and not shows(knots, 3, 0, :nana)
}

test "a change leaves the knots of earlier rows, and of rows that hold, as they were" {
  carpet = spelled(home_life, "aaaaaca-aaaa")
  (before, after) = (chart(carpet.first.bands), chart(carpet.bands))
  expect rows_of(after, 0, 5) == rows_of(before, 0, 5)
  expect rows_of(after, 5, 6) != rows_of(before, 5, 6)
  expect rows_of(after, 6, 7) == rows_of(before, 6, 7)
}

test "any carpet shows each band's own figures, and an unpicking leaves the knots below it" (
  picks: [Pick; 12],
  row: Row,
  pick: Pick,
) {
  var carpet = Carpet(lived(picks))
  (early, before) = (row % 6, chart(carpet.bands))
  _ = carpet.unpick(early, chapters[early].choices[pick])
  after = chart(carpet.bands)
  below = 117 * (9 + 15 * early)
  expect after[..below] == before[..below]
  expect (after == before) == (carpet.unpicked is none)
  for later, band in carpet.bands {
    if not band.holds() { continue }
    for at, thread in band.threads {
      expect thread is some(it) and shows(after, later, at, it.way.thing)
    }

    for at, gift in band.choice.gifts { expect shows(after, later, 2 - at, gift) }
  }
}

test "the warp is bare only in holes, and above the last row woven" {
  bands = spelled(home_life, "aaaaaca-aaaa").bands
  for row in 0..row_count {
    expect rows_of(chart(bands), row, row + 1).has(none) == (row == 7)
  }

  expect chart(bands[..2]).count(knot => knot is not none) == 117 * (9 + 2 * 15)
}

test "restoring the first choice restores every knot" {
  var carpet = spelled(home_life, "bababa-aaaaa")
  first = chart(spelled(home_life, home_life).bands)
  expect count_changed(first, chart(carpet.bands)) > 0
  carpet.restore()
  expect chart(carpet.bands) == first
}

expect count_changed([:ivory, none, :sky, :sky], [:ivory, :soot, none, :sky]) == 2
