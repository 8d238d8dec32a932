import ./support/lives {
  Pick, Row, home_life, lived, spelled, with_goats, with_pilgrims, with_school, with_two_mends,
}
import ./telling { note }
import ./things { Thing }

fn rows_of(knots: Knots, from: Int, to: Int) -> Knots {
  knots[band_bottom(from) * width..band_bottom(to) * width]
}

// Whether the thing's figure is knotted at a place in both halves of a row.
fn shows(knots: Knots, row: Int, place: Int, thing: Thing) -> Bool {
  for y in 0..11 {
    for x in 0..11 {
      dye = figures.of_thing(thing).at(x, y) else continue
      (left, start) = (10 + 13 * place + x, (21 + 15 * row - y) * 117)
      if knots[start + left] != dye or knots[start + 116 - left] != dye { return false }
    }
  }

  true
}

test "a band has room for all that its choice needs and brings" {
  for choice in chapters.flat_map(chapter => chapter.choices) {
    expect choice.needs.size + choice.gifts.size <= places
  }
}

test "a band shows what it needed on the outside, and what it brought on the inside" {
  knots = chart(spelled(home_life, home_life).bands)
  expect shows(knots, 3, 0, :nana) and shows(knots, 3, 1, :mare) and shows(knots, 3, 2, :aram)
}

test "a substitute's figure takes the place of the one that's gone" {
  knots = chart(spelled(home_life, with_school).bands)
  expect shows(knots, 3, 0, :leyla) and not shows(knots, 3, 0, :nana)
}

test "a change leaves the knots of earlier rows, and of rows that hold, as they were" {
  carpet = spelled(home_life, with_pilgrims)
  (before, after) = (chart(carpet.first.bands), of_carpet(carpet))
  expect rows_of(after, 0, 5) == rows_of(before, 0, 5)
  expect rows_of(after, 5, 6) != rows_of(before, 5, 6)
  expect rows_of(after, 6, 7) == rows_of(before, 6, 7)
}

test "any carpet shows each band's own figures, and an unpicking leaves the knots below it" (
  picks: [Pick; 12],
  row: Row,
  pick: Pick,
) {
  var carpet = Carpet(lived(picks))
  (early, before) = (row % 6, of_carpet(carpet))
  _ = carpet.unpick(early, chapters[early].choices[pick])
  after = of_carpet(carpet)
  below = 117 * (9 + 15 * early)
  expect after[..below] == before[..below]
  expect (after == before) == (carpet.unpicked is none)
  for later, band in carpet.bands {
    if not band.holds() { continue }
    for at, thread in band.threads {
      expect thread is some(it) and shows(after, later, at, it.way.thing)
    }

    for at, gift in band.choice.gifts { expect shows(after, later, 2 - at, gift) }
  }
}

test "the warp is bare only in holes, and above the last row woven" {
  bands = spelled(home_life, with_pilgrims).bands
  for row in 0..row_count {
    expect rows_of(chart(bands), row, row + 1).has(none) == (row == 7)
  }

  expect chart(bands[..2]).count(knot => knot is not none) == 117 * (9 + 2 * 15)
}

test "restoring the first choice restores every knot" {
  var carpet = spelled(home_life, with_two_mends)
  first = chart(spelled(home_life, home_life).bands)
  expect count_changed(first, of_carpet(carpet)) > 0
  carpet.restore()
  expect of_carpet(carpet) == first
}

expect count_changed([:ivory, none, :sky, :sky], [:ivory, :soot, none, :sky]) == 2

fn is_stitch(knots: Knots, x: Int, line: Int) -> Bool { knots[line * 117 + x] == Dye.darning }

fn count_stitches(knots: [Dye?]) -> Int { knots.count(knot => knot == Dye.darning) }

// Reads the outlines from the bottom up, as a dash for a seam with stitches and the age of a row
// with stitches at both sides. It fails on an edge that's partly stitched, and on a stray stitch.
fn outlines(knots: Knots) -> Text {
  var seen = List<Text>(), counted = 0
  for row in 0..=12 {
    bottom = 9 + 15 * row
    along =
      [bottom - 1, bottom].sum(line => count_stitches(knots[line * 117 + 9..line * 117 + 108]))
    expect along is 0 | 75
    if along > 0 { seen.push("-") }
    counted += along
    if row == 12 { break }

    lines = List.filled_by(13, y => bottom + 1 + y)
    (left, right) = (
      lines.count(line => is_stitch(knots, 9, line)),
      lines.count(line => is_stitch(knots, 107, line)),
    )
    expect left == right and left is 0 | 11
    if left == 0 { continue }
    seen.push("{chapters[row].age}")
    counted += [9, 10, 106, 107].sum(x => lines.count(line => is_stitch(knots, x, line)))
  }

  expect count_stitches(knots) == counted
  seen.join(" ")
}

test "each mend has an outline, and the unpicked row, the holes and the rows that hold have none" {
  (life, code, expected) = each(
    (home_life, home_life, ""),
    (home_life, with_goats, ""),
    (home_life, "aacaaaaaaaaa", ""),
    (home_life, "bac-aa-aaaaa", "- 15 -"),
    (home_life, with_two_mends, "- 15 - - 24 -"),
    ("ccccccbbcccb", "cccaccbbcccc", "- 80 -"),
  )
  expect outlines(of_carpet(spelled(life, code))) == expected
}

test "mending the row above a mend makes one patch, and changes no knot of the lower row" {
  var carpet = spelled(home_life, "bac-aa-aaaaa")
  before = of_carpet(carpet)
  expect carpet.mend(3, chapters[3].choices[2])
  expect outlines(of_carpet(carpet)) == "- 15 19 -"
  expect rows_of(of_carpet(carpet), 0, 3) == rows_of(before, 0, 3)
}

test "the border above a mend in the top row is the first carpet's" {
  carpet = spelled("ccccccbbcccb", "cccaccbbcccc")
  expect of_carpet(carpet)[189 * 117..] == chart(carpet.first.bands)[189 * 117..]
}

test "four carpets with no mends match their checksums" {
  (code, checksum) = each(
    (home_life, 525_563_253),
    (with_goats, 675_005_071),
    ("aacaaaaaaaaa", 777_377_660),
    (with_school, 318_674_291),
  )
  var sum = 0
  for knot in of_carpet(spelled(home_life, code)) {
    sum = (sum * 31 + (knot.map(dye => dye.red) else 0)) % 1_000_000_007
  }

  expect sum == checksum
}

// What `outlines` should read, going by the notes beside the rows.
fn noted_patches(carpet: Carpet) -> Text {
  var marks = ""
  for row, chapter in chapters {
    marks.add(if note(carpet, row) == "mended" { " {chapter.age}" } else { "|" })
  }

  marks.split('|').list().filter(patch => patch != "").map(patch => "-{patch} -").join(" ")
}

// Whether a knot is one of a seam's, or of the ground between a band's figures.
fn is_plain_wool(knots: Knots, x: Int, line: Int) -> Bool {
  dye = knots[line * 117 + x] else return false
  9 <= x < 108
    and 9 <= line < 189
    and if (line - 9) % 15 is 0 | 14 { true } else { grounds.any(dyes => dyes.has(dye)) }
}

test "after any mends, the outlines enclose the rows noted as mended, and cover only plain wool" (
  picks: [Pick; 12],
  early: Row,
  mends: [Pick; 12],
  is_from_the_top: Bool,
) {
  var carpet = Carpet(lived(picks))
  unpicked = early % 3
  _ = carpet.unpick(unpicked, chapters[unpicked].choices[(picks[unpicked] + 1 + mends[0] % 2) % 3])
  for step in 0..12 {
    row = if is_from_the_top { 11 - step } else { step }
    before = copy carpet
    if not carpet.mend(row, chapters[row].choices[mends[row]]) { continue }
    (knots, plain) = (of_carpet(carpet), chart(carpet.bands))
    expect outlines(knots) == noted_patches(carpet)
    expect rows_of(knots, 0, row) == rows_of(of_carpet(before), 0, row)
    for at, knot in knots {
      if knot != plain[at] {
        expect knot == Dye.darning and is_plain_wool(plain, at % 117, at / 117)
      }
    }
  }
}

test "no figure has a ground's dye or the stitches', so the tests above can tell them apart" {
  for dye in grounds.flat_map(dyes => dyes) + [Dye.darning] { expect dye.letter is none }
}
