import ./samples { spelled }

fn needed_by(row: Int, code: Str) -> List<Strand> {
  carpet = spelled("aaaaaaaaaaaa", code)
  strands(carpet.first.bands, carpet.bands).filter(strand => strand.need.row == row)
}

test "a strand runs from the figure that's needed to the one that was brought" {
  expect needed_by(6, "aaaaaaaaaaaa") == [
    Strand { thing: :nana, need: Spot { row: 6, place: 0 }, source: Spot { row: 0, place: 2 } },
    Strand { thing: :knotting, need: Spot { row: 6, place: 1 }, source: Spot { row: 0, place: 1 } },
  ]
}

test "only a substitute's strand is marked" {
  expect needed_by(3, "caaaaaaaaaaa").map(it => (it.thing, it.is_substitute))
    == [(:leyla, true), (:mare, false)]
  expect needed_by(6, "caaaaaaaaaaa").map(it => (it.thing, it.is_substitute))
    == [(:anush, true), (:leyla, true)]
}

test "a hole has a loose end for what it lost" {
  expect needed_by(3, "ba----------").map(it => (it.thing, it.source is none))
    == [(:nana, true), (:mare, false)]
}
