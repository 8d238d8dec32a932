import ./carpet { Carpet }
import ./story { chapters }
import ./support/lives { Pick, Row, home_life, lived, spelled, with_goats, with_school }

fn needed_by(row: Int, code: Str) -> List<Strand> {
  carpet = spelled(home_life, code)
  strands(carpet.first.bands, carpet.bands).filter(strand => strand.need.row == row)
}

test "a strand runs from the figure that's needed to the one that was brought" {
  expect needed_by(6, home_life) == [
    Strand { thing: :nana, need: Spot { row: 6, place: 0 }, source: Spot { row: 0, place: 2 } },
    Strand { thing: :knotting, need: Spot { row: 6, place: 1 }, source: Spot { row: 0, place: 1 } },
  ]
}

test "only a substitute's strand is marked" {
  expect needed_by(3, with_school).map(it => (it.thing, it.is_substitute))
    == [(:leyla, true), (:mare, false)]
  expect needed_by(6, with_school).map(it => (it.thing, it.is_substitute))
    == [(:anush, true), (:leyla, true)]
}

test "a hole has a loose end for what it lost" {
  expect needed_by(3, with_goats).map(it => (it.thing, it.source is none))
    == [(:nana, true), (:mare, false)]
}

test "in any carpet, each need has one strand, which leads back to a figure of its thing" (
  picks: [Pick; 12],
  early: Row,
  pick: Pick,
) {
  var carpet = Carpet(lived(picks))
  _ = carpet.unpick(early % 6, chapters[early % 6].choices[pick])
  all = strands(carpet.first.bands, carpet.bands)
  for row, band in carpet.bands {
    own = all.filter(strand => strand.need.row == row)
    expect own.size == band.choice.needs.size
    for at, strand in own {
      was = (carpet.first.bands[row].threads.get(at) else none)?.way.thing
      expect strand.need.place == at and strand.source?.row == band.threads[at]?.from
      if strand.source is some(source) {
        expect strand.thing == band.threads[at]?.way.thing
        expect strand.thing == carpet.bands[source.row].choice.gifts[2 - source.place]
        expect strand.is_substitute == (row != carpet.unpicked and strand.thing != was)
      } else {
        expect strand.thing == was and not strand.is_substitute
      }
    }
  }
}
