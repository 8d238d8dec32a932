// The threads of a whole carpet, as they're to be drawn: from which figure to which.
import ./bands { Band }
import ./chart { place_of_gift, place_of_need }
import ./fates { substitutes }
import ./things { Thing }

// A figure in the carpet, by its row and its place in the band.
pub data Spot { row: Int, place: Int }

// A strand that has no source is the loose end of a thread that the first life had.
pub data Strand { thing: Thing, need: Spot, source: Spot?, is_substitute: Bool = false }

pub fn strands(first: [Band], bands: [Band]) -> List<Strand> {
  var all = List<Strand>()
  for row, band in bands {
    swapped = substitutes(first[row], band)
    for at, thread in band.threads {
      need = Spot { row, place: place_of_need(at) }
      if thread is some(it) {
        source = spot_of_gift(bands, it.from, it.way.thing)
        is_substitute = swapped.any(swap => swap.at == at)
        all.push(Strand { thing: it.way.thing, need, source, is_substitute })
      } else if first[row].threads[at] is some(lost) {
        all.push(Strand { thing: lost.way.thing, need, source: none })
      }
    }
  }

  all
}

fn spot_of_gift(bands: [Band], row: Int, thing: Thing) -> Spot {
  at = bands[row].choice.gifts.find(thing)
    else panic("a thread leads to a row that brought its thing")
  Spot { row, place: place_of_gift(at) }
}

pub fn Strand.touches(self, row: Int) -> Bool { @need.row == row or @source?.row == row }

// How many threads of later rows lead back to this one.
pub fn threads_from(bands: [Band], row: Size) -> Int {
  bands.sum(band => band.threads.count(thread => thread?.from == row))
}
