// The small square pictures that are knotted into the bands.
import ./choices { Occasion }
import ./dyes { Dye }
import ./figures/occasions
import ./figures/things as thing_figures
import ./things { Thing }

pub const size = 11

// The knots go row by row from the top left, and the ground shows wherever there's none.
pub data Figure { knots: List<Dye?> }

const thing_list: List<Figure> = Thing.all.map(thing => parse(thing_figures.drawing(thing)))
const occasion_list: List<Figure> = Occasion.all.map(it => parse(occasions.drawing(it)))

// These fill the places in a band that no thing takes.
pub const filler = parse("""
  ...........
  .....n.....
  ...........
  .....w.....
  ....wrw....
  .n.wr.rw.n.
  ....wrw....
  .....w.....
  ...........
  .....n.....
  ...........
  """)

pub fn of_thing(thing: Thing) -> read Figure { thing_list[Int(thing)] }

pub fn of_occasion(occasion: Occasion) -> read Figure { occasion_list[Int(occasion)] }

fn parse(drawing: Str) -> Figure {
  Figure { knots: drawing.replace("\n", "").bytes.map(letter => Dye.for_letter(letter)) }
}

// Returns none outside the figure too.
pub fn Figure.at(self, x: Int, y: Int) -> Dye? {
  if 0 <= x < size and 0 <= y < size { @knots[y * size + x] } else { none }
}
