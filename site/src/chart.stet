// The weaver's chart: which dye each knot of the carpet has. Knots are counted from the bottom
// left, which is the order that they're tied in. The proofs about whole carpets are in
// chart_proofs.stet.
import ./bands { Band }
import ./carpet { Carpet, first_choices_give_first_carpet }
import ./choices { Choice }
import ./codes { option_number }
import ./dyes { Dye }
import ./fates
import ./figures { Figure }
import ./noise { noise }
import ./story { chapters, row_count }

part chart_proofs

// `.loom` in style.css repeats the border, a band's height and the width, so keep the two alike.
pub const border = 9
pub const band_height = 15

// A band is mirrored about its middle. Each half has three places for figures, counted from the
// edge, with what the band needed on the outside and what it brought on the inside.
pub const places = 3
pub const place_width = 13
const medallion_width = 21

pub const width = 2 * (border + places * place_width) + medallion_width
pub const height = 2 * border + row_count * band_height
const middle = width / 2

// Warm and cool rows take turns, and each of a row's choices has its own ground.
const grounds: List<List<Dye>> = [[:madder, :rust, :wine], [:indigo, :teal, :pine]]

// A knot is none where the warp is bare.
pub type Knots = List<Dye?>

pub fn band_bottom(row: Int) -> Int { border + row * band_height }

// How many rows lie wholly below a line of knots.
pub fn rows_below(line: Int) -> Int { max(line - border, 0) / band_height }

pub fn place_of_need(at: Int) -> Int { at }

pub fn place_of_gift(at: Int) -> Int { places - 1 - at }

pub fn ground(row: Size, option: Size) -> Dye { grounds[row % 2][option] }

// How many knots lie below a row.
pub spec fn start_of(row: Int) -> Int { (border + row * band_height) * width }

// A band's knots depend on nothing but that band, and whether it and the one below are mends.
pub fn chart(bands: [Band], mends: [Size] = []) -> Knots {
  claim result.size == width * height and result[..start_of(0)] == end_knots(0)
  claim every row, band in bands {
    result[start_of(row)..start_of(row + 1)] == band_knots(row, band, darn(mends, row))
  }

  claim if bands.size == row_count { result[start_of(row_count)..] == end_knots(height - border) }

  var knots = end_knots(0)
  for row, band in bands {
    invariant row <= row_count
    invariant knots.size == start_of(row) and knots[..start_of(0)] == end_knots(0)

    knots.append(band_knots(row, band, darn(mends, row)))
  }

  if bands.size == row_count { knots.append(end_knots(height - border)) }
  knots.grow_by(width * height - knots.size, none)
  knots
}

pub fn of_carpet(carpet: Carpet) -> Knots { chart(carpet.bands, mends: fates.mends(carpet)) }

pub fn count_changed(before: Knots, after: Knots) -> Int {
  require before.size == after.size
  claim result == range_list(0, before.size).count(at => before[at] != after[at])
  claim (result == 0) == (before == after)

  var count = 0
  for at, knot in before {
    if knot != after[at] { count += 1 }
  }

  count
}

fn end_knots(bottom: Int) -> Knots {
  claim result.size == width * border

  List.filled_by(width * border, at => some(border_knot(at % width, bottom + at / width)))
}

fn band_knots(row: Size, band: Band, darned: Darn) -> Knots {
  claim result.size == width * band_height

  design = Design {
    ground: ground(row, option_number(row, band.choice)),
    occasion: figures.of_occasion(chapters[row].occasion),
    placed: placed_figures(band),
    darned,
  }

  is_hole = not band.holds()
  List.filled_by(width * band_height, at => {
    (x, y) = (at % width, at / width)
    from_edge = min(x, width - 1 - x)
    if from_edge < border { return some(border_knot(x, band_bottom(row) + y)) }
    if is_hole and is_torn(x, y, row) { return none }
    some(design.knot(x, y))
  })
}

fn placed_figures(band: Band) -> List<Figure> {
  var placed = List.filled(places, figures.filler)
  for at, thread in band.threads {
    if thread is some(it) { placed[place_of_need(at)] = figures.of_thing(it.way.thing) }
  }

  for at, gift in band.choice.gifts { placed[place_of_gift(at)] = figures.of_thing(gift) }

  placed
}

type Design { ground: Dye, occasion: Figure, placed: List<Figure>, darned: Darn }

// `y` counts up from the bottom of the band.
fn Design.knot(self, x: Int, y: Int) -> Dye {
  inward = min(x, width - 1 - x) - border
  is_stitch = @darned.is_stitch(inward, y)
  if y == 0 or y == band_height - 1 {
    return if is_stitch { :darning } else if y == 0 and x % 2 == 1 { :camel } else { :soot }
  }

  if inward >= places * place_width { return @medallion_knot(x - middle, y - band_height / 2) }

  // A stitch passes behind any figure that reaches it.
  behind = if is_stitch { Dye.darning } else { @ground }
  @placed[inward / place_width].at(inward % place_width - 1, band_height - 3 - y) else behind
}

// The medallion is a dark hexagon with the occasion's figure in it, measured from its center.
fn Design.medallion_knot(self, right: Int, up: Int) -> Dye {
  reach = right.abs() + (up.abs() + 1) / 2
  if reach > medallion_width / 2 { return @ground }
  if reach == medallion_width / 2 { return :saffron }
  @occasion.at(figures.size / 2 + right, figures.size / 2 - up) else :soot
}

// Which edges of a band have stitches.
type Darn { bottom: Bool, sides: Bool, top: Bool }

// A seam's stitches belong to the band above it. Otherwise a mend would have to take them out of
// the row below, to make one patch with it, and changing a band never alters an earlier one.
fn darn(mends: [Size], row: Size) -> Darn {
  is_mend = mends.has(row)
  is_over_mend = row > 0 and mends.has(row - 1)
  Darn { bottom: is_mend != is_over_mend, sides: is_mend, top: is_mend and row == row_count - 1 }
}

// `inward` counts from the border. The sides are two knots wide, since it's only they that tell a
// mend from a row between two.
fn Darn.is_stitch(self, inward: Int, y: Int) -> Bool {
  if y == 0 { return @bottom and inward % 4 != 3 }
  if y == band_height - 1 { return @top and inward % 4 != 3 }
  @sides and inward < 2 and y is not (5 | 9)
}

// A hole tears away both halves of a band. The medallion stays, since the occasion still comes.
fn is_torn(x: Int, y: Int, row: Int) -> Bool {
  across = (x - middle).abs()
  from_guard = min(y, band_height - 1 - y)
  fray = noise(y + row * band_height, (x - middle).clamp(-1, 1)) % 4 + max(3 - from_guard, 0)
  across > medallion_width / 2 + fray / 2
    and across < middle - border - fray + 1
    and from_guard > noise(x / 2, row * 2 + y / 8) % 3 / 2
}

// The border is a run of diamonds on ivory, between narrow guard stripes.
fn border_knot(x: Int, y: Int) -> Dye {
  (from_side, from_end) = (min(x, width - 1 - x), min(y, height - 1 - y))
  (depth, along) = (min(from_side, from_end), max(from_side, from_end))
  match depth {
    0 | 8 => :soot
    1 | 7 => if along % 3 == 1 { :saffron } else { :madder }
    else => diamond_knot((along % border - 4).abs(), (depth - 4).abs(), along / border)
  }
}

fn diamond_knot(along: Int, across: Int, number: Int) -> Dye {
  match along + across {
    0 => :saffron
    1 | 2 => if number % 2 == 0 { :indigo } else { :madder }
    else => if along == 4 and across != 1 { :pine } else { :ivory }
  }
}
