// Paints the threads that loop from row to row in the margin, and picks out those of one row.
import browser
import math { tau }
import ../chart
import ../scene
import ../strands { Spot, Strand }
import ../things { Kind }

const night = "#1b1311"
const ring_radius = 6.9

table color(kind: Kind) -> Str {
  :person     => "#f08a6c"
  :skill      => "#ecbc54"
  :possession => "#86bfe0"
}

pub fn paint(pen: CanvasRenderingContext2D, strands: [Strand], in_hand: Int?, dims_others: Bool) {
  picked = strands.filter(strand => in_hand is some(row) and strand.touches(row))
  pen.line_cap = :round
  pen.global_alpha = if dims_others { 0.3 } else { 0.85 }
  for strand in strands { paint_strand(pen, strand, 0.5) }

  pen.global_alpha = 1
  for strand in picked {
    paint_strand(pen, strand, 0.85)
    paint_ring(pen, strand, strand.need)
    if strand.source is some(source) { paint_ring(pen, strand, source) }
  }

  // A name goes at the end that's away from the row in hand, where it has a lane to itself.
  for strand in picked {
    paint_name(
      pen,
      strand,
      if strand.need.row == in_hand { strand.source else strand.need } else { strand.need },
    )
  }
}

// Darkens the woven rows that no thread joins to this one.
pub fn shade_unrelated(
  pen: CanvasRenderingContext2D,
  strands: [Strand],
  row: Int,
  rows_woven: Int,
) {
  pen.fill_style = "rgb(20 12 10 / 0.6)"
  for other in 0..rows_woven {
    if other == row or strands.any(strand => strand.touches(row) and strand.touches(other)) {
      continue
    }

    pen.fill_rect(
      scene.left + chart.border,
      scene.band_top(other),
      chart.width - 2 * chart.border,
      chart.band_height,
    )
  }
}

// Each place in a band has its own lane at the edge, so that threads don't lie on each other.
fn lane(spot: Spot) -> F64 { F64(scene.band_top(spot.row)) + 3.0 + 4.5 * F64(spot.place) }

// A substitute is two-ply, with a white strand twisted in.
fn paint_strand(pen: CanvasRenderingContext2D, strand: Strand, thickness: F64) {
  pen.begin_path()
  if strand.source is some(source) {
    trace_loop(pen, strand.need, source)
  } else {
    trace_loose_end(pen, strand.need)
  }

  stroke(pen, night, thickness + 0.5)
  stroke(pen, color(strand.thing.kind), thickness)
  if strand.is_substitute {
    pen.set_line_dash([0.6, 1.8])
    stroke(pen, "white", thickness + 0.25)
    pen.set_line_dash(List<F64>())
  }
}

// The further back a thread reaches, the wider it swings.
fn trace_loop(pen: CanvasRenderingContext2D, need: Spot, source: Spot) {
  edge = F64(scene.left) + 0.5
  swing = 11.0 * F64(need.row - source.row).sqrt() + F64(need.place)
  pen.move_to(edge, lane(need))
  pen.bezier_curve_to(
    edge - swing,
    lane(need) + 2.0,
    edge - swing,
    lane(source) + 4.0,
    edge,
    lane(source),
  )
}

fn trace_loose_end(pen: CanvasRenderingContext2D, need: Spot) {
  (x, y) = (F64(scene.left) + 0.5, lane(need))
  pen.move_to(x, y)
  pen.bezier_curve_to(x - 8.0, y - 1.0, x - 1.0, y + 6.0, x - 6.0, y + 8.0)
  pen.quadratic_curve_to(x - 9.0, y + 9.0, x - 7.0, y + 12.0)
}

// Carries a thread in from the edge, and round its figure.
fn paint_ring(pen: CanvasRenderingContext2D, strand: Strand, spot: Spot) {
  x = scene.place_middle(spot.place)
  y = F64(scene.band_top(spot.row)) + F64(chart.band_height) / 2.0
  rise = lane(spot) - y
  pen.begin_path()
  pen.move_to(F64(scene.left) + 0.5, lane(spot))
  pen.line_to(x - (ring_radius * ring_radius - rise * rise).sqrt(), lane(spot))
  pen.move_to(x + ring_radius, y)
  pen.arc(x, y, ring_radius, 0, tau)
  stroke(pen, night, 1.3)
  stroke(pen, color(strand.thing.kind), 0.7)
}

fn paint_name(pen: CanvasRenderingContext2D, strand: Strand, spot: Spot) {
  name = if strand.source is none { "{strand.thing.label}?" } else { strand.thing.label }
  pen.font = "600 3.7px Palatino, Georgia, serif"
  pen.text_baseline = :middle
  width = min(pen.measure_text(name).width, F64(scene.left) - 5.0)
  left = F64(scene.left) - 2.5 - width
  pen.fill_style = color(strand.thing.kind)
  pen.begin_path()
  pen.round_rect(left - 1.5, lane(spot) - 2.2, width + 3.0, 4.4, 2.2)
  pen.fill()
  pen.fill_style = night
  pen.fill_text(name, left, lane(spot) + 0.1, max_width: width)
}

fn stroke(pen: CanvasRenderingContext2D, style: Str, thickness: F64) {
  pen.stroke_style = style
  pen.line_width = thickness
  pen.stroke()
}
