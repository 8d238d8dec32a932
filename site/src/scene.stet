// Where things are in the picture of the loom. The unit is one knot, from the top left corner.
// `.loom` in style.css repeats some of these measures, and has to change with them.
import ./chart

// The threads between the rows hang in the wide margin on the left.
pub const left = 32
pub const top = 10
pub const width = left + chart.width + 4
pub const height = top + chart.height + top

// The top of a line of knots, which the chart counts from the bottom.
pub fn line_top(line: Int) -> Int { top + chart.height - 1 - line }

pub fn band_top(row: Int) -> Int { line_top(chart.band_bottom(row + 1) - 1) }

// The middle of a place for a figure, in the left half of a band.
pub fn place_middle(place: Int) -> F64 {
  F64(left + chart.border + place * chart.place_width) + F64(chart.place_width) / 2.0
}
