// The knots that are on the loom just now. They catch up with the chart a line at a time, from the
// bottom, so a change that's interrupted by another still ends in the right carpet.
import ./chart { Knots }
import ./dyes { Dye }

pub type Cloth { pub readonly knots: Knots }
  claim @knots.size == chart.width * chart.height

spec fn line_of(knots: Knots, line: Int) -> [Dye?] {
  knots[line * chart.width..(line + 1) * chart.width]
}

pub fn Cloth.new() -> Cloth {
  Cloth { knots: List.filled(chart.width * chart.height, none) }
}

// The lines that aren't yet as the chart has them, from the bottom up.
pub fn Cloth.lines_to_tie(self, target: Knots) -> List<Int> {
  require target.size == @knots.size

  // The shuttle misses no line that has changed, and goes over none that hasn't.
  claim result
    == range_list(0, chart.height).filter(line => line_of(@knots, line) != line_of(target, line))

  var lines = List<Int>()
  for line in 0..chart.height {
    (start, end) = (line * chart.width, (line + 1) * chart.width)
    if @knots[start..end] != target[start..end] { lines.push(line) }
  }

  lines
}

pub fn Cloth.tie_line(edit self, line: Int, target: Knots) {
  require 0 <= line < chart.height and target.size == @knots.size
  claim every at, knot in @knots {
    knot == if at / chart.width == line { target[at] } else { (old @knots)[at] }
  }

  for at in line * chart.width..(line + 1) * chart.width { @knots[at] = target[at] }
}
