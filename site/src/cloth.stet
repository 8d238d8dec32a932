// The knots that are on the loom just now. They catch up with the chart a line at a time, from the
// bottom, so a change that's interrupted by another still ends in the right carpet.
import ./chart { Knots }

pub type Cloth { pub readonly knots: Knots }

pub fn Cloth.new() -> Cloth {
  Cloth { knots: List.filled(chart.width * chart.height, none) }
}

// The lines that aren't yet as the chart has them, from the bottom up.
pub fn Cloth.lines_to_tie(self, target: Knots) -> List<Int> {
  var lines = List<Int>()
  for line in 0..chart.height {
    (start, end) = (line * chart.width, (line + 1) * chart.width)
    if @knots[start..end] != target[start..end] { lines.push(line) }
  }

  lines
}

pub fn Cloth.tie_line(edit self, line: Int, target: Knots) {
  for at in line * chart.width..(line + 1) * chart.width { @knots[at] = target[at] }
}
