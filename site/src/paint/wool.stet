// Paints knots. Like the other painters, it measures in knots, with a pen that's scaled to suit.
import browser
import ../chart { Knots }
import ../dyes { Dye }
import ../noise { noise }
import ../scene

const shade_count = 6

// Each dye has a few shades, and each shade a color for a knot's tuft and one for its shadow.
const shades: List<List<(Text, Text)>> = Dye.all.map(dye => List.filled_by(shade_count, shade => {
  light = 0.93 + F64(shade) * 0.028
  (dye.css(light), dye.css(light * 0.76))
}))

pub fn paint_all(pen: CanvasRenderingContext2D, knots: Knots) {
  for line in 0..chart.height { paint_line(pen, knots, line) }
}

pub fn paint_line(pen: CanvasRenderingContext2D, knots: Knots, line: Int) {
  for x in 0..chart.width {
    dye = knots[line * chart.width + x] else continue

    // Hand-dyed wool is streaked along the line, as well as uneven from knot to knot.
    shade = noise(x / 23, line) % 3 + noise(x, line) % 4
    paint_knot(pen, scene.left + x, scene.line_top(line), dye, shade)
  }
}

pub fn clear_line(pen: CanvasRenderingContext2D, line: Int) {
  pen.clear_rect(scene.left, scene.line_top(line), chart.width, 1)
}

pub fn paint_knot(pen: CanvasRenderingContext2D, x: Int, y: Int, dye: Dye, shade: Int) {
  (tuft, shadow) = shades[Int(dye)][shade]
  pen.fill_style = shadow
  pen.fill_rect(x, y, 1, 1)
  pen.fill_style = tuft
  pen.fill_rect(x, y, 0.88, 0.78)
}
