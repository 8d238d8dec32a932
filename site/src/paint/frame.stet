// Paints what's behind the knots: the beams, the warp, and the marks that she weaves by.
import browser
import ../chart
import ../figures
import ../noise { noise }
import ../scene
import ../story { chapters }

const beam_height = 4.5

pub fn paint(pen: CanvasRenderingContext2D) {
  pen.fill_style = "rgb(12 8 8 / 0.55)"
  pen.fill_rect(scene.left, beam_height, chart.width, F64(scene.height) - 2.0 * beam_height)
  paint_beam(pen, 0.0)
  paint_beam(pen, F64(scene.height) - beam_height)
  for x in 0..chart.width { paint_warp(pen, x) }

  for row, chapter in chapters { paint_mark(pen, row, figures.of_occasion(chapter.occasion)) }
}

fn paint_beam(pen: CanvasRenderingContext2D, top: F64) {
  wood = pen.create_linear_gradient(0, top, 0, top + beam_height)
  wood.add_color_stop(0, "#5a371d")
  wood.add_color_stop(0.3, "#a06c3c")
  wood.add_color_stop(1, "#35200f")
  pen.fill_style = wood
  pen.begin_path()
  pen.round_rect(scene.left - 4, top, chart.width + 8, beam_height, 2)
  pen.fill()
}

// The warps are gathered in threes where they go round the beams.
fn paint_warp(pen: CanvasRenderingContext2D, x: Int) {
  (straight, gathered) = (F64(scene.left + x) + 0.5, F64(scene.left + x / 3 * 3) + 1.5)
  pen.stroke_style = "rgb(226 208 172 / {0.3 + F64(noise(x, 0) % 5) * 0.04})"
  pen.line_width = 0.3
  pen.begin_path()
  pen.move_to(gathered, 0)
  pen.line_to(gathered, beam_height + 1.0)
  pen.line_to(straight, scene.top)
  pen.line_to(straight, scene.height - scene.top)
  pen.line_to(gathered, F64(scene.height) - beam_height - 1.0)
  pen.line_to(gathered, scene.height)
  pen.stroke()
}

// Each row's occasion is dabbed on the warp beforehand, since it will come whatever she chooses.
fn paint_mark(pen: CanvasRenderingContext2D, row: Int, figure: figures.Figure) {
  (left, top) = (scene.left + (chart.width - figures.size) / 2, scene.band_top(row) + 2)
  pen.global_alpha = 0.55
  for at, knot in figure.knots {
    pen.fill_style = (knot else continue).css()
    pen.fill_rect(F64(left + at % figures.size) + 0.2, top + at / figures.size, 0.6, 1)
  }

  pen.global_alpha = 1
}
