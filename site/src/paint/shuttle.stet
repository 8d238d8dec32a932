// Paints what moves while the carpet changes: the shuttle, and the wool that falls from a hole.
import browser
import math { pi }
import ../chart
import ../dyes { Dye }
import ../noise { noise }
import ../scene

// A tuft is drawn from where and when it came loose. Times are in seconds.
pub data Tuft { x: Int, line: Int, dye: Dye, loosed_at: F64 }

pub const fall_time = 1.4

pub fn paint_tuft(pen: CanvasRenderingContext2D, tuft: Tuft, now: F64) {
  age = now - tuft.loosed_at
  drift = F64(noise(tuft.x, tuft.line) % 100) / 50.0 - 1.0
  x = F64(scene.left + tuft.x) + drift * age * 5.0
  y = F64(scene.line_top(tuft.line)) + (16.0 + drift * 5.0) * age * age
  pen.global_alpha = max(1.0 - age / fall_time, 0.0)
  pen.fill_style = tuft.dye.css(1.15)
  pen.fill_rect(x, y, 0.8, 1.5)
  pen.global_alpha = 1
}

pub fn paint_shuttle(pen: CanvasRenderingContext2D, line: Int, now: F64) {
  y = F64(scene.line_top(line))
  x = F64(scene.left) + F64(chart.width) * (0.5 - 0.44 * (now * pi / 0.45).cos())
  pen.fill_style = "rgb(255 226 160 / 0.7)"
  pen.fill_rect(scene.left, y, chart.width, 0.4)
  pen.fill_style = "#c08a4c"
  pen.begin_path()
  pen.move_to(x - 9.0, y)
  pen.quadratic_curve_to(x, y - 4.0, x + 9.0, y)
  pen.quadratic_curve_to(x, y + 4.0, x - 9.0, y)
  pen.fill()
  pen.fill_style = Dye.madder.css()
  pen.fill_rect(x - 3.5, y - 0.8, 7, 1.6)
}
