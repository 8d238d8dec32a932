// Saves the carpet as a picture, without the loom's threads or any row picked out.
import browser
import ./chart { Knots }
import ./paint/frame
import ./paint/wool
import ./scene

const pixels_a_knot = 10
const margin = 12

// Returns false if the browser couldn't make the picture.
pub fn download(knots: Knots) -> Bool {
  canvas = document.create_element("canvas").as<HTMLCanvasElement>() else return false
  canvas.width = (chart.width + 2 * margin) * pixels_a_knot
  canvas.height = (scene.height + margin) * pixels_a_knot
  pen = canvas.get_context("2d") else return false
  pen.fill_style = "#241915"
  pen.fill_rect(0, 0, canvas.width, canvas.height)
  pen.scale(pixels_a_knot, pixels_a_knot)
  pen.translate(margin - scene.left, margin / 2)
  frame.paint(pen)
  wool.paint_all(pen, knots)
  picture = await canvas.blob("image/png") else return false
  Files.download(File([picture], "carpet.png", type: "image/png"))
  true
}
