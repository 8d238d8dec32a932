// A thing's name beside its figure, so that a reader learns to find it in the carpet.
import browser
import ../figures
import ../things { Thing }

pub view Chip(thing: Thing) {
  <span class="chip-of {thing.kind.name}">
    <canvas
      key={thing}
      width="13"
      height="13"
      aria-hidden="true"
      on.mount={keep_painted(element, thing)}
    ></canvas>
    {thing.label}
  </span>
}

pub view Chips(things: [Thing]) {
  for thing in things { <Chip thing={thing}/> }
}

// When the browser's graphics restart, it gives the canvas back blank.
fn keep_painted(canvas: HTMLCanvasElement, thing: Thing) {
  paint(canvas, thing)
  canvas.on_contextrestored(_ => paint(canvas, thing))
}

fn paint(canvas: HTMLCanvasElement, thing: Thing) {
  pen = canvas.get_context("2d") else return
  for at, knot in figures.of_thing(thing).knots {
    pen.fill_style = (knot else continue).css()
    pen.fill_rect(1 + at % figures.size, 1 + at / figures.size, 1, 1)
  }
}
