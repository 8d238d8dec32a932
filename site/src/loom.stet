// The picture of the loom, as a stack of canvases that are each painted when they need to be.
import browser
import ./chart { Knots }
import ./cloth { Cloth }
import ./noise { noise }
import ./paint/frame
import ./paint/shuttle { Tuft }
import ./paint/threads
import ./paint/wool
import ./scene
import ./session
import ./strands { strands }

// One band takes about a second to weave, and the shuttle hurries when there are many.
const least_lines_a_second = 17.0
const most_seconds = 3.2

var cloth = Cloth()

// A row's threads only appear once the shuttle has passed it.
var rows_passed = 0
var pixels_a_knot = sharp_scale()

// A whole number, so that each knot covers whole pixels.
fn sharp_scale() -> Int {
  (width, height) = Window.size()
  fitted = min(F64(width) / F64(scene.width), F64(height) / F64(scene.height))
  (fitted * window.device_pixel_ratio).ceil().to_int_clamped(4, 10)
}

task follow_window {
  loop {
    await Window.wait_for(["resize"])
    @pixels_a_knot = sharp_scale()
  }
}

// Returns a pen that measures in knots, on a canvas that has been wiped.
fn fresh_pen(id: Str) -> CanvasRenderingContext2D? {
  canvas = try document.get_element_by_id(id)?.as<HTMLCanvasElement>()
  pen = try canvas.get_context("2d")
  pen.set_transform(@pixels_a_knot, 0, 0, @pixels_a_knot, 0, 0)
  pen.clear_rect(0, 0, scene.width, scene.height)
  pen
}

// Ties each line that differs from the chart, and then waits for the loose wool to fall.
fn weave_toward(target: Knots, is_instant: Bool) {
  pen = fresh_pen("knots") else return
  wool.paint_all(pen, @cloth.knots)
  lines = @cloth.lines_to_tie(target)
  pace = max(least_lines_a_second, F64(lines.size) / most_seconds)
  var tufts = List<Tuft>(), tied = 0, now = 0.0
  start = await Window.next_frame()
  loop {
    while tied < lines.size and (is_instant or F64(tied) <= now * pace) {
      if not is_instant { tufts.append(loose_tufts(lines[tied], target, now)) }
      tie_line(pen, lines[tied], target)
      tied += 1
    }

    @rows_passed = chart.rows_below(lines.get(tied) else chart.height)
    tufts.retain(tuft => now - tuft.loosed_at < shuttle.fall_time)
    paint_motion(lines.get(tied), tufts, now)
    if tied == lines.size and tufts.is_empty() { return }
    now = (await Window.next_frame() - start) / 1000.0
  }
}

fn tie_line(pen: CanvasRenderingContext2D, line: Int, target: Knots) {
  @cloth.tie_line(line, target)
  wool.clear_line(pen, line)
  wool.paint_line(pen, target, line)
}

// A few of the knots that are about to be cut out of a line.
fn loose_tufts(line: Int, target: Knots, now: F64) -> List<Tuft> {
  var tufts = List<Tuft>()
  for x in 0..chart.width {
    at = line * chart.width + x
    if target[at] is none and @cloth.knots[at] is some(dye) and noise(x, line) % 5 == 0 {
      tufts.push(Tuft { x, line, dye, loosed_at: now })
    }
  }

  tufts
}

fn paint_motion(line: Int?, tufts: [Tuft], now: F64) {
  pen = fresh_pen("motion") else return
  for tuft in tufts { shuttle.paint_tuft(pen, tuft, now) }

  if line is some(at) { shuttle.paint_shuttle(pen, at, now) }
}

pub view Loom() {
  live all_strands = strands(session.first_bands, session.on_loom)
  live width = scene.width * @pixels_a_knot
  live height = scene.height * @pixels_a_knot

  var was_comparing = false

  // When the browser's graphics restart, it gives each canvas back blank. Its event doesn't bubble.
  var wipes = 0

  task paint_frame {
    restart on @pixels_a_knot, @wipes

    await next_draw()
    frame.paint(fresh_pen("frame") else return)
  }

  task paint_knots {
    restart on session.knots, @pixels_a_knot, @wipes, session.is_comparing

    await next_draw()
    is_calm = Window.matches_media("(prefers-reduced-motion: reduce)")

    // Flicking between the two carpets only shows their differences if it's done at once.
    is_flick = session.is_comparing or @was_comparing
    @was_comparing = session.is_comparing
    await weave_toward(session.knots, is_calm or is_flick)
  }

  task paint_threads {
    restart on @all_strands,
      @rows_passed,
      @pixels_a_knot,
      @wipes,
      session.row_in_hand,
      session.selected

    await next_draw()
    pen = fresh_pen("threads") else return
    shown = @all_strands.filter(strand => strand.need.row < @rows_passed)
    if session.selected is some(row) {
      threads.shade_unrelated(pen, shown, row, session.on_loom.size)
    }

    threads.paint(pen, shown, session.row_in_hand, dims_others: session.selected is not none)
  }

  <div
    class="layers"
    role="img"
    aria-label="A carpet on a loom, with {session.on_loom.size.with_noun("row", "rows")} woven"
    on.mount={element.on_contextrestored(_ => @wipes += 1, capture: true)}
  >
    <canvas id="frame" width={@width} height={@height}></canvas>
    <canvas id="knots" width={@width} height={@height}></canvas>
    <canvas id="threads" width={@width} height={@height}></canvas>
    <canvas id="motion" width={@width} height={@height}></canvas>
  </div>
}
