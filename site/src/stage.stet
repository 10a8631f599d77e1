// The picture behind the page.
import browser
import ./replay
import ./scene/forest
import ./scene/garden { Garden }
import ./scene/layout { Layout }
import ./scene/march { March }
import ./scene/trail
import ./session
import ./wording

// For someone who prefers less motion, each frame skips this many seconds, so nothing is seen
// moving.
const settling_time = 10.0

var window_size = Window.size()

// The number of places that the line still has to walk before it reaches the front.
var lag = 0.0

pub live frame = Layout(
  @window_size.0,
  @window_size.1,
  is_over: session.current.is_over(),
  is_daily: session.day is not none,
)

// When the browser restarts its graphics, it hands each canvas back blank, with its pen reset.
var restorations = 0

// The canvases have to be fitted again whenever this changes.
live surface = (@frame, @restorations)

task follow_window {
  loop {
    await Window.wait_for(["resize"])
    @window_size = Window.size()
  }
}

fn pen_for(canvas: HTMLCanvasElement) -> CanvasRenderingContext2D? {
  canvas.on_contextrestored(_ => @restorations += 1)
  canvas.get_context("2d")
}

// Sizes a canvas for the screen's own pixels, which also wipes it.
fn fit(pen: CanvasRenderingContext2D) {
  ratio = min(window.device_pixel_ratio, 2.0)
  pen.canvas.width = (@frame.width * ratio).to_int_clamped(1, 16_000)
  pen.canvas.height = (@frame.height * ratio).to_int_clamped(1, 16_000)
  pen.scale(ratio, ratio)
}

fn paint_backdrop(canvas: HTMLCanvasElement) {
  pen = pen_for(canvas) else return
  loop {
    painted = @surface
    fit(pen)
    forest.paint(pen, @frame)
    await until @surface != painted
  }
}

fn animate(canvas: HTMLCanvasElement) {
  pen = pen_for(canvas) else return
  var motion = March.at_rest(replay.shown)
  var nest = Garden {}
  var cuts_seen = replay.cuts
  var fitted: (Layout, Int)? = none
  var last_frame = await Window.next_frame()
  loop {
    now = await Window.next_frame()
    is_still = Window.matches_media("(prefers-reduced-motion: reduce)")
    seconds = if is_still { settling_time } else { (now - last_frame) / 1000.0 }
    last_frame = now
    if fitted != @surface { fit(pen) }
    fitted = @surface

    if cuts_seen != replay.cuts { motion = March.at_rest(replay.shown) }
    cuts_seen = replay.cuts

    motion.advance(seconds, replay.shown, replay.word, @frame.visible_ants())
    if is_still { motion.clock = 0.0 }
    @lag = F64(replay.shown.parade.line.gone) - motion.front
    nest.advance(seconds, replay.shown, motion.arrived, @frame)
    pen.clear_rect(0, 0, @frame.width, @frame.height)
    nest.paint(pen, @frame, motion, replay.shown)
    trail.paint(pen, @frame, motion, replay.shown.letters())
  }
}

fn tap(event: PointerEvent) {
  if not (@frame.ground - @frame.pitch * 2.0 < event.y < @frame.panel_top) { return }
  position = @frame.position_of(event.x * @frame.width / event.width) - @lag
  session.tap(position.round().to_int_clamped(-1, @frame.visible_ants()))
}

// A tap does only what typing can, and leaves the focus in the word's field.
pub view Stage() {
  <div role="presentation" on.mousedown={event.prevent_default()} on.click={tap(event)}>
    <canvas aria-hidden="true" on.mount={await paint_backdrop(element)}></canvas>
    <canvas
      id="parade"
      role="img"
      aria-label={wording.lineup(replay.shown, replay.word)}
      on.mount={await animate(element)}
    ></canvas>
  </div>
}
