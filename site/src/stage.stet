// The picture behind the page.
import browser
import ./replay { Cut }
import ./scene/forest
import ./scene/garden { Garden }
import ./scene/layout { Layout }
import ./scene/march { March }
import ./scene/trail
import ./session
import ./surface { surface_of }
import ./wording

// For someone who prefers less motion, each frame skips this many seconds, so nothing is seen
// moving.
const settling_time = 10.0

var window_size = Window.size()

// The number of places that the line still has to walk before it reaches the front.
var lag = 0.0

pub live frame = Layout(
  @window_size.0,
  @window_size.1,
  is_over: session.current.is_over(),
  is_daily: session.day is not none,
)

task follow_window {
  loop {
    await Window.wait_for(["resize"])
    @window_size = Window.size()
  }
}

fn paint_backdrop(canvas: HTMLCanvasElement) {
  var surface = surface_of(canvas) else return
  loop {
    await until surface.needs_fitting(@frame)
    surface.fit(@frame)
    forest.paint(surface.pen, @frame)
  }
}

fn animate(canvas: HTMLCanvasElement) {
  var surface = surface_of(canvas) else return
  var scene = Scene { motion: March.at_rest(replay.shown), cut: replay.cut }
  var last_frame = await Window.next_frame()
  loop {
    now = await Window.next_frame()
    scene.follow_cut()
    scene.advance((now - last_frame) / 1000.0, @frame)
    last_frame = now
    @lag = scene.lag()

    if surface.needs_fitting(@frame) { surface.fit(@frame) }
    scene.paint(surface.pen, @frame)
  }
}

// All that moves, as it was last drawn.
data Scene { motion: March, nest: Garden = Garden {}, cut: Cut }

// After a cut, the ants are simply there, and don't walk to their places.
fn Scene.follow_cut(edit self) {
  if @cut == replay.cut { return }
  @motion = March.at_rest(replay.shown)
  @cut = replay.cut
}

fn Scene.advance(edit self, elapsed_seconds: F64, frame: Layout) {
  is_still = Window.matches_media("(prefers-reduced-motion: reduce)")
  seconds = if is_still { settling_time } else { elapsed_seconds }
  @motion.advance(seconds, replay.shown, replay.word, frame.visible_ants())
  if is_still { @motion.clock = 0.0 }
  @nest.advance(seconds, replay.shown, @motion.arrived, frame)
}

fn Scene.lag(self) -> F64 { F64(replay.shown.parade.line.gone) - @motion.front }

fn Scene.paint(self, pen: CanvasRenderingContext2D, frame: Layout) {
  pen.clear_rect(0, 0, frame.width, frame.height)
  @nest.paint(pen, frame, @motion, replay.shown)
  trail.paint(pen, frame, @motion, replay.shown.letters())
}

fn tap(event: PointerEvent) {
  if not (@frame.ground - @frame.pitch * 2.0 < event.y < @frame.panel_top) { return }
  position = @frame.position_of(event.x * @frame.width / event.width) - @lag
  session.tap(position.round().to_int_clamped(-1, @frame.visible_ants()))
}

// A tap does only what typing can, and leaves the focus in the word's field.
pub view Stage() {
  <div role="presentation" on.mousedown={event.prevent_default()} on.click={tap(event)}>
    <canvas aria-hidden="true" on.mount={await paint_backdrop(element)}></canvas>
    <canvas
      id="parade"
      role="img"
      aria-label={wording.lineup(replay.shown, replay.word)}
      on.mount={await animate(element)}
    ></canvas>
  </div>
}
