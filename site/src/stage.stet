// The picture behind the page.
import browser
import ./replay
import ./scene/forest
import ./scene/garden { Garden }
import ./scene/layout { Layout }
import ./scene/march { March }
import ./scene/trail
import ./session
import ./wording

var window_size = Window.size()

pub live frame = Layout(@window_size.0, @window_size.1, is_over: session.current.is_over())

task follow_window {
  loop {
    await Window.wait_for(["resize"])
    @window_size = Window.size()
  }
}

// Sizes a canvas for the screen's own pixels, which also wipes it.
fn fit(pen: CanvasRenderingContext2D) {
  ratio = min(window.device_pixel_ratio, 2.0)
  pen.canvas.width = (@frame.width * ratio).to_int_clamped(1, 16_000)
  pen.canvas.height = (@frame.height * ratio).to_int_clamped(1, 16_000)
  pen.scale(ratio, ratio)
}

fn paint_backdrop(canvas: HTMLCanvasElement) {
  pen = canvas.get_context("2d") else return
  loop {
    painted = @frame
    fit(pen)
    forest.paint(pen, painted)
    await until @frame != painted
  }
}

fn animate(canvas: HTMLCanvasElement) {
  pen = canvas.get_context("2d") else return
  var motion = March.at_rest(replay.shown)
  var nest = Garden {}
  var cuts_seen = replay.cuts
  var fitted: Layout? = none
  var last_frame = await Window.next_frame()
  loop {
    now = await Window.next_frame()
    seconds = (now - last_frame) / 1000.0
    last_frame = now
    if fitted != @frame { fit(pen) }
    fitted = @frame

    if cuts_seen != replay.cuts { motion = March.at_rest(replay.shown) }
    cuts_seen = replay.cuts

    motion.advance(seconds, replay.shown, replay.word, @frame.visible_ants())
    nest.advance(seconds, replay.shown, motion.arrived, @frame)
    pen.clear_rect(0, 0, @frame.width, @frame.height)
    nest.paint(pen, @frame, motion, replay.shown)
    trail.paint(pen, @frame, motion, replay.shown.letters())
  }
}

pub view Stage() {
  <canvas aria-hidden="true" on.mount={await paint_backdrop(element)}></canvas>
  <canvas
    id="parade"
    role="img"
    aria-label={wording.lineup(replay.shown, replay.word)}
    on.mount={await animate(element)}
  ></canvas>
}
