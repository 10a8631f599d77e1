// The picture behind the page.
import browser
import ./scene/forest
import ./scene/garden { Garden }
import ./scene/layout { Layout }
import ./scene/march { March }
import ./scene/trail
import ./session
import ./wording

var window_size = Window.size()

pub live frame = Layout(@window_size.0, @window_size.1)

task follow_window {
  loop {
    await Window.wait_for(["resize"])
    @window_size = Window.size()
  }
}

// Sizes a canvas for the screen's own pixels, which also wipes it.
fn fit(pen: CanvasRenderingContext2D) {
  ratio = min(window.device_pixel_ratio, 2.0)
  pen.canvas.width = (@frame.width * ratio).to_int_clamped(1, 16_000)
  pen.canvas.height = (@frame.height * ratio).to_int_clamped(1, 16_000)
  pen.scale(ratio, ratio)
}

fn paint_backdrop(canvas: HTMLCanvasElement) {
  pen = canvas.get_context("2d") else return
  loop {
    painted = @frame
    fit(pen)
    forest.paint(pen, painted)
    await until @frame != painted
  }
}

fn animate(canvas: HTMLCanvasElement) {
  pen = canvas.get_context("2d") else return
  var motion = March.at_rest(session.current)
  var nest = Garden {}
  var fitted: Layout? = none
  var last_frame = await Window.next_frame()
  loop {
    now = await Window.next_frame()
    seconds = (now - last_frame) / 1000.0
    last_frame = now
    if fitted != @frame { fit(pen) }
    fitted = @frame

    motion.advance(seconds, session.current, session.word, @frame.visible_ants())
    nest.advance(seconds, session.current, motion.arrived, @frame)
    pen.clear_rect(0, 0, @frame.width, @frame.height)
    nest.paint(pen, @frame, motion, session.current)
    trail.paint(pen, @frame, motion, session.current.letters())
  }
}

pub view Stage() {
  <canvas aria-hidden="true" on.mount={await paint_backdrop(element)}></canvas>
  <canvas
    id="parade"
    role="img"
    aria-label={wording.lineup(session.current, session.word)}
    on.mount={await animate(element)}
  ></canvas>
}
