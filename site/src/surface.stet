// A canvas that knows when it has to be fitted again.
import browser
import ./scene/layout { Layout }

// When the browser restarts its graphics, it hands each canvas back blank, with its pen reset.
var restorations = 0

// A fitting holds until the layout changes or the graphics restart.
data Fitting { frame: Layout, restorations: Int }

fn fitting_for(frame: Layout) -> Fitting { Fitting { frame, restorations: @restorations } }

pub type Surface { pub readonly pen: CanvasRenderingContext2D, fitting: Fitting? = none }

pub fn surface_of(canvas: HTMLCanvasElement) -> Surface? {
  canvas.on_contextrestored(_ => @restorations += 1)
  Surface { pen: try canvas.get_context("2d") }
}

pub fn Surface.needs_fitting(self, frame: Layout) -> Bool { @fitting != fitting_for(frame) }

// Sizes the canvas for the screen's own pixels, which also wipes it.
pub fn Surface.fit(edit self, frame: Layout) {
  ratio = min(window.device_pixel_ratio, 2.0)
  @pen.canvas.width = (frame.width * ratio).to_int_clamped(1, 16_000)
  @pen.canvas.height = (frame.height * ratio).to_int_clamped(1, 16_000)
  @pen.scale(ratio, ratio)
  @fitting = fitting_for(frame)
}
