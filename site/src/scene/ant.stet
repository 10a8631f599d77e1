// Draws one ant and its leaf. The origin is on the ground under the ant, and a place is 100 wide.
import browser
import math { pi, tau }
import random
import ./shapes { disc, fade, label, oval }

pub table Tint | top: Str  | bottom: Str | edge: Str | ink: Str {
  shaded       | "#3f8a3c" | "#22602f"   | "#16421f" | "#f2fadf"
  fresh        | "#8fd04b" | "#5aa834"   | "#285c1d" | "#10260a"
  raised       | "#eefb8f" | "#bce550"   | "#5f8f1e" | "#10260a"
  wilted       | "#d9a552" | "#a5672e"   | "#6b3f1a" | "#3a1f0b"
}

// `gait` is the angle of the walking cycle, and `wave` moves the antennae.
pub fn body(pen: CanvasRenderingContext2D, gait: F64, wave: F64, color: Str) {
  pen.line_cap = :round
  pen.line_join = :round
  legs(pen, gait + pi, "#4a1d0e")
  pen.fill_style = color
  oval(pen, 27.0, -29.0, 18.0, 12.5, tilt: 0.35)
  disc(pen, 8.0, -30.0, 4.5)
  oval(pen, -6.0, -32.0, 13.0, 8.0, tilt: 0.3)
  oval(pen, -27.0, -43.0, 14.0, 12.0, tilt: 0.4)
  legs(pen, gait, color)
  antennae(pen, wave)

  pen.fill_style = "#ffd9a059"
  oval(pen, 28.0, -35.0, 10.0, 3.2, tilt: 0.35)
  oval(pen, -5.0, -36.0, 6.0, 1.8, tilt: 0.3)
  pen.fill_style = "#fff8e6"
  disc(pen, -31.0, -44.0, 5.2)
  pen.fill_style = "#1d0c05"
  disc(pen, -32.5, -44.3, 3.1)
}

// An ant walks on alternate tripods, so its middle leg is out of step with the other two.
fn legs(pen: CanvasRenderingContext2D, gait: F64, color: Str) {
  pen.stroke_style = color
  pen.line_width = 2.6
  pen.begin_path()
  for side in [-1.0, 0.0, 1.0] {
    phase = gait + side * pi
    swing = phase.cos() * 7.0
    raise = max(phase.sin(), 0.0) * 7.0
    pen.move_to(-4.0 + side * 6.0, -29)
    pen.line_to(-1.0 + side * 19.0 + swing * 0.5, -17.0 - side.abs() * 5.0 - raise)
    pen.line_to(-4.0 + side * 28.0 + swing, -raise)
    pen.line_to(-8.0 + side * 28.0 + swing, -raise)
  }

  pen.stroke()
}

fn antennae(pen: CanvasRenderingContext2D, wave: F64) {
  pen.line_width = 1.8
  pen.begin_path()
  for side in [0.0, 1.0] {
    pen.move_to(-35, -51)
    pen.line_to(-45.0 + side * 3.0, -59.0 - side * 6.0)
    pen.line_to(-54, -50.0 - side * 12.0 + (wave + side * 2.0).sin() * 4.0)
  }

  pen.stroke()
}

// Draws a scrap that's centered on the origin. Each ant has cut its own shape.
pub fn leaf(pen: CanvasRenderingContext2D, ant: Int, letter: u8, tint: Tint) {
  outline(pen, ant)
  pen.fill_style = fade(pen, -45.0, 45.0, [tint.top, tint.bottom])
  pen.fill()
  pen.stroke_style = tint.edge
  pen.line_width = 2
  pen.stroke()

  pen.stroke_style = "#f4ffd038"
  pen.begin_path()
  pen.move_to(-14, 46)
  pen.line_to(11, -39)
  for along in [-14.0, 6.0, 26.0] {
    pen.move_to(-along * 0.3 - 23.0, along - 20.0)
    pen.line_to(-along * 0.3, along)
    pen.line_to(-along * 0.3 + 27.0, along - 8.0)
  }

  pen.stroke()
  label(pen, "{Char(letter)}".upper_ascii(), 0.0, 2.0, "700 54px {shapes.sans}", tint.ink)
}

// One side is the leaf's toothed edge, and the other is the smooth arc of the ant's cut.
fn outline(pen: CanvasRenderingContext2D, ant: Int) {
  var rng = random.new(ant)
  bites = rng.below(5)
  pen.begin_path()
  pen.move_to(-18, 56)
  for corner in 1..=9 {
    angle = 1.9 + tau * F64(corner) / 10.0
    radius = 41.0 + rng.float() * 5.0
    bulge = if bites < corner <= bites + 3 { 35.0 } else { 47.0 }
    middle = angle - tau / 20.0
    pen.quadratic_curve_to(
      middle.cos() * bulge,
      middle.sin() * bulge * 1.14,
      angle.cos() * radius,
      angle.sin() * radius * 1.14,
    )
  }

  pen.close_path()
}
