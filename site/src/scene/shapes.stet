// Small shapes that the whole picture is made from.
import browser
import math { tau }

pub const serif = "'Iowan Old Style', 'Palatino Linotype', Palatino, Georgia, serif"
pub const sans = "ui-rounded, 'Trebuchet MS', system-ui, sans-serif"

pub fn oval(
  pen: CanvasRenderingContext2D,
  x: F64,
  y: F64,
  across: F64,
  down: F64,
  tilt: F64 = 0.0,
) {
  pen.begin_path()
  pen.ellipse(x, y, across, down, tilt, 0, tau)
  pen.fill()
}

pub fn disc(pen: CanvasRenderingContext2D, x: F64, y: F64, radius: F64) {
  oval(pen, x, y, radius, radius)
}

// `rgb` is three numbers, as in "255 200 120".
pub fn glow(pen: CanvasRenderingContext2D, x: F64, y: F64, radius: F64, rgb: Str, strength: F64) {
  light = pen.create_radial_gradient(x, y, 0, x, y, radius)
  light.add_color_stop(0, "rgb({rgb} / {strength.to_fixed(3)})")
  light.add_color_stop(1, "rgb({rgb} / 0)")
  pen.fill_style = light
  disc(pen, x, y, radius)
}

// Returns a gradient that passes evenly through the colors, from `top` down to `bottom`.
pub fn fade(pen: CanvasRenderingContext2D, top: F64, bottom: F64, colors: [Str]) -> CanvasGradient {
  gradient = pen.create_linear_gradient(0, top, 0, bottom)
  for i, color in colors {
    gradient.add_color_stop(F64(i) / F64(colors.size - 1), color)
  }

  gradient
}

// Draws a pointed leaf or a blade of grass, which grows from (x, y).
pub fn blade(pen: CanvasRenderingContext2D, x: F64, y: F64, length: F64, girth: F64, angle: F64) {
  pen.save()
  pen.translate(x, y)
  pen.rotate(angle)
  pen.begin_path()
  pen.move_to(0, 0)
  pen.quadratic_curve_to(length * 0.35, -girth, length, 0)
  pen.quadratic_curve_to(length * 0.35, girth, 0, 0)
  pen.fill()
  pen.restore()
}

pub fn label(pen: CanvasRenderingContext2D, text: Str, x: F64, y: F64, font: Str, color: Str) {
  pen.font = font
  pen.fill_style = color
  pen.text_align = :center
  pen.text_baseline = :middle
  pen.fill_text(text, x, y)
}
