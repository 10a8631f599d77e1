// The backdrop, which is painted only when the layout changes.
import browser
import math { pi }
import random { Rng }
import ./layout { Layout }
import ./shapes { blade, disc, fade, glow, oval }

pub fn paint(pen: CanvasRenderingContext2D, frame: Layout) {
  var rng = random.new(4)
  pen.fill_style = fade(pen, 0.0, frame.ground, ["#0c2a22", "#245a45", "#8fb878", "#f4e7a6"])
  pen.fill_rect(0, 0, frame.width, frame.ground)
  glow(pen, frame.width * 0.55, frame.ground, frame.width * 0.4, "255 244 190", 0.35)
  trunks(pen, frame, edit rng, 0.12, "rgb(40 96 72 / 0.13)")
  trunks(pen, frame, edit rng, 0.3, "rgb(24 72 56 / 0.2)")
  sunbeams(pen, frame, edit rng)
  undergrowth(pen, frame, edit rng)

  canopy_depth = frame.ground - frame.pitch * 2.0 - 36.0
  canopy(pen, frame, edit rng, canopy_depth + 6.0, "#27664a")
  canopy(pen, frame, edit rng, canopy_depth - 10.0, "#174634")
  canopy(pen, frame, edit rng, canopy_depth - 26.0, "#0c2a22")

  mound(pen, frame, edit rng)
  soil(pen, frame, edit rng)
}

// Returns points along the page, on average `spacing` apart.
fn scatter(frame: Layout, edit rng: Rng, spacing: F64) -> List<F64> {
  count = (frame.width / spacing).to_int_clamped(0, 5000) + 2
  List.filled_by(count, i => (F64(i) - 0.5 + rng.float()) * spacing)
}

fn trunks(pen: CanvasRenderingContext2D, frame: Layout, edit rng: Rng, girth: F64, color: Str) {
  pen.fill_style = color
  for x in scatter(frame, edit rng, frame.pitch * girth * 11.0) {
    half = frame.pitch * girth * (0.6 + rng.float() * 0.7)
    lean = (rng.float() - 0.5) * frame.pitch * 0.7
    knee = frame.ground * 0.92
    pen.begin_path()
    pen.move_to(x + lean - half, 0)
    pen.bezier_curve_to(x - half, knee, x - half, knee, x - half * 2.8, frame.ground)
    pen.line_to(x + half * 2.8, frame.ground)
    pen.bezier_curve_to(x + half, knee, x + half, knee, x + lean + half, 0)
    pen.fill()
  }
}

fn sunbeams(pen: CanvasRenderingContext2D, frame: Layout, edit rng: Rng) {
  pen.fill_style = fade(pen, 0.0, frame.ground, ["#fff6c038", "#fff6c004"])
  slant = frame.ground * 0.5
  for x in scatter(frame, edit rng, frame.pitch * 2.8) {
    spread = frame.pitch * (0.12 + rng.float() * 0.45)
    pen.begin_path()
    pen.move_to(x, 0)
    pen.line_to(x + spread, 0)
    pen.line_to(x + spread * 2.4 - slant, frame.ground)
    pen.line_to(x - slant, frame.ground)
    pen.fill()
  }
}

fn undergrowth(pen: CanvasRenderingContext2D, frame: Layout, edit rng: Rng) {
  pen.fill_style = "rgb(96 146 74 / 0.26)"
  for x in scatter(frame, edit rng, frame.pitch * 0.9) {
    height = frame.pitch * (0.3 + rng.float() * 0.6)
    for i in -3..=3 {
      angle = -pi / 2.0 + F64(i) * 0.27 + rng.float() * 0.2
      blade(pen, x, frame.ground + 3.0, height * (0.6 + rng.float() * 0.5), height * 0.1, angle)
    }
  }
}

fn canopy(pen: CanvasRenderingContext2D, frame: Layout, edit rng: Rng, depth: F64, color: Str) {
  pen.fill_style = color
  pen.fill_rect(0, 0, frame.width, depth)
  size = 20.0 + frame.pitch * 0.36
  for x in scatter(frame, edit rng, size * 0.8) {
    y = depth - size * (0.1 + rng.float() * 0.25)
    for i in -2..=2 {
      length = size * (0.7 + rng.float() * 0.55)
      blade(pen, x, y, length, length * 0.36, pi / 2.0 + F64(i) * 0.55 + rng.float() * 0.3)
    }
  }
}

fn mound(pen: CanvasRenderingContext2D, frame: Layout, edit rng: Rng) {
  pen.save()
  pen.translate(frame.nest_x, frame.ground)
  pen.scale(frame.pitch / 100.0, frame.pitch / 100.0)
  pen.fill_style = fade(pen, -125.0, 0.0, ["#b97a45", "#8a512c", "#5d361f"])
  pen.begin_path()
  pen.move_to(-150, 2)
  pen.bezier_curve_to(-80, -20, -62, -125, -6, -125)
  pen.bezier_curve_to(50, -125, 62, -16, 122, 2)
  pen.fill()
  for _ in 0..170 {
    rise = rng.float()
    pen.fill_style = if rng.chance(0.5) { "#e0a76855" } else { "#3d211144" }
    disc(pen, (rng.float() - 0.54) * (190.0 - rise * 150.0), -rise * 116.0, 1.0 + rng.float() * 2.4)
  }

  pen.fill_style = "#4a2915"
  oval(pen, 0.0, 0.0, 41.0, 76.0)
  pen.fill_style = "#170c07"
  oval(pen, 0.0, 0.0, 34.0, 68.0)
  pen.restore()
}

fn soil(pen: CanvasRenderingContext2D, frame: Layout, edit rng: Rng) {
  depth = frame.height - frame.ground
  pen.fill_style =
    fade(pen, frame.ground, frame.height, ["#4d2f1c", "#382114", "#2c1a11", "#24150e"])
  pen.fill_rect(0, frame.ground, frame.width, depth)
  for x in scatter(frame, edit rng, 700.0 / depth) {
    size = 0.8 + rng.float().powi(12) * 7.0
    pen.fill_style = if rng.chance(0.55) { "#e8b98012" } else { "#0000002a" }
    oval(
      pen,
      x,
      frame.ground + 10.0 + rng.float() * depth,
      size * 1.4,
      size,
      tilt: rng.float() - 0.5,
    )
  }

  pen.stroke_style = "#b98c5a1c"
  for x in scatter(frame, edit rng, 190.0) { root(pen, edit rng, x, frame.ground, pi / 2.0, 4.0) }
  for x in scatter(frame, edit rng, 4.0) {
    pen.fill_style = "hsl({78 + rng.below(24)} 42% {24 + rng.below(14)}%)"
    oval(pen, x, frame.ground + 2.0 + rng.float() * 2.0, 7.0, 2.0 + rng.float() * 2.5)
  }
}

fn root(pen: CanvasRenderingContext2D, edit rng: Rng, x: F64, y: F64, angle: F64, girth: F64) {
  if girth < 0.7 { return }
  (end_x, end_y) = (x + angle.cos() * 16.0, y + angle.sin().abs() * 16.0)
  pen.line_width = girth
  pen.begin_path()
  pen.move_to(x, y)
  pen.line_to(end_x, end_y)
  pen.stroke()

  bend = rng.float() - 0.5
  root(pen, edit rng, end_x, end_y, angle + bend * 0.8, girth * 0.84)
  if rng.chance(0.45) {
    root(pen, edit rng, end_x, end_y, angle - bend.sign() * 0.8, girth * 0.55)
  }
}
