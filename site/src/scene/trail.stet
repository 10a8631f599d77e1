// Draws the line above ground.
import browser
import math { pi, tau }
import ./ant { Tint }
import ./layout { Layout }
import ./march { Cheer, FallingLeaf, March, Walker }
import ./shapes { disc, glow, label, oval }
import ../rules/draft { Role }
import ../wording

table tint_of(role: Role) -> Tint {
  :chosen       => :raised
  :dropping     => :wilted
  :within_reach => :fresh
  :waiting      => :shaded
}

pub fn paint(pen: CanvasRenderingContext2D, frame: Layout, motion: March, letters: [u8]) {
  // Those that are overtaking pass in front of the rest.
  for walker in motion.walkers.values().sorted_by(walker => walker.standing.gain()) {
    x = frame.x_of(walker.position())
    if not (frame.nest_x < x < frame.width + frame.pitch) { continue }
    if not walker.is_sent { displacement(pen, frame, walker) }
    carrier(pen, frame, walker, letters[walker.standing.ant], motion.clock)
  }

  for leaf in motion.falling { falling_leaf(pen, frame, leaf, letters[leaf.ant]) }
  for points in motion.cheers { cheer(pen, frame, points) }
}

// Moves the pen to the ground at a position in the line, and scales it so that a place is 100 wide.
fn stand_at(pen: CanvasRenderingContext2D, frame: Layout, position: F64) {
  pen.translate(frame.x_of(position), frame.ground)
  pen.scale(frame.pitch / 100.0, frame.pitch / 100.0)
}

fn carrier(pen: CanvasRenderingContext2D, frame: Layout, walker: Walker, letter: u8, clock: F64) {
  position = walker.position()
  fidget = clock * 1.7 + F64(walker.standing.ant) * 2.4
  pen.save()
  stand_at(pen, frame, position)

  // An ant shrinks into the doorway of the nest.
  outside = (position - frame.position_of(frame.nest_x)).clamp(0.0, 1.0)
  pen.scale(0.35 + outside * 0.65, 0.35 + outside * 0.65)
  pen.global_alpha = min(outside * 5.0, 1.0)

  pen.save()
  pen.translate(-20, -52.0 - (position * tau).sin().abs() * 3.0)
  pen.rotate(fidget.sin() * 0.035 + (walker.place - F64(walker.standing.place)) * 0.16)
  pen.scale(1.0 + walker.lift * 0.06, 1.0 + walker.lift * 0.14)
  pen.translate(18, -55)
  if walker.lift > 0.02 { glow(pen, 0.0, 0.0, 80.0, "255 255 200", walker.lift * 0.8) }
  if walker.has_leaf() {
    ant.leaf(pen, walker.standing.ant, letter, tint_of(walker.standing.role))
  }

  pen.restore()

  ant.body(pen, -position * tau, fidget * 1.6, "#8a3516")
  pen.restore()
}

// Marks an ant's original place, and ties the ant to it with a thread that says how far it has
// moved.
fn displacement(pen: CanvasRenderingContext2D, frame: Layout, walker: Walker) {
  gain = walker.standing.gain()
  origin = frame.x_of(F64(walker.standing.ant) - walker.marched)
  x = frame.x_of(walker.position())
  (near, far) = (frame.ground + 21.0, frame.ground + 46.0)
  color = color_of(gain)
  pen.fill_style = color
  disc(pen, origin, far, 2.5)
  if gain == 0 { return }

  pen.stroke_style = "{color}99"
  pen.line_width = 1.5
  pen.begin_path()
  pen.move_to(origin, far)
  pen.bezier_curve_to(origin, near + 10.0, x, far + 4.0, x, near)
  pen.stroke()
  oval(pen, x, near, 15.0, 10.5)
  label(pen, wording.signed(gain), x, near + 1.0, "700 13px {shapes.sans}", "#24120a")
}

table color_of(gain: Int) -> Str {
  -2   => "#ff8a66"
  -1   => "#ffcd6b"
  0    => "#8a6a48"
  else => "#c8ee62"
}

fn falling_leaf(pen: CanvasRenderingContext2D, frame: Layout, leaf: FallingLeaf, letter: u8) {
  fall = min(leaf.age * 1.8, 1.0)
  sway = (fall * pi * 3.0).sin()
  pen.save()
  stand_at(pen, frame, leaf.position)
  pen.global_alpha = min((1.0 - leaf.age) * 4.0, 1.0)
  pen.translate(sway * 20.0, -107.0 + fall * 112.0)
  pen.scale(1.0 - fall * 0.25, 1.0 - fall * 0.65)
  pen.rotate(-sway * 0.5)
  ant.leaf(pen, leaf.ant, letter, :wilted)
  pen.restore()
}

fn cheer(pen: CanvasRenderingContext2D, frame: Layout, points: Cheer) {
  rise = 1.0 - (1.0 - points.age).powi(4)
  y = frame.ground - frame.pitch * 1.6 - rise * 28.0
  pen.save()
  pen.global_alpha = min((1.0 - points.age) * 3.0, 1.0)
  pen.shadow_color = "#0c2a22"
  pen.shadow_blur = 8
  label(
    pen,
    "+{points.points} points",
    frame.x_of(points.position),
    y,
    "italic 700 28px {shapes.serif}",
    "#fff6b8",
  )
  pen.restore()
}
