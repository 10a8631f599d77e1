// Draws the nest below ground: its tunnels, its chambers and the ants on their way to them.
import browser
import math { pi, tau }
import ./ant
import ./chambers { Chamber }
import ./fungus
import ./layout { Layout }
import ./march { March, Walker, ease }
import ./shapes { blade, glow, label }
import ../rules/game { Game }

const hues = [355, 165, 265, 28, 310, 195]
const hollow_color = "#170c07"
const wall_color = "#5a3820"

// `grown` follows the number of leaves that have arrived.
pub data Garden { rooms: List<Chamber> = [], runs: List<List<Text>> = [], grown: F64 = 0.0 }

fn leaves_in(run: [Text]) -> Int { run.sum(word => word.size) }

fn leaves_before(place: Int, game: Game) -> Int {
  game.parade.steps[..place].count(step => step.has_leaf)
}

pub fn Garden.advance(edit self, seconds: F64, game: Game, arrived: Int, frame: Layout) {
  @runs = game.runs()
  if @runs.is_empty() { @runs.push([]) }  // An empty chamber waits for the first run.
  chambers.dig(edit @rooms, chambers.plan(@runs.map(run => leaves_in(run)), frame.garden), seconds)
  @grown = ease(@grown, F64(leaves_before(arrived, game)), seconds * 6.0)
}

pub fn Garden.paint(self, pen: CanvasRenderingContext2D, frame: Layout, motion: March, game: Game) {
  @excavate(pen, frame, 3.5, wall_color)
  @excavate(pen, frame, 0.0, hollow_color)

  var unplaced = @grown
  for i, run in @runs {
    leaves = F64(leaves_in(run))
    @paint_crop(pen, i, unplaced.clamp(0.0, leaves), motion.clock)
    caption(pen, @rooms[i], run)
    unplaced -= leaves
  }

  for _, walker in motion.walkers {
    if not walker.is_sent { continue }
    room = @room_for_leaf(leaves_before(walker.standing.place, game))
    courier(pen, frame, room, walker, game.letters()[walker.standing.ant])
  }
}

fn Garden.room_for_leaf(self, leaf: Int) -> Chamber {
  var counted = 0
  for i, run in @runs {
    counted += leaves_in(run)
    if leaf < counted { return @rooms[i] }
  }

  @rooms[@rooms.size - 1]
}

fn tunnel_width(frame: Layout) -> F64 { frame.pitch * 0.4 }

// Fills the shape of the whole nest, widened all round by `margin`.
fn Garden.excavate(self, pen: CanvasRenderingContext2D, frame: Layout, margin: F64, color: Str) {
  pen.fill_style = color
  pen.stroke_style = color
  pen.line_cap = :butt
  pen.line_width = tunnel_width(frame) + margin * 2.0
  for room in @rooms {
    middle = room.floor - tunnel_width(frame) / 2.0
    pen.begin_path()
    pen.move_to(frame.nest_x, frame.ground - 2.0)
    pen.arc_to(frame.nest_x, middle, room.x, middle, tunnel_width(frame) * 0.6)
    pen.line_to(room.x, middle)
    pen.stroke()
    dome(pen, room, margin)
    pen.fill()
  }
}

fn dome(pen: CanvasRenderingContext2D, room: Chamber, margin: F64) {
  pen.begin_path()
  pen.move_to(room.x + room.radius, room.floor + margin)
  for corner in 0..=48 {
    angle = pi * F64(corner) / 48.0
    bumps = (angle * 7.0).sin() * 0.014 + (angle * 12.0).sin() * 0.008
    radius = room.radius * (1.04 + bumps) + margin
    pen.line_to(room.x + angle.cos() * radius, room.floor - angle.sin() * radius)
  }

  pen.line_to(room.x - room.radius, room.floor + margin)
}

fn Garden.paint_crop(self, pen: CanvasRenderingContext2D, index: Int, grown: F64, clock: F64) {
  room = @rooms[index]
  scale = room.radius / chambers.dome_size(leaves_in(@runs[index]))
  pen.save()
  dome(pen, room, 0.0)
  pen.clip()
  glow(pen, room.x, room.floor, room.radius * 1.25, "255 180 90", 0.25 + min(grown, 8.0) * 0.06)
  pen.translate(room.x, room.floor)
  pen.scale(scale, scale)
  if @runs[index].is_empty() { queen(pen, clock) }
  fungus.paint(pen, @runs[index], grown, hues[index % hues.size], clock)
  pen.restore()
}

fn queen(pen: CanvasRenderingContext2D, clock: F64) {
  pen.save()
  pen.scale(0.45, 0.45)
  glow(pen, 0.0, -30.0, 110.0, "255 200 120", 0.3)
  ant.body(pen, 0.0, clock * 2.0, "#cf7036")
  pen.fill_style = "#fff3d070"
  for angle in [-0.5, -0.22] {
    blade(pen, -6.0, -38.0, 66.0, 15.0, angle + clock.sin() * 0.04)
  }

  pen.fill_style = "#ffd75e"
  for point in [-1.0, 0.0, 1.0] {
    blade(pen, -25.0 + point * 4.0, -52.0, 19.0, 7.0, -1.45 + point * 0.4)
  }

  pen.restore()
}

fn courier(
  pen: CanvasRenderingContext2D,
  frame: Layout,
  room: Chamber,
  walker: Walker,
  letter: u8,
) {
  doorway = frame.position_of(frame.nest_x)
  progress = (doorway - walker.position()) / (doorway + march.journey)
  if not (0.0 < progress < 1.0) { return }
  spot = chambers.on_the_way(frame, room, progress)
  scale = tunnel_width(frame) / 155.0
  pen.save()
  pen.global_alpha = min((1.0 - progress) * 12.0, 1.0)
  pen.translate(spot.x, spot.y)

  // In the shaft, an ant walks head first down the wall.
  if spot.x <= frame.nest_x {
    pen.translate(-tunnel_width(frame) / 2.0, -tunnel_width(frame) / 2.0)
    pen.rotate(pi / 2.0)
  }

  pen.scale(scale, scale)
  pen.save()
  pen.scale(-1.2, 1.2)
  ant.body(pen, -walker.position() * tau, 0.0, "#cf7036")
  pen.restore()
  pen.translate(22, -108)
  if walker.has_leaf() { ant.leaf(pen, walker.standing.ant, letter, :fresh) }
  pen.restore()
}

fn caption(pen: CanvasRenderingContext2D, room: Chamber, run: [Text]) {
  (title, detail) = caption_lines(run, (room.plot_width() / 7.0).to_int_clamped(0, 200))
  label(pen, title, room.x, room.floor + 16.0, "700 14px {shapes.serif}", "#f0ddb4")
  label(pen, detail, room.x, room.floor + 32.0, "italic 14px {shapes.serif}", "#c9ae84")
}

// Gives a run's leaves, and as many of its latest words as fit in `width` characters.
fn caption_lines(run: [Text], width: Int) -> (Text, Text) {
  if run.is_empty() {
    return ("The queen is waiting", "Her garden grows with every unbroken run.")
  }

  var first = run.size - 1
  while first > 0 and run[first - 1..].join(" ").size + 2 <= width { first -= 1 }
  words = run[first..].join(" ")
  ("{leaves_in(run)} leaves", if first == 0 { words } else { "…{words}" })
}

expect caption_lines(["duck", "garden", "sun"], 20) == ("13 leaves", "duck garden sun")
expect caption_lines(["duck", "garden", "sun"], 12) == ("13 leaves", "…garden sun")
