// Lays out the garden. Each unbroken run has a chamber, and the chambers stand in rows, on
// galleries that branch from the shaft under the nest.
import ./layout { Area, Layout, Point }
import ./march { ease }

// There's this much room under each floor for the run's words.
const caption_height = 42.0
const narrowest_plot = 62.0

// A chamber is a dome whose floor is centered on (x, floor).
pub data Chamber { x: F64, floor: F64, radius: F64 }

pub fn Chamber.plot_width(self) -> F64 { max(@radius * 2.3, narrowest_plot) }

// A heap's area is in proportion to its leaves.
pub fn heap_size(leaves: F64) -> F64 { 15.0 * leaves.sqrt() }
pub fn dome_size(leaves: Int) -> F64 { 26.0 + heap_size(F64(max(leaves, 3))) }

// Returns a chamber for each count of leaves, as large as will fit in the area.
pub fn plan(leaf_counts: [Int], area: Area) -> List<Chamber> {
  var scale = min(area.height, area.width) / 150.0
  var rows = wrap(leaf_counts, scale, area.width)
  while scale > 0.01 and not fits(rows, area) {
    scale *= 0.96
    rows = wrap(leaf_counts, scale, area.width)
  }

  var chambers = List<Chamber>()
  var bottom = area.top + (area.height - rows.sum(row => row_height(row))) / 2.0
  for row in rows {
    bottom += row_height(row)
    var left = area.left + (area.width - row_width(row)) / 2.0
    for chamber in row {
      x = left + chamber.plot_width() / 2.0
      chambers.push(Chamber { ..chamber, x, floor: bottom - caption_height })
      left += chamber.plot_width()
    }
  }

  chambers
}

fn wrap(leaf_counts: [Int], scale: F64, width: F64) -> List<List<Chamber>> {
  var rows = List<List<Chamber>>()
  for leaves in leaf_counts {
    chamber = Chamber { x: 0.0, floor: 0.0, radius: dome_size(leaves) * scale }
    has_room = rows.last() is some(row) and row_width(row) + chamber.plot_width() <= width
    if has_room { rows[rows.size - 1].push(chamber) } else { rows.push([chamber]) }
  }

  rows
}

fn fits(rows: [List<Chamber>], area: Area) -> Bool {
  rows.sum(row => row_height(row)) <= area.height and rows.all(row => row_width(row) <= area.width)
}

fn row_width(row: [Chamber]) -> F64 { row.sum(chamber => chamber.plot_width()) }

fn row_height(row: [Chamber]) -> F64 {
  (row.map(chamber => chamber.radius).max() else 0.0) * 1.08 + caption_height
}

// Moves the chambers that are shown toward their plan. A new one is dug from nothing.
pub fn dig(edit shown: List<Chamber>, planned: [Chamber], seconds: F64) {
  shown.truncate(planned.size)
  for i, goal in planned {
    if i == shown.size { shown.push(Chamber { ..goal, radius: 0.0 }) }
    shown[i] = Chamber {
      x: ease(shown[i].x, goal.x, seconds * 4.0),
      floor: ease(shown[i].floor, goal.floor, seconds * 4.0),
      radius: ease(shown[i].radius, goal.radius, seconds * 4.0),
    }
  }
}

// Returns where an ant is on its way down the shaft and along the gallery, from 0 to 1.
pub fn on_the_way(frame: Layout, chamber: Chamber, progress: F64) -> Point {
  descent = chamber.floor - frame.ground
  walked = progress * (descent + chamber.x - frame.nest_x)
  Point { x: frame.nest_x + max(walked - descent, 0.0), y: frame.ground + min(walked, descent) }
}
