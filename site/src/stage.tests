import test_tabs { BrowserTab, css, wait }
import ./helpers { blank_tab, figures, nearly_done, opened, parade_11, perform, send }
import ./scene/chambers

with test_tabs

const desktop = Layout(1280, 720)

fn on_desktop(script: Str) -> BrowserTab {
  tab = opened(parade_11, script)

  // Some of these tests look at the picture a tenth of a second after a move.
  tab.set_frame_rate(10)
  tab.resize(1280, 720)
  wait(3s)
  tab
}

// Names the color of each of the first five leaves, from a pixel between its letter and its stem.
fn leaf_colors(tab: BrowserTab) -> Text {
  y = desktop.ground - desktop.pitch * 0.75
  List
    .filled_by(5, position => {
      color = tab.color_at(css("#parade"), desktop.x_of(F64(position) - 0.12), y)
      if color.r > color.g {
        "brown"
      } else if color.g > 225 {
        "lit"
      } else if color.g > 165 {
        "light"
      } else {
        "dark"
      }
    })
    .join(" ")
}

// Reads the badge under each of the first five ants by its color.
fn badges(tab: BrowserTab) -> Text {
  List
    .filled_by(5, position => {
      color = tab.color_at(css("#parade"), desktop.x_of(F64(position)), desktop.ground + 13.0)
      match color.g {
        0 => "none"
        0x8a => "lost-two"
        0xcd => "lost-one"
        0xee => "gained"
        else => "unknown"
      }
    })
    .join(" ")
}

test "the picture shows who's in the word, who can come next, and how far each has moved" {
  tab = on_desktop("duck")
  expect leaf_colors(tab) == "light light light dark dark"
  expect badges(tab) == "none none none none none"
  tab.type("Your word", "gr")
  wait(1s)
  expect leaf_colors(tab) == "lit lit light dark dark"
  expect badges(tab) == "gained none lost-two none none"
  expect tab.name_of(css("#parade")) == "The line: G +2, R, A −2, D, E, N, S, U, N, R"
}

test "a straggler keeps its lost place, and wilts if a word leaves it out" {
  tab = on_desktop("duck rage")
  expect badges(tab) == "lost-one none none none none"
  tab.type("Your word", "sun")
  wait(1s)
  expect leaf_colors(tab) == "brown lit lit lit light"
}

// Whether each chamber is pale with fungus just above its floor, if the runs have these leaves.
fn crops(tab: BrowserTab, leaf_counts: [Int]) -> List<Bool> {
  chambers.plan(leaf_counts, desktop.garden).map(room => {
    tab.color_at(css("#parade"), room.x, room.floor - room.radius / 10.0).g > 140
  })
}

test "the garden grows as leaves arrive, and a broken run starts another chamber" {
  tab = on_desktop("")
  expect crops(tab, [0]) == [false]
  send(tab, "duck")
  send(tab, "rage")
  wait(5s)
  expect crops(tab, [8]) == [true]
  send(tab, "sun")
  wait(1500ms)
  expect crops(tab, [8, 3]) == [true, false]
  wait(3s)
  expect crops(tab, [8, 3]) == [true, true]
}

test "a take-back returns the ants and the garden, whether or not its ants have got home" {
  set_time_limit(120s)
  tab = on_desktop("duck rage")
  wait(2s)
  (leaves, garden) = (leaf_colors(tab), hollows(tab))
  send(tab, "sun")
  wait(each(500ms, 5s))
  expect hollows(tab) != garden and badges(tab) != "lost-one none none none none"
  tab.press("<")
  wait(3s)
  expect hollows(tab) == garden and crops(tab, [8]) == [true]
  expect leaf_colors(tab) == leaves and badges(tab) == "lost-one none none none none"
}

// Samples a row of pixels across the garden, and says which of them are in a chamber.
fn hollows(tab: BrowserTab) -> List<Bool> {
  y = desktop.garden.top + desktop.garden.height / 2.0
  List.filled_by(10, i => tab.color_at(css("#parade"), 440.0 + F64(i) * 55.0, y).a > 0)
}

fn click_ant(tab: BrowserTab, position: F64) {
  tab.point_at(css("#parade"), desktop.x_of(position), desktop.ground - desktop.pitch)
  tab.pointer_down()
  tab.pointer_up()
}

test "a click on an ant adds its letter, or takes it back out" {
  tab = on_desktop("duck")
  for position in [2.3, 1.7, 2.0] { click_ant(tab, position) }
  expect tab.value("Your word") == "gra"
  click_ant(tab, 0.0)
  click_ant(tab, -1.0)
  expect tab.value("Your word") == ""
  for position in [1.0, 1.0, 2.0] { click_ant(tab, position) }
  tab.press("enter")
  expect figures(tab) == "12, ×3, 7, 0 of 10"
}

test "a click finds the ant that's under it while the line is still walking up" {
  tab = on_desktop("")
  send(tab, "duck")
  wait(100ms)
  click_ant(tab, 5.4)
  expect tab.value("Your word") == "g"
}

test "with reduced motion, a word is in the garden at once" {
  tab = on_desktop("")
  tab.set_reduced_motion(true)
  send(tab, "duck")
  wait(200ms)
  expect crops(tab, [4]) == [true]
  expect leaf_colors(tab) == "light light light dark dark"
}

test "the controls and the results keep clear of the garden" {
  width = each(320, 760, 1280)
  tab = opened(parade_11, "duck drop drop drop den sunrise")
  tab.resize(width, 700)
  for is_over in [false, true] {
    if is_over { perform(tab, "finish") }
    panel = tab.bounding_box(css("main > section"))
    expect panel.y + panel.height <= Layout(width, 700, is_over: is_over).garden.top
    expect not tab.overflows_horizontally(css("html"))
  }
}

test "the buttons and a long word fit, with a mouse or a finger" {
  set_time_limit(120s)
  tab = blank_tab()
  if each(false, true) { tab.add_touch_screen() }
  tab.visit(parade_11)
  tab.type("Your word", "mammoths")
  for width in [320, 400, 760, 1100] {
    tab.resize(width, 700)
    panel = tab.bounding_box(css("main > section"))
    expect panel.y + panel.height <= Layout(width, 700).garden.top
    expect not tab.overflows_horizontally(css("html, form, form input, form button"))
    parts = tab.bounding_boxes(css("form input, form button"))
    expect parts.size == 5
    for i, part in parts { expect not parts[..i].any(other => other.overlaps(part)) }
  }
}

// Samples a row of pixels across a light leaf, and says which of them are its letter's dark ink.
fn ink(tab: BrowserTab, position: F64) -> List<Bool> {
  List.filled_by(16, i => {
    x = desktop.x_of(position) - 16.5 + F64(i) * 2.0
    tab.color_at(css("#parade"), x, desktop.ground - desktop.pitch * 1.15).g < 100
  })
}

test "a letter stays with its ant when the line shuffles" {
  tab = on_desktop("duck")
  tab.set_reduced_motion(true)
  wait(200ms)
  (a, r) = (ink(tab, 0.0), ink(tab, 1.0))
  expect a != r
  tab.type("Your word", "g")
  wait(200ms)
  expect (ink(tab, 1.0), ink(tab, 2.0)) == (a, r)
}

test "no ant is drawn behind a day's last, and a click there does nothing" {
  set_time_limit(120s)
  tab = opened("/", nearly_done)
  tab.resize(1280, 720)
  wait(5s)  // The line has sixty places to walk.
  y = desktop.ground - desktop.pitch * 0.75
  has_leaf =
    List.filled_by(6, at => tab.color_at(css("#parade"), desktop.x_of(F64(at) - 0.12), y).a > 0)
  expect has_leaf == [true, true, true, false, false, false]
  for position in [0.0, 3.0, 5.0] { click_ant(tab, position) }
  expect tab.value("Your word") == "b"
}

test "a day's figures and results fit, with a mouse or a finger" {
  set_time_limit(120s)
  tab = blank_tab()
  if each(false, true) { tab.add_touch_screen() }
  tab.visit("/?day=2027-02-28")
  perform(tab, "finish again door drop drop drop finish")
  for width in [320, 390, 760, 1100] {
    tab.resize(width, 700)
    panel = tab.bounding_box(css("main > section"))
    expect panel.y + panel.height <= Layout(width, 700, is_over: true, is_daily: true).garden.top
    expect not tab.overflows_horizontally(css("html, header, header dl"))
    parts = tab.bounding_boxes(css("h1, hgroup span, header dl > div, header button"))
    for i, part in parts { expect not parts[..i].any(other => other.overlaps(part)) }
  }
}
