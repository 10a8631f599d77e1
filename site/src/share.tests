// What Share copies of a day's result.
import test_tabs { BrowserTab, css }
import time { Date }
import ./helpers {
  caught_up, comparison, figures, opened, perfect_march, perform, remark, send, track,
}
import ./rules/daily { Day, day_after }
import ./rules/game { Game }
import ./rules/scout { flawless_ways, wander }
import ./wording

// Returns the lines that a button copies, with ADDRESS in place of the page's own.
fn copied_by(tab: BrowserTab, button: Str) -> List<Text> {
  tab.set_clipboard("")
  tab.click(button)
  (tab.copied() else "").split('\n').list().map(line => {
    (site, query) = line.cut_text("/?")
    if site.starts_with("http") and query is some(rest) { "ADDRESS/?{rest}" } else { "{line}" }
  })
}

const shared_march: List<Text> = [
  "The Leaf Parade, 1 March 2027",
  "25 of 535 points, 1 hint, 48 ants left",
  "🍃🍃🍂🍃🍂🍂",
  "ADDRESS/?day=2027-03-01",
]

test "Share copies a day's result, even while the better parade is being replayed" with test_tabs {
  tab = opened("/", "piano hint")
  expect tab.value("Your word") == "dusk"
  tab.press("enter")
  perform(tab, "set finish")
  expect figures(tab) == "25, ×1, 12, 3, 48" and not tab.is_visible("Copy link")
  expect copied_by(tab, "Share") == shared_march
  tab.click("Watch the replay")
  expect copied_by(tab, "Share") == shared_march
}

test "Share has four lines for a day with no moves" with test_tabs {
  tab = opened("/?day=2027-01-09", "finish")
  expect copied_by(tab, "Share") == [
    "The Leaf Parade, 9 January 2027",
    "0 of 855 points, 0 hints, 82 ants left",
    "",
    "ADDRESS/?day=2027-01-09",
  ]
}

test "Share shows how a day's target was beaten, by stopping early or by a drop" with test_tabs {
  set_time_limit(120s)
  (ending, points, marks) = each(
    ("duck soften finish", "678 of 653 points, 0 hints, 1 ant left", "🍃".repeat(14)),
    ("duck soften drop", "678 of 653 points, 0 hints", "🍃".repeat(14) + "🍂"),
    ("ducks oft net", "653 of 653 points, 0 hints", "🍃".repeat(15)),
  )

  opening = "rob amok kept rocket spice shelters mogul ode monkey cricket drip tot"
  tab = opened("/?day=2027-01-19", "{opening} {ending}")
  expect copied_by(tab, "Share")[1..3] == [points, marks]
}

test "Share ends with the ants that were left by Finish or by drops, in a saved result too"
    with test_tabs {
  set_time_limit(120s)
  (script, points) = each(
    ("piano dusk back finish", "10 of 535 points, 0 hints, 1 taken back, 58 ants left"),
    ("piano " + "drop ".repeat(10), "10 of 535 points, 0 hints, 48 ants left"),
  )

  tab = opened("/", script)
  expect copied_by(tab, "Share")[1] == points
  tab.reload()
  expect copied_by(tab, "Share")[1] == points
}

test "Share doesn't count a hint that was free, or one that was heard again" with test_tabs {
  tab = opened("/", "hint")
  tab.click("Hint (2)")
  perform(tab, "piano drop drop drop")
  tab.click("Hint (2)")
  expect tab.is_visible("The scouts would drop a leaf here. That hint was free.")
  perform(tab, "finish")
  expect copied_by(tab, "Share")[1..3] == ["10 of 535 points, 1 hint, 55 ants left", "🍃🍂🍂🍂"]
}

test "a dead end can be taken back on the way to the target, and Share says so" with test_tabs {
  set_time_limit(120s)
  tab = opened("/", "piano duke")
  expect figures(tab) == "22, ×3, 9, 0 of 10, 54" and remark(tab).starts_with("No word fits")
  tab.click("Take back (3)")
  for is_reloaded in [false, true] {
    if is_reloaded { tab.reload() }
    expect figures(tab) == "10, ×2, 5, 0 of 10, 58" and tab.is_enabled("Take back (2)")
    expect tab.name_of(css("#parade")).starts_with("The line: D, U, W, S, K, E,")
  }

  perform(tab, perfect_march.replace("piano ", ""))
  expect copied_by(tab, "Share")[1..3]
    == ["535 of 535 points, 0 hints, 1 taken back", "🍃".repeat(14)]
}

test "the results and Share go by the moves that stand, and a hint isn't given back"
    with test_tabs {
  set_time_limit(120s)
  tab = opened("/", "piano hint")
  expect tab.value("Your word") == "dusk"
  tab.press("enter")
  perform(tab, "back")
  expect tab.is_enabled("Hint (2)") and tab.is_enabled("Take back (2)")
  perform(tab, "dusk set back west finish")
  for is_reloaded in [false, true] {
    if is_reloaded { tab.reload() }
    expect figures(tab) == "40, ×1, 13, 2, 48"
    expect track(tab, "Your parade") == "PIANO DUSK WEST s m"
    expect comparison(tab) == "The scouts found no better way to send those ants."
    expect copied_by(tab, "Share") == [
      "The Leaf Parade, 1 March 2027",
      "40 of 535 points, 1 hint, 2 taken back, 48 ants left",
      "🍃🍃🍃🍂🍂",
      "ADDRESS/?day=2027-03-01",
    ]
  }
}

test "neither practice nor a tab that was left behind changes what's shared" with test_tabs {
  set_time_limit(120s)
  first = opened("/", "piano")
  second = opened("/?day=2027-03-01")
  perform(first, "hint dusk set finish")
  first.click("Try again")
  perform(first, perfect_march)
  expect first.is_visible("Practice") and figures(first) == "535, ×5, 63, 0, 0"
  expect not first.is_visible("Share") and copied_by(first, "Copy link") == shared_march[3..]

  send(second, "duke")
  expect second.is_visible(caught_up) and second.is_visible("The parade is over.")
  expect figures(second) == "25, ×1, 12, 3, 48"
  first.reload()
  expect figures(first) == "25, ×1, 12, 3, 48" and not first.is_visible("Practice")
  expect copied_by(first, "Share") == shared_march and copied_by(second, "Share") == shared_march
}

// Reads a shared result as a friend would, for its dropped leaves and the ants that were left.
fn shortfall(day: Day, game: Game) -> (Int, Int) {
  lines = wording.shared(day, game, 1, 2, "link").lines()
  (_, last) = lines[1].cut_last(',')
  left = match (last else "").words().list() {
    [count, "ant" | "ants", "left"] => count.to_int() else panic("that isn't a count")
    else => 0
  }

  (lines[2].split_text("🍂").list().size - 1, left)
}

test "a shared result accounts for every leaf that wasn't delivered" (
  days: u16,
  choices: List<u8>,
) {
  day = day_after(days)
  var current = wander(day.start().number, choices, length: day.length)
  current.end()
  (dropped, left) = shortfall(day, current)
  expect dropped == current.parade.dropped
  expect current.parade.delivered + dropped + left == day.length
}

test "in 2027, a result above the target with no coarse word always shows what it cost" {
  set_time_limit(120s)
  var days_beaten = Set<Date>()
  for day in List.filled_by(365, day_after) {
    for way in flawless_ways(day.start(), above: day.target) {
      var current = copy way
      current.end()
      expect shortfall(day, current) != (0, 0)
      if current.parade.dropped == 0 { days_beaten.add(day.date) }
    }
  }

  // On this many days, stopping early beats the target with no drop at all.
  expect days_beaten.size == 20
}
