import ./rules/daily { day_after }
import ./rules/scout { flawless_ways, wander }

// Reads a shared result as a friend would, for its dropped leaves and the ants that were left.
fn shortfall(day: Day, game: Game) -> (Int, Int) {
  lines = shared(day, game, 1, 2, "link").lines()
  (_, last) = lines[1].cut_last(',')
  left = match (last else "").words().list() {
    [count, "ant" | "ants", "left"] => count.to_int() else panic("that isn't a count")
    else => 0
  }

  (lines[2].split_text("🍂").list().size - 1, left)
}

test "a shared result accounts for every leaf that wasn't delivered" (
  days: u16,
  choices: List<u8>,
) {
  day = day_after(days)
  var current = wander(day.start().number, choices, length: day.length)
  current.end()
  (dropped, left) = shortfall(day, current)
  expect dropped == current.parade.dropped
  expect current.parade.delivered + dropped + left == day.length
}

test "in 2027, a result above the target with no coarse word always shows what it cost" {
  set_time_limit(120s)
  var days_beaten = Set<Date>()
  for day in List.filled_by(365, day_after) {
    for way in flawless_ways(day.start(), above: day.target) {
      var current = copy way
      current.end()
      expect shortfall(day, current) != (0, 0)
      if current.parade.dropped == 0 { days_beaten.add(day.date) }
    }
  }

  expect days_beaten.size == 20  // REVIEWS.md found as many, by a search of its own.
}
