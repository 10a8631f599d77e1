// Two tabs that have the same try open. tries.tests has tabs that are on different tries.
import test_tabs { css, wait }
import ./diary { stored_days }
import ./helpers {
  caught_up, figures, first_of_march, opened, parade_11, perfect_march, perform, send, subtitle,
}
import ./record { record_of }
import ./saves { saved_text, store, stored }

with test_tabs

test "two tabs each keep their own parade" {
  one = opened(parade_11, "duck")
  other = opened("/?parade=1")
  send(other, "salad")
  send(one, "garden")
  other.reload()
  one.reload()
  expect figures(one) == "36, ×3, 10, 0 of 10"
  expect figures(other) == "10, ×2, 5, 0 of 10"
}

test "of two tabs that make the same first move, the second is brought up to date and plays on" {
  (first, second) = (opened(parade_11), opened(parade_11))
  for tab in [first, second] { send(tab, "duck") }
  expect figures(second) == "6, ×2, 4, 0 of 10" and second.is_visible(caught_up)
  send(second, "garden")
  expect figures(second) == "36, ×3, 10, 0 of 10"
  second.reload()
  expect figures(second) == "36, ×3, 10, 0 of 10"
}

test "a tab that was left behind doesn't erase the moves of another" {
  ahead = opened(parade_11, "duck")
  behind = opened("/")
  perform(ahead, "garden sunrise")
  send(behind, "rage")
  ahead.reload()
  expect figures(ahead) == "99, ×4, 17, 0 of 10"
  expect figures(behind) == "99, ×4, 17, 0 of 10" and behind.is_visible(caught_up)
}

test "whatever one tab has done to a parade, something else in another tab can't undo it" {
  set_time_limit(120s)
  deeds = ["garden", "drop", "hint", "finish"]
  first = each(deeds)
  second = each(deeds.filter(deed => deed != first))
  ahead = opened(parade_11, "duck")
  behind = opened(parade_11)
  perform(ahead, first)
  kept = stored(ahead)
  perform(behind, second)
  expect stored(behind) == kept
  expect figures(behind) == figures(ahead) and behind.is_visible(caught_up)

  // The tab has the other's hints and not its own, and what's done in it next is saved.
  if first == "finish" { behind.click("Try again") }
  expect behind.is_visible(if first == "hint" { "Hint (2)" } else { "Hint (3)" })
  expect behind.value("Your word") == ""
  perform(behind, "drop")
  expect stored(behind) != kept
}

test "a tab that's been brought up to date has the other tab's hints, and can play on" {
  ahead = opened(parade_11, "duck")
  behind = opened(parade_11)
  perform(ahead, "hint")
  send(behind, "garden")
  expect figures(behind) == "6, ×2, 4, 0 of 10" and behind.is_visible(caught_up)
  expect behind.is_visible("Hint (2)")
  send(behind, "garden")
  expect figures(behind) == "36, ×3, 10, 0 of 10"
  behind.reload()
  expect figures(behind) == "36, ×3, 10, 0 of 10" and behind.is_visible("Hint (2)")
}

test "a tab that was left behind can neither undo a take-back nor take back a move it never saw" {
  set_time_limit(120s)
  (first, second) = each(
    ("back", "sunrise"),
    ("sunrise back", "sunrise"),
    ("back rage", "back"),
    ("sunrise", "back"),
    ("hint", "back"),
    ("finish", "back"),
  )

  ahead = opened(parade_11, "duck garden")
  behind = opened(parade_11)
  perform(ahead, first)
  kept = stored(ahead)
  perform(behind, second)
  wait(500ms)
  expect stored(behind) == kept and behind.is_visible(caught_up)
  expect figures(behind) == figures(ahead)
  expect behind.texts(css("form button")) == ahead.texts(css("form button"))
}

test "a tab that missed the news of a save doesn't erase it" {
  tab = opened(parade_11, "duck")
  store(tab, saved_text([record_of(11, "duck garden")]), is_heard: false)
  send(tab, "rage")
  expect figures(tab) == "36, ×3, 10, 0 of 10"
}

test "whatever one tab has done to a day, something else in another tab can't undo it" {
  set_time_limit(120s)
  deeds = ["dusk", "drop", "hint", "finish"]
  first = each(deeds)
  second = each(deeds.filter(deed => deed != first))
  (ahead, behind) = (opened("/", "piano"), opened("/"))
  perform(ahead, first)
  kept = stored_days(ahead)
  perform(behind, second)
  expect stored_days(behind) == kept and behind.is_visible(caught_up)
  expect figures(behind) == figures(ahead) and subtitle(behind) == first_of_march
}

test "a take-back in an old tab changes neither a day's result nor its unfinished try" {
  set_time_limit(120s)
  (ahead, behind) = (opened("/", "piano duke"), opened("/"))
  perform(ahead, each("finish", "back back", "back dusk"))
  kept = stored_days(ahead)
  perform(behind, "back")
  expect stored_days(behind) == kept and behind.is_visible(caught_up)
  expect figures(behind) == figures(ahead)
}

// The second tab's save has all of the result's moves, and is over too.
test "a day's result isn't changed by a move that ends the day in another tab" {
  set_time_limit(120s)
  (script, last) = each(("drop ".repeat(9), "drop"), (perfect_march.replace(" box", ""), "box"))
  (ahead, behind) = (opened("/", script), opened("/"))
  perform(ahead, "finish")
  result = stored_days(ahead)
  perform(behind, last)
  expect stored_days(behind) == result and behind.is_visible(caught_up)
  expect figures(behind) == figures(ahead)
}
