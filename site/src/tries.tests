// Trying a numbered parade again, and what becomes of a tab that's left on an earlier try.
import test_tabs { css, wait }
import ./helpers { caught_up, figures, figures_of, opened, parade_11, perform, remark, send }
import ./record { record_of }
import ./saves { saved_text, store, stored }

with test_tabs

test "a finished parade stays finished, and trying again keeps only the best score" {
  tab = opened(parade_11, "duck garden finish")
  tab.reload()
  expect figures(tab) == "36, ×3, 10, 0"
  tab.click("Try again")
  tab.reload()
  send(tab, "duck")
  expect figures(tab) == "6, ×2, 4, 0 of 10"
  expect tab.is_visible("Parade 11 · Best: 36")
}

test "trying a parade again leaves another as it was" {
  tab = opened(parade_11, "duck garden")
  tab.visit("/?parade=1")
  perform(tab, "salad finish")
  tab.click("Try again")
  expect figures_of(tab, 11) == "36, ×3, 10, 0 of 10"
  expect figures_of(tab, 1) == "0, ×1, 0, 0 of 10"
}

// Some of the other eleven have the same moves as the try, or fewer, and some are finished.
test "trying again changes nothing that's saved but its own parade, even with twelve saved" {
  tab = opened(parade_11)
  others = List.filled_by(11, i => record_of(20 + i, "drop ".repeat(i % 3), is_over: i % 2 == 0))
  tried = record_of(11, "drop", hinted: [0], is_over: true)
  store(tab, saved_text(others[..5] + [tried] + others[5..], best_score: 70))
  tab.reload()
  tab.click("Try again")
  expect stored(tab) == saved_text([record_of(11, "")] + others, best_score: 70, tries_at_11: 1)
}

test "trying again in an old tab doesn't erase a second try, whether it's longer or shorter" {
  behind = opened(parade_11, each("duck finish", "duck garden sunrise finish"))
  ahead = opened(parade_11, "again duck garden")
  behind.click("Try again")
  expect figures(behind) == "36, ×3, 10, 0 of 10" and behind.is_visible(caught_up)
  for tab in [ahead, behind] {
    tab.reload()
    expect figures(tab) == "36, ×3, 10, 0 of 10"
  }

  send(behind, "sunrise")
  expect figures(behind) == "99, ×4, 17, 0 of 10"
}

test "a move in an old tab doesn't revive a finished try" {
  set_time_limit(120s)
  (second_try, shown, word, then) = each(
    ("duck", "6, ×2, 4, 0 of 10", "rag", "12, ×3, 7, 0 of 10"),
    ("", "0, ×1, 0, 0 of 10", "duck", "6, ×2, 4, 0 of 10"),
  )

  ahead = opened(parade_11, "duck garden")
  behind = opened(parade_11)
  perform(ahead, "sunrise back ".repeat(3) + "finish again {second_try}")
  send(behind, "sunrise")
  expect figures(behind) == shown and behind.is_visible(caught_up)
  send(ahead, word)
  expect figures(ahead) == then and not ahead.is_visible(caught_up)
}

// The scouts would drop a leaf after the last of these first tries, so a hint there is free.
test "whatever a tab on an earlier try does, it takes up the later one, however alike they are" {
  set_time_limit(120s)
  (first_try, deed) = each(
    ("duck", "garden"),
    ("duck", "drop"),
    ("duck", "hint"),
    ("duck", "back"),
    ("duck", "finish"),
    ("duck finish", "again"),
    ("drop", "hint"),
  )

  second_try = each("", first_try, if deed == "again" { "duck" } else { "{first_try} {deed}" })
  behind = opened(parade_11, first_try)
  ahead = opened(parade_11, if deed == "again" { "again" } else { "finish again" })
  perform(ahead, second_try)
  kept = stored(ahead)
  perform(behind, deed)
  expect stored(behind) == kept and behind.is_visible(caught_up)
  expect figures(behind) == figures(ahead)
  expect behind.texts(css("form button")) == ahead.texts(css("form button"))
}

test "a tab on an earlier try changes nothing, even if its parade has made room meanwhile" {
  set_time_limit(120s)
  (behind, ahead) = (opened(parade_11, "duck"), opened(parade_11, "finish"))
  others = opened("/")
  for number in 20..=31 {
    others.visit("/?parade={number}")
    perform(others, "drop")
  }

  // One second try has no room to be saved, and the other is begun from the address.
  if each(true, false) {
    perform(ahead, "again")
  } else {
    ahead.reload()
    send(ahead, "duck")
  }

  kept = stored(ahead)
  send(behind, "garden")
  expect stored(behind) == kept and behind.is_visible(caught_up)
  expect figures(behind) == figures(ahead)
}

test "a tab that's brought up to date with a shorter second try gets its hints back, and plays on" {
  set_time_limit(120s)
  behind = opened(parade_11, "duck garden hint")
  ahead = opened(parade_11, "finish again drop")
  wait(1s)
  send(behind, "sunrise")
  wait(1s)  // The picture has to go back too, and would panic in its next frame if it didn't.
  expect figures(behind) == "0, ×1, 0, 1 of 10" and behind.is_visible("Hint (3)")
  perform(behind, "drop")
  behind.reload()
  expect figures(behind) == "0, ×1, 0, 2 of 10"
}

test "a free hint finds out about a later try, even if the tab missed the news" {
  tab = opened(parade_11, "drop")
  store(tab, saved_text([], tries_at_11: 2), is_heard: false)
  perform(tab, "hint")
  expect figures(tab) == "0, ×1, 0, 0 of 10" and tab.is_visible(caught_up)
}

test "a tab plays on after its parade has made room, or an older page has dropped its try's number" {
  tab = opened(parade_11, "finish again duck")
  records = [record_of(11, "duck")]
  expect stored(tab) == saved_text(records, best_score: 6, tries_at_11: 2)
  without_record = saved_text([], best_score: 6, tries_at_11: 2)
  without_tries = saved_text(records, best_score: 6)
  store(tab, each(without_record, without_tries))
  send(tab, "garden")
  tab.reload()
  expect figures(tab) == "36, ×3, 10, 0 of 10"
}

test "a word that's refused doesn't bring a tab on an earlier try up to date" {
  behind = opened(parade_11, "duck")
  _ = opened(parade_11, "finish again")
  send(behind, "zebra")
  expect remark(behind) == "No ant nearby has a spare Z."
  expect figures(behind) == "6, ×2, 4, 0 of 10" and not behind.is_visible(caught_up)
  send(behind, "garden")
  expect figures(behind) == "0, ×1, 0, 0 of 10" and behind.is_visible(caught_up)
  expect behind.value("Your word") == ""
}
