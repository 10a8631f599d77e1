// Which of the twelve saved parades goes when another is saved.
import test_tabs
import ./helpers { figures, figures_of, opened, parade_11, perform, send, subtitle }
import ./record { record_of }
import ./saves { saved_text, store, stored }

with test_tabs

test "the last twelve parades are kept, and the best score outlasts its parade" {
  tab = opened(parade_11)
  store(tab, saved_text(List.filled_by(12, i => record_of(22 - i, "drop")), best_score: 70))
  tab.visit("/?parade=1")
  send(tab, "salad")
  for (number, expected) in [
    (11, "0, ×1, 0, 0 of 10"), (12, "0, ×1, 0, 1 of 10"), (1, "10, ×2, 5, 0 of 10"),
  ] {
    tab.visit("/?parade={number}")
    expect figures(tab) == expected and tab.is_visible("Parade {number} · Best: 70")
  }
}

test "an unfinished parade outlasts twelve that were finished after it" {
  set_time_limit(120s)
  tab = opened(parade_11, "duck garden sunrise")
  for number in 20..=31 {
    tab.visit("/?parade={number}")
    perform(tab, "drop finish")
  }

  tab.visit("/")
  expect figures(tab) == "99, ×4, 17, 0 of 10" and tab.is_visible("Parade 11 · Best: 99")
  expect figures_of(tab, 20) == "0, ×1, 0, 0 of 10"
  expect figures_of(tab, 21) == "0, ×1, 0, 1" and tab.is_visible("The parade is over.")
}

test "if all twelve parades are unfinished, the one that was played longest ago makes room" {
  set_time_limit(120s)
  tab = opened(parade_11)
  for number in 20..=32 {
    tab.visit("/?parade={number}")
    perform(tab, "drop")
  }

  expect figures_of(tab, 20) == "0, ×1, 0, 0 of 10"
  expect figures_of(tab, 21) == "0, ×1, 0, 1 of 10"
}

test "empty parades that are already saved aren't opened, and are the first to make room" {
  tab = opened(parade_11)
  empty = List.filled_by(11, i => record_of(20 + i, ""))
  store(tab, saved_text(empty + [record_of(11, "duck", is_over: true)]))
  tab.visit("/")
  expect subtitle(tab) == "1 March 2027 · Target: 535"
  tab.visit("/?parade=1")
  send(tab, "salad")
  expect figures_of(tab, 11) == "6, ×2, 4, 0"
}

test "trying again at a parade that has made room pushes out no other, until a move is made" {
  tab = opened(parade_11, "duck finish")
  records = List.filled_by(12, i => record_of(31 - i, "drop"))
  store(tab, saved_text(records), is_heard: each(true, false))
  tab.click("Try again")
  expect figures(tab) == "0, ×1, 0, 0 of 10"
  expect stored(tab) == saved_text(records, tries_at_11: 2)
  send(tab, "duck")
  expect figures_of(tab, 11) == "6, ×2, 4, 0 of 10"
  expect figures_of(tab, 20) == "0, ×1, 0, 0 of 10"
}
