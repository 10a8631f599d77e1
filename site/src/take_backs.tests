// Taking back a move on the page. rules/attempt.tests checks the rule itself.
import test_tabs { css }
import ./helpers { figures, opened, parade_11, perform, remark, send, subtitle }

with test_tabs

test "a word is taken back with the leaf that it dropped, and then the word before it" {
  tab = opened(parade_11, "duck rage sun")
  expect figures(tab) == "21, ×2, 11, 1 of 10"
  tab.press("<")
  expect figures(tab) == "18, ×3, 8, 0 of 10" and remark(tab).starts_with("The D was passed over")
  tab.press("<")
  expect figures(tab) == "6, ×2, 4, 0 of 10"
  expect tab.name_of(css("#parade")).starts_with("The line: A, R, G, D, E, N,")
  perform(tab, "garden sunrise")
  expect figures(tab) == "99, ×4, 17, 0 of 10"
}

test "taking back a drop mends the run, and clears what was typed" {
  tab = opened(parade_11, "duck garden drop")
  expect figures(tab) == "36, ×1, 10, 1 of 10"
  tab.type("Your word", "un")
  tab.click("Take back (3)")
  expect tab.value("Your word") == "" and figures(tab) == "36, ×3, 10, 0 of 10"
  expect tab.is_focused("Your word")
  send(tab, "sunrise")
  expect figures(tab) == "99, ×4, 17, 0 of 10"
}

test "each try has three take-backs, which leave the best score alone" {
  tab = opened(parade_11)
  tab.type("Your word", "du")
  tab.press("<")
  expect tab.is_disabled("Take back (3)") and tab.value("Your word") == "du"
  perform(tab, "duck rag den sunrise")
  expect figures(tab) == "105, ×5, 17, 0 of 10"
  for left in [3, 2, 1] { tab.click("Take back ({left})") }
  expect figures(tab) == "6, ×2, 4, 0 of 10" and subtitle(tab) == "Parade 11 · Best: 105"

  for is_reloaded in [false, true] {
    if is_reloaded { tab.reload() }
    tab.type("Your word", "ga")
    tab.press("<")
    expect tab.is_disabled("Take back (0)") and tab.value("Your word") == "ga"
    expect figures(tab) == "6, ×2, 4, 0 of 10" and subtitle(tab) == "Parade 11 · Best: 105"
  }

  perform(tab, "finish")
  tab.click("Try again")
  expect tab.is_disabled("Take back (3)")
  send(tab, "duck")
  tab.reload()
  expect tab.is_enabled("Take back (3)")
}

test "a day's practice has three take-backs of its own" {
  tab = opened("/", "piano back")
  expect figures(tab) == "0, ×1, 0, 0 of 10, 63" and tab.is_disabled("Take back (2)")
  perform(tab, "piano finish")
  tab.click("Try again")
  expect tab.is_visible("Practice") and tab.is_disabled("Take back (3)")
  perform(tab, "piano duke back")
  expect figures(tab) == "10, ×2, 5, 0 of 10, 58" and tab.is_enabled("Take back (2)")
}
