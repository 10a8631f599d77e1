import test_tabs { css }
import ./helpers { figures, opened, parade_11 }

with test_tabs

test "keys that are pressed over the help don't reach the game" {
  tab = opened(parade_11)
  tab.type("Your word", "du")
  tab.click("How to play")
  expect tab.texts(css("figure b")).join("") == "ELFALEAF"
  expect tab.texts(css("figure small")) == ["+1", "−1", "+1", "−1"]
  for key in ["-", "c", "escape"] { tab.press(key) }
  expect tab.count(css("figure")) == 0
  expect tab.value("Your word") == "du" and figures(tab) == "0, ×1, 0, 0 of 10"
}

// README.md gives this figure too.
test "the help gives the size of the list" {
  tab = opened(parade_11)
  tab.click("How to play")
  expect tab.is_visible("The list has 27,701 words, of three to eight letters.")
}

test "the help explains the daily parade" {
  tab = opened(parade_11)
  tab.click("How to play")
  expect tab.is_visible("The daily parade")
  for topic in ["last ant", "target", "stopping early", "first try", "practice", "Parades"] {
    expect tab.has_text(css("dialog"), topic)
  }
}

test "the help explains taking back a move, and its key does nothing there" {
  tab = opened(parade_11, "duck")
  tab.click("How to play")
  expect tab.has_text(css("dialog"), "Each try has 3 take-backs")
  expect tab.texts(css(".keys span"))
    == ["Enter send", "Esc clear", "- drop", "? hint", "< take back"]
  for key in ["<", "escape"] { tab.press(key) }
  expect figures(tab) == "6, ×2, 4, 0 of 10" and tab.is_enabled("Take back (3)")
}
