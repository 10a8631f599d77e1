import test_tabs { css }
import ./helpers { figures, opened, parade_11, perform, remark, send }

with test_tabs

test "words deliver their leaves and build a run, which a drop breaks" {
  tab = opened(parade_11)
  expect figures(tab) == "0, ×1, 0, 0 of 10"
  send(tab, "duck")
  send(tab, "GARDEN")
  expect figures(tab) == "36, ×3, 10, 0 of 10"
  expect tab.value("Your word") == ""
  tab.type("Your word", "su")
  tab.click("Drop a leaf")
  expect figures(tab) == "36, ×1, 10, 1 of 10"
  expect tab.value("Your word") == ""
}

test "the run bonus stops at five" {
  tab = opened(parade_11, "duck rag den sunrise")
  expect figures(tab) == "105, ×5, 17, 0 of 10"
  perform(tab, "fire daisy")
  expect figures(tab) == "185, ×5, 26, 0 of 10"  // They score 6 × 5 and 10 × 5.
}

test "a refused word is explained, costs nothing and stays to be mended" {
  tab = opened(parade_11, "duck")
  for (word, reason) in [
    ("drag", "The D would gain 3 places, and the limit is two."),
    ("green", "The A has lost two places, so it has to come next."),
    ("axe", "No ant nearby has a spare X."),
    ("rga", "No word in the list begins with RGA."),
    ("gard", "GARD isn’t in the word list."),
    ("ga", "A word needs at least three letters."),
  ] {
    send(tab, word)
    expect remark(tab) == reason
    expect tab.value("Your word") == word
    expect figures(tab) == "6, ×2, 4, 0 of 10"
  }
}

test "a player is warned before a word drops a straggler's leaf" {
  tab = opened(parade_11, "duck rage")
  expect remark(tab).starts_with("The D was passed over, and must join this word or drop its leaf.")
  tab.type("Your word", "sun")
  expect remark(tab) == "SUN is worth 3 points, but drops D."
  tab.click("Send")
  expect figures(tab) == "21, ×2, 11, 1 of 10"
}

test "only letters can be typed, and a second Enter sends nothing" {
  tab = opened(parade_11)
  tab.type("Your word", "duck")
  tab.type("Your word", "duck 7")
  expect tab.value("Your word") == "duck"
  tab.press("enter")
  tab.press("enter")
  expect figures(tab) == "6, ×2, 4, 0 of 10"
}

test "keys that are pressed over the help don't reach the game" {
  tab = opened(parade_11)
  tab.type("Your word", "du")
  tab.click("How to play")
  expect tab.texts(css("figure b")).join("") == "ELFALEAF"
  expect tab.texts(css("figure small")) == ["+1", "−1", "+1", "−1"]
  for key in ["-", "c", "escape"] { tab.press(key) }
  expect tab.count(css("figure")) == 0
  expect tab.value("Your word") == "du" and figures(tab) == "0, ×1, 0, 0 of 10"
}

// README.md gives this figure too.
test "the help gives the size of the list" {
  tab = opened(parade_11)
  tab.click("How to play")
  expect tab.is_visible("The list has 27,701 words, of three to eight letters.")
}

test "the sound stays off once it's turned off" {
  tab = opened(parade_11)
  expect tab.attribute("Sound", "aria-pressed") == "true"
  tab.click("Sound")
  tab.reload()
  expect tab.attribute("Sound", "aria-pressed") == "false"
}

test "the page says how many words fit, and when it's time to drop a leaf" {
  tab = opened(parade_11, "duck garden sunrise drop")
  expect remark(tab) == "1 word fits here."  // The line is EFDRSI, and the word is FED.
  tab.click("Drop a leaf")
  expect remark(tab) == "No word fits here. Drop a leaf to move on."
}

test "a word drops the leaf of each straggler that it leaves out" {
  tab = opened(parade_11, "duck age")
  expect remark(tab).starts_with("The R and D were passed over")
  tab.type("Your word", "run")
  expect remark(tab) == "RUN is worth 3 points, but drops D."
  tab.type("Your word", "sun")
  expect remark(tab) == "SUN is worth 3 points, but drops R and D."
  tab.press("enter")
  expect figures(tab) == "15, ×2, 10, 2 of 10"
}

test "an everyday word is accepted, and the page names the ants that it passed over" {
  (number, word, expected, passed_over) = each(
    (28489, "far", "3, ×2, 3, 0 of 10", ""),                  // FRARMJ
    (47325, "ran", "3, ×2, 3, 0 of 10", "The Y and D were"),  // ARYDNT
    (22376, "same", "6, ×2, 4, 0 of 10", "The T was"),        // SETAMW
  )

  tab = opened("/?parade={number}")
  send(tab, word)
  expect figures(tab) == expected
  (names, rest) = remark(tab).cut_text(" passed over")
  expect (if rest is none { "" } else { names }) == passed_over
}

test "an everyday word drops a straggler's leaf like any other" {
  tab = opened("/?parade=64063")  // YRBAIDGRHT
  send(tab, "yard")
  tab.type("Your word", "right")
  expect remark(tab) == "RIGHT is worth 10 points, but drops B."
  tab.press("enter")
  expect figures(tab) == "16, ×2, 9, 1 of 10"
}

test "an everyday word is still refused if the ants can't spell it" {
  tab = opened(parade_11, "far")
  expect remark(tab) == "No ant nearby has a spare F."
  expect figures(tab) == "0, ×1, 0, 0 of 10"
}

test "the help explains the daily parade" {
  tab = opened(parade_11)
  tab.click("How to play")
  expect tab.is_visible("The daily parade")
  for topic in ["last ant", "target", "stopping early", "first try", "practice", "Parades"] {
    expect tab.has_text(css("dialog"), topic)
  }
}

test "the help explains taking back a move, and its key does nothing there" {
  tab = opened(parade_11, "duck")
  tab.click("How to play")
  expect tab.has_text(css("dialog"), "Each try has 3 take-backs")
  expect tab.texts(css(".keys span"))
    == ["Enter send", "Esc clear", "- drop", "? hint", "< take back"]
  for key in ["<", "escape"] { tab.press(key) }
  expect figures(tab) == "6, ×2, 4, 0 of 10" and tab.is_enabled("Take back (3)")
}
