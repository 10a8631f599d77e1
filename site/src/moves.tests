// Words and drops on the page, and how a parade ends.
import test_tabs
import ./helpers { comparison, figures, opened, parade_11, perform, remark, send, track }

with test_tabs

test "words deliver their leaves and build a run, which a drop breaks" {
  tab = opened(parade_11)
  expect figures(tab) == "0, ×1, 0, 0 of 10"
  send(tab, "duck")
  send(tab, "GARDEN")
  expect figures(tab) == "36, ×3, 10, 0 of 10"
  expect tab.value("Your word") == ""
  tab.type("Your word", "su")
  tab.click("Drop a leaf")
  expect figures(tab) == "36, ×1, 10, 1 of 10"
  expect tab.value("Your word") == ""
}

test "the example in README.md plays as it's shown" {
  tab = opened(parade_11)
  for (word, points, shown) in [
    ("DUCK", 6, "6, ×2, 4, 0 of 10"),
    ("GARDEN", 30, "36, ×3, 10, 0 of 10"),
    ("SUNRISE", 63, "99, ×4, 17, 0 of 10"),
  ] {
    tab.type("Your word", word)
    expect remark(tab) == "{word} is worth {points} points."
    tab.press("enter")
    expect figures(tab) == shown
  }

  expect remark(tab).starts_with("The I was passed over")
  send(tab, "FIRE")
  expect figures(tab) == "123, ×5, 21, 0 of 10"
}

test "the run bonus stops at five" {
  tab = opened(parade_11, "duck rag den sunrise")
  expect figures(tab) == "105, ×5, 17, 0 of 10"
  perform(tab, "fire daisy")
  expect figures(tab) == "185, ×5, 26, 0 of 10"  // They score 6 × 5 and 10 × 5.
}

test "a word drops the leaf of each straggler that it leaves out" {
  tab = opened(parade_11, "duck age")
  expect remark(tab).starts_with("The R and D were passed over")
  tab.type("Your word", "run")
  expect remark(tab) == "RUN is worth 3 points, but drops D."
  tab.type("Your word", "sun")
  expect remark(tab) == "SUN is worth 3 points, but drops R and D."
  tab.press("enter")
  expect figures(tab) == "15, ×2, 10, 2 of 10"
}

test "a word that no line is made from is accepted, and the page names the ants that it passed over" {
  (number, word, expected, passed_over) = each(
    (28489, "far", "3, ×2, 3, 0 of 10", ""),                  // FRARMJ
    (47325, "ran", "3, ×2, 3, 0 of 10", "The Y and D were"),  // ARYDNT
    (22376, "same", "6, ×2, 4, 0 of 10", "The T was"),        // SETAMW
  )

  tab = opened("/?parade={number}")
  send(tab, word)
  expect figures(tab) == expected
  (names, rest) = remark(tab).cut_text(" passed over")
  expect (if rest is none { "" } else { names }) == passed_over
}

test "a word that no line is made from drops a straggler's leaf like any other" {
  tab = opened("/?parade=64063")  // YRBAIDGRHT
  send(tab, "yard")
  tab.type("Your word", "right")
  expect remark(tab) == "RIGHT is worth 10 points, but drops B."
  tab.press("enter")
  expect figures(tab) == "16, ×2, 9, 1 of 10"
}

test "a listed word is refused if the ants can't spell it" {
  tab = opened(parade_11, "far")
  expect remark(tab) == "No ant nearby has a spare F."
  expect figures(tab) == "0, ×1, 0, 0 of 10"
}

test "the tenth dropped leaf ends the parade, and a stray Enter doesn't start another" {
  tab = opened(parade_11, "drop ".repeat(9))
  expect not tab.is_visible("The parade is over.")
  tab.click("Drop a leaf")
  tab.press("enter")
  expect tab.is_visible("The parade is over.")
  expect figures(tab) == "0, ×1, 0, 10"
}

// NURSE passes over two ants, and the first of their leaves is the tenth.
test "the tenth drop leaves no ant that was passed over holding its leaf" {
  tab = opened(parade_11, "drop ".repeat(9) + "nurse drop")
  expect tab.is_visible("The parade is over.") and figures(tab) == "10, ×1, 5, 11"
  tab.reload()
  expect tab.is_visible("The parade is over.") and figures(tab) == "10, ×1, 5, 11"
}

test "a player who decides not to finish keeps their word" {
  tab = opened(parade_11, "duck")
  tab.type("Your word", "gar")
  tab.click("Finish")
  tab.click("Keep playing")
  expect tab.value("Your word") == "gar"
}

test "an ant that was passed over drops its leaf when the parade is finished" {
  tab = opened(parade_11, "duck rage finish")
  expect track(tab, "Your parade") == "DUCK RAGE d" and figures(tab) == "18, ×1, 8, 1"
  expect comparison(tab).starts_with("The same ants could deliver 1 more leaf")
}

test "no key or button makes a move once the parade is over" {
  tab = opened(parade_11, "duck finish")
  for key in ["r", "a", "g", "enter", "-", "?", "<"] { tab.press(key) }
  expect figures(tab) == "6, ×2, 4, 0" and not tab.is_visible("Drop a leaf")
}
