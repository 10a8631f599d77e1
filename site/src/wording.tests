import test_tabs { css }
import ./helpers { figures, opened, parade_11, send }

with test_tabs

test "a refused word is explained, costs nothing and stays to be mended" {
  tab = opened(parade_11, "duck")
  for (word, reason) in [
    ("drag", "The D would gain 3 places, and the limit is two."),
    ("green", "The A has lost two places, so it has to come next."),
    ("axe", "No ant nearby has a spare X."),
    ("rga", "No word in the list begins with RGA."),
    ("gard", "GARD isn’t in the word list."),
    ("ga", "A word needs at least three letters."),
  ] {
    send(tab, word)
    expect helpers.remark(tab) == reason
    expect tab.value("Your word") == word
    expect figures(tab) == "6, ×2, 4, 0 of 10"
  }
}

test "a player is warned before a word drops a straggler's leaf" {
  tab = opened(parade_11, "duck rage")
  expect helpers.remark(tab)
    .starts_with("The D was passed over, and must join this word or drop its leaf.")
  tab.type("Your word", "sun")
  expect helpers.remark(tab) == "SUN is worth 3 points, but drops D."
  tab.click("Send")
  expect figures(tab) == "21, ×2, 11, 1 of 10"
}

test "the page says how many words fit, and when it's time to drop a leaf" {
  tab = opened(parade_11, "duck garden sunrise drop")
  expect helpers.remark(tab) == "1 word fits here."  // The line is EFDRSI, and the word is FED.
  tab.click("Drop a leaf")
  expect helpers.remark(tab) == "No word fits here. Drop a leaf to move on."
}

test "a player is told which leaves will drop before they finish" {
  (script, warning) = each(
    ("duck", "The scouts will"),
    ("duck rage", "The D was passed over, and will drop its leaf. The scouts will"),
    ("duck age", "The R and D were passed over, and will drop their leaves. The scouts will"),
  )

  tab = opened(parade_11, script)
  tab.click("Finish")
  expect tab.texts(css("dialog p")).join("").starts_with(warning)
}

test "an ant's letter doesn't read as a word, in a refusal or in the question before finishing" {
  tab = opened(parade_11, "duck drag")
  expect helpers.remark(tab) == "The D would gain 3 places, and the limit is two."
  send(tab, "rage")
  tab.click("Finish")
  expect tab.has_text(css("dialog p"), "The D was passed over, and will drop its leaf.")
}

test "a player is told that finishing a first try makes it the day's result" {
  tab = opened("/")
  for is_first_try in [true, false] {
    tab.click("Finish")
    expect tab.has_text(css("dialog p"), "This will be your result for the day.") == is_first_try
    for label in ["Finish it", "Try again"] { tab.click(label) }
  }
}
