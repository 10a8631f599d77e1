import test_tabs { css }
import ./helpers { figures, opened, parade_11, perform, remark, send, subtitle }

with test_tabs

test "there are three hints, and hearing one again is free" {
  tab = opened(parade_11)
  tab.click("Hint (3)")
  expect tab.value("Your word") == "duck"
  tab.press("escape")
  expect tab.value("Your word") == ""
  for label in ["Hint (2)", "Hint (2)", "Hint (1)"] {
    tab.click(label)
    tab.press("enter")
  }

  tab.press("?")
  expect tab.is_disabled("Hint (0)") and tab.value("Your word") == ""
}

test "holding the minus key drops just one leaf" {
  tab = opened(parade_11)
  tab.key_down("-")
  tab.key_repeat("-")
  tab.key_up("-")
  expect figures(tab) == "0, ×1, 0, 1 of 10"
}

test "typing works when the focus is elsewhere" {
  tab = opened(parade_11)
  tab.focus("Finish")
  for key in ["d", "u", "c", "k", "enter"] { tab.press(key) }
  expect figures(tab) == "6, ×2, 4, 0 of 10"
}

test "a new parade brings three new hints" {
  tab = opened(parade_11, "hint finish")
  tab.click("New parade")
  expect tab.is_enabled("Hint (3)")
}

test "a hint may be a word that no line is made from" {
  tab = opened("/?parade=459")  // RAFRBMEAGA
  tab.click("Hint (3)")
  expect tab.value("Your word") == "far"
}

test "a hint to drop a leaf is free" {
  tab = opened(parade_11, "duck garden sunrise drop drop")
  tab.click("Hint (3)")
  expect tab.is_visible("The scouts would drop a leaf here. That hint was free.")
  expect tab.is_enabled("Hint (3)") and tab.value("Your word") == ""
  expect figures(tab) == "99, ×1, 17, 2 of 10"
}

test "a hint isn't a coarse word, though that's accepted when it's typed" {
  tab = opened("/?parade=34")  // ASSESONTEAM
  tab.click("Hint (3)")
  expect tab.value("Your word") == "sea"
  tab.press("escape")
  send(tab, "ass")
  expect figures(tab) == "3, ×2, 3, 0 of 10"
}

test "where only a coarse word fits, it's counted, but the scouts would drop a leaf" {
  tab = opened("/?parade=14")
  send(tab, "sears")  // That leaves only POO.
  expect remark(tab)
    == "The N was passed over, and must join this word or drop its leaf. 1 word fits here."
  tab.click("Hint (3)")
  expect tab.is_visible("The scouts would drop a leaf here. That hint was free.")
  expect tab.is_enabled("Hint (3)") and tab.value("Your word") == ""
}

test "a word is taken back with the leaf that it dropped, and then the word before it" {
  tab = opened(parade_11, "duck rage sun")
  expect figures(tab) == "21, ×2, 11, 1 of 10"
  tab.press("<")
  expect figures(tab) == "18, ×3, 8, 0 of 10" and remark(tab).starts_with("The D was passed over")
  tab.press("<")
  expect figures(tab) == "6, ×2, 4, 0 of 10"
  expect tab.name_of(css("#parade")).starts_with("The line: A, R, G, D, E, N,")
  perform(tab, "garden sunrise")
  expect figures(tab) == "99, ×4, 17, 0 of 10"
}

test "taking back a drop mends the run, and clears what was typed" {
  tab = opened(parade_11, "duck garden drop")
  expect figures(tab) == "36, ×1, 10, 1 of 10"
  tab.type("Your word", "un")
  tab.click("Take back (3)")
  expect tab.value("Your word") == "" and figures(tab) == "36, ×3, 10, 0 of 10"
  expect tab.is_focused("Your word")
  send(tab, "sunrise")
  expect figures(tab) == "99, ×4, 17, 0 of 10"
}

test "each try has three take-backs, which leave the best score alone" {
  tab = opened(parade_11)
  tab.type("Your word", "du")
  tab.press("<")
  expect tab.is_disabled("Take back (3)") and tab.value("Your word") == "du"
  perform(tab, "duck rag den sunrise")
  expect figures(tab) == "105, ×5, 17, 0 of 10"
  for left in [3, 2, 1] { tab.click("Take back ({left})") }
  expect figures(tab) == "6, ×2, 4, 0 of 10" and subtitle(tab) == "Parade 11 · Best: 105"

  for is_reloaded in [false, true] {
    if is_reloaded { tab.reload() }
    tab.type("Your word", "ga")
    tab.press("<")
    expect tab.is_disabled("Take back (0)") and tab.value("Your word") == "ga"
    expect figures(tab) == "6, ×2, 4, 0 of 10" and subtitle(tab) == "Parade 11 · Best: 105"
  }

  perform(tab, "finish")
  tab.click("Try again")
  expect tab.is_disabled("Take back (3)")
  send(tab, "duck")
  tab.reload()
  expect tab.is_enabled("Take back (3)")
}

test "a day's practice has three take-backs of its own" {
  tab = opened("/", "piano back")
  expect figures(tab) == "0, ×1, 0, 0 of 10, 63" and tab.is_disabled("Take back (2)")
  perform(tab, "piano finish")
  tab.click("Try again")
  expect tab.is_visible("Practice") and tab.is_disabled("Take back (3)")
  perform(tab, "piano duke back")
  expect figures(tab) == "10, ×2, 5, 0 of 10, 58" and tab.is_enabled("Take back (2)")
}

test "holding the < key takes back just one move" {
  tab = opened(parade_11, "duck garden")
  tab.key_down("<")
  tab.key_repeat("<")
  tab.key_up("<")
  expect figures(tab) == "6, ×2, 4, 0 of 10" and tab.is_enabled("Take back (2)")
}

// RAG and AGE take as many places, but leave different ants waiting.
test "after a take-back and a reload, a hint is free again only after the same moves" {
  (word, label) = each(("rag", "Hint (2)"), ("age", "Hint (1)"))
  tab = opened(parade_11, "duck rag hint back")
  tab.reload()
  send(tab, word)
  tab.click("Hint (2)")
  expect tab.value("Your word") != "" and tab.is_enabled(label)
}
