// Hints on the page. rules/scout.tests checks which move a hint gives.
import test_tabs
import ./helpers { figures, opened, parade_11, remark, send }

with test_tabs

test "there are three hints, and hearing one again is free" {
  tab = opened(parade_11)
  tab.click("Hint (3)")
  expect tab.value("Your word") == "duck"
  tab.press("escape")
  expect tab.value("Your word") == ""
  for label in ["Hint (2)", "Hint (2)", "Hint (1)"] {
    tab.click(label)
    tab.press("enter")
  }

  tab.press("?")
  expect tab.is_disabled("Hint (0)") and tab.value("Your word") == ""
}

test "a new parade brings three new hints" {
  tab = opened(parade_11, "hint finish")
  tab.click("New parade")
  expect tab.is_enabled("Hint (3)")
}

test "a hint may be a word that no line is made from" {
  tab = opened("/?parade=459")  // RAFRBMEAGA
  tab.click("Hint (3)")
  expect tab.value("Your word") == "far"
}

test "a hint to drop a leaf is free" {
  tab = opened(parade_11, "duck garden sunrise drop drop")
  tab.click("Hint (3)")
  expect tab.is_visible("The scouts would drop a leaf here. That hint was free.")
  expect tab.is_enabled("Hint (3)") and tab.value("Your word") == ""
  expect figures(tab) == "99, ×1, 17, 2 of 10"
}

test "a hint isn't a coarse word, though that's accepted when it's typed" {
  tab = opened("/?parade=34")  // ASSESONTEAM
  tab.click("Hint (3)")
  expect tab.value("Your word") == "sea"
  tab.press("escape")
  send(tab, "ass")
  expect figures(tab) == "3, ×2, 3, 0 of 10"
}

test "where only a coarse word fits, it's counted, but the scouts would drop a leaf" {
  tab = opened("/?parade=14")
  send(tab, "sears")  // That leaves only POO.
  expect remark(tab)
    == "The N was passed over, and must join this word or drop its leaf. 1 word fits here."
  tab.click("Hint (3)")
  expect tab.is_visible("The scouts would drop a leaf here. That hint was free.")
  expect tab.is_enabled("Hint (3)") and tab.value("Your word") == ""
}

// RAG and AGE take as many places, but leave different ants waiting.
test "after a take-back and a reload, a hint is free again only after the same moves" {
  (word, label) = each(("rag", "Hint (2)"), ("age", "Hint (1)"))
  tab = opened(parade_11, "duck rag hint back")
  tab.reload()
  send(tab, word)
  tab.click("Hint (2)")
  expect tab.value("Your word") != "" and tab.is_enabled(label)
}
