import test_tabs { open_tab }
import ./app { figures, open_after, remark, send }

with test_tabs

test "there are three hints, and hearing one again is free" {
  tab = open_after("")
  tab.click("Hint (3)")
  expect tab.value("Your word") == "duck"
  tab.press("escape")
  expect tab.value("Your word") == ""
  for label in ["Hint (2)", "Hint (2)", "Hint (1)"] {
    tab.click(label)
    tab.press("enter")
  }

  tab.press("?")
  expect tab.is_disabled("Hint (0)") and tab.value("Your word") == ""
}

test "holding the minus key drops just one leaf" {
  tab = open_after("")
  tab.key_down("-")
  tab.key_repeat("-")
  tab.key_up("-")
  expect figures(tab) == "0, ×1, 0, 1 of 10"
}

test "typing works when the focus is elsewhere" {
  tab = open_after("")
  tab.focus("Finish")
  for key in ["d", "u", "c", "k", "enter"] { tab.press(key) }
  expect figures(tab) == "6, ×2, 4, 0 of 10"
}

test "a new parade brings three new hints" {
  tab = open_after("")
  for label in ["Hint (3)", "Finish", "Finish it", "New parade"] { tab.click(label) }
  expect tab.is_enabled("Hint (3)")
}

test "a hint may be a word that no line is made from" {
  tab = open_tab("/?parade=459")  // RAFRBMEAGA
  tab.click("Hint (3)")
  expect tab.value("Your word") == "far"
}

test "a hint to drop a leaf is free" {
  tab = open_after("duck garden sunrise - -")
  tab.click("Hint (3)")
  expect tab.is_visible("The scouts would drop a leaf here. That hint was free.")
  expect tab.is_enabled("Hint (3)") and tab.value("Your word") == ""
  expect figures(tab) == "99, ×1, 17, 2 of 10"
}

test "a hint isn't a coarse word, though that's accepted when it's typed" {
  tab = open_tab("/?parade=34")  // ASSESONTEAM
  tab.click("Hint (3)")
  expect tab.value("Your word") == "sea"
  tab.press("escape")
  send(tab, "ass")
  expect figures(tab) == "3, ×2, 3, 0 of 10"
}

test "where only a coarse word fits, it's counted, but the scouts would drop a leaf" {
  tab = open_tab("/?parade=14")
  send(tab, "sears")  // That leaves only POO.
  expect remark(tab)
    == "The N was passed over, and must join this word or drop its leaf. 1 word fits here."
  tab.click("Hint (3)")
  expect tab.is_visible("The scouts would drop a leaf here. That hint was free.")
  expect tab.is_enabled("Hint (3)") and tab.value("Your word") == ""
}
