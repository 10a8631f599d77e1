import test_tabs
import ./helpers { figures, opened, parade_11 }

with test_tabs

test "holding the minus key drops just one leaf" {
  tab = opened(parade_11)
  tab.key_down("-")
  tab.key_repeat("-")
  tab.key_up("-")
  expect figures(tab) == "0, ×1, 0, 1 of 10"
}

test "typing works when the focus is elsewhere" {
  tab = opened(parade_11)
  tab.focus("Finish")
  for key in ["d", "u", "c", "k", "enter"] { tab.press(key) }
  expect figures(tab) == "6, ×2, 4, 0 of 10"
}

test "holding the < key takes back just one move" {
  tab = opened(parade_11, "duck garden")
  tab.key_down("<")
  tab.key_repeat("<")
  tab.key_up("<")
  expect figures(tab) == "6, ×2, 4, 0 of 10" and tab.is_enabled("Take back (2)")
}

test "only letters can be typed, and a second Enter sends nothing" {
  tab = opened(parade_11)
  tab.type("Your word", "duck")
  tab.type("Your word", "duck 7")
  expect tab.value("Your word") == "duck"
  tab.press("enter")
  tab.press("enter")
  expect figures(tab) == "6, ×2, 4, 0 of 10"
}

test "a key that's pressed with Ctrl, Alt or Meta is left to the browser" {
  tab = opened(parade_11, "duck")
  tab.type("Your word", "ga")
  for key in ["ctrl+-", "alt+-", "meta+-", "ctrl+<", "ctrl+?"] {
    tab.press(key)
    expect figures(tab) == "6, ×2, 4, 0 of 10" and tab.value("Your word") == "ga"
    expect tab.is_enabled("Hint (3)") and tab.is_enabled("Take back (3)")
  }
}
