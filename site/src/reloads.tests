// What comes back of a numbered parade after a reload. diary.tests does the same for a day.
import test_tabs
import ./helpers { figures, opened, parade_11, perform, remark, send }
import ./record { record_of }
import ./saves { saved_text, store }

with test_tabs

test "a parade goes on from where it was left, with its stragglers and hints" {
  tab = opened(parade_11, "duck drop drop drop den")
  tab.click("Hint (3)")
  tab.press("enter")
  tab.visit("/")
  expect figures(tab) == "51, ×3, 14, 3 of 10"
  expect remark(tab).starts_with("The I was passed over")
  expect tab.is_visible("Hint (2)")
}

test "a reload doesn't give back a hint that was just taken" {
  tab = opened(parade_11)
  tab.click("Hint (3)")
  tab.reload()
  expect tab.is_visible("Hint (2)")
}

test "a save that has no take-backs and no count of tries opens as it was left" {
  tab = opened(parade_11)
  record = `{"number":11,"words":["duck","garden","sunrise"],"hinted":[],"is_over":false}`
  store(tab, `{"records":[` + record + `],"best_score":99}`)
  tab.reload()
  expect figures(tab) == "99, ×4, 17, 0 of 10"
  expect remark(tab).starts_with("The I was passed over")
}

test "a parade that was saved as over, with a straggler still waiting, can be opened and tried again" {
  tab = opened(parade_11)
  store(tab, saved_text([record_of(11, "duck rage", is_over: true)]))
  tab.reload()
  expect figures(tab) == "18, ×1, 8, 1"
  tab.click("Try again")
  expect figures(tab) == "0, ×1, 0, 0 of 10"
}

test "a saved parade that breaks the rules starts afresh" {
  tab = opened(parade_11)
  store(tab, saved_text([record_of(11, "duck zebra")], best_score: 7))
  tab.reload()
  expect figures(tab) == "0, ×1, 0, 0 of 10" and tab.is_visible("Parade 11 · Best: 7")
  perform(tab, "duck garden")
  tab.reload()
  expect figures(tab) == "36, ×3, 10, 0 of 10"
}

test "when storage is full the page says so and plays on, and a reload goes back to the last save" {
  tab = opened(parade_11, "duck")
  tab.set_storage_full(true)
  send(tab, "garden")
  expect figures(tab) == "36, ×3, 10, 0 of 10"
  expect tab.is_visible("Your changes couldn't be saved on this device.")
  tab.reload()
  expect figures(tab) == "6, ×2, 4, 0 of 10"
}

test "a second try goes on while storage is full, and is saved once there's room" {
  tab = opened(parade_11, "duck rag den finish")
  tab.set_storage_full(true)
  tab.click("Try again")
  perform(tab, each("duck garden", "duck hint garden"))
  expect figures(tab) == "36, ×3, 10, 0 of 10"
  tab.set_storage_full(false)
  send(tab, "sunrise")
  tab.reload()
  expect figures(tab) == "99, ×4, 17, 0 of 10"
}
