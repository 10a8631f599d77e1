import test_tabs { becomes_true, css, wait }
import ./helpers { caught_up, comparison, figures, opened, parade_11, perform, send, subtitle }

with test_tabs

const replaying = "Replay of a better parade"

test "there's no replay if nothing was better" {
  tab = opened(parade_11, "duck garden finish")
  expect comparison(tab) == "The scouts found no better way to send those ants."
  expect not tab.is_visible("Watch the replay")
}

test "the replay starts where the parades differ, can be paused, and leaves the game as it was" {
  tab = opened(parade_11, "duck drop drop drop den finish")
  tab.click("Watch the replay")
  expect figures(tab) == "6, ×2, 4, 0 of 10"
  wait(1s)
  tab.click("Pause the replay")
  wait(4s)
  expect tab.name_of(css("#parade")).starts_with("The line: G +2, A −1, R −1, D,")
  tab.click("Watch the replay")
  expect becomes_true(6s, () => tab.is_visible("Watch the replay"))
  expect figures(tab) == "36, ×3, 10, 0 of 10"
  tab.click("My garden")
  expect figures(tab) == "9, ×2, 7, 3"
}

test "a word of the better parade is a place to replay from" {
  tab = opened(parade_11, "duck drop drop drop den finish")
  tab.click("Watch the replay")
  wait(3s)
  tab.click(css("button", text: "DUCK"))
  expect figures(tab) == "0, ×1, 0, 0 of 10"
  wait(3s)
  expect tab.texts(css("[aria-current=true]")) == ["GARDEN"]
}

test "trying again in the middle of a replay brings the same ants" {
  tab = opened(parade_11, "duck drop drop drop den finish")
  tab.click("Watch the replay")
  wait(3s)
  tab.click("Try again")
  wait(3s)
  expect figures(tab) == "0, ×1, 0, 0 of 10" and tab.is_focused("Your word")
  send(tab, "duck")
  expect figures(tab) == "6, ×2, 4, 0 of 10"
}

test "New parade ends a replay, from the results or from the list" {
  tab = opened(parade_11, "duck drop drop drop den finish")
  tab.click("Watch the replay")
  wait(2s)
  expect subtitle(tab) == replaying
  if each(true, false) {
    tab.click("New parade")
  } else {
    tab.click("Parades")
    tab.click(css("dialog button", text: "New parade"))
  }

  number = tab.address().strip_prefix("/?parade=") else panic("no numbered parade is named")
  expect number != "11" and subtitle(tab) == "Parade {number} · Best: 9"
  expect figures(tab) == "0, ×1, 0, 0 of 10" and tab.is_focused("Your word")
}

test "being brought up to date ends a replay" {
  behind = opened(parade_11, "duck drop drop drop den finish")
  _ = opened(parade_11, "again duck garden")
  behind.click("Watch the replay")
  wait(2s)
  expect subtitle(behind) == replaying
  perform(behind, "again")
  expect subtitle(behind) == "Parade 11 · Best: 36" and behind.is_visible(caught_up)
  expect figures(behind) == "36, ×3, 10, 0 of 10"
}
