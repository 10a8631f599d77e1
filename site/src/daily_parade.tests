// A day's parade on the page. rules/daily.tests checks its ants and its target.
import test_tabs { BrowserTab, css, wait }
import ./helpers {
  comparison, figures, first_of_march, opened, perfect_march, perform, remark, send, subtitle,
}

with test_tabs

fn target(tab: BrowserTab) -> Text { tab.texts(css("#target")).join("") }

test "the plain address opens today's parade, which is over when its last ant has gone" {
  tab = opened("/")
  expect subtitle(tab) == first_of_march and figures(tab) == "0, ×1, 0, 0 of 10, 63"
  expect tab.name_of(css("#parade")) == "The line: P, A, N, I, O, D, U, W, S, K"
  perform(tab, perfect_march)
  expect tab.is_visible("The parade is over.") and figures(tab) == "535, ×5, 63, 0, 0"
  expect target(tab) == "You met the target of 535 points."
  expect comparison(tab) == "The scouts found no better way to send those ants."
  expect tab.name_of(css("#parade")) == "The line: no ants are left"
}

test "no word takes an ant from behind the last, and nor does the better parade" {
  set_time_limit(120s)
  tab = opened("/", "piano dusk west smile shadow eagle hint")
  expect tab.value("Your word") == "bet"
  tab.press("escape")
  perform(tab, "butter storm pod pot rain tale dig bee")
  expect figures(tab) == "450, ×5, 60, 0 of 10, 3"
  expect remark(tab).ends_with("drop its leaf. 1 word fits here.")
  for (word, letter) in [("bob", "B"), ("boo", "O")] {
    send(tab, word)
    expect remark(tab) == "No ant nearby has a spare {letter}."
    expect figures(tab) == "450, ×5, 60, 0 of 10, 3"
  }

  perform(tab, "drop drop drop")
  expect tab.is_visible("The parade is over.") and figures(tab) == "450, ×1, 60, 3, 0"
  expect target(tab) == "You scored 450, and the target is 535."
  expect comparison(tab) == "The same ants could deliver 3 more leaves, for 535 points to your 450."

  // The replay has the same last ant.
  tab.click(css("button", text: "BOX"))
  expect figures(tab) == "520, ×5, 60, 0 of 10, 3"
  wait(5s)
  expect figures(tab) == "535, ×5, 63, 0, 0"
}

test "a coarse word can beat the target, which stays as it was" {
  tab = opened("/?day=2027-01-10")
  expect figures(tab) == "0, ×1, 0, 0 of 10, 60"
  perform(tab, "tree dusk thunder fie drew soft sickle hint")
  expect tab.value("Your word") == "vain"
  tab.press("escape")
  perform(tab, "anvils poo sop nit ape lapel trope")
  expect figures(tab) == "463, ×5, 60, 0, 0" and subtitle(tab) == "10 January 2027 · Target: 458"
  expect target(tab) == "Your 463 points beat the target of 458."
  expect comparison(tab) == "The scouts found no better way to send those ants."
}

test "ten drops end a day before its last ant" {
  tab = opened("/", "drop ".repeat(10))
  expect tab.is_visible("The parade is over.") and figures(tab) == "0, ×1, 0, 10, 53"
}
