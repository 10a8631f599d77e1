import test_tabs { BrowserTab, becomes_true, css, wait }
import ./helpers {
  caught_up, comparison, figures, opened, parade_11, perfect_march, perform, remark, send,
}

with test_tabs

// A small letter is a leaf that was dropped.
fn track(tab: BrowserTab, name: Str) -> Text {
  tab.texts(css("[aria-label='{name}'] li")).map(text => text.replace(" ", "")).join(" ")
}

test "the tenth dropped leaf ends the parade, and a stray Enter doesn't start another" {
  tab = opened(parade_11, "drop ".repeat(9))
  expect not tab.is_visible("The parade is over.")
  tab.click("Drop a leaf")
  tab.press("enter")
  expect tab.is_visible("The parade is over.")
  expect figures(tab) == "0, ×1, 0, 10"
}

test "no key or button makes a move once the parade is over" {
  tab = opened(parade_11, "duck finish")
  for key in ["r", "a", "g", "enter", "-", "?", "<"] { tab.press(key) }
  expect figures(tab) == "6, ×2, 4, 0" and not tab.is_visible("Drop a leaf")
}

test "a player who decides not to finish keeps their word" {
  tab = opened(parade_11, "duck")
  tab.type("Your word", "gar")
  tab.click("Finish")
  tab.click("Keep playing")
  expect tab.value("Your word") == "gar"
}

test "the results set the two parades side by side" {
  tab = opened(parade_11, "duck drop drop drop den finish")
  expect track(tab, "Your parade") == "DUCK a r g DEN"
  expect track(tab, "The better parade") == "DUCK GARDEN"
  expect comparison(tab) == "The same ants could deliver 3 more leaves, for 36 points to your 9."
}

test "a better parade may deliver as many leaves, for more points" {
  tab = opened(parade_11, "duck rag den finish")
  expect track(tab, "The better parade") == "DUCK GARDEN"
  expect comparison(tab) == "The same ants could deliver as many leaves, for 36 points to your 21."
}

test "a better parade may deliver the leaf of an ant that was passed over at the end" {
  tab = opened(parade_11, "duck garden sun rise finish")
  expect track(tab, "The better parade") == "DUCK GRAND ENSUE IRIS"
  expect comparison(tab) == "The same ants could deliver 1 more leaf, for 80 points to your 69."
}

test "a better parade may have a word that no line is made from" {
  tab = opened("/?parade=28489", "drop drop drop finish")  // FRARMJ
  expect track(tab, "Your parade") == "f r a"
  expect track(tab, "The better parade") == "FAR"
}

test "there's no replay if nothing was better" {
  tab = opened(parade_11, "duck garden finish")
  expect comparison(tab) == "The scouts found no better way to send those ants."
  expect not tab.is_visible("Watch the replay")
}

test "the replay starts where the parades differ, can be paused, and leaves the game as it was" {
  tab = opened(parade_11, "duck drop drop drop den finish")
  tab.click("Watch the replay")
  expect figures(tab) == "6, ×2, 4, 0 of 10"
  wait(1s)
  tab.click("Pause the replay")
  wait(4s)
  expect tab.name_of(css("#parade")).starts_with("The line: G +2, A −1, R −1, D,")
  tab.click("Watch the replay")
  expect becomes_true(6s, () => tab.is_visible("Watch the replay"))
  expect figures(tab) == "36, ×3, 10, 0 of 10"
  tab.click("My garden")
  expect figures(tab) == "9, ×2, 7, 3"
}

test "a word of the better parade is a place to replay from" {
  tab = opened(parade_11, "duck drop drop drop den finish")
  tab.click("Watch the replay")
  wait(3s)
  tab.click(css("button", text: "DUCK"))
  expect figures(tab) == "0, ×1, 0, 0 of 10"
  wait(3s)
  expect tab.texts(css("[aria-current=true]")) == ["GARDEN"]
}

test "trying again in the middle of a replay brings the same ants" {
  tab = opened(parade_11, "duck drop drop drop den finish")
  tab.click("Watch the replay")
  wait(3s)
  tab.click("Try again")
  wait(3s)
  expect figures(tab) == "0, ×1, 0, 0 of 10" and tab.is_focused("Your word")
  send(tab, "duck")
  expect figures(tab) == "6, ×2, 4, 0 of 10"
}

test "a link names the parade, and a new parade has other ants" {
  tab = opened(parade_11, "finish")
  ants = tab.name_of(css("#parade"))
  tab.click("Copy link")
  expect tab.copied() is some(link) and link.starts_with("http") and link.ends_with("/?parade=11")
  tab.click("New parade")
  expect tab.name_of(css("#parade")) != ants and tab.address() != "/?parade=11"
}

test "nothing that's pressed at random breaks the page" {
  set_time_limit(120s)
  tab = opened(parade_11, each("duck drop drop drop den finish", "duck rage"))
  tab.run_random_steps(40)
}

test "an ant that was passed over drops its leaf when the parade is finished" {
  tab = opened(parade_11, "duck rage finish")
  expect track(tab, "Your parade") == "DUCK RAGE d" and figures(tab) == "18, ×1, 8, 1"
  expect comparison(tab).starts_with("The same ants could deliver 1 more leaf")
}

test "a player is told which leaves will drop before they finish" {
  (script, warning) = each(
    ("duck", "The scouts will"),
    ("duck rage", "The D was passed over, and will drop its leaf. The scouts will"),
    ("duck age", "The R and D were passed over, and will drop their leaves. The scouts will"),
  )

  tab = opened(parade_11, script)
  tab.click("Finish")
  expect tab.texts(css("dialog p")).join("").starts_with(warning)
}

// NURSE passes over two ants, and the first of their leaves is the tenth.
test "the tenth drop leaves no ant that was passed over holding its leaf" {
  tab = opened(parade_11, "drop ".repeat(9) + "nurse drop")
  expect tab.is_visible("The parade is over.") and figures(tab) == "10, ×1, 5, 11"
  tab.reload()
  expect tab.is_visible("The parade is over.") and figures(tab) == "10, ×1, 5, 11"
}

test "an ant's letter doesn't read as a word, in a refusal or in the question before finishing" {
  tab = opened(parade_11, "duck drag")
  expect remark(tab) == "The D would gain 3 places, and the limit is two."
  send(tab, "rage")
  tab.click("Finish")
  expect tab.has_text(css("dialog p"), "The D was passed over, and will drop its leaf.")
}

test "a better parade is the best that has no coarse word" {
  tab = opened("/?parade=187", "lizard poster finish")
  expect figures(tab) == "30, ×1, 12, 2"
  expect comparison(tab) == "The same ants could deliver 2 more leaves, for 51 points to your 30."
  expect track(tab, "The better parade") is "ZIT LAD ROTS PERM" | "ZIT LAD SORT PERM"
}

// Returns the lines that a button copies, with ADDRESS in place of the page's own.
fn copied_by(tab: BrowserTab, button: Str) -> List<Text> {
  tab.set_clipboard("")
  tab.click(button)
  (tab.copied() else "").split('\n').list().map(line => {
    (site, query) = line.cut_text("/?")
    if site.starts_with("http") and query is some(rest) { "ADDRESS/?{rest}" } else { "{line}" }
  })
}

const shared_march: List<Text> = [
  "The Leaf Parade, 1 March 2027",
  "25 of 535 points, 1 hint, 48 ants left",
  "🍃🍃🍂🍃🍂🍂",
  "ADDRESS/?day=2027-03-01",
]

test "Share copies a day's result, even while the better parade is being replayed" {
  tab = opened("/", "piano hint")
  expect tab.value("Your word") == "dusk"
  tab.press("enter")
  perform(tab, "set finish")
  expect figures(tab) == "25, ×1, 12, 3, 48" and not tab.is_visible("Copy link")
  expect copied_by(tab, "Share") == shared_march
  tab.click("Watch the replay")
  expect copied_by(tab, "Share") == shared_march
}

test "Share has four lines for a day with no moves" {
  tab = opened("/?day=2027-01-09", "finish")
  expect copied_by(tab, "Share") == [
    "The Leaf Parade, 9 January 2027",
    "0 of 855 points, 0 hints, 82 ants left",
    "",
    "ADDRESS/?day=2027-01-09",
  ]
}

test "Share shows how a day's target was beaten, by stopping early or by a drop" {
  set_time_limit(120s)
  (ending, points, marks) = each(
    ("duck soften finish", "678 of 653 points, 0 hints, 1 ant left", "🍃".repeat(14)),
    ("duck soften drop", "678 of 653 points, 0 hints", "🍃".repeat(14) + "🍂"),
    ("ducks oft net", "653 of 653 points, 0 hints", "🍃".repeat(15)),
  )

  opening = "rob amok kept rocket spice shelters mogul ode monkey cricket drip tot"
  tab = opened("/?day=2027-01-19", "{opening} {ending}")
  expect copied_by(tab, "Share")[1..3] == [points, marks]
}

test "Share ends with the ants that were left by Finish or by drops, in a saved result too" {
  set_time_limit(120s)
  (script, points) = each(
    ("piano dusk back finish", "10 of 535 points, 0 hints, 1 taken back, 58 ants left"),
    ("piano " + "drop ".repeat(10), "10 of 535 points, 0 hints, 48 ants left"),
  )

  tab = opened("/", script)
  expect copied_by(tab, "Share")[1] == points
  tab.reload()
  expect copied_by(tab, "Share")[1] == points
}

test "Share doesn't count a hint that was free, or one that was heard again" {
  tab = opened("/", "hint")
  tab.click("Hint (2)")
  perform(tab, "piano drop drop drop")
  tab.click("Hint (2)")
  expect tab.is_visible("The scouts would drop a leaf here. That hint was free.")
  perform(tab, "finish")
  expect copied_by(tab, "Share")[1..3] == ["10 of 535 points, 1 hint, 55 ants left", "🍃🍂🍂🍂"]
}

test "a dead end can be taken back on the way to the target, and Share says so" {
  set_time_limit(120s)
  tab = opened("/", "piano duke")
  expect figures(tab) == "22, ×3, 9, 0 of 10, 54" and remark(tab).starts_with("No word fits")
  tab.click("Take back (3)")
  for is_reloaded in [false, true] {
    if is_reloaded { tab.reload() }
    expect figures(tab) == "10, ×2, 5, 0 of 10, 58" and tab.is_enabled("Take back (2)")
    expect tab.name_of(css("#parade")).starts_with("The line: D, U, W, S, K, E,")
  }

  perform(tab, perfect_march.replace("piano ", ""))
  expect copied_by(tab, "Share")[1..3]
    == ["535 of 535 points, 0 hints, 1 taken back", "🍃".repeat(14)]
}

test "the results and Share go by the moves that stand, and a hint isn't given back" {
  set_time_limit(120s)
  tab = opened("/", "piano hint")
  expect tab.value("Your word") == "dusk"
  tab.press("enter")
  perform(tab, "back")
  expect tab.is_enabled("Hint (2)") and tab.is_enabled("Take back (2)")
  perform(tab, "dusk set back west finish")
  for is_reloaded in [false, true] {
    if is_reloaded { tab.reload() }
    expect figures(tab) == "40, ×1, 13, 2, 48"
    expect track(tab, "Your parade") == "PIANO DUSK WEST s m"
    expect comparison(tab) == "The scouts found no better way to send those ants."
    expect copied_by(tab, "Share") == [
      "The Leaf Parade, 1 March 2027",
      "40 of 535 points, 1 hint, 2 taken back, 48 ants left",
      "🍃🍃🍃🍂🍂",
      "ADDRESS/?day=2027-03-01",
    ]
  }
}

test "neither practice nor a tab that was left behind changes what's shared" {
  set_time_limit(120s)
  first = opened("/", "piano")
  second = opened("/?day=2027-03-01")
  perform(first, "hint dusk set finish")
  first.click("Try again")
  perform(first, perfect_march)
  expect first.is_visible("Practice") and figures(first) == "535, ×5, 63, 0, 0"
  expect not first.is_visible("Share") and copied_by(first, "Copy link") == shared_march[3..]

  send(second, "duke")
  expect second.is_visible(caught_up) and second.is_visible("The parade is over.")
  expect figures(second) == "25, ×1, 12, 3, 48"
  first.reload()
  expect figures(first) == "25, ×1, 12, 3, 48" and not first.is_visible("Practice")
  expect copied_by(first, "Share") == shared_march and copied_by(second, "Share") == shared_march
}

test "a player is told that finishing a first try makes it the day's result" {
  tab = opened("/")
  for is_first_try in [true, false] {
    tab.click("Finish")
    expect tab.has_text(css("dialog p"), "This will be your result for the day.") == is_first_try
    for label in ["Finish it", "Try again"] { tab.click(label) }
  }
}
