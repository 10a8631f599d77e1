import test_tabs { BrowserTab, css, wait }
import ./helpers {
  blank_tab, comparison, every_row, figures, first_of_march, listed, opened, parade_11, perform,
  send, subtitle,
}

with test_tabs

fn open_row(tab: BrowserTab, name: Str) {
  tab.click("Parades")
  tab.click(css("#parades strong", text: name))
}

fn all_saved(tab: BrowserTab) -> List<Text?> {
  tab.stored_keys(:local).map(key => tab.stored(:local, key))
}

fn unscored(from: Int, down_to: Int) -> List<Text> {
  List.filled_by(from - down_to + 1, i => "Parade {from - i} 0 points Not over")
}

test "with nothing saved, the list has just today" {
  tab = opened(parade_11)
  expect listed(tab) == ["1 March 2027 Today 0 of 535 points Not over"] and all_saved(tab) == []
}

test "a fresh Try again is listed first, at 0 points, but the plain address passes over it" {
  tab = opened("/?parade=1")
  tab.click("Parades")
  expect tab.is_visible("None is saved yet. New parade starts one that never runs out.")
  tab.click("Close")
  send(tab, "salad")
  tab.visit(parade_11)
  perform(tab, "duck garden finish again")
  expect listed(tab)[1..] == ["Parade 11 0 points Not over", "Parade 1 10 points Not over"]
  tab.reload()
  expect subtitle(tab) == "Parade 11 · Best: 36" and figures(tab) == "0, ×1, 0, 0 of 10"
  tab.visit("/")
  expect subtitle(tab) == "Parade 1 · Best: 36"
}

test "days and numbered parades are listed apart, and neither kind pushes out the other" {
  set_time_limit(120s)
  tab = opened("/")
  for number in 20..=31 {
    tab.visit("/?parade={number}")
    perform(tab, "drop")
  }

  for (date, script) in [("2027-03-01", "piano"), ("2027-02-28", "door breeze finish")] {
    tab.visit("/?day={date}")
    perform(tab, script)
  }

  days: List<Text> = [
    "1 March 2027 Today 10 of 535 points Not over",
    "28 February 2027 36 of 563 points Over",
  ]
  expect listed(tab) == days + unscored(31, 20)
  tab.visit("/")
  expect subtitle(tab) == "Parade 31"  // There's no best score.

  tab.visit("/?parade=32")
  perform(tab, "drop")
  expect listed(tab) == days + unscored(32, 21)
  open_row(tab, "1 March 2027")
  expect subtitle(tab) == first_of_march and figures(tab) == "10, ×2, 5, 0 of 10, 58"
}

test "midnight leaves an open parade alone, and gives the list a new today" {
  tab = opened("/", "piano")
  expect listed(tab) == ["1 March 2027 Today 10 of 535 points Not over"]
  tab.hide()
  wait(16h)
  tab.show()
  send(tab, "dusk")
  expect subtitle(tab) == first_of_march and figures(tab).starts_with("22,")
  expect listed(tab)
    == ["2 March 2027 Today 0 of 605 points Not over", "1 March 2027 22 of 535 points Not over"]
}

test "today comes before tomorrow, and the other days go by date, whenever they were played" {
  tab = opened("/")
  for date in ["2027-01-10", "2027-03-02", "2027-01-01", "2027-02-28"] {
    tab.visit("/?day={date}")
    perform(tab, "drop")
  }

  expect listed(tab).map(row => "{row.cut_text(" 2027").0}")
    == ["1 March", "2 March", "28 February", "10 January", "1 January"]
}

test "a row opens its parade as it was left, names it in the address and saves nothing" {
  set_time_limit(120s)
  tab = opened(parade_11, "duck garden hint")
  for (address, script) in [("/?parade=1", "salad finish"), ("/?day=2027-02-28", "door hint")] {
    tab.visit(address)
    perform(tab, script)
  }

  (saved, rows) = (all_saved(tab), listed(tab))
  expect rows[2..] == ["Parade 1 10 points Over", "Parade 11 36 points Not over"]
  for (name, address, shown, label) in [
    ("Parade 11", "/?parade=11", "36, ×3, 10, 0 of 10", "Hint (2)"),
    ("1 March 2027", "/?day=2027-03-01", "0, ×1, 0, 0 of 10, 63", "Hint (3)"),
    ("Parade 1", "/?parade=1", "10, ×2, 5, 0", "Copy link"),
    ("28 February 2027", "/?day=2027-02-28", "6, ×2, 4, 0 of 10, 69", "Hint (2)"),
  ] {
    open_row(tab, name)
    wait(1s)
    expect tab.address() == address and figures(tab) == shown and tab.is_visible(label)
    expect all_saved(tab) == saved and listed(tab) == rows
  }
}

test "a row leaves a practice or a replay for the result that was saved" {
  tab = opened(parade_11, "duck drop drop drop den finish")
  tab.visit("/?day=2027-03-01")
  perform(tab, "piano dusk set finish")
  perform(tab, "again piano")
  expect listed(tab)[0] == "1 March 2027 Today 25 of 535 points Over"
  open_row(tab, "1 March 2027")
  expect subtitle(tab) == first_of_march and tab.is_visible("Share")

  tab.click("Watch the replay")
  wait(2s)
  open_row(tab, "Parade 11")
  wait(2s)
  expect figures(tab) == "9, ×2, 7, 3" and subtitle(tab) == "Parade 11 · Best: 9"
  expect comparison(tab) == "The same ants could deliver 3 more leaves, for 36 points to your 9."
}

test "the list starts a new parade, and the one that was open is kept" {
  tab = opened("/", "piano")
  for label in ["Parades", "New parade"] { tab.click(label) }
  expect figures(tab) == "0, ×1, 0, 0 of 10" and tab.is_focused("Your word")
  expect listed(tab) == ["1 March 2027 Today 10 of 535 points Not over"]
  perform(tab, each("drop", "hint", "finish"))
  expect listed(tab).size == 2 and listed(tab)[1].starts_with("{subtitle(tab)} 0 points")
}

fn open_new_parade(tab: BrowserTab) {
  tab.click("Parades")
  tab.click(css("dialog button", text: "New parade"))
}

test "a new parade that wasn't played outlasts a reload, but isn't listed or opened the next day" {
  tab = opened("/", "piano finish")
  tab.click("New parade")
  title = subtitle(tab)
  tab.reload()
  expect title.starts_with("Parade ") and subtitle(tab) == title
  expect listed(tab) == ["1 March 2027 Today 10 of 535 points Over"]
  tab.hide()
  wait(24h)
  tab.show()
  tab.visit("/")
  expect subtitle(tab) == "2 March 2027 · Target: 605"
}

test "new parades push out no other, and one is saved by a move, even if that's taken back" {
  set_time_limit(120s)
  tab = opened(parade_11, "duck garden sunrise")
  for _ in 0..12 { open_new_parade(tab) }
  expect listed(tab)[1..] == ["Parade 11 99 points Not over"]
  tab.visit("/")
  expect subtitle(tab) == "Parade 11 · Best: 99" and figures(tab) == "99, ×4, 17, 0 of 10"

  open_new_parade(tab)
  perform(tab, "drop back")
  title = subtitle(tab)
  expect listed(tab)[1..]
    == ["{title.cut_text(" · ").0} 0 points Not over", "Parade 11 99 points Not over"]
  tab.visit("/")
  expect subtitle(tab) == title and tab.is_visible("Take back (2)")
}

test "the list works by keyboard, and its keys don't reach the game" {
  tab = opened("/?parade=1", "salad finish")
  tab.visit(parade_11)
  perform(tab, "duck")
  tab.press_in("Parades", "enter")
  for key in ["-", "g", "escape"] { tab.press(key) }
  expect figures(tab) == "6, ×2, 4, 0 of 10" and tab.value("Your word") == ""
  expect tab.is_focused("Parades")

  for key in ["enter", "end", "down", "enter"] { tab.press(key) }
  expect subtitle(tab) == "Parade 1 · Best: 10" and tab.is_focused(css("section h2"))
  tab.press_in("Parades", "enter")
  for key in ["tab", "down", "up", "enter"] { tab.press(key) }
  expect subtitle(tab) == "Parade 11 · Best: 10" and tab.is_focused("Your word")
  tab.press_in("Parades", "enter")
  tab.press("enter")
  expect subtitle(tab) == first_of_march and tab.is_focused("Your word")
}

// The figures are made up, so the rows can only have them if no day is searched or replayed.
test "a year of days is listed from what was saved, and fits a phone" {
  tab = blank_tab()
  tab.add_touch_screen()
  tab.store(:local, diary.days_key, diary.made_up(365))
  wait(24h * 305)
  tab.visit("/")
  tab.resize(320, 640)
  tab.click("Parades")
  rows = tab.texts(css(every_row))
  expect rows.size == 365 and rows[0] == "31 December 2027 Today 364 of 1,364 points Over"
  expect rows[364] == "1 January 2027 0 of 1,000 points Over"

  box = tab.bounding_box(css("dialog"))
  expect box.y >= 0.0 and box.y + box.height <= 640.0
  expect not tab.overflows_horizontally(css("dialog, #parades, #parades button"))
}

test "New parade leaves a day for a numbered parade, which has no last ant" {
  tab = opened("/", "piano finish")
  tab.click("New parade")
  expect figures(tab) == "0, ×1, 0, 0 of 10" and tab.address().starts_with("/?parade=")
  expect "/?parade={subtitle(tab).strip_prefix("Parade ") else ""}" == tab.address()
}
