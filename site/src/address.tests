// Which parade an address opens, and when the address takes a parade's name.
import test_tabs { css, wait }
import ./diary { days_key }
import ./helpers {
  blank_tab, figures, first_of_march, listed, opened, parade_11, perform, send, subtitle,
}

with test_tabs

test "a finished parade isn't the one that the plain address opens" {
  tab = opened(parade_11, "duck garden finish")
  tab.visit("/")
  expect figures(tab) == "0, ×1, 0, 0 of 10, 63" and subtitle(tab) == "1 March 2027 · Target: 535"
}

test "the plain address skips a fresh Try again until it's been played in" {
  set_time_limit(120s)
  tab = opened("/?parade=1", "salad")
  tab.visit(parade_11)
  script = each("", "duck", "drop", "hint", "drop back")
  perform(tab, "finish again {script}")
  tab.visit("/")
  expect subtitle(tab) == "Parade {if script == "" { 1 } else { 11 }} · Best: 10"
}

test "an unfinished parade isn't lost by finishing one from a link" {
  tab = opened(parade_11, "duck")
  tab.visit("/?parade=1")
  perform(tab, "salad finish")
  tab.visit("/")
  expect figures(tab) == "6, ×2, 4, 0 of 10"
}

test "a link to a parade that doesn't exist opens the unfinished one" {
  tab = opened(parade_11, "duck")
  for number in ["0", "100000", "-11", "leaf"] {
    tab.visit("/?parade={number}")
    expect tab.is_visible("Parade 11 · Best: 6")
  }

  tab.visit("/?parade=99999")
  expect tab.is_visible("Parade 99999 · Best: 6")
}

const no_such_day = "There’s no parade for that day."

test "an address opens any day from the first to tomorrow" {
  (date, named, ants) = each(
    ("2027-01-01", "1 January 2027 · Target: 609", 67),
    ("2027-01-09", "9 January 2027 · Target: 855", 82),
    ("2027-03-02", "2 March 2027 · Target: 605", 67),
  )

  tab = opened("/?day={date}")
  expect subtitle(tab) == named and figures(tab) == "0, ×1, 0, 0 of 10, {ants}"
  expect not tab.is_visible(no_such_day)
}

test "any other day opens today's and says so, even with a numbered parade unfinished" {
  tab = opened(parade_11, "duck")
  for value in ["2027-03-03", "2026-12-31", "2027-02-29", "soon", "", "soon&parade=11"] {
    tab.visit("/?day={value}")
    expect subtitle(tab) == first_of_march and tab.is_visible(no_such_day)
  }

  send(tab, "piano")
  expect tab.address() == "/?day=2027-03-01"
}

test "today goes by the device's calendar" {
  tab = blank_tab()
  tab.set_time_zone("Asia/Tokyo")
  wait(7h)
  tab.visit("/")
  expect subtitle(tab) == "2 March 2027 · Target: 605"
  tab.visit("/?day=2027-03-03")
  expect subtitle(tab).starts_with("3 March 2027") and not tab.is_visible(no_such_day)
}

test "the address takes the day, and the day is saved, only once it's been played in" {
  tab = opened("/")
  send(tab, "zebra")
  expect tab.address() == "/" and tab.stored_keys(:local) == []
  perform(tab, each("piano", "drop", "hint", "finish"))
  expect tab.address() == "/?day=2027-03-01" and tab.stored_keys(:local) == [days_key]
}

test "a parade that was played at the plain address still shows its results after a reload" {
  tab = opened(parade_11, "duck")
  tab.visit("/")
  perform(tab, "garden finish")
  tab.reload()
  expect figures(tab) == "36, ×3, 10, 0"
}

test "a reload brings back the tab's own parade, however it was opened and whatever was done" {
  (address, deed) = each(("/", "drop"), ("/", "hint"), ("/?parade=leaf", "finish"))
  tab = opened(address, deed)
  (shown, title) = (figures(tab), tab.texts(css("hgroup p")))
  other = opened(parade_11, "drop")
  other.close()
  tab.reload()
  expect (figures(tab), tab.texts(css("hgroup p"))) == (shown, title)
}

test "the field keeps the focus when the first word gives the page its address" {
  tab = opened(parade_11, "duck")
  tab.visit("/")
  send(tab, "garden")
  expect tab.address() == "/?parade=11" and tab.is_focused("Your word")
}

test "an address that has a day and a number goes by the day, also after a move and a reload" {
  tab = opened(parade_11, "duck")
  tab.visit("/?day=2027-02-28&parade=11")
  title = "28 February 2027 · Target: 563"
  expect subtitle(tab) == title and figures(tab) == "0, ×1, 0, 0 of 10, 73"
  send(tab, "door")
  tab.reload()
  expect subtitle(tab) == title and figures(tab) == "6, ×2, 4, 0 of 10, 69"
  expect listed(tab).last() == "Parade 11 6 points Not over"
}

test "a practice leaves the plain address alone until it's been played in" {
  tab = opened("/", "piano finish")
  tab.visit("/")
  perform(tab, "again")
  expect tab.is_visible("Practice") and tab.address() == "/"
  send(tab, "piano")
  expect tab.address() == "/?day=2027-03-01"
}
