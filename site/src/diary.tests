import test_tabs { BrowserTab }
import ./helpers { figures, first_of_march, opened, perfect_march, perform, send, subtitle }
import ./record { record_of }
import ./rules/daily { day_of }

with test_tabs

// It's written out again, so that these tests would fail if the page's key changed.
pub const days_key = "leaf-parade-days"

pub fn stored_days(tab: BrowserTab) -> Text? { tab.stored(:local, days_key) }

test "a day goes on from where it was left, with its hints" {
  tab = opened("/", "piano hint")
  tab.visit("/")
  expect figures(tab) == "10, ×2, 5, 0 of 10, 58" and tab.is_visible("Hint (2)")
}

test "trying a day again is practice, which has its own hints and is never saved" {
  tab = opened("/", "piano hint finish")
  result = stored_days(tab)
  for _ in 0..2 {
    tab.click("Try again")
    expect subtitle(tab) == "Practice · {first_of_march}"
      and figures(tab) == "0, ×1, 0, 0 of 10, 63"
    perform(tab, "piano hint dusk finish")
    expect figures(tab) == "22, ×1, 9, 1, 53"
    expect stored_days(tab) == result and tab.stored_keys(:local) == [days_key]
  }

  tab.reload()
  expect subtitle(tab) == first_of_march and figures(tab) == "10, ×2, 5, 0, 58"
}

test "a day whose save has no list of take-backs has all three" {
  tab = opened("/")
  record = `{"number":20270301,"words":["piano","duke"],"hinted":[5],"is_over":false}`
  entry = `{"record":` + record + `,"score":22,"target":535}`
  tab.store(:local, days_key, `{"entries":{"2027-03-01":` + entry + "}}")
  tab.reload()
  for label in ["Take back (3)", "Hint (2)"] { tab.click(label) }
  tab.reload()
  expect figures(tab) == "10, ×2, 5, 0 of 10, 58"
  expect tab.is_enabled("Take back (2)") and tab.is_enabled("Hint (2)")
}

fn with_unknown_word(is_over: Bool) -> Text {
  record = record_of(20270301, "piano duskx", is_over: is_over)
  var kept = Diary {}
  kept.entries[day_of("2027-03-01").date] = Entry { record, score: 30, target: 535 }
  json.encode(kept)
}

// A page with a longer word list could have saved it.
test "a result that the rules refuse is kept, and the day opens as practice" {
  tab = opened("/")
  tab.store(:local, days_key, with_unknown_word(true), is_heard: each(true, false))
  for _ in 0..2 { send(tab, "piano") }
  expect subtitle(tab) == "Practice · {first_of_march}" and figures(tab) == "10, ×2, 5, 0 of 10, 58"
  expect stored_days(tab) == with_unknown_word(true)
}

test "an unfinished try that the rules refuse starts afresh" {
  tab = opened("/")
  tab.store(:local, days_key, with_unknown_word(false))
  tab.reload()
  send(tab, "piano")
  tab.reload()
  expect subtitle(tab) == first_of_march and figures(tab) == "10, ×2, 5, 0 of 10, 58"
}

test "a first try goes on while storage is full, and is saved at a move that finds room" {
  tab = opened("/", "piano")
  tab.set_storage_full(true)
  perform(tab, "dusk west")
  tab.set_storage_full(false)
  send(tab, "smile")
  tab.reload()
  expect figures(tab) == "80, ×5, 18, 0 of 10, 45"
}

// Returns a saved text that has this many results, from 1 January 2027 on.
pub fn made_up(count: Int) -> Text {
  var kept = Diary {}
  for i in 0..count {
    date = Date { year: 2027, month: 1, day: 1 }.plus_days(i) else panic("that's too far off")
    record = record_of(daily.number_of(date), perfect_march, is_over: true)
    kept.entries[date] = Entry { record, score: i, target: 1000 + i }
  }

  json.encode(kept)
}
