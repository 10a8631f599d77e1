// Compares the saved parades with plain models, and lets page tests read and write them. Those are
// in reloads.tests, making_room.tests, tries.tests and tabs.tests.
import test_tabs { BrowserTab }
import ./record { record_of }
import ./rules/attempt { Deed, carry_out }
import ./rules/game { Move, played }

// It's written out again, so that these tests would fail if the page's key changed.
const storage_key = "leaf-parade"

pub fn stored(tab: BrowserTab) -> Text? { tab.stored(:local, storage_key) }

// Saves a text as another tab would. If it isn't heard, the page misses the news of it.
pub fn store(tab: BrowserTab, text: Str, is_heard: Bool = true) {
  tab.store(:local, storage_key, text, is_heard: is_heard)
}

// Returns the text that a page would save. Only parade 11 has a count of its tries.
pub fn saved_text(records: [Record], best_score: Int = 0, tries_at_11: Int = 0) -> Text {
  var kept = Saved { records, best_score }
  if tries_at_11 > 0 { kept.tries[11] = tries_at_11 }
  json.encode(kept)
}

// Saves a record from a tab that's on its parade's latest try.
fn is_kept(edit kept: Saved, record: Record) -> Bool {
  kept.keep(record, kept.latest_try(record.number), 0) is not none
}

data Played { time: Int, is_over: Bool }

// Twelve parades are saved first. The moves are then in any of fifteen, so some are played again.
test "the parades that are kept agree with a plain list of when each was played" (
  endings: [Bool; 12],
  later: [(u8, Bool); 24],
) {
  moves = List.filled_by(12, i => (i, endings[i])) + later.map(it => (Int(it.0) % 15, it.1))
  var kept = Saved {}, model = Map<Int, Played>()
  for time, (number, is_over) in moves {
    if model.get(number)?.is_over == true { continue }
    if model.size == 12 and not model.has(number) {
      by_age = model.keys().sorted_by(other => model[other].time)
      leaving = by_age.first_where(other => model[other].is_over) else by_age[0]
      _ = model.swap_remove(leaving)
    }

    model[number] = Played { time, is_over }
    expect is_kept(edit kept, record_of(number, "drop", is_over: is_over))
    expect kept.records.map(it => it.number) == model.keys().sorted_by(other => -model[other].time)
  }
}

test "the same played parades are kept and offered, wherever empty ones were saved among them" (
  saved_before: [Bool?; 12],
  later: [(u8, Bool); 12],
) {
  var cluttered = Saved {}
  for number, ending in saved_before {
    cluttered.records.push(
      if ending is some(is_over) {
        record_of(number, "drop", is_over: is_over)
      } else {
        Record.fresh(number)
      }
    )
  }

  var plain = Saved { records: cluttered.records.filter(it => not it.words.is_empty()) }
  for (choice, is_over) in later {
    record = record_of(Int(choice) % 20, "drop", is_over: is_over)
    expect is_kept(edit cluttered, record) == is_kept(edit plain, record)
    expect cluttered.records.filter(it => not it.words.is_empty()) == plain.records
    expect cluttered.unfinished_number() == plain.unfinished_number()
  }
}

// The model has a log of all that's been done to the try, and a tab is behind if its own log
// doesn't begin with that one. A tab that `misses` its save is one whose storage was full.
test "tabs that share a try agree with a plain log, and have three take-backs between them" (
  steps: [(u8, Deed, u8); 30],
) {
  start = Attempt(played("duck garden"))
  var kept = Saved { records: [Record.of_attempt(start)] }, log = List<Move?>()
  var tabs = List.filled(3, start), logs = List.filled(3, log)
  for (which, deed, misses) in steps {
    edit current = tabs[Int(which) % 3]
    edit its_log = logs[Int(which) % 3]
    if deed == :hint or not carry_out(edit current, deed) { continue }
    its_log.push(if deed == :take_back { none } else { current.game.moves().last() })
    if misses % 4 == 3 { continue }

    is_up_to_date = its_log.starts_with(log)
    expect (kept.keep(Record.of_attempt(current), 0, 0) is not none) == is_up_to_date
    if is_up_to_date { log = its_log }
    current = kept.records[0].attempt() else panic("the save was refused")
    its_log = copy log

    var standing = start.game.moves()
    for entry in log {
      if entry is some(move) { standing.push(move) } else { _ = standing.pop() }
    }

    expect current.game.moves() == standing
    expect 0 <= current.take_backs_left() == 3 - log.count(entry => entry is none)
  }
}

type TabDeed = drop | finish | reload | make_room

// `begun` is the step at which the tab's try began, and `loaded` is when it last read the save.
data OpenTab { shown: Record, try_number: Int, begun: Int?, loaded: Int }

// Every try is just some drops, so they're all alike. A tab that's finished presses Try again.
test "a tab on an earlier try is always refused, and one that's up to date never is" (
  steps: [(u8, TabDeed); 40],
) {
  fresh = Record.fresh(11)
  var kept = Saved {}, latest_begun = -1, last_saved = -1, can_be_joined = false
  var tabs = List.filled(3, OpenTab {
    shown: fresh,
    try_number: kept.latest_try(11),
    begun: none,
    loaded: -1,
  })

  for now, (which, deed) in steps {
    edit tab = tabs[Int(which) % 3]
    if deed == :make_room {
      can_be_joined = false
      kept.records.clear()
      continue
    }

    if deed != :reload {
      words = tab.shown.words + if deed == :drop and tab.shown.words.size < 9 { [none] } else { [] }
      is_taken = if tab.shown.is_over {
        kept.begin_next_try(tab.shown, tab.try_number)
      } else {
        record = Record { ..tab.shown, words, is_over: deed == :finish }
        kept.keep(record, tab.try_number, 0) is not none
      }

      if tab.begun is some(begun) and begun < latest_begun { expect not is_taken }
      if tab.loaded >= last_saved { expect is_taken }
      if is_taken {
        if tab.shown.is_over or (tab.begun is none and not can_be_joined) { latest_begun = now }
        (last_saved, can_be_joined) = (now, true)
      }
    }

    tab = OpenTab {
      shown: kept.records.first() else fresh,
      try_number: kept.latest_try(11),
      begun: if can_be_joined { latest_begun } else { none },
      loaded: now,
    }
  }
}
