import test_tabs { BrowserTab, css, wait }
import ./helpers { caught_up, figures, opened, parade_11, perform, remark, send, subtitle }
import ./rules/attempt { Deed }
import ./rules/game { played }
import ./rules/scout { moves_in }

with test_tabs

// It's written out again, so that these tests would fail if the page's key changed.
const storage_key = "leaf-parade"

pub fn stored(tab: BrowserTab) -> Text? { tab.stored(:local, storage_key) }

// Saves a text as another tab would. If it isn't heard, the page misses the news of it.
pub fn store(tab: BrowserTab, text: Str, is_heard: Bool = true) {
  tab.store(:local, storage_key, text, is_heard: is_heard)
}

// Returns the text that a page would save. Only parade 11 has a count of its tries.
pub fn saved_text(records: [Record], best_score: Int = 0, tries_at_11: Int = 0) -> Text {
  var kept = Saved { records, best_score }
  if tries_at_11 > 0 { kept.tries[11] = tries_at_11 }
  json.encode(kept)
}

// The script isn't played, so it can break the rules.
pub fn record_of(number: Int, script: Str, hinted: [Int] = [], is_over: Bool = false) -> Record {
  words = script.words().list().map(word => if word == "drop" { none } else { some("{word}") })
  Record { number, words, hinted, is_over }
}

test "a parade goes on from where it was left, with its stragglers and hints" {
  tab = opened(parade_11, "duck drop drop drop den")
  tab.click("Hint (3)")
  tab.press("enter")
  tab.visit("/")
  expect figures(tab) == "51, ×3, 14, 3 of 10"
  expect remark(tab).starts_with("The I was passed over")
  expect tab.is_visible("Hint (2)")
}

test "a finished parade stays finished, and trying again keeps only the best score" {
  tab = opened(parade_11, "duck garden finish")
  tab.reload()
  expect figures(tab) == "36, ×3, 10, 0"
  tab.click("Try again")
  tab.reload()
  send(tab, "duck")
  expect figures(tab) == "6, ×2, 4, 0 of 10"
  expect tab.is_visible("Parade 11 · Best: 36")
}

test "two tabs each keep their own parade" {
  one = opened(parade_11, "duck")
  other = opened("/?parade=1")
  send(other, "salad")
  send(one, "garden")
  other.reload()
  one.reload()
  expect figures(one) == "36, ×3, 10, 0 of 10"
  expect figures(other) == "10, ×2, 5, 0 of 10"
}

test "a parade that was saved with the first word list opens as it was left" {
  tab = opened(parade_11)
  record = `{"number":11,"words":["duck","garden","sunrise"],"hinted":[],"is_over":false}`
  store(tab, `{"records":[` + record + `],"best_score":99}`)
  tab.reload()
  expect figures(tab) == "99, ×4, 17, 0 of 10"
  expect remark(tab).starts_with("The I was passed over")
}

test "a parade that was saved as over, with a straggler still waiting, can be opened and tried again" {
  tab = opened(parade_11)
  store(tab, saved_text([record_of(11, "duck rage", is_over: true)]))
  tab.reload()
  expect figures(tab) == "18, ×1, 8, 1"
  tab.click("Try again")
  expect figures(tab) == "0, ×1, 0, 0 of 10"
}

test "a saved parade that breaks the rules starts afresh" {
  tab = opened(parade_11)
  store(tab, saved_text([record_of(11, "duck zebra")], best_score: 7))
  tab.reload()
  expect figures(tab) == "0, ×1, 0, 0 of 10" and tab.is_visible("Parade 11 · Best: 7")
  perform(tab, "duck garden")
  tab.reload()
  expect figures(tab) == "36, ×3, 10, 0 of 10"
}

test "the game goes on when storage is full" {
  tab = opened(parade_11, "duck")
  tab.set_storage_full(true)
  send(tab, "garden")
  expect figures(tab) == "36, ×3, 10, 0 of 10"
}

test "a finished parade isn't the one that the plain address opens" {
  tab = opened(parade_11, "duck garden finish")
  tab.visit("/")
  expect figures(tab) == "0, ×1, 0, 0 of 10, 63" and subtitle(tab) == "1 March 2027 · Target: 535"
}

test "the plain address skips a fresh Try again until it's been played in" {
  set_time_limit(120s)
  tab = opened("/?parade=1", "salad")
  tab.visit(parade_11)
  script = each("", "duck", "drop", "hint", "drop back")
  perform(tab, "finish again {script}")
  tab.visit("/")
  expect subtitle(tab) == "Parade {if script == "" { 1 } else { 11 }} · Best: 10"
}

test "empty parades that are already saved aren't opened, and are the first to make room" {
  tab = opened(parade_11)
  empty = List.filled_by(11, i => record_of(20 + i, ""))
  store(tab, saved_text(empty + [record_of(11, "duck", is_over: true)]))
  tab.visit("/")
  expect subtitle(tab) == "1 March 2027 · Target: 535"
  tab.visit("/?parade=1")
  send(tab, "salad")
  expect figures_of(tab, 11) == "6, ×2, 4, 0"
}

test "a link to a parade that doesn't exist opens the unfinished one" {
  tab = opened(parade_11, "duck")
  for number in ["0", "100000", "-11", "leaf"] {
    tab.visit("/?parade={number}")
    expect tab.is_visible("Parade 11 · Best: 6")
  }

  tab.visit("/?parade=99999")
  expect tab.is_visible("Parade 99999 · Best: 6")
}

test "the last twelve parades are kept, and the best score outlasts its parade" {
  tab = opened(parade_11)
  store(tab, saved_text(List.filled_by(12, i => record_of(22 - i, "drop")), best_score: 70))
  tab.visit("/?parade=1")
  send(tab, "salad")
  for (number, expected) in [
    (11, "0, ×1, 0, 0 of 10"), (12, "0, ×1, 0, 1 of 10"), (1, "10, ×2, 5, 0 of 10"),
  ] {
    tab.visit("/?parade={number}")
    expect figures(tab) == expected and tab.is_visible("Parade {number} · Best: 70")
  }
}

test "a reload doesn't give back a hint that was just taken" {
  tab = opened(parade_11)
  tab.click("Hint (3)")
  tab.reload()
  expect tab.is_visible("Hint (2)")
}

test "a tab that was left behind doesn't erase the moves of another" {
  ahead = opened(parade_11, "duck")
  behind = opened("/")
  perform(ahead, "garden sunrise")
  send(behind, "rage")
  ahead.reload()
  expect figures(ahead) == "99, ×4, 17, 0 of 10"
  expect figures(behind) == "99, ×4, 17, 0 of 10" and behind.is_visible(caught_up)
}

test "trying again in an old tab doesn't erase a second try, whether it's longer or shorter" {
  behind = opened(parade_11, each("duck finish", "duck garden sunrise finish"))
  ahead = opened(parade_11, "again duck garden")
  behind.click("Try again")
  expect figures(behind) == "36, ×3, 10, 0 of 10" and behind.is_visible(caught_up)
  for tab in [ahead, behind] {
    tab.reload()
    expect figures(tab) == "36, ×3, 10, 0 of 10"
  }

  send(behind, "sunrise")
  expect figures(behind) == "99, ×4, 17, 0 of 10"
}

test "a move in an old tab doesn't revive a finished try" {
  set_time_limit(120s)
  (second_try, shown, word, then) = each(
    ("duck", "6, ×2, 4, 0 of 10", "rag", "12, ×3, 7, 0 of 10"),
    ("", "0, ×1, 0, 0 of 10", "duck", "6, ×2, 4, 0 of 10"),
  )

  ahead = opened(parade_11, "duck garden")
  behind = opened(parade_11)
  perform(ahead, "sunrise back ".repeat(3) + "finish again {second_try}")
  send(behind, "sunrise")
  expect figures(behind) == shown and behind.is_visible(caught_up)
  send(ahead, word)
  expect figures(ahead) == then and not ahead.is_visible(caught_up)
}

// The scouts would drop a leaf after the last of these first tries, so a hint there is free.
test "whatever a tab on an earlier try does, it takes up the later one, however alike they are" {
  set_time_limit(120s)
  (first_try, deed) = each(
    ("duck", "garden"),
    ("duck", "drop"),
    ("duck", "hint"),
    ("duck", "back"),
    ("duck", "finish"),
    ("duck finish", "again"),
    ("drop", "hint"),
  )

  second_try = each("", first_try, if deed == "again" { "duck" } else { "{first_try} {deed}" })
  behind = opened(parade_11, first_try)
  ahead = opened(parade_11, if deed == "again" { "again" } else { "finish again" })
  perform(ahead, second_try)
  kept = stored(ahead)
  perform(behind, deed)
  expect stored(behind) == kept and behind.is_visible(caught_up)
  expect figures(behind) == figures(ahead)
  expect behind.texts(css("form button")) == ahead.texts(css("form button"))
}

test "a tab on an earlier try changes nothing, even if its parade has made room meanwhile" {
  set_time_limit(120s)
  (behind, ahead) = (opened(parade_11, "duck"), opened(parade_11, "finish"))
  others = opened("/")
  for number in 20..=31 {
    others.visit("/?parade={number}")
    perform(others, "drop")
  }

  // One second try has no room to be saved, and the other is begun from the address.
  if each(true, false) {
    perform(ahead, "again")
  } else {
    ahead.reload()
    send(ahead, "duck")
  }

  kept = stored(ahead)
  send(behind, "garden")
  expect stored(behind) == kept and behind.is_visible(caught_up)
  expect figures(behind) == figures(ahead)
}

test "whatever one tab has done to a parade, something else in another tab can't undo it" {
  set_time_limit(120s)
  deeds = ["garden", "drop", "hint", "finish"]
  first = each(deeds)
  second = each(deeds.filter(deed => deed != first))
  ahead = opened(parade_11, "duck")
  behind = opened(parade_11)
  perform(ahead, first)
  kept = stored(ahead)
  perform(behind, second)
  expect stored(behind) == kept
  expect figures(behind) == figures(ahead) and behind.is_visible(caught_up)

  // The tab has the other's hints and not its own, and what's done in it next is saved.
  if first == "finish" { behind.click("Try again") }
  expect behind.is_visible(if first == "hint" { "Hint (2)" } else { "Hint (3)" })
  expect behind.value("Your word") == ""
  perform(behind, "drop")
  expect stored(behind) != kept
}

test "a tab that's been brought up to date has the other tab's hints, and can play on" {
  ahead = opened(parade_11, "duck")
  behind = opened(parade_11)
  perform(ahead, "hint")
  send(behind, "garden")
  expect figures(behind) == "6, ×2, 4, 0 of 10" and behind.is_visible(caught_up)
  expect behind.is_visible("Hint (2)")
  send(behind, "garden")
  expect figures(behind) == "36, ×3, 10, 0 of 10"
  behind.reload()
  expect figures(behind) == "36, ×3, 10, 0 of 10" and behind.is_visible("Hint (2)")
}

test "a tab that's brought up to date with a shorter second try gets its hints back, and plays on" {
  set_time_limit(120s)
  behind = opened(parade_11, "duck garden hint")
  ahead = opened(parade_11, "finish again drop")
  wait(1s)
  send(behind, "sunrise")
  wait(1s)  // The picture has to go back too, and would panic in its next frame if it didn't.
  expect figures(behind) == "0, ×1, 0, 1 of 10" and behind.is_visible("Hint (3)")
  perform(behind, "drop")
  behind.reload()
  expect figures(behind) == "0, ×1, 0, 2 of 10"
}

test "a tab that was left behind can neither undo a take-back nor take back a move it never saw" {
  set_time_limit(120s)
  (first, second) = each(
    ("back", "sunrise"),
    ("sunrise back", "sunrise"),
    ("back rage", "back"),
    ("sunrise", "back"),
    ("hint", "back"),
    ("finish", "back"),
  )

  ahead = opened(parade_11, "duck garden")
  behind = opened(parade_11)
  perform(ahead, first)
  kept = stored(ahead)
  perform(behind, second)
  wait(500ms)
  expect stored(behind) == kept and behind.is_visible(caught_up)
  expect figures(behind) == figures(ahead)
  expect behind.texts(css("form button")) == ahead.texts(css("form button"))
}

test "a tab that missed the news of a save doesn't erase it" {
  tab = opened(parade_11, "duck")
  store(tab, saved_text([record_of(11, "duck garden")]), is_heard: false)
  send(tab, "rage")
  expect figures(tab) == "36, ×3, 10, 0 of 10"
}

test "a free hint finds out about a later try, even if the tab missed the news" {
  tab = opened(parade_11, "drop")
  store(tab, saved_text([], tries_at_11: 2), is_heard: false)
  perform(tab, "hint")
  expect figures(tab) == "0, ×1, 0, 0 of 10" and tab.is_visible(caught_up)
}

test "a tab plays on after its parade has made room, or an older page has dropped its try's number" {
  tab = opened(parade_11, "finish again duck")
  records = [record_of(11, "duck")]
  expect stored(tab) == saved_text(records, best_score: 6, tries_at_11: 2)
  without_record = saved_text([], best_score: 6, tries_at_11: 2)
  without_tries = saved_text(records, best_score: 6)
  store(tab, each(without_record, without_tries))
  send(tab, "garden")
  tab.reload()
  expect figures(tab) == "36, ×3, 10, 0 of 10"
}

test "a second try goes on while storage is full, and is saved once there's room" {
  tab = opened(parade_11, "duck rag den finish")
  tab.set_storage_full(true)
  tab.click("Try again")
  perform(tab, each("duck garden", "duck hint garden"))
  expect figures(tab) == "36, ×3, 10, 0 of 10"
  tab.set_storage_full(false)
  send(tab, "sunrise")
  tab.reload()
  expect figures(tab) == "99, ×4, 17, 0 of 10"
}

test "a parade that was played at the plain address still shows its results after a reload" {
  tab = opened(parade_11, "duck")
  tab.visit("/")
  perform(tab, "garden finish")
  tab.reload()
  expect figures(tab) == "36, ×3, 10, 0"
}

test "an unfinished parade isn't lost by finishing one from a link" {
  tab = opened(parade_11, "duck")
  tab.visit("/?parade=1")
  perform(tab, "salad finish")
  tab.visit("/")
  expect figures(tab) == "6, ×2, 4, 0 of 10"
}

test "a reload brings back the tab's own parade, however it was opened and whatever was done" {
  (address, deed) = each(("/", "drop"), ("/", "hint"), ("/?parade=leaf", "finish"))
  tab = opened(address, deed)
  (shown, title) = (figures(tab), tab.texts(css("hgroup p")))
  other = opened(parade_11, "drop")
  other.close()
  tab.reload()
  expect (figures(tab), tab.texts(css("hgroup p"))) == (shown, title)
}

test "the field keeps the focus when the first word gives the page its address" {
  tab = opened(parade_11, "duck")
  tab.visit("/")
  send(tab, "garden")
  expect tab.address() == "/?parade=11" and tab.is_focused("Your word")
}

fn figures_of(tab: BrowserTab, number: Int) -> Text {
  tab.visit("/?parade={number}")
  figures(tab)
}

test "an unfinished parade outlasts twelve that were finished after it" {
  set_time_limit(120s)
  tab = opened(parade_11, "duck garden sunrise")
  for number in 20..=31 {
    tab.visit("/?parade={number}")
    perform(tab, "drop finish")
  }

  tab.visit("/")
  expect figures(tab) == "99, ×4, 17, 0 of 10" and tab.is_visible("Parade 11 · Best: 99")
  expect figures_of(tab, 20) == "0, ×1, 0, 0 of 10"
  expect figures_of(tab, 21) == "0, ×1, 0, 1" and tab.is_visible("The parade is over.")
}

test "if all twelve parades are unfinished, the one that was played longest ago makes room" {
  set_time_limit(120s)
  tab = opened(parade_11)
  for number in 20..=32 {
    tab.visit("/?parade={number}")
    perform(tab, "drop")
  }

  expect figures_of(tab, 20) == "0, ×1, 0, 0 of 10"
  expect figures_of(tab, 21) == "0, ×1, 0, 1 of 10"
}

data Played { time: Int, is_over: Bool }

// Twelve parades are saved first. The moves are then in any of fifteen, so some are played again.
test "the parades that are kept agree with a plain list of when each was played" (
  endings: [Bool; 12],
  later: [(u8, Bool); 24],
) {
  moves = List.filled_by(12, i => (i, endings[i])) + later.map(it => (Int(it.0) % 15, it.1))
  var kept = Saved {}, model = Map<Int, Played>()
  for time, (number, is_over) in moves {
    if model.get(number)?.is_over == true { continue }
    if model.size == 12 and not model.has(number) {
      by_age = model.keys().sorted_by(other => model[other].time)
      leaving = by_age.first_where(other => model[other].is_over) else by_age[0]
      _ = model.swap_remove(leaving)
    }

    model[number] = Played { time, is_over }
    expect kept.keep(record_of(number, "drop", is_over: is_over), kept.latest_try(number), 0)
    expect kept.records.map(it => it.number) == model.keys().sorted_by(other => -model[other].time)
  }
}

test "the same played parades are kept and offered, wherever empty ones were saved among them" (
  saved_before: [Bool?; 12],
  later: [(u8, Bool); 12],
) {
  var cluttered = Saved {}
  for number, ending in saved_before {
    cluttered.records.push(
      if ending is some(is_over) {
        record_of(number, "drop", is_over: is_over)
      } else {
        Record.fresh(number)
      }
    )
  }

  var plain = Saved { records: cluttered.records.filter(it => not it.words.is_empty()) }
  for (choice, is_over) in later {
    record = record_of(Int(choice) % 20, "drop", is_over: is_over)
    expect cluttered.keep(record, cluttered.latest_try(record.number), 0)
      == plain.keep(record, plain.latest_try(record.number), 0)
    expect cluttered.records.filter(it => not it.words.is_empty()) == plain.records
    expect cluttered.unfinished_number() == plain.unfinished_number()
  }
}

test "trying a parade again leaves another as it was" {
  tab = opened(parade_11, "duck garden")
  tab.visit("/?parade=1")
  perform(tab, "salad finish")
  tab.click("Try again")
  expect figures_of(tab, 11) == "36, ×3, 10, 0 of 10"
  expect figures_of(tab, 1) == "0, ×1, 0, 0 of 10"
}

// Some of the other eleven have the same moves as the try, or fewer, and some are finished.
test "trying again changes nothing that's saved but its own parade, even with twelve saved" {
  tab = opened(parade_11)
  others = List.filled_by(11, i => record_of(20 + i, "drop ".repeat(i % 3), is_over: i % 2 == 0))
  tried = record_of(11, "drop", hinted: [0], is_over: true)
  store(tab, saved_text(others[..5] + [tried] + others[5..], best_score: 70))
  tab.reload()
  tab.click("Try again")
  expect stored(tab) == saved_text([record_of(11, "")] + others, best_score: 70, tries_at_11: 1)
}

test "trying again at a parade that has made room pushes out no other, until a move is made" {
  tab = opened(parade_11, "duck finish")
  records = List.filled_by(12, i => record_of(31 - i, "drop"))
  store(tab, saved_text(records), is_heard: each(true, false))
  tab.click("Try again")
  expect figures(tab) == "0, ×1, 0, 0 of 10"
  expect stored(tab) == saved_text(records, tries_at_11: 2)
  send(tab, "duck")
  expect figures_of(tab, 11) == "6, ×2, 4, 0 of 10"
  expect figures_of(tab, 20) == "0, ×1, 0, 0 of 10"
}

// Returns false if the deed isn't allowed.
fn carry_out(edit current: Attempt, deed: Deed) -> Bool {
  if current.game.is_over() { return false }
  match deed {
    :move(choice) => {
      moves = moves_in(current.game)
      current.play(moves[Int(choice) % moves.size])
    }
    :take_back => return current.take_back()
    :hint => if current.can_hint() { current.use_hint() } else { return false }
  }

  true
}

test "a try comes back from its save with its moves, hints and take-backs" (deeds: [Deed; 16]) {
  var current = Attempt(Game(11))
  for deed in deeds { _ = carry_out(edit current, deed) }
  record = json.decode<Record>(json.encode(Record.of_attempt(current)))
  again = record.attempt() else panic("the save was refused")
  expect again.game.turns == current.game.turns
  expect (again.hinted, again.taken_back) == (current.hinted, current.taken_back)
}

test "a save that has four take-backs breaks the rules" {
  taken_back = List.filled(3, SavedTakeBack { words: ["duck"], hints_used: 0 })
  record = Record { ..record_of(11, ""), taken_back }
  expect record.attempt()?.take_backs_left() == 0
  expect Record { ..record, taken_back: taken_back + taken_back[..1] }.attempt() is none
}

// The model has a log of all that's been done to the try, and a tab is behind if its own log
// doesn't begin with that one. A tab that `misses` its save is one whose storage was full.
test "tabs that share a try agree with a plain log, and have three take-backs between them" (
  steps: [(u8, Deed, u8); 30],
) {
  start = Attempt(played("duck garden"))
  var kept = Saved { records: [Record.of_attempt(start)] }, log = List<Move?>()
  var tabs = List.filled(3, start), logs = List.filled(3, log)
  for (which, deed, misses) in steps {
    edit current = tabs[Int(which) % 3]
    edit its_log = logs[Int(which) % 3]
    if deed == :hint or not carry_out(edit current, deed) { continue }
    its_log.push(if deed == :take_back { none } else { current.game.moves().last() })
    if misses % 4 == 3 { continue }

    is_up_to_date = its_log.starts_with(log)
    expect kept.keep(Record.of_attempt(current), 0, 0) == is_up_to_date
    if is_up_to_date { log = its_log }
    current = kept.records[0].attempt() else panic("the save was refused")
    its_log = copy log

    var standing = start.game.moves()
    for entry in log {
      if entry is some(move) { standing.push(move) } else { _ = standing.pop() }
    }

    expect current.game.moves() == standing
    expect 0 <= current.take_backs_left() == 3 - log.count(entry => entry is none)
  }
}

type TabDeed = drop | finish | reload | make_room

// `begun` is the step at which the tab's try began, and `loaded` is when it last read the save.
data OpenTab { shown: Record, try_number: Int, begun: Int?, loaded: Int }

// Every try is just some drops, so they're all alike. A tab that's finished presses Try again.
test "a tab on an earlier try is always refused, and one that's up to date never is" (
  steps: [(u8, TabDeed); 40],
) {
  fresh = Record.fresh(11)
  var kept = Saved {}, latest_begun = -1, last_saved = -1, can_be_joined = false
  var tabs = List.filled(3, OpenTab {
    shown: fresh,
    try_number: kept.latest_try(11),
    begun: none,
    loaded: -1,
  })

  for now, (which, deed) in steps {
    edit tab = tabs[Int(which) % 3]
    if deed == :make_room {
      can_be_joined = false
      kept.records.clear()
      continue
    }

    if deed != :reload {
      words = tab.shown.words + if deed == :drop and tab.shown.words.size < 9 { [none] } else { [] }
      is_taken = if tab.shown.is_over {
        kept.start_again(tab.shown, tab.try_number)
      } else {
        kept.keep(Record { ..tab.shown, words, is_over: deed == :finish }, tab.try_number, 0)
      }

      if tab.begun is some(begun) and begun < latest_begun { expect not is_taken }
      if tab.loaded >= last_saved { expect is_taken }
      if is_taken {
        if tab.shown.is_over or (tab.begun is none and not can_be_joined) { latest_begun = now }
        (last_saved, can_be_joined) = (now, true)
      }
    }

    tab = OpenTab {
      shown: kept.records.first() else fresh,
      try_number: kept.latest_try(11),
      begun: if can_be_joined { latest_begun } else { none },
      loaded: now,
    }
  }
}
