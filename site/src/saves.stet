// What the browser keeps of the numbered parades between visits.
import json { Json }
import storage
import ./record { Record }
import ./rules/attempt { Attempt }
import ./rules/game { Game }

const parades_kept = 12

type Saved {
  records: List<Record> = [],  // The latest played comes first.
  best_score: Int = 0,

  // Two tries can have the very same moves, so each parade's are counted. Its count outlasts its
  // record, since a tab may still be open on it.
  tries: Map<Int, Int> = Map(),
}
  // No parade ever goes back to an earlier try.
  claim every method {
    every parade: Int { @latest_try(parade) >= (old self).latest_try(parade) }
  }
  // Short of being tried again, a parade that's been played in only gives way to twelve that have.
  claim every method {
    every earlier in old @records {
      if earlier.is_played() and not @records.has(earlier) {
        @records.any(it => it.number == earlier.number)
          or @latest_try(earlier.number) > (old self).latest_try(earlier.number)
          or @records.count(it => it.is_played()) >= 12
      }
    }
  }

Saved is Json

fn Saved.find(self, parade: Int) -> read Record? { @records.first_where(it => it.number == parade) }

fn Saved.latest_try(self, parade: Int) -> Int { @tries.get(parade) else 0 }

// Whether a later try has begun, or the parade has been saved with something that `record` lacks.
fn Saved.is_ahead_of(self, record: Record, try_number: Int) -> Bool {
  if try_number < @latest_try(record.number) { return true }
  kept = @find(record.number) else return false
  kept.is_ahead_of(record)
}

// Returns the number of the try that was saved. That's a new one if the parade wasn't among the
// saved ones, since saving it then begins a try. Returns none, and changes nothing, if the parade
// has gone on in another tab.
fn Saved.keep(edit self, record: Record, try_number: Int, score: Int) -> Int? {
  require record.is_played()

  spec before = old @records
  spec is_earlier_try = try_number < (old self).latest_try(record.number)
  spec is_unsaved = before.all(other => other.number != record.number)
  spec is_thirteenth = not is_earlier_try and is_unsaved and before.size >= 12

  // A save that's taken comes first, and counts toward the best score. Any other changes nothing.
  claim if result is not none {
    @records.first() == record and @best_score == max(old @best_score, score)
  } else {
    identical(self, old self)
  }

  // A save from an earlier try is refused, whatever its moves are.
  claim if is_earlier_try { result is none }

  // One that only adds to the latest try is always taken.
  claim if not is_earlier_try
      and before.all(other => other.number != record.number or record.goes_on_from(other)) {
    result is not none
  }

  // Its try is then the parade's latest, and is a new one just if the parade was unsaved.
  claim if result is some(saved_try) {
    saved_try == @latest_try(record.number)
      and saved_try == try_number + if is_unsaved { 1 } else { 0 }
  }

  // Whichever tab saves, no take-back is lost, nor a move that wasn't taken back, except in the
  // parade that makes room for a thirteenth.
  claim every i, earlier in before {
    if earlier.attempt() is not none and not (is_thirteenth and is_first_to_go(before, i)) {
      @records.any(kept => kept.goes_on_from(earlier))
    }
  }

  // For a thirteenth, that parade does go, and the rest stay in the order that they were played.
  claim every i in 0..before.size {
    if is_thirteenth and is_first_to_go(before, i) {
      @records == [record] + before[..i] + before[i + 1..]
    }
  }

  // Otherwise no other parade goes, or changes its place.
  claim if not is_thirteenth {
    @records.filter(it => it.number != record.number)
      == before.filter(it => it.number != record.number)
  }

  // Making room never costs a parade that's under way while there's a finished one.
  claim every earlier in before {
    if earlier.number != record.number
        and earlier.is_played()
        and not earlier.is_over
        and before.any(it => it.is_over) {
      @records.has(earlier)
    }
  }

  if @is_ahead_of(record, try_number) { return none }
  found = @records.find_where(other => other.number == record.number)
  if found is some(at) {
    _ = @records.remove(at)
  } else if @records.size >= parades_kept {
    _ = @records.remove(next_to_go(@records))
  }

  saved_try = if found is none { try_number + 1 } else { try_number }
  @records.insert(0, record)
  @tries[record.number] = saved_try
  @best_score = max(@best_score, score)
  saved_try
}

// Returns the position of the parade that makes room for another.
fn next_to_go(records: [Record]) -> Int {
  oldest_unplayed = records.find_last_where(record => not record.is_played())
  oldest_finished = records.find_last_where(record => record.is_over)
  oldest_unplayed else oldest_finished else (records.size - 1)
}

// The oldest parade that hasn't been played in goes first, then the oldest that's finished, and
// then the oldest of all.
spec fn is_first_to_go(records: [Record], at: Int) -> Bool {
  if records.any(record => not record.is_played()) {
    not records[at].is_played() and records[at + 1..].all(older => older.is_played())
  } else if records.any(record => record.is_over) {
    records[at].is_over and records[at + 1..].all(older => not older.is_over)
  } else {
    at == records.size - 1
  }
}

// Begins the try after the one that `record` ends. Returns false, and changes nothing, if the
// parade has gone on in another tab.
fn Saved.begin_next_try(edit self, record: Record, try_number: Int) -> Bool {
  spec before = old @records
  spec is_earlier_try = try_number < (old self).latest_try(record.number)

  // Every other parade stays as it was, in its place, and so does the best score.
  claim @records.filter(it => it.number != record.number)
    == before.filter(it => it.number != record.number)
  claim @best_score == old @best_score

  // The try itself goes, but not a later one, nor one that has gone another way or further.
  claim if is_earlier_try { not result }
  claim if before.first_where(it => it.number == record.number) is some(kept) {
    if not record.goes_on_from(kept) and kept.attempt() is not none { not result }
  }

  // A tab that has all of the latest try is never refused.
  claim if not is_earlier_try
      and before.all(other => other.number != record.number or record.goes_on_from(other)) {
    result
  }

  // From then on, every tab that has that try is on an earlier one, and the parade opens empty.
  claim if result {
    @latest_try(record.number) == try_number + 1
      and @records.all(it => it.number != record.number or it == Record.fresh(record.number))
  } else {
    identical(self, old self)
  }

  if @is_ahead_of(record, try_number) { return false }
  @records.retain(other => other.number != record.number)

  // If this parade has made room for another tab's, it mustn't push one out until it's played.
  if @records.size < parades_kept { @records.insert(0, Record.fresh(record.number)) }

  @tries[record.number] = try_number + 1
  true
}

fn Saved.unfinished_number(self) -> Int? {
  // The parade to go back to is the latest that's been played in and isn't over, if there is one.
  claim (result is none) == @records.all(record => record.is_over or not record.is_played())
  claim every i, record in @records {
    if record.is_played()
        and not record.is_over
        and @records[..i].all(newer => newer.is_over or not newer.is_played()) {
      result == record.number
    }
  }

  @records.first_where(record => record.is_played() and not record.is_over)?.number
}

live saved = storage.slot("leaf-parade", Saved {})

pub live best_score = @saved.value.best_score

// Returns the try's number from now on, since a parade's first save begins a try. Returns none, and
// saves nothing, if the parade has gone on in another tab.
pub fn save(current: Attempt, try_number: Int) -> Int? {
  record = Record.of_attempt(current)
  score = current.game.score()
  @saved.change(it => it.keep(record, try_number, score))
}

// Puts a fresh try in this one's place. Returns false if the parade has gone on in another tab.
pub fn begin_next_try(current: Attempt, try_number: Int) -> Bool {
  record = Record.of_attempt(current)
  @saved.change(it => it.begin_next_try(record, try_number))
}

pub fn latest_try(parade: Int) -> Int { @saved.value.latest_try(parade) }

// This reads the storage again, in case the tab has missed the news of a save.
pub fn has_later_try(parade: Int, try_number: Int) -> Bool {
  @saved.read_again()
  try_number < latest_try(parade)
}

pub fn has(number: Int) -> Bool { @saved.value.find(number) is not none }

pub fn unfinished_number() -> Int? { @saved.value.unfinished_number() }

// Returns each parade as it would open, with the one that was played last first.
pub fn games() -> List<Game> { @saved.value.records.map(record => resume(record).game) }

// Returns a parade as it was left. It starts afresh if it wasn't saved.
pub fn load(number: Int) -> Attempt { resume(@saved.value.find(number) else Record.fresh(number)) }

// A parade starts afresh if the rules refuse what was saved.
fn resume(record: Record) -> Attempt { record.attempt() else Attempt(Game(record.number)) }
