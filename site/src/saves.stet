// What the browser keeps of the numbered parades between visits.
import json { Json }
import storage
import ./rules/attempt { Attempt, TakeBack }
import ./rules/game { Game, Move }

const parades_kept = 12

// Only the moves are saved, and they're played again through the rules when they're loaded. A move
// with no word is a drop.
pub data Record {
  number: Int,
  words: List<Text?>,
  hinted: List<Int>,
  is_over: Bool,
  taken_back: List<SavedTakeBack> = [],
}

pub data SavedTakeBack { words: List<Text?>, hints_used: Int }
data Saved { records: List<Record> = [], best_score: Int = 0 }  // The latest played comes first.
pub Record is Json
pub SavedTakeBack is Json
Saved is Json

fn words_of(moves: [Move]) -> List<Text?> {
  moves.map(move => if move is :word(word) { some(word) } else { none })
}

fn moves_of(words: [Text?]) -> List<Move> {
  words.map(word => if word is some(text) { Move.word(text) } else { Move.drop })
}

pub fn Record.of_attempt(current: Attempt) -> Record {
  claim result.taken_back.size == current.taken_back.size

  Record {
    number: current.game.number,
    words: words_of(current.game.moves()),
    hinted: current.hinted,
    is_over: current.game.is_over(),
    taken_back: current.taken_back.map(it => SavedTakeBack {
      words: words_of(it.moves),
      hints_used: it.hints_used,
    }),
  }
}

// Returns none if the rules refuse what was saved.
pub fn Record.attempt(self, length: Size? = none) -> Attempt? {
  claim if result is some(loaded) { loaded.taken_back.size == @taken_back.size }

  var resumed = Game.replayed(@number, moves_of(@words), length: length) catch _ { return none }
  if @is_over { resumed.end() }
  taken_back =
    @taken_back.map(it => TakeBack { moves: moves_of(it.words), hints_used: it.hints_used })
  Attempt.resumed(resumed, @hinted, taken_back)
}

// Whether this is the same parade as `earlier`, with all of its moves, hints and take-backs, and
// its ending. If there's been a take-back since, the moves have to have been there just before it,
// so a tab can't take back a move that it never saw.
pub fn Record.goes_on_from(self, earlier: Record) -> Bool {
  // No take-back is regained, and without a new one, no move goes.
  claim if result { @taken_back.size >= earlier.taken_back.size }
  claim if result and @taken_back.size == earlier.taken_back.size {
    @words.starts_with(earlier.words)
  }

  seen = earlier.taken_back.size
  words = if seen < @taken_back.size { @taken_back[seen].words[..] } else { @words[..] }
  @number == earlier.number
    and @taken_back.starts_with(earlier.taken_back)
    and words.starts_with(earlier.words)
    and @hinted.starts_with(earlier.hinted)
    and (@is_over or not earlier.is_over)
}

// Returns false, and changes nothing, if the parade has been saved with something that `record`
// lacks.
fn Saved.keep(edit self, record: Record, score: Int) -> Bool {
  spec before = old @records
  spec is_thirteenth = before.size >= 12 and before.all(other => other.number != record.number)

  // Whichever tab saves, no take-back is lost, nor a move that wasn't taken back, except in the
  // parade that makes room for a thirteenth.
  claim every i, earlier in before {
    if earlier.attempt() is not none and not (is_thirteenth and is_first_to_go(before, i)) {
      @records.any(kept => kept.goes_on_from(earlier))
    }
  }

  // That parade does go, and no other, and the rest stay in the order that they were played.
  claim every i in 0..before.size {
    if is_thirteenth and is_first_to_go(before, i) {
      @records == [record] + before[..i] + before[i + 1..]
    }
  }

  claim if not is_thirteenth {
    @records.filter(it => it.number != record.number)
      == before.filter(it => it.number != record.number)
  }

  // Making room never costs an unfinished parade while there's a finished one.
  claim every earlier in before {
    if earlier.number != record.number and not earlier.is_over and before.any(it => it.is_over) {
      @records.has(earlier)
    }
  }

  claim if (old @records).all(
    other => other.number != record.number or record.goes_on_from(other)
  ) {
    result
  }

  claim if result {
    @records.first() == record and @best_score == max(old @best_score, score)
  } else {
    identical(self, old self)
  }

  if @records.find_where(other => other.number == record.number) is some(at) {
    if not record.goes_on_from(@records[at]) and @records[at].attempt() is not none { return false }
    _ = @records.remove(at)
  } else if @records.size >= parades_kept {
    oldest_finished = @records.find_last_where(other => other.is_over)
    _ = @records.remove(oldest_finished else (@records.size - 1))
  }

  @records.insert(0, record)
  @best_score = max(@best_score, score)
  true
}

// The finished parade that was played longest ago goes first, or if none is finished, the oldest.
spec fn is_first_to_go(records: [Record], at: Int) -> Bool {
  if records.any(record => record.is_over) {
    records[at].is_over and records[at + 1..].all(older => not older.is_over)
  } else {
    at == records.size - 1
  }
}

// Erases the save of the try that `record` ends, unless it has something that `record` lacks.
fn Saved.forget(edit self, record: Record) {
  // Every other parade stays as it was, in its place, and so does the best score.
  claim @records.filter(it => it.number != record.number)
    == (old @records).filter(it => it.number != record.number)
  claim @best_score == old @best_score

  // The try itself goes, but not one that has gone another way, or further, in another tab.
  claim every earlier in old @records { @records.has(earlier) == not record.goes_on_from(earlier) }

  proof forgetting_spares_other_parades(@records, record)
  @records.retain(other => not record.goes_on_from(other))
}

proof fn forgetting_spares_other_parades(records: [Record], record: Record) {
  spec left = records.filter(other => not record.goes_on_from(other))
  claim left.filter(it => it.number != record.number)
    == records.filter(it => it.number != record.number)

  if records.size > 0 {
    forgetting_spares_other_parades(records[..records.size - 1], record)
  }
}

fn Saved.unfinished_number(self) -> Int? {
  // There's a parade to go back to until every one is over, and it's the one that was played last.
  claim (result is none) == @records.all(record => record.is_over)
  claim every i, record in @records {
    if not record.is_over and @records[..i].all(newer => newer.is_over) { result == record.number }
  }

  @records.first_where(record => not record.is_over)?.number
}

live saved = storage.slot("leaf-parade", Saved {})

pub live best_score = @saved.value.best_score

// Returns false, and saves nothing, if the parade has gone on in another tab.
pub fn save(current: Attempt) -> Bool {
  record = Record.of_attempt(current)
  score = current.game.score()
  @saved.change(it => it.keep(record, score))
}

// Makes way for another try at a parade, unless it has gone on in another tab.
pub fn forget(current: Attempt) {
  record = Record.of_attempt(current)
  @saved.change(it => it.forget(record))
}

pub fn has(number: Int) -> Bool { @saved.value.records.any(it => it.number == number) }

pub fn has_room_for(number: Int) -> Bool { has(number) or @saved.value.records.size < parades_kept }

pub fn unfinished_number() -> Int? { @saved.value.unfinished_number() }

// Returns each parade as it would open, with the one that was played last first.
pub fn games() -> List<Game> { @saved.value.records.map(record => load(record.number).game) }

// Returns a parade as it was left. It starts afresh if it wasn't saved, or if the rules refuse what
// was.
pub fn load(number: Int) -> Attempt {
  @saved.value.records.first_where(it => it.number == number)?.attempt() else Attempt(Game(number))
}
