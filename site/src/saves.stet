// What the browser keeps between visits.
import json { Json }
import storage
import ./rules/game { Game, Move }

const parades_kept = 12

// Only the moves are saved, and they're played again through the rules when they're loaded. A move
// with no word is a drop.
data Record { number: Int, words: List<Text?>, hinted: List<Int>, is_over: Bool }
data Saved { records: List<Record> = [], best_score: Int = 0 }
Record is Json
Saved is Json

fn Record.of_game(current: Game, hinted: [Int]) -> Record {
  words = current.moves().map(move => if move is :word(word) { some(word) } else { none })
  Record { number: current.number, words, hinted, is_over: current.is_over() }
}

// Returns none if the rules refuse what was saved.
fn Record.game(self) -> Game? {
  moves = @words.map(word => if word is some(text) { Move.word(text) } else { Move.drop })
  var resumed = Game.replayed(@number, moves) catch _ { return none }
  if @is_over { resumed.end() }
  resumed
}

// Whether this is the same parade as `earlier`, with all of its moves and hints, and its ending.
fn Record.goes_on_from(self, earlier: Record) -> Bool {
  @number == earlier.number
    and @words.starts_with(earlier.words)
    and @hinted.starts_with(earlier.hinted)
    and (@is_over or not earlier.is_over)
}

// Returns false, and changes nothing, if the parade has been saved with something that `record`
// lacks.
fn Saved.keep(edit self, record: Record, score: Int) -> Bool {
  // Whichever tab saves, no move is lost. Only the oldest of twelve parades may have to make room.
  claim every i, earlier in old @records {
    if i < 11 and earlier.game() is not none { @records.any(kept => kept.goes_on_from(earlier)) }
  }

  claim if (old @records).all(
    other => other.number != record.number or record.goes_on_from(other)
  ) {
    result
  }

  claim if result {
    @records.first() == record and @best_score == max(old @best_score, score)
  } else {
    identical(self, old self)
  }

  if @records.find_where(other => other.number == record.number) is some(at) {
    if not record.goes_on_from(@records[at]) and @records[at].game() is not none { return false }
    _ = @records.remove(at)
  }

  @records.insert(0, record)
  @records.truncate(parades_kept)
  @best_score = max(@best_score, score)
  true
}

fn Saved.unfinished_number(self) -> Int? {
  // There's a parade to go back to until every one is over, and it's the one that was played last.
  claim (result is none) == @records.all(record => record.is_over)
  claim every i, record in @records {
    if not record.is_over and @records[..i].all(newer => newer.is_over) { result == record.number }
  }

  @records.first_where(record => not record.is_over)?.number
}

live saved = storage.slot("leaf-parade", Saved {})

pub live best_score = @saved.value.best_score

// Returns false, and saves nothing, if the parade has gone on in another tab.
pub fn save(current: Game, hinted: [Int]) -> Bool {
  record = Record.of_game(current, hinted)
  score = current.score()
  @saved.change(it => it.keep(record, score))
}

// Makes way for another try at a parade, unless it has gone on in another tab.
pub fn forget(current: Game, hinted: [Int]) {
  record = Record.of_game(current, hinted)
  @saved.change(it => it.records.retain(other => not record.goes_on_from(other)))
}

pub fn has(number: Int) -> Bool { @saved.value.records.any(it => it.number == number) }

pub fn unfinished_number() -> Int? { @saved.value.unfinished_number() }

// Returns a parade as it was left, with the places of its hints. It starts afresh if it wasn't
// saved, or if the rules refuse what was.
pub fn load(number: Int) -> (Game, List<Int>) {
  record =
    @saved.value.records.first_where(it => it.number == number) else return (Game(number), [])
  resumed = record.game() else return (Game(number), [])
  (resumed, record.hinted)
}
