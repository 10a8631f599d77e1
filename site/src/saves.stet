// What the browser keeps between visits.
import json { Json }
import storage
import ./rules/game { Game, Move }

const parades_kept = 12

// Only the moves are saved, and they're played again through the rules when they're loaded. A move
// with no word is a drop.
data Record { number: Int, words: List<Text?>, hinted: List<Int>, is_over: Bool }
data Saved { records: List<Record> = [], best_score: Int = 0 }
Record is Json
Saved is Json

// Returns none if the rules refuse what was saved.
fn Record.game(self) -> Game? {
  moves = @words.map(word => if word is some(text) { Move.word(text) } else { Move.drop })
  var resumed = Game.replayed(@number, moves) catch _ { return none }
  if @is_over { resumed.end() }
  resumed
}

// Whether this is the same parade as `earlier`, with all of its moves and hints, and its ending.
fn Record.goes_on_from(self, earlier: Record) -> Bool {
  @number == earlier.number
    and @words.starts_with(earlier.words)
    and @hinted.starts_with(earlier.hinted)
    and (@is_over or not earlier.is_over)
}

fn Saved.keep(edit self, record: Record, score: Int) {
  // Whichever tab saves, no move is lost. Only the oldest of twelve parades may have to make room.
  claim every i, earlier in old @records {
    if i < 11 and earlier.game() is not none { @records.any(kept => kept.goes_on_from(earlier)) }
  }

  claim @best_score >= old @best_score

  @records.retain(other => other.number != record.number)
  @records.insert(0, record)
  @records.truncate(parades_kept)
  @best_score = max(@best_score, score)
}

live saved = storage.slot("leaf-parade", Saved {})

pub live best_score = @saved.value.best_score

pub fn save(current: Game, hinted: [Int]) {
  words = current.moves().map(move => if move is :word(word) { some(word) } else { none })
  record = Record { number: current.number, words, hinted, is_over: current.is_over() }
  score = current.score()
  @saved.change(it => it.keep(record, score))
}

pub fn unfinished_number() -> Int? {
  latest = try @saved.value.records.first()
  if latest.is_over { none } else { latest.number }
}

// Returns a parade as it was left, with the places of its hints. It starts afresh if it wasn't
// saved, or if the rules refuse what was.
pub fn load(number: Int) -> (Game, List<Int>) {
  record =
    @saved.value.records.first_where(it => it.number == number) else return (Game(number), [])
  resumed = record.game() else return (Game(number), [])
  (resumed, record.hinted)
}
