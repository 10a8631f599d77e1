// What the browser keeps between visits.
import json { Json }
import storage
import ./rules/game { Game, Move }

const parades_kept = 12

// Only the moves are saved, and they're played again through the rules when they're loaded. A move
// with no word is a drop.
data Record { number: Int, words: List<Text?>, hinted: List<Int>, is_over: Bool }
data Saved { records: List<Record> = [], best_score: Int = 0 }
Record is Json
Saved is Json

live saved = storage.slot("leaf-parade", Saved {})

pub live best_score = @saved.value.best_score

pub fn save(current: Game, hinted: [Int]) {
  words = current.moves().map(move => if move is :word(word) { some(word) } else { none })
  record = Record { number: current.number, words, hinted, is_over: current.is_over() }
  score = current.score()
  @saved.change(it => {
    it.records.retain(other => other.number != record.number)
    it.records.insert(0, record)
    it.records.truncate(parades_kept)
    it.best_score = max(it.best_score, score)
  })
}

pub fn unfinished_number() -> Int? {
  latest = try @saved.value.records.first()
  if latest.is_over { none } else { latest.number }
}

// Returns a parade as it was left, with the places of its hints. It starts afresh if it wasn't
// saved, or if the rules refuse what was.
pub fn load(number: Int) -> (Game, List<Int>) {
  record =
    @saved.value.records.first_where(it => it.number == number) else return (Game(number), [])
  moves = record.words.map(word => if word is some(text) { Move.word(text) } else { Move.drop })
  var resumed = Game.replayed(number, moves) catch _ { return (Game(number), []) }
  if record.is_over { resumed.end() }
  (resumed, record.hinted)
}
