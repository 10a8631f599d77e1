// One try as the browser keeps it, for a numbered parade or for a day.
import json { Json }
import ./rules/attempt { Attempt, TakeBack }
import ./rules/game { Game, Move }

// Only the moves are saved, and they're played again through the rules when they're loaded. A move
// with no word is a drop.
pub data Record {
  number: Int,
  words: List<Text?>,
  hinted: List<Int>,
  is_over: Bool,
  taken_back: List<SavedTakeBack> = [],
}

pub data SavedTakeBack { words: List<Text?>, hints_used: Int }

pub Record is Json
pub SavedTakeBack is Json

pub fn Record.fresh(number: Int) -> Record {
  Record { number, words: [], hinted: [], is_over: false }
}

fn words_of(moves: [Move]) -> List<Text?> {
  moves.map(move => if move is :word(word) { some(word) } else { none })
}

fn moves_of(words: [Text?]) -> List<Move> {
  words.map(word => if word is some(text) { Move.word(text) } else { Move.drop })
}

pub fn Record.of_attempt(current: Attempt) -> Record {
  claim result.taken_back.size == current.taken_back.size

  Record {
    number: current.game.number,
    words: words_of(current.game.moves()),
    hinted: current.hinted,
    is_over: current.game.is_over(),
    taken_back: current.taken_back.map(it => SavedTakeBack {
      words: words_of(it.moves),
      hints_used: it.hints_used,
    }),
  }
}

// Returns none if the rules refuse what was saved.
pub fn Record.attempt(self, length: Size? = none) -> Attempt? {
  claim if result is some(loaded) { loaded.taken_back.size == @taken_back.size }

  var resumed = Game.replayed(@number, moves_of(@words), length: length) catch _ { return none }
  if @is_over { resumed.end() }
  taken_back =
    @taken_back.map(it => TakeBack { moves: moves_of(it.words), hints_used: it.hints_used })
  Attempt.resumed(resumed, @hinted, taken_back)
}

// A move counts even if it was taken back, and so do a hint that's used up and Finish.
pub fn Record.is_played(self) -> Bool { self != Record.fresh(@number) }

// Whether this is the same parade as `earlier`, with all of its moves, hints and take-backs, and
// its ending. If there's been a take-back since, the moves have to have been there just before it,
// so a tab can't take back a move that it never saw.
pub fn Record.goes_on_from(self, earlier: Record) -> Bool {
  // No take-back is regained, and without a new one, no move goes.
  claim if result { @taken_back.size >= earlier.taken_back.size }
  claim if result and @taken_back.size == earlier.taken_back.size {
    @words.starts_with(earlier.words)
  }

  seen = earlier.taken_back.size
  words = if seen < @taken_back.size { @taken_back[seen].words[..] } else { @words[..] }
  @number == earlier.number
    and @taken_back.starts_with(earlier.taken_back)
    and words.starts_with(earlier.words)
    and @hinted.starts_with(earlier.hinted)
    and (@is_over or not earlier.is_over)
}

// Whether saving `other` in this one's place would lose something. A save that the rules refuse has
// nothing to lose, since it can't be opened.
pub fn Record.is_ahead_of(self, other: Record, length: Size? = none) -> Bool {
  not other.goes_on_from(self) and @attempt(length: length) is not none
}
