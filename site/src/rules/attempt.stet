// One try at a parade: its game, and the help that the player has had with it.
import ./game { Game, Move }

const hints_per_try = 3
pub const take_backs_per_try = 3

// How a try stood just before a take-back. The last of these moves is the one that went.
pub data TakeBack { moves: List<Move>, hints_used: Int }

pub type Attempt {
  pub readonly game: Game,
  pub readonly hinted: List<Int>,  // The places where a hint was given.
  pub readonly taken_back: List<TakeBack>,
}
  // No try gets more than three take-backs, and neither they nor its hints are ever given back.
  claim @taken_back.size <= 3
  claim every method {
    @taken_back.starts_with(old @taken_back) and @hinted.starts_with(old @hinted)
  }
  // No move is undone without using one up.
  claim every method {
    @game.turns.starts_with(old @game.turns) or @taken_back.size > old @taken_back.size
  }

pub fn Attempt.new(take game: Game) -> Attempt { Attempt { game, hinted: [], taken_back: [] } }

// Puts a saved try together again, unless it has had more take-backs than a try can.
pub fn Attempt.resumed(
  take game: Game,
  take hinted: List<Int>,
  take taken_back: List<TakeBack>,
) -> Attempt? {
  if taken_back.size > take_backs_per_try { none } else { Attempt { game, hinted, taken_back } }
}

pub fn Attempt.play(edit self, move: Move) { @game.play(move) }
pub fn Attempt.end(edit self) { @game.end() }

pub fn Attempt.hints_left(self) -> Int { hints_per_try - @hinted.size }

// It costs nothing to hear a hint again.
pub fn Attempt.can_hint(self) -> Bool { @hints_left() > 0 or @was_hinted_here() }

pub fn Attempt.use_hint(edit self) {
  if not @was_hinted_here() { @hinted.push(@game.parade.line.gone) }
}

// After a take-back, other moves can lead to a hint's place, with other ants waiting there.
fn Attempt.was_hinted_here(self) -> Bool {
  for i, place in @hinted {
    if place != @game.parade.line.gone { continue }
    next_take_back = @taken_back.first_where(it => it.hints_used > i) else return true
    if next_take_back.moves.starts_with(@game.moves()) { return true }
  }

  false
}

pub fn Attempt.take_backs_left(self) -> Int { take_backs_per_try - @taken_back.size }

pub fn Attempt.can_take_back(self) -> Bool {
  @take_backs_left() > 0 and not @game.turns.is_empty() and not @game.is_over()
}

// Undoes the last move. Returns false, and changes nothing, if that isn't allowed.
pub fn Attempt.take_back(edit self) -> Bool {
  spec before = old @game
  claim result == (old @taken_back.size < 3 and before.turns.size > 0 and not before.is_over())
  claim if not result { identical(self, old self) }

  // Just the last move goes, for one take-back, and the hints stay used.
  claim if result {
    @game.moves() == before.moves()[..before.turns.size - 1]
      and (@game.number, @game.length) == (before.number, before.length)
      and @taken_back.size == old @taken_back.size + 1
      and @hinted == old @hinted
  }

  // What's left is the very game that the other moves make, played from the start.
  claim if result {
    Game.replayed(before.number, @game.moves(), length: before.length) returns unspoiled
      and identical(@game, unspoiled)
  }

  if not @can_take_back() { return false }
  @taken_back.push(TakeBack { moves: @game.moves(), hints_used: @hinted.size })
  @game = @game.before_last_move()
  true
}

// Whatever was played first, making a move and taking it back leaves no trace in the game. So every
// later word is accepted and scored as if the move had never been made.
pub proof fn taking_back_leaves_no_trace(start: Attempt, move: Move) {
  spec before = start.game

  require Game.replayed(before.number, before.moves(), length: before.length) returns replayed
    and identical(before, replayed)

  claim if start.play_and_take_back(move) is some(after) { identical(after.game, before) }
}

spec fn Attempt.play_and_take_back(self, move: Move) -> Attempt? {
  var current = self
  current.play(move) catch _ { return none }
  if current.take_back() { current } else { none }
}
