// One try at a parade: its game, and the help that the player has had with it.
import ./game { Game, Move }

const hints_per_try = 3

pub type Attempt {
  pub readonly game: Game,
  pub readonly hinted: List<Int>,  // The places where a hint was given.
}

pub fn Attempt.new(take game: Game, take hinted: List<Int> = []) -> Attempt {
  Attempt { game, hinted }
}

pub fn Attempt.play(edit self, move: Move) { @game.play(move) }
pub fn Attempt.end(edit self) { @game.end() }

pub fn Attempt.hints_left(self) -> Int { hints_per_try - @hinted.size }

// It costs nothing to hear a hint again.
pub fn Attempt.can_hint(self) -> Bool { @hints_left() > 0 or @was_hinted_here() }

pub fn Attempt.use_hint(edit self) {
  if not @was_hinted_here() { @hinted.push(@game.parade.line.gone) }
}

fn Attempt.was_hinted_here(self) -> Bool { @hinted.has(@game.parade.line.gone) }
