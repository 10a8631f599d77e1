import ./scout

// Parade 11 begins DUCKARGDENSUNRIEISEF. A script is the words to send, with "drop" among them.
pub fn played(script: Str, number: Int = 11, length: Size? = none) -> Game {
  moves =
    script.words().list().map(word => if word == "drop" { Move.drop } else { Move.word(word) })
  Game.replayed(number, moves, length: length)
}

// A game whose line begins with these letters, which no parade's number need bring.
pub fn with_letters(letters: [u8]) -> Game {
  var supply = leaves.beginning_with(letters)
  supply.extend_to(lookahead)
  Game { ..Game(0), leaves: supply }
}

test "a parade's number keeps its letters, since links and saved games rely on them" {
  expect Game(11).letters().starts_with("duckargdensunrieisef")
}

test "each word of an unbroken run is worth more" {
  game = played("duck garden sunrise")
  expect game.turns.map(turn => turn.points) == [6, 30, 63]
  expect (game.score(), game.parade.delivered, game.parade.dropped) == (99, 17, 0)
  expect game.runs().map(run => run.join(" ")) == ["duck garden sunrise"]
}

test "dropping a leaf breaks the run" {
  game = played("duck drop drop drop den sun")
  expect (game.score(), game.parade.delivered, game.parade.dropped) == (15, 10, 3)
  expect game.runs().map(run => run.join(" ")) == ["duck", "den sun"]
}

test "a word that leaves a straggler out begins a new run" {
  game = played("duck rage sun")
  expect game.turns.map(turn => turn.points) == [6, 12, 3]
  expect (game.parade.delivered, game.parade.dropped) == (11, 1)
  expect game.runs().map(run => run.join(" ")) == ["duck rage", "sun"]
}

test "a word has to be listed and within reach" {
  expect played("duc") fails Refusal.not_a_word
  expect played("dark") fails Refusal.out_of_reach
}

test "the tenth dropped leaf ends the game" {
  expect not played("drop ".repeat(9)).is_over()
  expect played("drop ".repeat(10)).is_over()
  expect played("drop ".repeat(10) + "sun") fails Refusal.game_over
}

// NURSE passes over two ants.
test "after the tenth drop, a straggler can drop its leaf but can't join a word" {
  script = "drop ".repeat(9) + "nurse drop "
  expect not played(script).is_over() and played(script + "drop").is_over()
  expect played(script + "ire") fails Refusal.game_over
  expect played(script + "drop drop") fails Refusal.game_over
}

test "a game's number and moves bring back the very same game" (number: u16, choices: [u8; 12]) {
  current = scout.wander(number, choices)
  again = Game.replayed(current.number, current.moves())
  expect again.turns == current.turns and again.letters() == current.letters()
  expect again.is_over() == current.is_over()
}

test "a line that's cut short has just its first ants, and is over when they've gone" {
  expect played("", length: 10).letters() == "duckargden".bytes
  expect played("duck", length: 10).ants_left() == 6 and played("duck").ants_left() is none
  expect not played("duck rag drop drop", length: 10).is_over()
  for script in ["duck garden", "duck rag drop drop drop"] {
    expect played(script, length: 10).is_over()
    expect played("{script} drop", length: 10) fails Refusal.game_over
  }
}

test "no word takes an ant from behind the last" {
  expect played("duck rage", length: 9) succeeds
  expect played("duck rage", length: 8) fails Refusal.out_of_reach
}

test "an ant that the last word passes over still has to drop its leaf" {
  expect not played("duck rage", length: 9).is_over()
  current = played("duck rage drop", length: 9)
  expect current.is_over() and (current.parade.delivered, current.parade.dropped) == (8, 1)
}
