import ./game { played }
import ./scout { moves_in }

test "a word is taken back along with the leaf that it dropped" {
  var current = Attempt(played("duck rage sun"))
  expect current.take_back()
  expect (current.game.score(), current.game.streak(), current.game.parade.dropped) == (18, 2, 0)
  expect current.game.parade.line.is_passed_over(7)
}

test "a fourth take-back is refused, even after more moves" {
  var current = Attempt(played("duck rag den sunrise"))
  for _ in 0..3 { expect current.take_back() }
  current.play(:word("garden"))
  expect not current.take_back() and current.game.score() == 36
}

test "nothing is taken back before the first move, or once the parade is over" {
  var ended = played("duck")
  ended.end()
  for game in [played(""), ended, played("drop ".repeat(10)), played("duck garden", length: 10)] {
    var current = Attempt(game)
    expect not current.take_back() and current.take_backs_left() == 3
  }
}

// RAGE takes four places, and so do RAG and a drop.
test "a hint is free again after the same moves, but not at the same place after others" {
  var current = Attempt(played("duck rage"))
  current.use_hint()
  expect current.take_back()
  current.play(:word("rage"))
  current.use_hint()
  expect current.hints_left() == 2

  expect current.take_back()
  for move in [Move.word("rag"), Move.drop] { current.play(move) }
  for _ in 0..2 { current.use_hint() }
  expect current.hinted == [8, 8]
}

pub type Deed = move(u8) | take_back | hint

// Returns false if the deed isn't allowed.
pub fn carry_out(edit current: Attempt, deed: Deed) -> Bool {
  if current.game.is_over() { return false }
  match deed {
    :move(choice) => {
      moves = moves_in(current.game)
      current.play(moves[Int(choice) % moves.size])
    }
    :take_back => return current.take_back()
    :hint => if current.can_hint() { current.use_hint() } else { return false }
  }

  true
}

// The model keeps a copy of the game from before each move, and the moves before each hint.
test "a try agrees with a plain stack of games" (number: u16, is_cut: Bool, deeds: [Deed; 20]) {
  start = Game(number, length: if is_cut { 30 } else { none })
  var current = Attempt(start), stack: List<Game> = [start]
  var take_backs = 0, heard = Set<List<Move>>()
  for deed in deeds {
    var top = copy stack[stack.size - 1]
    if top.is_over() { break }
    match deed {
      :move(choice) => {
        moves = moves_in(top)
        move = moves[Int(choice) % moves.size]
        top.play(move)
        stack.push(top)
        current.play(move)
      }
      :take_back => {
        is_allowed = take_backs < 3 and stack.size > 1
        expect current.take_back() == is_allowed
        if is_allowed {
          _ = stack.pop()
          take_backs += 1
        }
      }
      :hint => {
        is_allowed = heard.size < 3 or heard.has(top.moves())
        expect current.can_hint() == is_allowed
        if is_allowed {
          current.use_hint()
          heard.add(top.moves())
        }
      }
    }

    (game, expected) = (current.game, stack[stack.size - 1])
    expect game.turns == expected.turns and game.parade == expected.parade
    expect game.letters() == expected.letters() and game.is_over() == expected.is_over()
    expect (current.take_backs_left(), current.hints_left()) == (3 - take_backs, 3 - heard.size)
  }
}
