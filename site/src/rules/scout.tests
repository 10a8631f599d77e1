import ./game { played }
import ./leaves
import ../words/coverage

// Plays a game in which each choice picks one of the words that fit, or a drop.
fn wander(number: Int, choices: [u8]) -> Game {
  var current = Game(number)
  for choice in choices {
    if current.is_over() { break }
    moves = moves_in(current)
    current.play(moves[Int(choice) % moves.size])
  }

  current
}

fn moves_in(current: Game) -> List<Move> {
  fits(current.parade.line, current.letters()).map(fit => Move.word(fit.word)) + [Move.drop]
}

test "the scout finds just the listed words that can be arranged" (number: u16, choices: [u8; 3]) {
  current = wander(number, choices)
  (line, letters) = (current.parade.line, current.letters())
  expected = dictionary.all.filter(word => shuffle.arrange(word, line, letters) is not none)
  expect fits(line, letters).map(fit => fit.word).sorted() == expected
}

test "an everyday word that the ants can spell is accepted, and counted" (
  number: u16,
  choices: [u8; 3],
) {
  current = wander(number, choices)
  (line, letters) = (current.parade.line, current.letters())
  counted = fits(line, letters).map(fit => fit.word)
  for word in coverage.everyday {
    if shuffle.arrange(word, line, letters) is none { continue }
    expect current.preview(:word(word)) succeeds
    expect counted.has(word)
  }
}

// Tries every sequence of moves, and returns the lowest (dropped, -score) that reaches the goal.
fn best_by_brute_force(current: Game, goal: Line) -> (Int, Int)? {
  if current.parade.line == goal { return (current.parade.dropped, -current.score()) }
  if current.parade.line.gone >= goal.gone or current.is_over() { return none }
  var ranks = List<(Int, Int)>()
  for move in moves_in(current) {
    var next = copy current
    next.play(move)
    if best_by_brute_force(next, goal) is some(rank) { ranks.push(rank) }
  }

  ranks.min()
}

test "no parade beats the one that the scout finds" (number: u16, choices: [u8; 3]) {
  current = wander(number, choices)
  best = better_parade(current) else current
  expect best_by_brute_force(Game(number), current.parade.line)
    == (best.parade.dropped, -best.score())
}

test "a better parade saves the leaves that were dropped" {
  better = better_parade(played("duck - - - den")) else panic("none was found")
  expect better.runs().map(run => run.join(" ")) == ["duck garden"]
}

test "nothing beats a perfect parade, or an empty one" {
  expect better_parade(played("duck garden")) is none
  expect better_parade(played("")) is none
}

test "every line has a way through that drops nothing" {
  var supply = leaves.Leaves(each(1..=20))
  supply.extend_to(240)
  expect explore(Game(0), supply.known(), 200)
    .any(route => route.line.gone > 192 and route.dropped == 0)
}

test "following the hints keeps a run unbroken" {
  var current = Game(each(1..=10))
  for _ in 0..30 { current.play(hint(current)) }
  expect current.parade.dropped == 0
}
