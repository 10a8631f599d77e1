import ./game { played, with_letters }
import ./leaves
import ../words/coverage

// Plays a game in which each choice picks one of the words that fit, or a drop.
pub fn wander(number: Int, choices: [u8], length: Size? = none) -> Game {
  var current = Game(number, length: length)
  for choice in choices {
    if current.is_over() { break }
    moves = moves_in(current)
    current.play(moves[Int(choice) % moves.size])
  }

  current
}

pub fn moves_in(current: Game) -> List<Move> {
  if current.is_out_of_drops() { return [Move.drop] }
  fits(current.parade.line, current.letters()).map(fit => Move.word(fit.word)) + [Move.drop]
}

// Returns the richest way to each line that drops no leaf, if it scores more than `above`.
pub fn flawless_ways(start: Game, above: Int = 0) -> List<Game> {
  routes = explore(start, start.letters(), start.letters().size)
  routes
    .filter(route => route.dropped == 0 and route.score > above)
    .map(route => Game.replayed(start.number, route.moves(routes), length: start.length))
}

// The list is written out again so that a slip in coarse.txt isn't in both.
const never_suggested: Str = """
  anal anus anuses ass asses cock cocks damn damned damns fart farted farting farts hell hells
  penis penises poo pooed pooing poos poop pooped pooping poops sex sexed sexes sexing sexy sexier
  sexiest sperm sperms tit tits vagina vaginas
  """

const coarse_moves = never_suggested.words().list().map(word => Move.word(word))

fn polite_moves_in(current: Game) -> List<Move> {
  moves_in(current).filter(move => not coarse_moves.has(move))
}

test "the scout finds just the listed words that can be arranged" (number: u16, choices: [u8; 3]) {
  current = wander(number, choices)
  (line, letters) = (current.parade.line, current.letters())
  expected = dictionary.all.filter(word => shuffle.arrange(word, line, letters) is not none)
  expect fits(line, letters).map(fit => fit.word).sorted() == expected
}

test "an everyday word that the ants can spell is accepted, and counted" (
  number: u16,
  choices: [u8; 3],
) {
  current = wander(number, choices)
  (line, letters) = (current.parade.line, current.letters())
  counted = fits(line, letters).map(fit => fit.word)
  for word in coverage.everyday {
    if shuffle.arrange(word, line, letters) is none { continue }
    expect current.preview(:word(word)) succeeds
    expect counted.has(word)
  }
}

// Tries every sequence of polite moves, and returns the lowest (dropped, -score) at the goal.
fn best_by_brute_force(current: Game, goal: Line) -> (Int, Int)? {
  if current.parade.line == goal { return (current.parade.dropped, -current.score()) }
  if current.parade.line.gone >= goal.gone or current.is_over() { return none }
  var ranks = List<(Int, Int)>()
  for move in polite_moves_in(current) {
    var next = copy current
    next.play(move)
    if best_by_brute_force(next, goal) is some(rank) { ranks.push(rank) }
  }

  ranks.min()
}

test "no parade beats the one that the scout finds" (number: u16, choices: [u8; 3]) {
  current = wander(number, choices)
  _ = check_better_parade(current, best_by_brute_force(Game(number), current.parade.line))
}

// `polite_best` is the lowest rank that reaches the game's line with no coarse word. Only a game
// that has such a word can beat that. Returns the parade that the page would show as the best.
fn check_better_parade(current: Game, polite_best: (Int, Int)?) -> Game {
  better = better_parade(current)
  if polite_best is some(rank) and rank < rank_of(current) {
    found = better else panic("a better parade was missed")
    expect rank_of(found) == rank and not found.moves().any(move => coarse_moves.has(move))
  } else {
    expect better is none
    expect polite_best == rank_of(current) or current.moves().any(move => coarse_moves.has(move))
  }

  better else current
}

fn rank_of(current: Game) -> (Int, Int) { (current.parade.dropped, -current.score()) }

// Returns the lowest rank that reaches each line within `places`, and with at most `drops`. It
// plays every polite move by the game's own rules, and takes neither of the scout's shortcuts: a
// game only gives way to one with more points and the very same line, streak and count of drops.
fn best_ranks(start: Game, places: Int, drops: Int) -> Map<Line, (Int, Int)> {
  var games = List.filled(places + 1, Map<(Line, Int, Int), Game>())
  games[0][(start.parade.line, 0, 0)] = start

  var ranks = Map<Line, (Int, Int)>()
  for place in 0..=places {
    for current in games[place].values() {
      edit rank = ranks.get_or_insert(current.parade.line, rank_of(current))
      if rank_of(current) < rank { rank = rank_of(current) }
      if current.is_over() { continue }
      for move in polite_moves_in(current) {
        var next = copy current
        next.play(move)
        (line, dropped) = (next.parade.line, next.parade.dropped)
        if line.gone > places or dropped > drops { continue }
        edit kept = games[line.gone].get_or_insert((line, next.streak(), dropped), next)
        if next.score() > kept.score() { kept = next }
      }
    }
  }

  ranks
}

// Checks that no polite way beats the parade that the page would show as the best, and returns it.
fn unbeaten_rival(current: Game) -> Game {
  drops = (better_parade(current) else current).parade.dropped
  goal = current.parade.line
  start = Game(current.number, length: current.length)
  best = check_better_parade(current, best_ranks(start, goal.gone, drops).get(goal))
  expect best.letters() == current.letters()
  best
}

test "no parade beats the scout's after a long game" (number: u16, choices: [u8; 20]) {
  _ = unbeaten_rival(wander(number, choices))
}

test "no parade beats the scout's once a game has been finished" (number: u16, choices: [u8; 4]) {
  var current = wander(number, choices)
  current.end()
  expect unbeaten_rival(current).parade.steps.map(step => step.ant).sorted()
    == List.filled_by(current.parade.steps.size, ant => ant)
}

test "no parade beats the scout's when its run goes past the top bonus" {
  number = each(1..=8)
  var current = Game(number)
  for _ in 0..8 { current.play(hint(current)) }
  while not current.is_over() { current.play(:drop) }
  expect unbeaten_rival(current).turns.any(turn => turn.streak > 5)
}

// Checks the scout's way to every line that a game can reach within `places`. Returns the most
// leaves that one of them has to drop.
fn check_every_way(start: Game, letters: [u8], places: Int) -> Int {
  ranks = best_ranks(start, places, Int.max_value())
  for goal, rank in ranks {
    var rival = copy start
    for move in best_way_to(goal, start, letters) { rival.play(move) }
    expect (rival.parade.line, rank_of(rival)) == (goal, rank)
  }

  ranks.values().map(rank => rank.0).max() else 0
}

// In their first 150 places, no other parades have a line that takes so many drops to reach,
// unless it's for want of a coarse word.
test "the scout finds the best way, even where that drops nine or ten leaves" {
  (number, places, drops) = each((79621, 15, 9), (46520, 30, 9), (33345, 61, 10))
  var supply = leaves.Leaves(number)
  supply.extend_to(places + 64)
  expect check_every_way(Game(number), supply.known(), places) == drops
}

test "the scout finds the best way after a stretch that has no words" (number: u16) {
  start = with_letters(concat(["q".repeat(each(7, 8, 9)), Game(number).letters()]))
  _ = check_every_way(start, start.letters(), 24)
}

// Either T can spell TOM, but dropping the first one would end the game before the word.
test "the scout's way doesn't go on after the tenth drop" {
  start = with_letters("qqqqqqqqqttrom")
  moves = List.filled(9, Move.drop) + [Move.word("tom"), Move.drop]
  var current = copy start
  for move in moves { current.play(move) }
  expect best_way_to(current.parade.line, start, start.letters()) == moves
}

test "a better parade saves the leaves that were dropped" {
  better = better_parade(played("duck drop drop drop den")) else panic("none was found")
  expect better.runs().map(run => run.join(" ")) == ["duck garden"]
}

test "nothing beats a perfect parade, or an empty one" {
  expect better_parade(played("duck garden")) is none
  expect better_parade(played("")) is none
}

test "every line has a way through that drops nothing" {
  var supply = leaves.Leaves(each(1..=20))
  supply.extend_to(240)
  expect explore(Game(0), supply.known(), 200)
    .any(route => route.line.gone > 192 and route.dropped == 0)
}

test "a hint is always a move that's accepted" (number: u16, choices: [u8; 8]) {
  current = wander(number, choices)
  if not current.is_over() { expect current.preview(hint(current)) succeeds }
}

test "following the hints keeps a run unbroken" {
  var current = Game(each(1..=10))
  for _ in 0..30 { current.play(hint(current)) }
  expect current.parade.dropped == 0
}

test "with one drop left, a hint offers the word that fits, and doesn't give up" {
  expect hint(played("drop ".repeat(9), number: 8)) == :word("down")
}

test "hints never drop their way to the end while a polite word fits" (
  number: u16,
  choices: [u8; 2],
) {
  var current = wander(number, choices)
  dropped = each(7, 8, 9)
  while current.parade.dropped < dropped { current.play(:drop) }
  if polite_moves_in(current) == [Move.drop] { return }
  while hint(current) == :drop {
    current.play(:drop)
    expect not current.is_out_of_drops()
  }
}

test "coarse.txt has just the 39 words that are never suggested" {
  expect coarse_moves.size == 39 and dictionary.coarse.map(word => Move.word(word)) == coarse_moves
}

test "each coarse word is accepted, scored and counted, but never suggested" {
  word = each(never_suggested.words().list())
  start = with_letters("{word}{"q".repeat(40)}")
  expect fits(start.parade.line, start.letters()).any(fit => fit.word == word)

  var sent = copy start
  sent.play(:word(word))
  expect (sent.parade.delivered, sent.score()) == (word.size, word.size * (word.size - 1) / 2)

  expect not coarse_moves.has(hint(start))
  way = best_way_to(sent.parade.line, start, start.letters())
  expect not way.is_empty() and not way.any(move => coarse_moves.has(move))
}

test "a longer word that only contains a coarse one is still suggested" {
  word = each("pass", "hello", "title", "cockpit")
  expect hint(with_letters("{word}{"q".repeat(40)}")) == :word(word)
}

// Parade 34 begins ASSESONTEAM.
test "a better parade leaves out a coarse word that the player sent" {
  expect better_parade(played("ass", number: 34)) is none
  current = played("ass drop drop drop drop drop drop drop drop", number: 34)
  expect unbeaten_rival(current).parade.delivered > current.parade.delivered
}

test "near the last ant, the scout finds just the words that are accepted" (
  number: u16,
  choices: [u8; 2],
  length: u8,
) {
  current = wander(number, choices, length: length % 16)
  expect fits(current.parade.line, current.letters()).map(fit => fit.word).sorted()
    == dictionary.all.filter(word => is_accepted(current, word))
}

fn is_accepted(current: Game, word: Str) -> Bool {
  _ = current.preview(:word(word)) catch _ { return false }
  true
}

test "no parade beats the scout's on a line that's cut short" (number: u16, choices: [u8; 12]) {
  _ = unbeaten_rival(wander(number, choices, length: 20))
}

// The best that can come of a game: whether it ends before its last ant, the leaves that it drops
// if it doesn't, and its points negated. The lowest is the best.
type Outlook = (Bool, Int, Int)

// Tries every polite move by the game's own rules, to the very end. The points are those to come.
fn outlook(current: Game, edit known: Map<(Line, Int, Int), Outlook>) -> Outlook {
  if current.ants_left() == 0 { return (false, current.parade.dropped, 0) }
  if current.is_over() { return (true, 0, 0) }
  state = (current.parade.line, min(current.streak(), 5), current.parade.dropped)
  if known.get(state) is some(found) { return found }

  var outlooks = List<Outlook>()
  for move in polite_moves_in(current) { outlooks.push(outlook_after(move, current, edit known)) }
  best = outlooks.min() else panic("a leaf can always be dropped")
  known[state] = best
  best
}

fn outlook_after(move: Move, current: Game, edit known: Map<(Line, Int, Int), Outlook>) -> Outlook {
  var next = copy current
  next.play(move)
  (falls_short, dropped, points) = outlook(next, edit known)
  (falls_short, dropped, points - (next.score() - current.score()))
}

// Follows the hints to the end, and checks that none of them gives anything up.
fn follow_hints(take start: Game) -> Game {
  var current = start, known = Map<(Line, Int, Int), Outlook>()
  while not current.is_over() {
    move = hint(current)
    expect outlook_after(move, current, edit known) == outlook(current, edit known)
    current.play(move)
  }

  current
}

test "each hint begins the best way to the last ant, or else the richest" (
  number: u16,
  choices: [u8; 3],
  dropped: u8,
) {
  var current = wander(number, choices, length: 44)
  while current.parade.dropped < dropped % 10 { current.play(:drop) }
  _ = follow_hints(current)
}

// DOC and OPAL would save a leaf, and score less in the end.
test "a hint that plays for points will spend a drop to get them" {
  (number, dropped) = each((1546, 6), (1795, 8))
  start = played("drop ".repeat(dropped), number: number, length: 30)
  expect hint(start) == :drop and follow_hints(start).ants_left() != 0
}

// APP would score more, but the parade would end with ants left.
test "a hint goes for the last ant, even if that's the tenth drop" {
  start = played("drop ".repeat(9), number: 126, length: 30)
  expect hint(start) == :word("apple")
  end = follow_hints(start)
  expect end.ants_left() == 0 and end.is_out_of_drops()
}

// LOWED would end the parade at 156.
test "a last hint in a numbered parade leads to the most points" {
  var current =
    played("muted eras sail fan pro meh yes drop bro toes rarer hob inch eat agog net", number: 343)

  expect (current.score(), current.parade.dropped) == (116, 9)
  for word in ["lower", "cake"] {
    expect hint(current) == :word(word)
    current.play(:word(word))
  }

  expect current.score() == 162 and current.is_out_of_drops()
}

// Whether some polite way gets more than twenty places further, with a drop to spare.
fn can_last(current: Game) -> Bool {
  gone = current.parade.line.gone
  best_ranks(current, gone + 30, 9).any((line, _) => line.gone > gone + 20)
}

// Returns a game with `dropped` leaves gone, that has these letters next and then no more words.
fn running_dry(dropped: Int, letters: [u8]) -> Game {
  var current = with_letters(concat(["q".repeat(dropped), letters, "q".repeat(64)]))
  for _ in 0..dropped { current.play(:drop) }
  current
}

test "each hint begins the richest way, once a numbered parade can't last" (
  number: u16,
  choices: [u8; 24],
) {
  var current = Game(number)
  for choice in choices {
    if current.is_over() { break }
    if current.parade.dropped >= 7 and not can_last(current) { break }
    moves = moves_in(current)
    current.play(if choice % 2 == 0 { Move.drop } else { moves[Int(choice) / 2 % moves.size] })
  }

  if not current.is_over() and not can_last(current) { _ = follow_hints(current) }
}

// Few real parades come to such a choice, so these lines are made to run out of words.
test "each hint begins the richest way, however many drops are left to spend" {
  start = running_dry(each(6..=9), Game(each(1..=100)).letters()[20..38])
  if not can_last(start) { _ = follow_hints(start) }
}

// A way that passes over the Q can end with MUSHROOM, 29 places on.
test "a hint that plays for points sees as far as the last word can reach" {
  letters = Game(each(1..=50)).letters()
  start = running_dry(9, concat([letters[..19], "q", letters[19..20], "mushroom"]))
  if not can_last(start) { _ = follow_hints(start) }
}
