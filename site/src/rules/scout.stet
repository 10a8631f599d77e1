// Searches the line for words, and for the best way through it. The scout only proposes moves, and
// a parade that it finds is played through the game's own rules before anyone sees it.
import ./game { Game, Move, Turn, drop_limit }
import ./line { Line, reach }
import ./parade { Step }
import ./scoring
import ./shuffle
import ../words/dictionary

// An endless parade can last if some way gets more than this many places on before its tenth drop.
const places_to_last = 20

// The search for such a way goes further, to leave room for the word that crosses that mark.
const lasting_range = places_to_last + dictionary.longest

// If there's none, the search for points goes further still, since a last word takes more places if
// it drops the leaves of stragglers too.
const richest_range = lasting_range + reach

pub data Fit { word: Text, steps: List<Step> }

// Returns every listed word that the leading ants can spell.
pub fn fits(line: Line, letters: [u8]) -> List<Fit> {
  var words = Set<Text>()
  collect_words("", line, letters, shuffle.stragglers_of(line), edit words)

  var found = List<Fit>()
  for word in words {
    steps = shuffle.arrange(word, line, letters) else panic("the scout found an illegal word")
    found.push(Fit { word, steps })
  }

  found
}

fn collect_words(start: Str, line: Line, letters: [u8], stragglers: [Int], edit words: Set<Text>) {
  for position in 0..3 {
    ant = line.ant_at(position)
    if not line.can_send(ant) { continue }
    rest = line.without(ant)
    if stragglers.has(ant) { collect_words(start, rest, letters, stragglers, edit words) }

    letter = letters.get(ant) else continue  // There's none behind the last ant.
    longer = "{start}{Char(letter)}"
    entry = dictionary.look_up(longer)
    if entry == :word { words.add(longer) }
    if entry != :nothing { collect_words(longer, rest, letters, stragglers, edit words) }
  }
}

spec fn is_polite(move: Move) -> Bool {
  if move is :word(word) { not dictionary.coarse.has(word) } else { true }
}

// The scout plans with these words alone.
fn polite_fits(line: Line, letters: [u8]) -> List<Fit> {
  claim every fit in result { not dictionary.coarse.has(fit.word) }

  fits(line, letters).filter(fit => not dictionary.coarse.has(fit.word))
}

// The best known way to reach a line with a given streak. `last` is its final move, and the index
// of the route that it continues.
type Route { line: Line, streak: Int, dropped: Int, score: Int = 0, last: (Move, Int)? = none }
  claim if @last is some((move, _)) { is_polite(move) }

// The lower rank is the better route.
fn Route.rank(self) -> (Int, Int) { (@dropped, -@score) }

fn Route.is_out_of_drops(self) -> Bool { @dropped >= drop_limit }

fn Route.then(self, index: Int, turn: Turn) -> Route {
  proved require is_polite(turn.move)

  Route {
    line: shuffle.line_after(turn.steps, @line),
    streak: min(turn.streak, scoring.top_multiplier - 1),  // Longer streaks all score alike.
    dropped: @dropped + turn.dropped(),
    score: @score + turn.points,
    last: (turn.move, index),
  }
}

// Returns the best route from `start` to every line that's at most `distance` places further on.
// Each place has only six possible lines, so the work grows in step with the distance. With
// `by_drops`, it returns the best for each count of drops.
fn explore(start: Game, letters: [u8], distance: Int, by_drops: Bool = false) -> List<Route> {
  origin = Route { line: start.parade.line, streak: start.streak(), dropped: start.parade.dropped }
  var arrivals = List.filled(distance + 1, List<Route>())
  arrivals[0].push(origin)

  var routes = List<Route>()
  for place in 0..=distance {
    var fits_by_line = Map<Line, List<Fit>>()
    for route in best_of_each_kind(arrivals[place], by_drops) {
      invariant every _, choices in fits_by_line {
        every fit in choices { not dictionary.coarse.has(fit.word) }
      }

      index = routes.size
      routes.push(route)
      if not fits_by_line.has(route.line) {
        fits_by_line[route.line] = polite_fits(route.line, letters)
      }

      for turn in turns_from(route, fits_by_line[route.line]) {
        if edit arrivals.get(place + turn.steps.size) is some(there) {
          there.push(route.then(index, turn))
        }
      }
    }
  }

  routes
}

fn turns_from(route: Route, choices: [Fit]) -> List<Turn> {
  drop = Turn.of_drop(route.line.first)
  if route.is_out_of_drops() {
    return if route.line.has_stragglers() { [drop] } else { [] }
  }

  choices.map(fit => Turn.of_word(fit.word, fit.steps, route.streak)) + [drop]
}

// Routes that have the same line and streak have the same future, so only the best is kept.
fn best_of_each_kind(routes: [Route], by_drops: Bool) -> List<Route> {
  var best = Map<(Line, Int, Int), Route>()
  for route in routes {
    kind = (route.line, route.streak, if by_drops { route.dropped } else { 0 })
    edit kept = best.get_or_insert(kind, route)
    if route.rank() < kept.rank() { kept = route }
  }

  best.values()
}

fn best_of(routes: [Route], is_goal: fn(Route) -> Bool) -> Route? {
  routes.filter(is_goal).min_by(route => route.rank())
}

fn Route.moves(self, routes: [Route]) -> List<Move> {
  claim every move in result { is_polite(move) }

  var moves = List<Move>(), last = @last
  while last is some((move, index)) {
    invariant moves.all(is_polite) and if last is some((next, _)) { is_polite(next) }

    moves.push(move)
    last = routes[index].last
  }

  moves.reversed()
}

// Returns the move that begins the best way to the last ant, or through the next stretch of an
// endless line. If the parade can't last that long, it's the way that scores the most before the
// end.
pub fn hint(game: Game) -> Move {
  require not game.is_over()
  claim is_polite(result)

  if game.ants_left() is some(left) {
    return plan(game, left, left, route => route.line.gone == game.length)[0]
  }

  mark = game.parade.line.gone + places_to_last
  plan(game, lasting_range, richest_range, route => {
    route.line.gone > mark and not route.is_out_of_drops()
  })[0]
}

// Returns the best way that `lasts`, within `distance` places, or else the richest within
// `richest_distance`.
fn plan(game: Game, distance: Int, richest_distance: Int, lasts: fn(Route) -> Bool) -> List<Move> {
  claim every move in result { is_polite(move) }

  routes = explore(game, game.letters(), distance)
  if best_of(routes, lasts) is some(lasting) { return lasting.moves(routes) }
  richest_way(game, richest_distance)
}

// When only points matter, a route that has dropped more leaves may be the better one.
fn richest_way(game: Game, distance: Int) -> List<Move> {
  claim every move in result { is_polite(move) }

  routes = explore(game, game.letters(), distance, by_drops: true)
  richest = routes[1..].max_by(route => route.score) else panic("a leaf can always be dropped")
  richest.moves(routes)
}

fn best_way_to(goal: Line, start: Game, letters: [u8]) -> List<Move> {
  routes = explore(start, letters, goal.gone)
  best_of(routes, route => route.line == goal)?.moves(routes) else []
}

// Returns the richest way to deliver all of the first `length` leaves, if there's one that does.
pub fn perfect_parade(number: Int, length: Size) -> Game? {
  claim if result is some(found) { found.number == number and found.length == length }
  claim if result is some(found) {
    found.parade.delivered == length and found.parade.dropped == 0
  }

  claim if result is some(found) { found.moves().all(is_polite) }

  start = Game(number, length: length)
  routes = explore(start, start.letters(), length)
  best = try best_of(routes, route => route.line.gone == length)
  found = Game.replayed(number, best.moves(routes), length: length) catch _ { return none }
  if found.parade.delivered == length { found } else { none }
}

// A better parade sends the very same ants, and drops fewer leaves, or as few for more points.
pub fn better_parade(game: Game) -> Game? {
  claim if result is some(found) { found.parade.line == game.parade.line }
  claim if result is some(found) { found.number == game.number and found.length == game.length }
  claim if result is some(found) { found.moves().all(is_polite) }
  claim if result is some(found) {
    found.parade.delivered > game.parade.delivered
      or (found.parade.delivered == game.parade.delivered and found.score() > game.score())
  }

  goal = game.parade.line
  moves = best_way_to(goal, Game(game.number, length: game.length), game.letters())
  rival = Game.replayed(game.number, moves, length: game.length) catch _ { return none }
  is_better = (rival.parade.dropped, -rival.score()) < (game.parade.dropped, -game.score())
  if is_better and rival.parade.line == goal { rival } else { none }
}
