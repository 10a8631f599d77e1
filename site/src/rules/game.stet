// One game: the words and drops that a player has made, and what they came to.
import ./leaves { Leaves }
import ./line { Line }
import ./parade { Parade, Step }
import ./scoring
import ./shuffle
import ../words/dictionary

part proofs/game

pub const drop_limit = 10

// Letters are settled this far ahead, which is more than a word can reach or a screen can show.
pub const lookahead = 64

pub type Move = word(Text) | drop
pub type Refusal = game_over | not_a_word | out_of_reach

// A move and its outcome. `streak` counts the words in the unbroken run that it leaves.
pub data Turn { move: Move, steps: List<Step>, points: Int, streak: Int }

// A word delivers a leaf for each of its letters, and a drop delivers none.
pub spec fn Move.leaves(self) -> Int {
  if self is :word(word) { word.size } else { 0 }
}

// A word's ants spell it, and a drop is one ant without its leaf.
pub spec fn Turn.matches_its_move(self, letters: [u8]) -> Bool {
  match @move {
    :word(word) => shuffle.spells(@steps, word, letters)
    :drop => @steps.size == 1 and not @steps[0].has_leaf
  }
}

// A word's `streak` is its position in its run, and any dropped leaf breaks the run before it. A
// word of n letters scores n(n − 1)/2 times that position, up to five.
pub spec fn Turn.is_scored_after(self, streak: Int) -> Bool {
  :word(word) = @move else return @points == 0 and @streak == 0
  position = if @steps.all(step => step.has_leaf) { streak + 1 } else { 1 }
  @streak == position and @points == word.size * (word.size - 1) / 2 * min(position, 5)
}

pub fn Turn.dropped(self) -> Int { shuffle.drop_count(@steps) }

// A word that makes a straggler drop its leaf breaks the run, and is the first of a new one.
pub fn Turn.of_word(word: Str, take steps: List<Step>, streak: Int) -> Turn {
  unbroken = if shuffle.drop_count(steps) == 0 { streak } else { 0 }
  Turn {
    move: :word(word),
    steps,
    points: scoring.points(word.size, unbroken),
    streak: unbroken + 1,
  }
}

pub fn Turn.of_drop(ant: Int) -> Turn {
  Turn { move: :drop, steps: [Step { ant, has_leaf: false }], points: 0, streak: 0 }
}

pub type Game {
  pub readonly number: Int,
  pub readonly length: Size?,  // This is none if the line never runs out.
  pub readonly parade: Parade,
  pub readonly turns: List<Turn>,
  leaves: Leaves,
  was_ended: Bool,
}
  // An endless line's letters are always settled far ahead. One that has a last ant has all of its
  // letters and no others, and no ant that's behind the last is ever sent.
  claim @leaves.known().size >= (@length else (@parade.line.gone + lookahead))
  claim if @length is some(length) { @letters().size == length and @parade.line.is_within(length) }
  claim if @length is some(length) {
    every step in @parade.steps { step.ant < length }
  }
  // A settled letter never changes.
  claim every method { @letters().starts_with((old self).letters()) }
  // The turns hold just the ants of the parade, in order, and one that's been made never changes.
  claim @parade.steps == @turns.flat_map(turn => turn.steps)
  claim every turn in @turns { turn.matches_its_move(@letters()) }
  claim @parade.delivered == @turns.sum(turn => turn.move.leaves())
  claim @parade.dropped == @turns.sum(turn => turn.steps.size - turn.move.leaves())
  // Each turn is scored by the rules, and none loses points.
  claim every i, turn in @turns {
    turn.is_scored_after(if i == 0 { 0 } else { @turns[i - 1].streak })
  }
  claim every turn in @turns { turn.points >= 0 and turn.streak >= 0 }
  // A game that has been ended has no stragglers left.
  claim not (@was_ended and @parade.line.has_stragglers())
  claim every method { @number == old @number and @length == old @length }
  claim every method { @turns.starts_with(old @turns) }

// Games that have the same number have the same ants. With a `length`, the line is cut short.
pub fn Game.new(number: Int, length: Size? = none) -> Game {
  claim result.number == number and result.length == length and result.turns.is_empty()
  claim result.score() == 0 and result.is_over() == (length == 0)

  var leaves = Leaves(number)
  leaves.extend_to(length else lookahead)
  Game { number, length, parade: Parade(), turns: [], leaves, was_ended: false }
}

pub fn Game.letters(self) -> [u8] {
  if @length is some(length) { @leaves.known()[..length] } else { @leaves.known() }
}

pub fn Game.ants_left(self) -> Int? { (try @length) - @parade.line.gone }
pub fn Game.moves(self) -> List<Move> { @turns.map(turn => turn.move) }
pub fn Game.score(self) -> Int { @turns.sum(turn => turn.points) }
pub fn Game.streak(self) -> Int { @turns.last()?.streak else 0 }
pub fn Game.is_out_of_drops(self) -> Bool { @parade.dropped >= drop_limit }

// No word can follow the tenth drop, but any stragglers still have to drop their leaves.
pub fn Game.is_over(self) -> Bool {
  // However a parade ends, every ant that was passed over has delivered its leaf or dropped it.
  claim every ant: Int { not (result and @parade.line.is_passed_over(ant)) }

  @was_ended or @ants_left() == 0 or (@is_out_of_drops() and not @parade.line.has_stragglers())
}

// The ants that were passed over have no word left to join, so they drop their leaves.
pub fn Game.end(edit self) {
  spec before = old @parade
  claim @is_over() and @turns.sum(turn => turn.points) == (old @turns).sum(turn => turn.points)
  claim @parade.steps.starts_with(before.steps) and @parade.delivered == before.delivered
  claim every ant: Int {
    @parade.line.is_waiting(ant)
      == (before.line.is_waiting(ant) and not before.line.is_passed_over(ant))
  }

  claim if not before.line.has_stragglers() {
    identical(self, Game { ..old self, was_ended: true })
  }

  while @parade.line.has_stragglers() {
    invariant @turns.sum(turn => turn.points) == (old @turns).sum(turn => turn.points)
    invariant @parade.steps.starts_with(before.steps) and @parade.delivered == before.delivered
    invariant before.line.has_stragglers() or identical(self, old self)
    invariant every ant: Int {
      (@parade.line.is_waiting(ant) and not @parade.line.is_passed_over(ant))
        == (before.line.is_waiting(ant) and not before.line.is_passed_over(ant))
    }

    @play(:drop) catch _ { panic("a straggler can always drop its leaf") }
  }

  @was_ended = true
}

// Returns the words of each unbroken run.
pub fn Game.runs(self) -> List<List<Text>> {
  // Every word is there, in order, at the position in its run that it was scored for.
  claim result.flat_map(run => run) == @turns.flat_map(turn => turn.words())
  claim result.flat_map(positions) == @turns.flat_map(turn => turn.positions())

  // The garden grows by a leaf for each letter, so it has just the leaves that were delivered.
  claim result.sum(run => run.sum(word => word.size)) == @parade.delivered

  var runs = List<List<Text>>()
  for done, turn in @turns {
    invariant runs.flat_map(run => run) == @turns[..done].flat_map(turn => turn.words())
    invariant runs.flat_map(positions) == @turns[..done].flat_map(turn => turn.positions())
    invariant runs.sum(run => run.sum(word => word.size))
      == @turns[..done].sum(turn => turn.move.leaves())
    invariant if done > 0 and @turns[done - 1].streak > 0 {
      runs.last()?.size == @turns[done - 1].streak
    }

    :word(word) = turn.move else continue
    if turn.streak == 1 { runs.push([]) }
    runs[runs.size - 1].push(word)
  }

  runs
}

spec fn Turn.words(self) -> [Text] {
  if @move is :word(word) { [word] } else { [] }
}

spec fn Turn.positions(self) -> [Int] {
  if @move is :word(_) { [@streak] } else { [] }
}

spec fn positions(run: List<Text>) -> [Int] { range_list(1, run.size + 1) }

// Counts the moves that two games make alike before they first differ.
pub fn Game.moves_shared_with(self, other: Game) -> Int {
  for i, turn in @turns {
    if other.turns.get(i) != turn { return i }
  }

  @turns.size
}

// Says what a move would come to, without making it.
pub fn Game.preview(self, move: Move) -> Turn {
  claim succeeds == @allows(move, @letters())
  claim if succeeds { result.move == move and result.matches_its_move(@letters()) }
  claim if succeeds { result.steps.count(step => step.has_leaf) == move.leaves() }
  claim if succeeds {
    result.is_scored_after(@streak()) and result.points >= 0 and result.streak >= 0
  }

  claim if succeeds and move is :word(word) { @is_legal(result.steps, word, @letters()) }
  claim if succeeds and move != :drop { settles_stragglers(result.steps, @parade.line) }
  claim if succeeds and @length is some(length) {
    every step in result.steps { step.ant < length }
  }

  if @is_over() { fail Refusal.game_over }
  :word(word) = move else return Turn.of_drop(@parade.line.first)
  if @is_out_of_drops() { fail Refusal.game_over }
  if not dictionary.has(word) { fail Refusal.not_a_word }
  steps = shuffle.arrange(word, @parade.line, @letters()) else fail Refusal.out_of_reach
  proof legal_words_keep_the_rules(self, steps, word)
  Turn.of_word(word, steps, @streak())
}

pub fn Game.play(edit self, move: Move) {
  // A move is judged by the whole line. If that's endless, it makes no difference how it goes on.
  claim succeeds == (old self).allows(move, (old self).letters())
  claim every further: List<u8> {
    if @length is none and further.starts_with((old self).letters()) {
      succeeds == (old self).allows(move, further)
    }
  } by {
    enough_is_settled(old self, move, further)
  }

  claim if fails { identical(self, old self) }

  // The ants that join the parade are a legal shuffle for the word, behind those that have gone.
  spec before = old @parade
  claim @parade.steps[..before.steps.size] == before.steps
  claim if succeeds and move is :word(word) {
    (old self).is_legal(@sent_since(before), word, (old self).letters())
  }

  // No other assignment would have dropped fewer leaves, or as few with earlier ants.
  claim every other: List<Step> {
    if succeeds and move is :word(word) and (old self).is_legal(other, word, (old self).letters()) {
      shuffle.is_preferred(@sent_since(before), other)
        and @parade.dropped - before.dropped <= other.count(step => not step.has_leaf)
    }
  }

  claim if succeeds and move != :drop { settles_stragglers(@sent_since(before), before.line) }

  // A drop sends just the front ant, without its leaf.
  claim if succeeds and move == :drop {
    @parade.steps == before.steps + [Step { ant: before.line.first, has_leaf: false }]
      and @parade.line == before.line.without(before.line.first)
  }

  // The move is recorded as one more turn, which is the one that its preview showed.
  claim if succeeds { @moves() == (old self).moves() + [move] }
  claim if succeeds { @turns == old @turns + [(old self).preview(move)] }
  claim if succeeds {
    @score() == (old self).score() + (old self).preview(move).points
  }

  claim @was_ended == old @was_ended

  turn = @preview(move)
  for sent, step in turn.steps {
    invariant @parade.steps == before.steps + turn.steps[..sent]
    invariant if @length is some(length) { @parade.line.is_within(length) }
    invariant if move == :drop {
      @parade.line == if sent == 0 { before.line } else { before.line.without(before.line.first) }
    }

    @parade.send(step)
  }

  @turns.push(turn)
  if @length is none { @leaves.extend_to(@parade.line.gone + lookahead) }
  prove @letters().starts_with((old self).letters())
  prove every made in @turns { made.matches_its_move(@letters()) } by {
    later_letters_change_no_turn(made, (old self).letters(), @letters())
  }

  prove @sent_since(before) == (old self).preview(move).steps
}

// Until the tenth drop, a leaf can always be dropped, and a listed word is accepted exactly when
// some assignment of ants makes it legal. After it, only a straggler can drop its leaf. No move
// follows the last ant.
pub spec fn Game.allows(self, move: Move, letters: [u8]) -> Bool {
  not @was_ended and @length != @parade.steps.size and match move {
    :drop => @parade.dropped < 10 or @parade.line.is_passed_over(@parade.line.first)
    :word(word) => @parade.dropped < 10
      and dictionary.all.has(word)
      and any steps: List<Step> { @is_legal(steps, word, letters) }
  }
}

pub spec fn Game.is_legal(self, steps: [Step], word: [u8], letters: [u8]) -> Bool {
  shuffle.is_legal(steps, word, @parade.line, letters, shuffle.stragglers_of(@parade.line))
}

// Each ant that was passed over joins the word or drops its leaf, and no other ant drops one.
pub spec fn settles_stragglers(steps: [Step], line: Line) -> Bool {
  (every ant: Int {
    if line.is_passed_over(ant) { steps.any(step => step.ant == ant) }
  }) and every step in steps { step.has_leaf or line.is_passed_over(step.ant) }
}

pub spec fn Game.sent_since(self, before: Parade) -> [Step] {
  @parade.steps[min(before.steps.size, @parade.steps.size)..]
}

// Plays the moves from the start, and fails if one of them is refused.
pub fn Game.replayed(number: Int, moves: [Move], length: Size? = none) -> Game {
  claim if succeeds { result.number == number and result.moves() == moves }
  claim if succeeds { result.length == length }

  var game = Game(number, length: length)
  for move in moves { game.play(move) }
  game
}

// Plays all but the last move again from the start, so nothing of that move is left behind.
pub fn Game.before_last_move(self) -> Game {
  require not @turns.is_empty()

  Game.replayed(@number, @moves()[..@turns.size - 1], length: @length) catch _ {
    panic("a move that was accepted before was refused")
  }
}
