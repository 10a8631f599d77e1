// A word that's being typed: how the ants line up for it so far, and whether it can be sent.
import ./game { Game, Turn }
import ./line { Line }
import ./parade { Step }
import ./shuffle
import ../words/dictionary

pub type Verdict =
  | empty
  | unfinished
  | unlisted
  | ready(Turn)
  | must_go_next(ant: Int)
  | too_far(ant: Int, gain: Int)
  | missing(letter: u8)

// `steps` spell as much of the text as the ants can, and `rest` is the line behind them. `length`
// is the game's.
pub data Draft { text: Text, steps: List<Step>, rest: Line, length: Size?, verdict: Verdict }

pub type Role = chosen | dropping | within_reach | waiting
pub data Standing { ant: Int, place: Int, role: Role }

pub fn Standing.of_step(step: Step, place: Int) -> Standing {
  Standing { ant: step.ant, place, role: if step.has_leaf { :chosen } else { :dropping } }
}

// This is negative for an ant that has lost places.
pub fn Standing.gain(self) -> Int { @ant - @place }

// An ant that's further back than this isn't worth pointing out.
const nearby = 10

// Keeps only what could be part of a word.
pub fn tidy(typed: Str) -> Text {
  letters = typed.lower_ascii().bytes.filter(byte => byte is 'a'..='z')
  letters.utf8_lossy().first_bytes(dictionary.longest)
}

pub fn Draft.new(game: Game, text: Str) -> Draft {
  // A word that's offered is accepted, for the ants that are lined up and the points that are
  // shown.
  claim if result.verdict is :ready(turn) {
    game.preview(:word(text)) returns sent and turn == sent and result.steps == sent.steps
  }

  var steps = List<Step>(), spelled = 0
  while spelled < text.size {
    invariant spelled == 0
      or shuffle.arrange(text[..spelled], game.parade.line, game.letters()) == steps

    steps = shuffle.arrange(text[..spelled + 1], game.parade.line, game.letters()) else break
    spelled += 1
  }

  rest = shuffle.line_after(steps, game.parade.line)
  verdict = if spelled < text.size {
    obstacle(game, rest, text[spelled])
  } else {
    judge(game, text)
  }

  Draft { text, steps, rest, length: game.length, verdict }
}

fn judge(game: Game, text: Str) -> Verdict {
  if text.is_empty() { return :empty }
  if dictionary.look_up(text) == :start_of_word { return :unfinished }
  turn = game.preview(:word(text)) catch _ { return :unlisted }
  :ready(turn)
}

// Says why no ant in `rest` can bring `letter` next.
fn obstacle(game: Game, rest: Line, letter: u8) -> Verdict {
  // A straggler is never in the way, since it can drop its leaf.
  var line = rest
  while line.is_front_due() and game.parade.line.is_passed_over(line.first) {
    line = line.without(line.first)
  }

  if line.is_front_due() { return :must_go_next(line.first) }
  for position in 0..nearby {
    ant = line.ant_at(position)
    if game.letters().get(ant) == letter { return :too_far(ant, ant - line.gone) }
  }

  :missing(letter)
}

// Says how many of the first `count` positions have an ant.
fn Draft.occupied(self, count: Int) -> Int {
  if @length is some(length) { min(count, length - @start()) } else { count }
}

fn Draft.start(self) -> Int { @rest.gone - @steps.size }

// Returns the text after a tap on the ant at `position`. That adds its letter, or if it's already
// in the word, takes it out with all those behind it.
pub fn Draft.after_tap(self, position: Size, letters: [u8]) -> Text {
  if @occupied(position + 1) <= position { return @text }
  var ants =
    @steps[..min(position, @steps.size)].filter(step => step.has_leaf).map(step => step.ant)
  if position >= @steps.size { ants.push(@rest.ant_at(position - @steps.size)) }
  ants.map(ant => letters[ant]).utf8_lossy()
}

// Returns the first `count` ants, or all that are left, as they stand while this is being typed.
pub fn Draft.lineup(self, count: Int) -> List<Standing> {
  start = @start()
  List.filled_by(@occupied(count), position => {
    if @steps.get(position) is some(step) { return Standing.of_step(step, start + position) }
    ant = @rest.ant_at(position - @steps.size)
    role: Role = if @rest.can_send(ant) { :within_reach } else { :waiting }
    Standing { ant, place: start + position, role }
  })
}
