// The game that's being played, and the word that's being typed.
import browser
import router
import ./rules/draft { Draft, tidy }
import ./rules/game { Game, Move }

const highest_number = 99_999

pub var current = Game(linked_number() else random_number())
pub var games_started = 0
pub var typed = ""

// This is true from when a word is refused until it's edited.
pub var was_refused = false

pub live word = Draft(@current, @typed)

fn linked_number() -> Int? {
  number = try router.query("parade")?.to_int()
  if 1 <= number <= highest_number { number } else { none }
}

fn random_number() -> Int { 1 + Random.below(highest_number) }

pub fn another_number() -> Int {
  1 + (@current.number + Random.below(highest_number - 1)) % highest_number
}

pub fn link() -> Text {
  "{window.location.origin}{window.location.pathname}?parade={@current.number}"
}

pub fn start(number: Int) {
  @current = Game(number)
  @games_started += 1
  set_typed("")
  router.replace("?parade={number}")
}

pub fn finish() {
  @current.end()
  set_typed("")
}

pub fn set_typed(text: Str) {
  @typed = tidy(text)
  @was_refused = false
}

pub fn send_word() {
  if not @typed.is_empty() { play(:word(@typed)) }
}

pub fn drop_leaf() { play(:drop) }

fn play(move: Move) {
  @current.play(move) catch _ {
    @was_refused = true
    return
  }

  set_typed("")
}
