// The game that's being played, and the word that's being typed.
import browser
import router
import widgets/toasts
import ./rules/draft { Draft, tidy }
import ./rules/game { Game, Move }
import ./rules/scout
import ./saves
import ./sound

const highest_number = 99_999
pub const hints_per_parade = 3

var loaded = saves.load(linked_number() else saves.unfinished_number() else unplayed_number())

pub var current = @loaded.0
pub var games_started = 0
pub var typed = ""

// This is true from when a word is refused until it's edited.
pub var was_refused = false

// These are the places where a hint was given. It costs nothing to hear one again.
var hinted = @loaded.1

pub live hints_left = hints_per_parade - @hinted.size
pub live can_hint = @hints_left > 0 or @hinted.has(@current.parade.line.gone)
pub live word = Draft(@current, @typed)

fn linked_number() -> Int? {
  number = try router.query("parade")?.to_int()
  if 1 <= number <= highest_number { number } else { none }
}

fn unplayed_number() -> Int {
  loop {
    number = 1 + Random.below(highest_number)
    if not saves.has(number) { return number }
  }
}

pub fn link() -> Text {
  "{window.location.origin}{window.location.pathname}?parade={@current.number}"
}

pub fn start_another() {
  start(unplayed_number())
  save()
}

pub fn try_again() {
  saves.forget(@current, @hinted)
  start(@current.number)

  // If this parade has made room for another tab's, it mustn't push one out until it's played.
  if saves.has_room_for(@current.number) { save() }
}

fn start(number: Int) {
  @current = Game(number)
  @hinted = []
  @games_started += 1
  set_typed("")
}

pub fn finish() {
  @current.end()
  clear_and_save()
}

pub fn set_typed(text: Str) {
  letters = tidy(text)
  if letters.size > @typed.size { sound.letter(letters.size) }
  @typed = letters
  @was_refused = false
}

pub fn tap(position: Int) {
  if position < 0 or @current.is_over() { return }
  set_typed(@word.after_tap(position, @current.letters()))
}

// Types the scout's word. Returns false, and uses up no hint, if the scout would drop a leaf.
pub fn take_hint() -> Bool {
  :word(text) = scout.hint(@current) else return false
  if not @hinted.has(@current.parade.line.gone) { @hinted.push(@current.parade.line.gone) }
  set_typed(text)
  save()
  true
}

pub fn send_word() {
  if not @typed.is_empty() { play(:word(@typed)) }
}

pub fn drop_leaf() { play(:drop) }

fn play(move: Move) {
  @current.play(move) catch _ {
    @was_refused = true
    return
  }

  if @current.turns.last() is some(turn) { sound.outcome(turn) }
  if @current.is_out_of_drops() { @current.end() }
  clear_and_save()
}

fn clear_and_save() {
  set_typed("")
  save()
}

fn save() {
  // The address names the parade, so that a reload finds it whatever else has been saved since.
  if linked_number() != @current.number { router.replace("?parade={@current.number}") }
  if not saves.save(@current, @hinted) { catch_up() }
}

// Another tab has taken the parade further, so what was just done here gives way to that.
fn catch_up() {
  (latest, its_hints) = saves.load(@current.number)
  @current = latest
  @hinted = its_hints
  @games_started += 1
  set_typed("")
  toasts.show("This parade went on in another tab, so it’s been brought up to date.")
}
