// The parade that's open, and what a player can do to it.
import widgets/toasts
import ./address { ParadeName }
import ./rules/draft { Draft }
import ./rules/game { Move }
import ./rules/scout
import ./sitting { Sitting, default_parade, unsaved_parade }
import ./sound
import ./typing

var sitting = Sitting(address.named() else default_parade())

// This goes up whenever a parade is opened, tried again or brought up to date.
pub var games_started = 0

pub live mode = @sitting.mode
pub live day = @sitting.day()
pub live name = @sitting.name()
pub live current = @sitting.attempt.game
pub live hints_used = @sitting.attempt.hinted.size
pub live hints_left = @sitting.attempt.hints_left()
pub live can_hint = @sitting.attempt.can_hint()
pub live take_backs_used = @sitting.attempt.taken_back.size
pub live take_backs_left = @sitting.attempt.take_backs_left()
pub live can_take_back = @sitting.attempt.can_take_back()
pub live word = Draft(@current, typing.text)

pub fn open(name: ParadeName) { start_and_name(Sitting(name)) }

// It isn't saved until it's been played in, but the address brings it back.
pub fn open_new_parade() { open(unsaved_parade()) }

pub fn try_again() {
  next = @sitting.begin_next_try() else return catch_up()

  // The address doesn't take a practice's day until it's been played in.
  if next.mode is :practice(_) { start(next) } else { start_and_name(next) }
}

fn start(take next: Sitting) {
  @sitting = next
  @games_started += 1
  typing.clear()
}

fn start_and_name(take next: Sitting) {
  start(next)
  address.point_to(@name)
}

pub fn tap(position: Int) {
  if position < 0 or @current.is_over() { return }
  typing.set(@word.after_tap(position, @current.letters()))
}

pub fn send_word() {
  if not typing.text.is_empty() { play(:word(typing.text)) }
}

pub fn drop_leaf() { play(:drop) }

fn play(move: Move) {
  @sitting.attempt.play(move) catch _ { return typing.refuse() }
  if @current.turns.last() is some(turn) { sound.outcome(turn) }

  // After the tenth drop, the ants that were passed over can only drop their leaves too. Ending the
  // game does that for the player, who has no choice left to make.
  if @current.is_out_of_drops() { @sitting.attempt.end() }
  clear_and_save()
}

pub fn take_back() {
  if @sitting.attempt.take_back() { clear_and_save() }
}

pub fn finish() {
  @sitting.attempt.end()
  clear_and_save()
}

// A tab usually learns that it's behind by saving, but a hint to drop a leaf saves nothing.
pub fn take_hint() {
  if not @can_hint { return }
  if @sitting.is_earlier_try() { catch_up() } else { give_hint(scout.hint(@current)) }
}

fn give_hint(move: Move) {
  match move {
    :word(text) => {
      @sitting.attempt.use_hint()
      typing.set(text)
      save()
    }
    :drop => toasts.show("The scouts would drop a leaf here. That hint was free.")
  }
}

fn clear_and_save() {
  typing.clear()
  save()
}

fn save() {
  address.point_to(@name)
  @sitting.mode = @sitting.save() else return catch_up()
}

// Another tab has taken the parade further, so what was just done here gives way to that.
fn catch_up() {
  start_and_name(@sitting.reloaded())
  toasts.show("This parade went on in another tab, so it’s been brought up to date.")
}
