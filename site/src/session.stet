// The game that's being played.
import time { Date }
import widgets/toasts
import ./address { ParadeName }
import ./calendar
import ./diary
import ./rules/attempt { Attempt }
import ./rules/daily { Day }
import ./rules/draft { Draft }
import ./rules/game { Game, Move }
import ./rules/scout
import ./saves
import ./sound
import ./typing

pub type Mode = numbered(try_number: Int) | first_try(Day) | practice(Day)
data Sitting { mode: Mode, attempt: Attempt }

var loaded = load_addressed()

pub var mode = @loaded.mode
var this_try = @loaded.attempt
pub var games_started = 0

pub live current = @this_try.game
pub live day: Day? = if @mode is :first_try(day) | :practice(day) { day } else { none }

pub live name: ParadeName = if @day is some(day) {
  :day(day.date)
} else {
  :number(@current.number)
}

pub live hints_used = @this_try.hinted.size
pub live hints_left = @this_try.hints_left()
pub live can_hint = @this_try.can_hint()
pub live take_backs_used = @this_try.taken_back.size
pub live take_backs_left = @this_try.take_backs_left()
pub live can_take_back = @this_try.can_take_back()
pub live word = Draft(@current, typing.text)

fn load_addressed() -> Sitting {
  match address.named() {
    some(:day(date)) => load_day(Day(date))
    some(:number(number)) => load_numbered(number)
    none => if saves.unfinished_number() is some(number) {
      load_numbered(number)
    } else {
      load_day(Day(calendar.today()))
    }
  }
}

fn load_numbered(number: Int) -> Sitting {
  Sitting { mode: :numbered(saves.latest_try(number)), attempt: saves.load(number) }
}

fn load_day(day: Day) -> Sitting {
  resumed = diary.load(day) else return practice(day)
  Sitting { mode: :first_try(day), attempt: resumed }
}

fn practice(day: Day) -> Sitting {
  Sitting { mode: :practice(day), attempt: Attempt(day.start()) }
}

fn unplayed_number() -> Int {
  loop {
    number = 1 + Random.below(address.highest_number)
    if not saves.has(number) { return number }
  }
}

pub fn open_day(date: Date) {
  start(load_day(Day(date)))
  address.point_to(@name)
}

pub fn open_numbered(number: Int) {
  start(load_numbered(number))
  address.point_to(@name)
}

// It isn't saved until it's been played in, but the address brings it back.
pub fn open_new_parade() { open_numbered(unplayed_number()) }

pub fn try_again() {
  match @mode {
    :numbered(try_number) => if saves.begin_next_try(@this_try, try_number) {
      open_numbered(@current.number)
    } else {
      catch_up()
    }
    :first_try(day) | :practice(day) => start(practice(day))
  }
}

fn start(sitting: Sitting) {
  @mode = sitting.mode
  @this_try = sitting.attempt
  @games_started += 1
  typing.clear()
}

pub fn finish() {
  @this_try.end()
  clear_and_save()
}

pub fn tap(position: Int) {
  if position < 0 or @current.is_over() { return }
  typing.set(@word.after_tap(position, @current.letters()))
}

// Types the scout's word. Returns false, and uses up no hint, if the scout would drop a leaf.
pub fn take_hint() -> Bool {
  // A hint that's free saves nothing, so it wouldn't find out about a later try.
  if @mode is :numbered(try_number) and saves.has_later_try(@current.number, try_number) {
    catch_up()
    return true
  }

  :word(text) = scout.hint(@current) else return false
  @this_try.use_hint()
  typing.set(text)
  save()
  true
}

pub fn send_word() {
  if not typing.text.is_empty() { play(:word(typing.text)) }
}

pub fn drop_leaf() { play(:drop) }

pub fn take_back() {
  if @this_try.take_back() { clear_and_save() }
}

fn play(move: Move) {
  @this_try.play(move) catch _ {
    typing.refuse()
    return
  }

  if @current.turns.last() is some(turn) { sound.outcome(turn) }
  if @current.is_out_of_drops() { @this_try.end() }
  clear_and_save()
}

fn clear_and_save() {
  typing.clear()
  save()
}

fn save() {
  address.point_to(@name)
  match @mode {
    :numbered(try_number) => if saves.save(@this_try, try_number) is some(saved_try) {
      @mode = :numbered(saved_try)
    } else {
      catch_up()
    }
    :first_try(day) => if not diary.save(day, @this_try) { catch_up() }
    :practice(_) => return
  }
}

// Another tab has taken the parade further, so what was just done here gives way to that.
fn catch_up() {
  start(if @day is some(day) { load_day(day) } else { load_numbered(@current.number) })
  address.point_to(@name)
  toasts.show("This parade went on in another tab, so it’s been brought up to date.")
}
