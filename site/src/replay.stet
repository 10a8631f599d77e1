// Plays the better parade on the stage, a letter at a time, in place of the player's own.
import ./rules/draft { Draft }
import ./rules/game { Game }
import ./rules/scout
import ./session

pub live better: Game? = if session.current.is_over() {
  scout.better_parade(session.current)
} else {
  none
}

pub data Cut { games_started: Int, take_backs: Int, jumps: Int }

var replayed: Game? = none
var typed = ""
var jumps = 0
pub var is_playing = false

// This is the number of moves that have been replayed, while the replay is on the stage.
pub live position = @replayed?.turns.size

pub live shown = @replayed else session.current
pub live word = if @replayed is none { session.word } else { Draft(@shown, @typed) }

// This changes whenever what's shown doesn't follow on from what was shown before.
pub live cut = Cut {
  games_started: session.games_started,
  take_backs: session.take_backs_used,
  jumps: @jumps,
}

pub fn watch_from(turn: Int) {
  rival = @better else return
  @replayed = Game.replayed(rival.number, rival.moves()[..turn], length: rival.length) catch _ {
    panic("a move of the better parade was refused")
  }

  @typed = ""
  @is_playing = true
  @jumps += 1
}

// A replay begins where the two parades part ways.
pub fn toggle() {
  rival = @better else return
  if @position is some(done) and done < rival.turns.size {
    @is_playing = not @is_playing
  } else {
    watch_from(rival.moves_shared_with(session.current))
  }
}

pub fn close() {
  @replayed = none
  @is_playing = false
  @jumps += 1
}

// However a parade is left, its replay goes with it, before the page is next drawn.
task close_with_parade {
  restart on session.games_started

  close()
}

task play {
  run while @is_playing
  restart on @jumps

  await sleep(600ms)
  loop { await sleep(take_step()) }
}

// Types a letter or makes a move, and returns how long to leave that on show.
fn take_step() -> Duration {
  turn = @better?.turns.get(@shown.turns.size) else {
    @is_playing = false
    return 1s
  }

  if turn.move is :word(text) and @typed != text {
    @typed = text[..@typed.size + 1]
    return if @typed == text { 700ms } else { 300ms }
  }

  if edit @replayed is some(so_far) {
    so_far.play(turn.move) catch _ { panic("a move of the better parade was refused") }
  }

  @typed = ""
  1300ms
}
