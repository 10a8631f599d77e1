// The motion of the ants. Each one heads for where the game says that it is, so play never waits
// for the picture, and a word can be sent while the last is still on its way.
import ../rules/draft { Draft, Standing }
import ../rules/game { Game }

// An ant that has been sent walks this many places past the front before it's home.
pub const journey = 14.0

const places_a_second = 5.5
const float_seconds = 2.2

pub data Walker {
  standing: Standing,
  place: F64,  // This eases toward the place where it should stand.
  marched: F64,
  lift: F64 = 0.0,  // How high it holds its leaf, from 0 to 1.
  is_sent: Bool = false,
}

// This counts places from the front of the line, and is negative beyond it.
pub fn Walker.position(self) -> F64 { @place - @marched }

pub fn Walker.has_leaf(self) -> Bool { not (@is_sent and @standing.role == :dropping) }

// These drift for a moment and then go. An `age` runs from 0 to 1.
pub data FallingLeaf { ant: Int, position: F64, age: F64 = 0.0 }
pub data Cheer { points: Int, position: F64, age: F64 = 0.0 }

pub data March {
  walkers: Map<Int, Walker> = Map(),
  falling: List<FallingLeaf> = [],
  cheers: List<Cheer> = [],
  front: F64,
  arrived: Int,
  turns_seen: Int,
  clock: F64 = 0.0,
}

// Every ant that has been sent is already home.
pub fn March.at_rest(game: Game) -> March {
  gone = game.parade.line.gone
  March { front: F64(gone), arrived: gone, turns_seen: game.turns.size }
}

pub fn ease(from: F64, to: F64, amount: F64) -> F64 { to + (from - to) * (-amount).exp() }

pub fn March.advance(edit self, seconds: F64, game: Game, word: Draft, visible: Int) {
  @clock += seconds
  gone = game.parade.line.gone

  // The line hurries if it has fallen behind a quick player.
  stride = max(places_a_second, F64(gone) - @front) * seconds
  for place in @arrived..gone { @walk_home(place, game, stride, seconds) }
  @front = min(@front + stride, F64(gone))
  for standing in word.lineup(visible) {
    @steer(standing, seconds)
    @walkers[standing.ant].marched = @front
  }

  @count_arrivals(game)
  @float_away(game, seconds)
}

fn March.steer(edit self, standing: Standing, seconds: F64) {
  place = F64(standing.place)
  newcomer = Walker { standing, place, marched: @front }
  edit walker = @walkers.get_or_insert(standing.ant, newcomer)
  walker.standing = standing
  walker.place = ease(walker.place, place, seconds * 11.0)
  walker.lift = ease(walker.lift, if standing.role == :chosen { 1.0 } else { 0.0 }, seconds * 14.0)
}

fn March.walk_home(edit self, place: Int, game: Game, stride: F64, seconds: F64) {
  step = game.parade.steps[place]
  @steer(Standing.of_step(step, place), seconds)
  edit walker = @walkers[step.ant]
  if not walker.is_sent and not step.has_leaf {
    @falling.push(FallingLeaf { ant: step.ant, position: walker.position() })
  }

  walker.is_sent = true
  walker.marched += stride
}

fn March.count_arrivals(edit self, game: Game) {
  while game.parade.steps.get(@arrived) is some(step) and @walkers[step.ant].position() < -journey {
    _ = @walkers.swap_remove(step.ant)
    @arrived += 1
  }
}

fn March.float_away(edit self, game: Game, seconds: F64) {
  for turn in game.turns[@turns_seen..] {
    if turn.points == 0 { continue }
    @cheers.push(Cheer { points: turn.points, position: F64(turn.steps.size - 1) / 2.0 })
  }

  @turns_seen = game.turns.size
  for edit cheer in @cheers { cheer.age += seconds / float_seconds }
  for edit leaf in @falling { leaf.age += seconds / float_seconds }
  @cheers.retain(cheer => cheer.age < 1.0)
  @falling.retain(leaf => leaf.age < 1.0)
}
