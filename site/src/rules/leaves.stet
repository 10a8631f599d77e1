// The endless supply of letters. It hands out the letters of familiar words by shuffling ants as a
// player would, so there's always a way through that drops no leaf.
import random
import ./line { Line }
import ../words/dictionary

// The first ants are only lightly shuffled, to ease a player in.
const gentle_start = 16

pub type Leaves { rng: random.Rng, letters: List<u8>, unlettered: Line }
  // Once an ant's letter is settled, it never changes.
  claim every method { @known().starts_with((old self).known()) }
  claim every ant: Int { ant < @letters.size or @unlettered.is_waiting(ant) }

pub fn Leaves.new(seed: Int) -> Leaves {
  Leaves { rng: random.new(seed), letters: [], unlettered: Line() }
}

// Returns the letters that have been settled so far, in the ants' original order.
pub fn Leaves.known(self) -> [u8] { @letters[..@unlettered.first] }

pub fn Leaves.extend_to(edit self, count: Int) {
  claim @known().size >= count

  while @unlettered.first < count {
    word = dictionary.planted[@rng.below(dictionary.planted.size)]
    for letter in word.bytes { @hand_out(letter) }
  }
}

fn Leaves.hand_out(edit self, letter: u8) {
  is_in_order = @rng.chance(if @unlettered.gone < gentle_start { 0.45 } else { 0.2 })
  position = if is_in_order or @unlettered.is_front_due() { 0 } else { @rng.below(3) }
  ant = @unlettered.ant_at(position)
  while @letters.size <= ant { @letters.push(' ') }
  @letters[ant] = letter
  @unlettered = @unlettered.without(ant)
}
