// What follows from a shuffle's being legal, each by induction on its steps.
part of shuffle

pub proof fn legal_shuffles_spell(
  steps: [Step],
  word: [u8],
  line: Line,
  letters: [u8],
  stragglers: [Int],
) {
  require is_legal(steps, word, line, letters, stragglers)

  claim spells(steps, word, letters) and steps.count(step => step.has_leaf) == word.size
  claim every step in steps { step.has_leaf or stragglers.has(step.ant) }

  if steps.first() is some(step) {
    unspelled = if step.has_leaf { word[1..] } else { word }
    legal_shuffles_spell(steps[1..], unspelled, line.without(step.ant), letters, stragglers)
  }
}

// A legal shuffle sends every ant whose last possible place it fills.
pub proof fn legal_shuffles_strand_nobody(
  steps: [Step],
  word: [u8],
  line: Line,
  letters: [u8],
  stragglers: [Int],
  ant: Int,
) {
  require is_legal(steps, word, line, letters, stragglers)
  require line.is_waiting(ant) and ant + 2 < line.gone + steps.size
  require line.gone + steps.size + 2 < Int.max_value()  // So that counting places can't overflow.
  claim steps.any(step => step.ant == ant)

  if steps.first() is some(step) and step.ant != ant {
    unspelled = if step.has_leaf { word[1..] } else { word }
    legal_shuffles_strand_nobody(
      steps[1..],
      unspelled,
      line.without(step.ant),
      letters,
      stragglers,
      ant,
    )
  }
}

// A word fills a place for each letter, and each straggler's place is within two of its own, so the
// letters that are further down the line make no difference to what's legal.
pub proof fn far_letters_are_ignored(
  steps: [Step],
  word: [u8],
  line: Line,
  near: [u8],
  further: [u8],
  stragglers: [Int],
) {
  require further.starts_with(near)
  require line.gone + word.size + 2 <= near.size
  require every ant in stragglers { ant + word.size + 5 <= near.size }
  claim is_legal(steps, word, line, further, stragglers)
    == is_legal(steps, word, line, near, stragglers)

  if steps.first() is some(step)
      and word.size > 0
      and line.can_send(step.ant)
      and (step.has_leaf or stragglers.has(step.ant)) {
    unspelled = if step.has_leaf { word[1..] } else { word }
    far_letters_are_ignored(
      steps[1..],
      unspelled,
      line.without(step.ant),
      near,
      further,
      stragglers,
    )
  }
}
