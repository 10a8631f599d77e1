// Finds the ants that spell a word. In this file, `letters[ant]` is the letter on that ant's leaf.
import ./line { Line }
import ./parade { Step }

part proofs/shuffle

// A shuffle is legal if each ant may take its place, the leaves spell the word, and the only ants
// that come without a leaf are `stragglers`, which an earlier word passed over.
pub spec fn is_legal(
  steps: [Step],
  word: [u8],
  line: Line,
  letters: [u8],
  stragglers: [Int],
) -> Bool {
  if steps.is_empty() or word.is_empty() { return steps.is_empty() and word.is_empty() }
  step = steps[0]
  line.can_send(step.ant)
    and (if step.has_leaf { letters.get(step.ant) == word[0] } else { stragglers.has(step.ant) })
    and is_legal(
      steps[1..],
      if step.has_leaf { word[1..] } else { word },
      line.without(step.ant),
      letters,
      stragglers,
    )
}

// The leaves that these steps deliver are the letters of the word, in order, and no others.
pub spec fn spells(steps: [Step], word: [u8], letters: [u8]) -> Bool {
  carriers = steps.filter(step => step.has_leaf)
  carriers.size == word.size and every i, step in carriers { letters.get(step.ant) == word[i] }
}

pub fn drop_count(steps: [Step]) -> Int { steps.count(step => not step.has_leaf) }

// The shuffle that drops fewer leaves is preferred. A tie is settled at the first step that
// differs, for the earlier ant, or for the one that keeps its leaf.
pub spec fn is_preferred(steps: [Step], other: [Step]) -> Bool {
  drops = steps.count(step => not step.has_leaf)
  other_drops = other.count(step => not step.has_leaf)
  drops < other_drops or (drops == other_drops and is_no_later(steps, other))
}

spec fn is_no_later(steps: [Step], other: [Step]) -> Bool {
  if steps.is_empty() or other.is_empty() { return true }
  if steps[0] == other[0] { return is_no_later(steps[1..], other[1..]) }
  steps[0].ant < other[0].ant or (steps[0].ant == other[0].ant and steps[0].has_leaf)
}

pub fn line_after(steps: [Step], line: Line) -> Line {
  var rest = line
  for step in steps { rest = rest.without(step.ant) }
  rest
}

pub fn stragglers_of(line: Line) -> List<Int> {
  claim every ant: Int { result.has(ant) == line.is_passed_over(ant) }

  [line.first, line.second].filter(ant => line.is_passed_over(ant))
}

// Returns the legal shuffle that drops the fewest leaves, or none if there's no legal shuffle.
pub fn arrange(word: [u8], line: Line, letters: [u8]) -> List<Step>? {
  spec stragglers = stragglers_of(line)
  claim if result is some(steps) { is_legal(steps, word, line, letters, stragglers) }
  claim every other: List<Step> {
    if is_legal(other, word, line, letters, stragglers) {
      result is some(steps) and is_preferred(steps, other)
    }
  }

  search(word, line, letters, stragglers_of(line))
}

fn search(word: [u8], line: Line, letters: [u8], stragglers: [Int]) -> List<Step>? {
  claim if result is some(steps) { is_legal(steps, word, line, letters, stragglers) }
  claim every other: List<Step> {
    if is_legal(other, word, line, letters, stragglers) {
      result is some(steps) and is_preferred(steps, other)
    }
  }

  if word.is_empty() { return List<Step>() }

  // A tie goes to the earliest ant, which leaves the most room for the words that follow.
  var best: List<Step>? = none
  choices = openings(line)
  for tried, step in choices {
    invariant if best is some(found) { found.size > 0 and choices[..tried].has(found[0]) }
    invariant every other: List<Step> {
      if is_legal(other, word, line, letters, stragglers) and choices[..tried].has(other[0]) {
        best is some(found) and is_preferred(found, other)
      }
    }

    if not line.can_send(step.ant) { continue }
    if step.has_leaf and letters.get(step.ant) != word[0] { continue }
    if not step.has_leaf and not stragglers.has(step.ant) { continue }

    unspelled = if step.has_leaf { word[1..] } else { word }
    rest = search(unspelled, line.without(step.ant), letters, stragglers) else continue
    steps: List<Step> = [step] + rest
    if best is some(rival) and drop_count(rival) <= drop_count(steps) { continue }
    best = steps
  }

  best
}

// Only the first three ants can reach the next place, each with its leaf or without.
fn openings(line: Line) -> List<Step> {
  [
    Step { ant: line.ant_at(0), has_leaf: true },
    Step { ant: line.ant_at(0), has_leaf: false },
    Step { ant: line.ant_at(1), has_leaf: true },
    Step { ant: line.ant_at(1), has_leaf: false },
    Step { ant: line.ant_at(2), has_leaf: true },
    Step { ant: line.ant_at(2), has_leaf: false },
  ]
}
