// The record of every ant that has reached the nest. The game's rules about places and leaves are
// claims on this type, so no other code can break them.
import ./line { Line }

// One ant takes the next place, with its leaf or after dropping it.
pub data Step { ant: Int, has_leaf: Bool }

pub type Parade {
  pub readonly steps: List<Step>,
  pub readonly line: Line,
  pub readonly delivered: Int,
  pub readonly dropped: Int,
}
  // No ant is more than two places from where it began.
  claim every place, step in @steps { step.ant >= 0 and place - 2 <= step.ant <= place + 2 }
  // Every ant is either still waiting, or has gone exactly once.
  claim @line.gone == @steps.size
  claim every ant: Int {
    ant < 0 or @steps.count(step => step.ant == ant) == if @line.is_waiting(ant) { 0 } else { 1 }
  }
  // The leaf of each ant that has gone is counted once, as delivered or as dropped.
  claim @delivered == @steps.count(step => step.has_leaf)
  claim @dropped == @steps.count(step => not step.has_leaf)
  claim @delivered + @dropped == @steps.size

pub fn Parade.new() -> Parade { Parade { steps: [], line: Line(), delivered: 0, dropped: 0 } }

pub fn Parade.send(edit self, step: Step) {
  require @line.can_send(step.ant)
  claim @steps == old @steps + [step]

  @line = @line.without(step.ant)
  @steps.push(step)
  if step.has_leaf { @delivered += 1 } else { @dropped += 1 }
}

// The ants that are still waiting keep within two places as well.
pub proof fn waiting_ants_stay_close(line: Line, position: Size) {
  claim -2 <= line.ant_at(position) - (line.gone + position) <= 2
}

// Even the shortest word fills three places, so no ant that was passed over is left after the next.
pub proof fn stragglers_get_one_word(before: Line, after: Line, ant: Int) {
  claim if before.is_passed_over(ant) and after.gone >= before.gone + 3 {
    not after.is_waiting(ant)
  }
}
