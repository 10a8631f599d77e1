// The ants that are still waiting. An ant is known by its original place, counted from 0, so its
// displacement is the same subtraction however many words have gone by.

pub const reach = 2

// The next place to fill is `gone`. No ant from `gone + reach` on can have left yet, and just two
// of those before it are still here, so three numbers describe the whole endless line.
pub type Line { pub readonly gone: Int, pub readonly first: Int, pub readonly second: Int }
  claim 0 <= @gone and 0 <= @first
  claim @gone - reach <= @first < @second < @gone + reach

pub fn Line.new() -> Line { Line { gone: 0, first: 0, second: 1 } }

pub fn Line.is_waiting(self, ant: Int) -> Bool {
  ant == @first or ant == @second or ant >= @gone + reach
}

// The front ant is the earliest one that's still waiting, and it may always take the next place.
pub proof fn first_is_in_front(line: Line, ant: Int) {
  claim line.is_waiting(line.first) and line.can_send(line.first)
  claim if line.is_waiting(ant) { line.first <= ant }
}

// Returns the ant that has `position` others waiting in front of it.
pub fn Line.ant_at(self, position: Size) -> Int {
  match position {
    0 => @first
    1 => @second
    else => @gone + position
  }
}

// A waiting ant has been passed over if one that started behind it has already gone.
pub fn Line.is_passed_over(self, ant: Int) -> Bool {
  claim result == (@is_waiting(ant) and any later: Int { later > ant and not @is_waiting(later) })

  @is_waiting(ant) and ant < @furthest_gone()
}

pub fn Line.has_stragglers(self) -> Bool {
  claim result == any ant: Int { @is_passed_over(ant) }

  @is_passed_over(@first)
}

fn Line.furthest_gone(self) -> Int {
  if @second <= @gone { @gone + 1 } else if @first < @gone { @gone } else { @gone - 1 }
}

// Whether every ant that has gone is one of the first `count`.
pub spec fn Line.is_within(self, count: Int) -> Bool { @furthest_gone() < count }

// The front ant is due once it has lost all the places that it may.
pub fn Line.is_front_due(self) -> Bool { @first == @gone - reach }

// An ant may take the next place if that's within two of its own, and if it leaves every other ant
// a place that's within two of theirs.
pub fn Line.can_send(self, ant: Int) -> Bool {
  spec strands_another = any other: Int {
    other != ant and @is_waiting(other) and other + 2 <= @gone
  }

  claim result == (@is_waiting(ant) and -2 <= ant - @gone <= 2 and not strands_another)

  if @is_front_due() { ant == @first } else { @is_waiting(ant) and ant <= @gone + reach }
}

// Returns the line that's left once `ant` has taken the next place.
pub fn Line.without(self, ant: Int) -> Line {
  require @can_send(ant)
  claim result.gone == @gone + 1
  claim every other: Int {
    result.is_waiting(other) == (@is_waiting(other) and other != ant)
  }

  third = @gone + reach
  Line {
    gone: @gone + 1,
    first: if ant == @first { @second } else { @first },
    second: if ant == third { @second } else { third },
  }
}
