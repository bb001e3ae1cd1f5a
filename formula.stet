// Counting formulas, such as the 2n+1 of :nth-child(2n+1).

// Describes the positions step * n + offset, for n = 0, 1, 2 and so on. The first position is 1.
pub data Formula { step: Int, offset: Int }

pub type Position = Int where it >= 1

pub fn Formula.selects(self, position: Position) -> Bool {
  claim never panics
  claim result == @describes(position)

  // An offset may be any Int, so this doesn't always fit in one.
  distance = i128(position) - @offset

  spec n = Natural { value: if @step == 0 { 0 } else { distance / @step } }
  prove if @step == 0 and distance == 0 { @gives(n, position) }
  if @step == 0 { return distance == 0 }

  prove if distance % @step == 0 and distance / @step >= 0 { @gives(n, position) }
  distance % @step == 0 and distance / @step >= 0
}

// Whether it's no use counting on from this position.
pub fn Formula.ends_before(self, position: Position) -> Bool {
  claim every later: Position {
    if result and later >= position { not @selects(later) }
  }

  claim every n: Natural {
    if result and n.value >= 0 { @step * n.value + @offset < position }
  }

  @step <= 0 and @offset < position
}

pub spec fn Formula.describes(self, position: Int) -> Bool {
  any n: Natural { @gives(n, position) }
}

// Unlike an Int, this has no limit.
spec data Natural { value: Int }

spec fn Formula.gives(self, n: Natural, position: Int) -> Bool {
  n.value >= 0 and @step * n.value + @offset == position
}
