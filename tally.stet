// Remembers the positions that one match or pick has counted. Without them, it would count the same
// siblings again for each node that it tests.

must only panic explicitly

import ./counting { Among, Counting, End }
import ./selector { Tree }
import ./specs/real_position { position_of }

pub type Tally<Node: Key + Owned> { counts: Map<(End, Among, Node), Count> }

// If counting stopped early, the real position may be greater.
pub data Count { position: Size, is_exact: Bool }

pub fn Tally.new() -> Tally<Node> { Tally { counts: Map() } }

pub fn Tally.is_empty(self) -> Bool { @counts.is_empty() }

pub spec fn Count.agrees_with(self, real: Int) -> Bool {
  if @is_exact { @position == real } else { @position <= real }
}

pub spec fn has_right_counts<T: Tree>(tree: T, tally: Tally<T.Node>) -> Bool {
  every key, count in tally.counts { count.agrees_with(position_of(tree, key.0, key.1, key.2)) }
}

// Whether a count is enough to say if its node is selected.
pub fn Count.settles(self, counting: Counting) -> Bool {
  @position > 0 and (@is_exact or counting.formula.ends_before(@position))
}

pub fn Count.is_selected(self, counting: Counting) -> Bool {
  require @position > 0

  @is_exact and counting.formula.selects(@position)
}

// Returns the node's recorded count, if that's enough to say whether it's selected.
pub fn Tally.recall<Node: Key + Copy + Owned>(self, counting: Counting, node: Node) -> Count? {
  count = try @counts.get((counting.from, counting.among, node))
  if count.settles(counting) { count } else { none }
}

pub fn Tally.record<Node: Key + Copy + Owned>(
  edit self,
  from: End,
  among: Among,
  node: Node,
  count: Count,
) {
  @counts[(from, among, node)] = count
}
