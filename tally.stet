// Remembers the positions that one match has counted. Without them, a search would count the same
// siblings again for each of its candidates.

must only panic explicitly

import ./census { take_census }
import ./counting { Among, Counting, End, neighbor }
import ./position {
  counts_alike, is_peer_of, peers_are_never_negative, peers_beyond, position_of, reaches_end,
}
import ./proofs/links { is_in_tree, links_stay_in_tree, too_far }
import ./selector { Tree }

pub type Tally<Node: Key + Owned> {
  // Recording a count costs far more than repeating it, so a match's first few are left out.
  skips_left: Size,
  counts: Map<(End, Among, Node), Count>,

  // How many siblings with other names have been passed on long walks, less the price of each
  // census so far.
  savings: Size = 0,

  // What the savings were when they last fell short of a census.
  too_little: Size = 0,
}

// If counting stopped early, the real position may be greater.
pub data Count { position: Size, is_exact: Bool }

// It's quicker to count this far than to look a position up.
const short_count = 8

// Even a short count may pass any number of siblings with other names, and a parent is asked again
// for each of its children. So a count that passes this many is looked up and recorded after all.
pub const long_walk = 32

// Taking a census costs about as much for each node as passing this many.
const census_price = 16

pub fn Tally.new() -> Tally<Node> { Tally { skips_left: 8, counts: Map() } }

spec fn Count.is_right(self, real: Int) -> Bool {
  if @is_exact { @position == real } else { @position <= real }
}

pub spec fn has_right_counts<T: Tree>(tree: T, tally: Tally<T.Node>) -> Bool {
  every key, count in tally.counts { count.is_right(position_of(tree, key.0, key.1, key.2)) }
}

// Whether a count is enough to say if its node is selected.
fn Count.settles(self, counting: Counting) -> Bool {
  @position > 0 and (@is_exact or counting.formula.ends_before(@position))
}

pub fn Count.is_selected(self, counting: Counting) -> Bool {
  require @position > 0

  @is_exact and counting.formula.selects(@position)
}

// Returns the node's recorded count, if that's enough to say whether it's selected.
pub fn Tally.recall<Node: Key + Copy + Owned>(self, counting: Counting, node: Node) -> Count? {
  count = try @counts.get((counting.from, counting.among, node))
  if count.settles(counting) { count } else { none }
}

pub fn Tally.record<Node: Key + Copy + Owned>(
  edit self,
  from: End,
  among: Among,
  node: Node,
  count: Count,
) {
  @counts[(from, among, node)] = count
}

// Notes that a node's count has passed many `others`, which have other names, and takes a census of
// its siblings if such walks have paid for one. A count that stops early thus never walks all of a
// far longer row. After a row proves too long, the savings have to double before the next try, so
// the tries cost less than the walks, and the walks at most a few censuses of each row.
pub fn after_long_walk<T: Tree>(
  tree: T,
  from: End,
  node: T.Node,
  others: Size,
  edit tally: Tally<T.Node>,
) {
  claim if is_in_tree(tree, node) and has_right_counts(tree, old tally) {
    has_right_counts(tree, tally)
  }

  savings = Size.of(tally.savings + others) else panic("no call passes 2^56 siblings")
  tally.savings = savings
  if savings / 2 < tally.too_little { return }

  if take_census(tree, from, node, savings / census_price, edit tally) is some(size) {
    tally.savings = savings - size * census_price
    tally.skips_left = 0
  } else {
    tally.too_little = savings
  }
}

// Returns whether the node is selected, or none if it's cheaper to count without the tally.
pub fn try_selects<T: Tree>(
  tree: T,
  counting: Counting,
  node: T.Node,
  edit tally: Tally<T.Node>,
) -> Bool? {
  spec is_sound = is_in_tree(tree, node) and has_right_counts(tree, old tally)
  claim if is_sound { has_right_counts(tree, tally) }
  claim if is_sound and result is some(is_selected) {
    is_selected
      == counting.formula.describes(position_of(tree, counting.from, counting.among, node))
  }

  if counting.formula.ends_before(short_count) {
    if counting.among == :all_siblings or tally.counts.is_empty() { return none }
    return (try tally.recall(counting, node)).is_selected(counting)
  }

  if tally.skips_left > 0 {
    tally.skips_left -= 1
    return none
  }

  count_and_record(tree, counting, node, edit tally).is_selected(counting)
}

// Counts as far as a sibling whose position is known, and records the positions on the way.
fn count_and_record<T: Tree>(
  tree: T,
  counting: Counting,
  node: T.Node,
  edit tally: Tally<T.Node>,
) -> Count {
  spec is_sound = is_in_tree(tree, node) and has_right_counts(tree, old tally)
  spec real = position_of(tree, counting.from, counting.among, node)
  claim if is_sound {
    has_right_counts(tree, tally) and result.is_right(real) and result.settles(counting)
  }

  Counting { from, among, formula } = counting
  proof if is_sound { links_stay_in_tree(tree, node) }
  var peers = List<T.Node>(), others: Size = 0, current = node
  var count = Count { position: 0, is_exact: true }
  spec var links_left = too_far
  loop {
    // Each pass uses up a link, so the loop ends.
    invariant if is_sound {
      0 < links_left <= too_far and reaches_end(tree, from, current, links_left)
    }

    invariant if is_sound {
      peers.size
          + peers_beyond(tree, from, among, node, current, links_left)
          + (if is_peer_of(tree, among, node, current) { 1 } else { 0 })
        == real
    }

    invariant if is_sound {
      every passed, peer in peers { position_of(tree, from, among, peer) == real - passed }
    }

    proof peers_are_never_negative(tree, from, among, node, current, links_left)
    if counting.is_peer(tree, node, current) {
      proof if is_sound {
        counts_alike(tree, from, among, node, current, current, links_left, too_far)
      }

      if tally.recall(counting, current) is some(known) {
        count = known
        break
      }

      // Going twice as far as this node needs will settle the next candidates too.
      if formula.ends_before(peers.size / 2 + 1) {
        count = Count { position: 1, is_exact: false }
        break
      }

      peers.push(current)
    } else {
      others += 1
    }

    current = neighbor(tree, current, from) else break
    spec links_left -= 1
  }

  proof peers_are_never_negative(tree, from, among, node, node, too_far)
  spec counted = count.position + peers.size
  spec is_exact = count.is_exact
  while peers.pop() is some(peer) {
    invariant count.position + peers.size == counted and count.is_exact == is_exact

    // Each peer is one position farther from the end than the last.
    invariant if is_sound {
      has_right_counts(tree, tally) and count.is_right(real - peers.size)
    }

    count.position += 1
    tally.record(from, among, peer, count)
  }

  if others >= long_walk { after_long_walk(tree, from, node, others, edit tally) }
  count
}
