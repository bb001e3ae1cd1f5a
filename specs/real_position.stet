// Defines for claims a node's position among its siblings. It shares no code with the modules that
// count, so that a slip there can't change both. Nothing here is compiled.

import ./tree_facts { name_of, next_of, place_of, previous_of }
import ../counting { Among, End }
import ../proofs/links { too_far }
import ../selector { Tree }

pub spec fn position_of<T: Tree>(tree: T, from: End, among: Among, node: T.Node) -> Int {
  1 + peers_beyond(tree, from, among, node, node, too_far)
}

// Counts the siblings between `start` and one end. They may have to have the name that `node` has.
pub spec fn peers_beyond<T: Tree>(
  tree: T,
  end: End,
  among: Among,
  node: T.Node,
  start: T.Node,
  limit: Int,
) -> Int {
  if limit <= 0 { return 0 }
  sibling = beside(tree, end, start) else return 0
  is_peer = is_peer_of(tree, among, node, sibling)
  peers_beyond(tree, end, among, node, sibling, limit - 1) + if is_peer { 1 } else { 0 }
}

pub spec fn is_peer_of<T: Tree>(tree: T, among: Among, node: T.Node, sibling: T.Node) -> Bool {
  among is :all_siblings or name_of(tree, sibling) == name_of(tree, node)
}

pub spec fn beside<T: Tree>(tree: T, end: End, node: T.Node) -> T.Node? {
  if end is :first { previous_of(tree, node) } else { next_of(tree, node) }
}

// What counting asks of a tree: that the siblings end on both sides, and that `place` is right.
pub spec fn is_countable<T: Tree>(tree: T, node: T.Node) -> Bool {
  reaches_end(tree, :first, node, too_far)
    and reaches_end(tree, :last, node, too_far)
    and (place_of(tree, node) is not some(place)
      or (place.before + 1 == position_of(tree, :first, :all_siblings, node)
        and place.after + 1 == position_of(tree, :last, :all_siblings, node)))
}

pub spec fn reaches_end<T: Tree>(tree: T, end: End, node: T.Node, limit: Int) -> Bool {
  limit > 0
    and (beside(tree, end, node) is not some(sibling) or reaches_end(tree, end, sibling, limit - 1))
}

pub proof fn peers_are_never_negative<T: Tree>(
  tree: T,
  end: End,
  among: Among,
  node: T.Node,
  start: T.Node,
  limit: Int,
) {
  decreases limit
  claim peers_beyond(tree, end, among, node, start, limit) >= 0

  if limit > 0 and beside(tree, end, start) is some(sibling) {
    peers_are_never_negative(tree, end, among, node, sibling, limit - 1)
  }
}

// A node and its peer count the same siblings, with any limit that reaches the end.
pub proof fn counts_alike<T: Tree>(
  tree: T,
  end: End,
  among: Among,
  node: T.Node,
  peer: T.Node,
  start: T.Node,
  limit: Int,
  greater: Int,
) {
  require is_peer_of(tree, among, node, peer),
    reaches_end(tree, end, start, limit),
    limit <= greater
  decreases limit
  claim peers_beyond(tree, end, among, node, start, limit)
    == peers_beyond(tree, end, among, peer, start, greater)

  if beside(tree, end, start) is some(sibling) {
    counts_alike(tree, end, among, node, peer, sibling, limit - 1, greater - 1)
  }
}
