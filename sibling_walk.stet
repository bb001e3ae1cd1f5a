// Finds a node's position by walking along its siblings. Its peers are the ones that count toward
// that position, which are all of them or just those of its name.

must only panic explicitly

import ./counting { Among, Counting, End }
import ./proofs/links { is_in_tree, links_stay_in_tree, too_far }
import ./selector { Tree }
import ./specs/real_position {
  beside, counts_alike, is_peer_of, peers_are_never_negative, peers_beyond, position_of,
  reaches_end,
}
import ./specs/tree_facts { name_of }
import ./tally { Count, Tally, has_right_counts }

// `others` is how many of the siblings that were passed weren't peers.
pub data Walk { count: Count, others: Size }

// A walk is told the name that its peers have, or none if every sibling is one.
pub spec fn is_peer_name<T: Tree>(tree: T, among: Among, node: T.Node, peer_name: Str?) -> Bool {
  match among {
    :all_siblings => peer_name is none
    :same_name => peer_name is not none and peer_name == name_of(tree, node)
  }
}

// Counts peers until the row ends, or the formula does, so :first-child doesn't walk a long list.
// With `uses_tally`, it also stops at a peer whose position is known, and records those on the way.
//
// It's inline so that a walk with no name to compare, or with no tally, pays nothing for them.
pub inline fn walk_siblings<T: Tree>(
  tree: T,
  counting: Counting,
  node: T.Node,
  peer_name: Str?,
  edit tally: Tally<T.Node>,
  uses_tally: Bool,
) -> Walk {
  spec is_sound = is_in_tree(tree, node)
    and is_peer_name(tree, counting.among, node, peer_name)
    and has_right_counts(tree, old tally)
  spec real = position_of(tree, counting.from, counting.among, node)
  claim if is_sound {
    has_right_counts(tree, tally)
      and result.count.agrees_with(real)
      and result.count.settles(counting)
  }

  Counting { from, among, formula } = counting
  proof peers_are_never_negative(tree, from, among, node, node, too_far)
  var peers: Size = 0, others: Size = 0, to_record = List<T.Node>(), current = node

  // What's known of the peer that the walk stops at. Running off the end is exactly position 0.
  var count = Count { position: 0, is_exact: true }
  loop {
    invariant to_record.size == if uses_tally { peers } else { 0 }
    invariant if is_sound {
      is_in_tree(tree, current) and is_peer_name(tree, among, current, peer_name)
    }

    // Each peer brings the count nearer to the real position, so the loop ends.
    invariant if is_sound {
      peers < real and position_of(tree, from, among, current) == real - peers
    }

    invariant if is_sound {
      every passed, peer in to_record { position_of(tree, from, among, peer) == real - passed }
    }

    peers += 1
    if uses_tally and tally.recall(counting, current) is some(known) {
      count = known
      break
    }

    // Recording twice as far as this node needs will settle the next candidates too.
    if formula.ends_before(if uses_tally { to_record.size / 2 + 1 } else { peers }) {
      count = Count { position: 1, is_exact: false }
      break
    }

    next = next_peer(tree, counting, current, peer_name, edit others)
    if uses_tally { to_record.push(current) }
    current = next else break
  }

  if not uses_tally {
    return Walk { count: Count { ..count, position: peers }, others }
  }

  while to_record.pop() is some(peer) {
    // Each peer is one position farther from the end than the last.
    invariant if is_sound {
      has_right_counts(tree, tally) and count.agrees_with(real - to_record.size)
    }

    count.position += 1
    tally.record(from, among, peer, count)
  }

  Walk { count, others }
}

// Returns the nearest peer beyond this one, and adds the siblings that it passes to `others`.
inline fn next_peer<T: Tree>(
  tree: T,
  counting: Counting,
  peer: T.Node,
  peer_name: Str?,
  edit others: Size,
) -> T.Node? {
  spec is_sound = is_in_tree(tree, peer) and is_peer_name(tree, counting.among, peer, peer_name)
  spec position = position_of(tree, counting.from, counting.among, peer)
  claim if is_sound and result is none { position == 1 }
  claim if is_sound and result is some(next) {
    is_in_tree(tree, next)
      and is_peer_name(tree, counting.among, next, peer_name)
      and position > 1
      and position_of(tree, counting.from, counting.among, next) == position - 1
  }

  from = counting.from
  spec among = counting.among
  proof if is_sound { passing_a_sibling(tree, from, among, peer, peer) }
  name = peer_name else return neighbor(tree, peer, from)
  var sibling = try neighbor(tree, peer, from)
  spec var links_left = too_far - 1
  while tree.name(sibling) != name {
    // Each sibling uses up a link, so the loop ends.
    invariant if is_sound {
      is_in_tree(tree, sibling) and links_left > 0 and reaches_end(tree, from, sibling, links_left)
    }

    // No peer has been passed.
    invariant if is_sound { has_no_peer_between(tree, from, among, peer, sibling) }

    proof if is_sound { passing_a_sibling(tree, from, among, peer, sibling) }
    others += 1
    sibling = try neighbor(tree, sibling, from)
    spec links_left -= 1
  }

  sibling
}

pub fn neighbor<T: Tree>(tree: T, node: T.Node, toward: End) -> T.Node? {
  match toward {
    :first => tree.previous_sibling(node)
    :last => tree.next_sibling(node)
  }
}

// Whether all the peers beyond `peer` are at `sibling` or beyond it. So if that's one of them, its
// position is one less.
spec fn has_no_peer_between<T: Tree>(
  tree: T,
  from: End,
  among: Among,
  peer: T.Node,
  sibling: T.Node,
) -> Bool {
  rest = position_of(tree, from, among, peer) - 1
  if is_peer_of(tree, among, peer, sibling) {
    rest > 0 and rest == position_of(tree, from, among, sibling)
  } else {
    rest == peers_beyond(tree, from, among, peer, sibling, too_far)
  }
}

proof fn passing_a_sibling<T: Tree>(
  tree: T,
  from: End,
  among: Among,
  peer: T.Node,
  passed: T.Node,
) {
  require is_in_tree(tree, passed)
  require position_of(tree, from, among, peer)
    == 1 + peers_beyond(tree, from, among, peer, passed, too_far)
  claim reaches_end(tree, from, passed, too_far)
  claim if beside(tree, from, passed) is some(next) {
    is_in_tree(tree, next) and has_no_peer_between(tree, from, among, peer, next)
  }

  links_stay_in_tree(tree, passed)
  if beside(tree, from, passed) is some(next) {
    peers_are_never_negative(tree, from, among, next, next, too_far)
    counts_alike(tree, from, among, peer, peer, next, too_far - 1, too_far)
    if is_peer_of(tree, among, peer, next) {
      counts_alike(tree, from, among, peer, next, next, too_far - 1, too_far)
    }
  }
}
