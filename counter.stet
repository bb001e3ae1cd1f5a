// Tests a node's position among its siblings.

must only panic explicitly

import ./census { take_census }
import ./counting { Counting, End, neighbor }
import ./position {
  counts_alike, is_peer_of, peers_are_never_negative, peers_beyond, position_of, reaches_end,
}
import ./proofs/links { is_in_tree, links_stay_in_tree, too_far }
import ./selector { Tree }
import ./tally { Count, Tally, has_right_counts }
import ./tally_budget { TallyBudget }

// What one match or pick keeps from each count for the next.
pub data Counter<Node: Key + Owned> {
  tally: Tally<Node> = Tally(),
  budget: TallyBudget = TallyBudget(),
}

// It's quicker to count this far than to look a position up.
const short_count = 8

// Even a short count may pass any number of siblings with other names, and a parent is asked again
// for each of its children. So a count that passes this many is looked up and recorded after all.
const long_walk = 32

pub fn is_selected<T: Tree>(
  tree: T,
  counting: Counting,
  node: T.Node,
  edit counter: Counter<T.Node>,
) -> Bool {
  spec is_sound = is_in_tree(tree, node) and has_right_counts(tree, old counter.tally)
  claim if is_sound { has_right_counts(tree, counter.tally) }
  claim if is_sound {
    result == counting.formula.describes(position_of(tree, counting.from, counting.among, node))
  }

  proof if is_sound { links_stay_in_tree(tree, node) }
  if counting.among == :all_siblings and tree.place(node) is some(place) {
    return counting.formula.selects(
      1 + if counting.from == :first { place.before } else { place.after }
    )
  }

  if try_selects(tree, counting, node, edit counter) is some(answer) { return answer }

  name = if counting.among == :same_name { some(tree.name(node)) } else { none }
  var position: Size = 1, others: Size = 0, current = node
  spec var links_left = too_far

  // Stopping at the formula's end is what keeps :first-child from walking a long list.
  while not counting.formula.ends_before(position)
      and neighbor(tree, current, counting.from) is some(sibling) {
    // Each pass uses up a link, so the loop ends.
    invariant if is_sound {
      links_left > 0 and reaches_end(tree, counting.from, current, links_left)
    }

    invariant if is_sound {
      position + peers_beyond(tree, counting.from, counting.among, node, current, links_left)
        == position_of(tree, counting.from, counting.among, node)
    }

    spec links_left -= 1

    if name is not some(own) or tree.name(sibling) == own { position += 1 } else { others += 1 }
    current = sibling
  }

  proof peers_are_never_negative(tree, counting.from, counting.among, node, current, links_left)
  is_exact = not counting.formula.ends_before(position)
  if others >= long_walk {
    counter.tally.record(counting.from, counting.among, node, Count { position, is_exact })
    after_long_walk(tree, counting.from, node, others, edit counter)
  }

  is_exact and counting.formula.selects(position)
}

// Returns whether the node is selected, or none if it's cheaper to count without the tally.
fn try_selects<T: Tree>(
  tree: T,
  counting: Counting,
  node: T.Node,
  edit counter: Counter<T.Node>,
) -> Bool? {
  spec is_sound = is_in_tree(tree, node) and has_right_counts(tree, old counter.tally)
  claim if is_sound { has_right_counts(tree, counter.tally) }
  claim if is_sound and result is some(answer) {
    answer == counting.formula.describes(position_of(tree, counting.from, counting.among, node))
  }

  if counting.formula.ends_before(short_count) {
    if counting.among == :all_siblings or counter.tally.is_empty() { return none }
    return (try counter.tally.recall(counting, node)).is_selected(counting)
  }

  if counter.budget.use_unrecorded_count() { return none }

  count_and_record(tree, counting, node, edit counter).is_selected(counting)
}

// Counts as far as a sibling whose position is known, and records the positions on the way.
fn count_and_record<T: Tree>(
  tree: T,
  counting: Counting,
  node: T.Node,
  edit counter: Counter<T.Node>,
) -> Count {
  spec is_sound = is_in_tree(tree, node) and has_right_counts(tree, old counter.tally)
  spec real = position_of(tree, counting.from, counting.among, node)
  claim if is_sound {
    has_right_counts(tree, counter.tally) and result.is_right(real) and result.settles(counting)
  }

  Counting { from, among, formula } = counting
  proof if is_sound { links_stay_in_tree(tree, node) }
  var peers = List<T.Node>(), others: Size = 0, current = node
  var count = Count { position: 0, is_exact: true }
  spec var links_left = too_far
  loop {
    // Each pass uses up a link, so the loop ends.
    invariant if is_sound {
      0 < links_left <= too_far and reaches_end(tree, from, current, links_left)
    }

    invariant if is_sound {
      peers.size
          + peers_beyond(tree, from, among, node, current, links_left)
          + (if is_peer_of(tree, among, node, current) { 1 } else { 0 })
        == real
    }

    invariant if is_sound {
      every passed, peer in peers { position_of(tree, from, among, peer) == real - passed }
    }

    proof peers_are_never_negative(tree, from, among, node, current, links_left)
    if counting.is_peer(tree, node, current) {
      proof if is_sound {
        counts_alike(tree, from, among, node, current, current, links_left, too_far)
      }

      if counter.tally.recall(counting, current) is some(known) {
        count = known
        break
      }

      // Going twice as far as this node needs will settle the next candidates too.
      if formula.ends_before(peers.size / 2 + 1) {
        count = Count { position: 1, is_exact: false }
        break
      }

      peers.push(current)
    } else {
      others += 1
    }

    current = neighbor(tree, current, from) else break
    spec links_left -= 1
  }

  proof peers_are_never_negative(tree, from, among, node, node, too_far)
  spec counted = count.position + peers.size
  spec is_exact = count.is_exact
  while peers.pop() is some(peer) {
    invariant count.position + peers.size == counted and count.is_exact == is_exact

    // Each peer is one position farther from the end than the last.
    invariant if is_sound {
      has_right_counts(tree, counter.tally) and count.is_right(real - peers.size)
    }

    count.position += 1
    counter.tally.record(from, among, peer, count)
  }

  if others >= long_walk { after_long_walk(tree, from, node, others, edit counter) }
  count
}

// Takes a census of a node's siblings, if walks as long as its own have paid for one.
fn after_long_walk<T: Tree>(
  tree: T,
  from: End,
  node: T.Node,
  others: Size,
  edit counter: Counter<T.Node>,
) {
  claim if is_in_tree(tree, node) and has_right_counts(tree, old counter.tally) {
    has_right_counts(tree, counter.tally)
  }

  counter.budget.add_long_walk(others)
  limit = counter.budget.census_limit() else return
  if take_census(tree, from, node, limit, edit counter.tally) is some(siblings) {
    counter.budget.pay_for_census(siblings)
  } else {
    counter.budget.postpone_census()
  }
}
