// Tests a node's position among its siblings, and chooses how to find it. A count goes the first of
// these ways that applies:
//
// 1. If all siblings count and the tree knows the node's place, that's the answer.
// 2. A short count among one name is looked up in the tally, since its walk may be a long one.
// 3. A short count, or one of a call's first few, walks the siblings without the tally.
// 4. Any other walks with the tally, so that no later count has to pass the same peers.
//
// After a long walk, the count is recorded whichever way it went, and the whole row may get a
// census.

must only panic explicitly

import ./census { take_census }
import ./counting { Counting, End }
import ./proofs/links { is_in_tree, links_stay_in_tree }
import ./selector { Tree }
import ./sibling_walk { Walk, is_peer_name, walk_siblings }
import ./specs/real_position { position_of }
import ./tally { Tally, has_right_counts }
import ./tally_budget { TallyBudget }

// What one match or pick keeps from each count for the next.
pub data Counter<Node: Key + Owned> {
  tally: Tally<Node> = Tally(),
  budget: TallyBudget = TallyBudget(),
}

// It's quicker to count this far than to look a position up.
const short_count = 8

// A walk is long if it passes this many siblings with other names, as even a short count's may.
const long_walk = 32

pub inline fn is_selected<T: Tree>(
  tree: T,
  counting: Counting,
  node: T.Node,
  edit counter: Counter<T.Node>,
) -> Bool {
  spec is_sound = is_in_tree(tree, node) and has_right_counts(tree, old counter.tally)
  claim if is_sound { has_right_counts(tree, counter.tally) }
  claim if is_sound {
    result == counting.formula.describes(position_of(tree, counting.from, counting.among, node))
  }

  match counting.among {
    :all_siblings => is_selected_among_all(tree, counting, node, edit counter)
    :same_name => is_selected_by_name(tree, counting, node, edit counter)
  }
}

fn is_selected_among_all<T: Tree>(
  tree: T,
  counting: Counting,
  node: T.Node,
  edit counter: Counter<T.Node>,
) -> Bool {
  spec is_sound = counting.among == :all_siblings
    and is_in_tree(tree, node)
    and has_right_counts(tree, old counter.tally)
  claim if is_sound { has_right_counts(tree, counter.tally) }
  claim if is_sound {
    result == counting.formula.describes(position_of(tree, counting.from, counting.among, node))
  }

  proof if is_sound { links_stay_in_tree(tree, node) }
  if tree.place(node) is some(place) {
    siblings = if counting.from == :first { place.before } else { place.after }
    return counting.formula.selects(1 + siblings)
  }

  take_cheaper_walk(tree, counting, node, none, edit counter).count.is_selected(counting)
}

fn is_selected_by_name<T: Tree>(
  tree: T,
  counting: Counting,
  node: T.Node,
  edit counter: Counter<T.Node>,
) -> Bool {
  spec is_sound = counting.among == :same_name
    and is_in_tree(tree, node)
    and has_right_counts(tree, old counter.tally)
  claim if is_sound { has_right_counts(tree, counter.tally) }
  claim if is_sound {
    result == counting.formula.describes(position_of(tree, counting.from, counting.among, node))
  }

  if is_short(counting)
      and not counter.tally.is_empty()
      and counter.tally.recall(counting, node) is some(known) {
    return known.is_selected(counting)
  }

  walk = take_cheaper_walk(tree, counting, node, tree.name(node), edit counter)

  // A parent is asked again for each of its children, and the siblings that were passed may each be
  // about to walk as far.
  if walk.others >= long_walk {
    counter.tally.record(counting.from, counting.among, node, walk.count)
    counter.budget.add_long_walk(walk.others)
    try_census(tree, counting.from, node, edit counter)
  }

  walk.count.is_selected(counting)
}

fn is_short(counting: Counting) -> Bool { counting.formula.ends_before(short_count) }

// Walks with the tally or without it. Each has its own call, so that each gets its own loop.
inline fn take_cheaper_walk<T: Tree>(
  tree: T,
  counting: Counting,
  node: T.Node,
  peer_name: Str?,
  edit counter: Counter<T.Node>,
) -> Walk {
  if is_short(counting) or counter.budget.use_unrecorded_count() {
    walk_siblings(tree, counting, node, peer_name, edit counter.tally, uses_tally: false)
  } else {
    walk_siblings(tree, counting, node, peer_name, edit counter.tally, uses_tally: true)
  }
}

// Takes a census of a node's siblings, if the budget allows one.
fn try_census<T: Tree>(tree: T, from: End, node: T.Node, edit counter: Counter<T.Node>) {
  claim if is_in_tree(tree, node) and has_right_counts(tree, old counter.tally) {
    has_right_counts(tree, counter.tally)
  }

  limit = counter.budget.census_limit() else return
  if take_census(tree, from, node, limit, edit counter.tally) is some(siblings) {
    counter.budget.pay_for_census(siblings)
  } else {
    counter.budget.postpone_census()
  }
}
