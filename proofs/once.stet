// Shows that an outline has no node twice, and none from outside its start. Nothing here is
// compiled.

import ./ending { links_lessen_reach, reach }
import ./links { first_link, is_in_tree, leads_on, leads_to, links_stay_in_tree, too_far }
import ../selector { Tree }
import ../specs/outlines { outline_from, outline_of }
import ../specs/tree_facts { first_child_of, next_of, parent_of, previous_of }

pub proof fn outline_has_each_once<T: Tree>(tree: T, start: T.Node, node: T.Node) {
  require is_in_tree(tree, start)
  claim outline_of(tree, start).count_of(node) <= 1
  claim if outline_of(tree, start).has(node) { node == start or leads_to(tree, :up, node, start) }

  links_stay_in_tree(tree, start)
  if first_child_of(tree, start) is some(child) {
    links_lessen_reach(tree, child)
    is_listed_once(tree, child, too_far, node)
    stays_under(tree, start, child, too_far, node)
  }
}

// The node whose link leads an outline to this one.
spec fn source_of<T: Tree>(tree: T, node: T.Node) -> T.Node? {
  source = try (previous_of(tree, node) else parent_of(tree, node))
  if reach(tree, source) < reach(tree, node) { source } else { none }
}

spec fn stems_from<T: Tree>(tree: T, node: T.Node, first: T.Node) -> Bool {
  decreases reach(tree, node)
  claim if result { reach(tree, node) >= reach(tree, first) }

  node == first or (source_of(tree, node) is some(source) and stems_from(tree, source, first))
}

// A node stems from its source too, and from nothing else that has that source.
proof fn stems_one_way<T: Tree>(
  tree: T,
  node: T.Node,
  source: T.Node,
  first: T.Node,
  other: T.Node,
) {
  require stems_from(tree, node, first), source_of(tree, first) == some(source)
  decreases reach(tree, node)
  claim stems_from(tree, node, source)
  claim if stems_from(tree, node, other) and source_of(tree, other) == some(source) {
    other == first
  }

  if node != first and source_of(tree, node) is some(nearer) {
    stems_one_way(tree, nearer, source, first, other)
  }
}

proof fn is_listed_once<T: Tree>(tree: T, first: T.Node, limit: Int, node: T.Node) {
  require is_in_tree(tree, first)
  decreases limit
  claim outline_from(tree, first, limit).count_of(node)
    <= if stems_from(tree, node, first) { 1 } else { 0 }

  links_stay_in_tree(tree, first)
  if limit > 0 and first_child_of(tree, first) is some(child) {
    links_lessen_reach(tree, child)
    is_listed_once(tree, child, limit - 1, node)
    if stems_from(tree, node, child) {
      stems_one_way(tree, node, first, child, next_of(tree, first) else child)
    }
  }

  if limit > 0 and next_of(tree, first) is some(sibling) {
    links_lessen_reach(tree, sibling)
    is_listed_once(tree, sibling, limit - 1, node)
    if stems_from(tree, node, sibling) { stems_one_way(tree, node, first, sibling, sibling) }
  }
}

proof fn stays_under<T: Tree>(tree: T, parent: T.Node, first: T.Node, limit: Int, node: T.Node) {
  require is_in_tree(tree, first), parent_of(tree, first) == some(parent)
  decreases limit
  claim if outline_from(tree, first, limit).has(node) { leads_to(tree, :up, node, parent) }

  links_stay_in_tree(tree, first)
  first_link(tree, :up, first, parent)
  if limit > 0 and first_child_of(tree, first) is some(child) {
    stays_under(tree, first, child, limit - 1, node)
    if leads_to(tree, :up, node, first) { leads_on(tree, :up, node, first, parent) }
  }

  if limit > 0 and next_of(tree, first) is some(sibling) {
    links_stay_in_tree(tree, sibling)
    stays_under(tree, parent, sibling, limit - 1, node)
  }
}
