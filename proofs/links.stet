// Defines ancestors and earlier siblings for claims, in terms of the links that a tree gives.
// Nothing here is compiled.

import ../selector { Tree }
import ../specs/real_position { is_countable }
import ../specs/tree_facts { first_child_of, next_of, parent_of, previous_of }

pub type Direction = up | back

// Unlike an Int, this has no limit.
spec data Distance { links: Int }

pub spec fn link<T: Tree>(tree: T, direction: Direction, node: T.Node) -> T.Node? {
  match direction {
    :up => parent_of(tree, node)
    :back => previous_of(tree, node)
  }
}

// More links than any real tree has in a row.
pub const too_far = 1 << 62

pub spec fn walk<T: Tree>(tree: T, direction: Direction, node: T.Node, links: Int) -> T.Node? {
  if links <= 0 {
    node
  } else {
    walk(tree, direction, try link(tree, direction, node), links - 1)
  }
}

spec fn is_at<T: Tree>(
  tree: T,
  direction: Direction,
  start: T.Node,
  distance: Distance,
  end: T.Node,
) -> Bool {
  distance.links >= 1 and walk(tree, direction, start, distance.links) == some(end)
}

// Whether `end` is an ancestor of `start`, or an earlier sibling.
pub spec fn leads_to<T: Tree>(tree: T, direction: Direction, start: T.Node, end: T.Node) -> Bool {
  opaque
  any distance: Distance { is_at(tree, direction, start, distance, end) }
}

// This is all that the proofs ask of a tree: that from this node, links end and agree with each
// other, and places are right. It only reads the nodes that links lead to, so the tree's functions
// may do anything with other values, such as an index that's out of range.
pub spec fn is_in_tree<T: Tree>(tree: T, node: T.Node) -> Bool {
  opaque
  every route: Route { is_sound_along(tree, node, route) }
}

// Any number of links, of any kinds.
pub type Route = here | up(Route) | back(Route) | down(Route) | forward(Route)

pub spec fn is_sound_along<T: Tree>(tree: T, start: T.Node?, route: Route) -> Bool {
  node = start else return true
  match route {
    :here => is_well_linked(tree, node)
    :up(rest) => is_sound_along(tree, parent_of(tree, node), rest)
    :back(rest) => is_sound_along(tree, previous_of(tree, node), rest)
    :down(rest) => is_sound_along(tree, first_child_of(tree, node), rest)
    :forward(rest) => is_sound_along(tree, next_of(tree, node), rest)
  }
}

pub spec fn is_well_linked<T: Tree>(tree: T, node: T.Node) -> Bool {
  reaches_top(tree, node, too_far)
    and reaches_bottom(tree, node, too_far)
    and (first_child_of(tree, node) is not some(child)
      or (parent_of(tree, child) == some(node) and previous_of(tree, child) is none))
    and (next_of(tree, node) is not some(sibling) or previous_of(tree, sibling) == some(node))
}

pub spec fn reaches_bottom<T: Tree>(tree: T, first: T.Node?, limit: Int) -> Bool {
  node = first else return true
  limit > 0
    and reaches_bottom(tree, first_child_of(tree, node), limit - 1)
    and reaches_bottom(tree, next_of(tree, node), limit - 1)
}

pub spec fn reaches_top<T: Tree>(tree: T, node: T.Node, limit: Int) -> Bool {
  limit > 0
    and reaches_first(tree, node, too_far)
    and (parent_of(tree, node) is not some(parent) or reaches_top(tree, parent, limit - 1))
}

pub spec fn reaches_first<T: Tree>(tree: T, node: T.Node, limit: Int) -> Bool {
  limit > 0
    and is_countable(tree, node)
    and (previous_of(tree, node) is not some(sibling)
      or (reaches_first(tree, sibling, limit - 1)
        and parent_of(tree, sibling) == parent_of(tree, node)))
}

proof fn top_is_reached<T: Tree>(tree: T, node: T.Node, limit: Int) {
  require reaches_top(tree, node, limit)
  decreases limit
  claim reaches_top(tree, node, limit + 1) and walk(tree, :up, node, limit) is none

  if parent_of(tree, node) is some(parent) { top_is_reached(tree, parent, limit - 1) }
}

proof fn first_is_reached<T: Tree>(tree: T, node: T.Node, limit: Int) {
  require reaches_first(tree, node, limit)
  decreases limit
  claim reaches_first(tree, node, limit + 1) and walk(tree, :back, node, limit) is none

  if previous_of(tree, node) is some(sibling) { first_is_reached(tree, sibling, limit - 1) }
}

pub proof fn links_stay_in_tree<T: Tree>(tree: T, node: T.Node) {
  require is_in_tree(tree, node)
  claim is_countable(tree, node) and is_well_linked(tree, node)
  claim if first_child_of(tree, node) is some(child) { is_in_tree(tree, child) }
  claim if next_of(tree, node) is some(sibling) { is_in_tree(tree, sibling) }
  claim if parent_of(tree, node) is some(parent) { is_in_tree(tree, parent) }
  claim if previous_of(tree, node) is some(sibling) {
    is_in_tree(tree, sibling) and parent_of(tree, sibling) == parent_of(tree, node)
  }

  prove is_sound_along(tree, node, :here)
  prove every route: Route { is_sound_along(tree, parent_of(tree, node), route) } by {
    prove is_sound_along(tree, node, :up(route))
  }

  prove every route: Route { is_sound_along(tree, previous_of(tree, node), route) } by {
    prove is_sound_along(tree, node, :back(route))
  }

  prove every route: Route { is_sound_along(tree, first_child_of(tree, node), route) } by {
    prove is_sound_along(tree, node, :down(route))
  }

  prove every route: Route { is_sound_along(tree, next_of(tree, node), route) } by {
    prove is_sound_along(tree, node, :forward(route))
  }
}

pub proof fn first_link<T: Tree>(tree: T, direction: Direction, start: T.Node, end: T.Node) {
  claim leads_to(tree, direction, start, end)
    == (link(tree, direction, start) is some(next)
      and (next == end or leads_to(tree, direction, next, end)))

  if link(tree, direction, start) is some(next) {
    prove is_at(tree, direction, start, Distance { links: 1 }, next)
    prove every distance: Distance {
      if is_at(tree, direction, next, distance, end) {
        is_at(tree, direction, start, Distance { links: distance.links + 1 }, end)
      }
    }
  }
}

pub proof fn leads_on<T: Tree>(
  tree: T,
  direction: Direction,
  start: T.Node,
  middle: T.Node,
  end: T.Node,
) {
  require leads_to(tree, direction, start, middle), leads_to(tree, direction, middle, end)
  claim leads_to(tree, direction, start, end)

  prove every distance: Distance {
    if is_at(tree, direction, start, distance, middle) { leads_to(tree, direction, start, end) }
  } by {
    walk_leads_on(tree, direction, start, distance.links, middle, end)
  }
}

proof fn walk_leads_on<T: Tree>(
  tree: T,
  direction: Direction,
  start: T.Node,
  links: Int,
  middle: T.Node,
  end: T.Node,
) {
  require walk(tree, direction, start, links) == some(middle),
    leads_to(tree, direction, middle, end)
  decreases links
  claim leads_to(tree, direction, start, end)

  if links > 0 and link(tree, direction, start) is some(next) {
    walk_leads_on(tree, direction, next, links - 1, middle, end)
    first_link(tree, direction, start, end)
  }
}

pub proof fn stays_in_tree<T: Tree>(tree: T, direction: Direction, start: T.Node, end: T.Node) {
  require is_in_tree(tree, start), leads_to(tree, direction, start, end)
  claim is_in_tree(tree, end)
    and (direction is :up or parent_of(tree, end) == parent_of(tree, start))

  prove every distance: Distance {
    if is_at(tree, direction, start, distance, end) {
      is_in_tree(tree, end) and (direction is :up or parent_of(tree, end) == parent_of(tree, start))
    }
  } by {
    walk_stays_in_tree(tree, direction, start, distance.links, end)
  }
}

proof fn walk_stays_in_tree<T: Tree>(
  tree: T,
  direction: Direction,
  start: T.Node,
  links: Int,
  end: T.Node,
) {
  require is_in_tree(tree, start), walk(tree, direction, start, links) == some(end)
  decreases links
  claim is_in_tree(tree, end)
    and (direction is :up or parent_of(tree, end) == parent_of(tree, start))

  if links > 0 and link(tree, direction, start) is some(next) {
    links_stay_in_tree(tree, start)
    walk_stays_in_tree(tree, direction, next, links - 1, end)
  }
}

pub proof fn is_in_reach<T: Tree>(tree: T, direction: Direction, start: T.Node, end: T.Node) {
  require is_in_tree(tree, start), leads_to(tree, direction, start, end)
  claim any links in 0..too_far { walk(tree, direction, start, links) == some(end) }

  links_stay_in_tree(tree, start)
  top_is_reached(tree, start, too_far)
  first_is_reached(tree, start, too_far)
  prove every distance: Distance {
    if is_at(tree, direction, start, distance, end) { distance.links < too_far }
  } by {
    stays_ended(tree, direction, start, too_far, distance.links)
  }
}

proof fn stays_ended<T: Tree>(tree: T, direction: Direction, start: T.Node, links: Int, more: Int) {
  require walk(tree, direction, start, links) is none
  decreases links
  claim if more >= links { walk(tree, direction, start, more) is none }

  if links > 0 and link(tree, direction, start) is some(next) {
    stays_ended(tree, direction, next, links - 1, more - 1)
  }
}
