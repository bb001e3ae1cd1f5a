// Defines ancestors and earlier siblings for claims, in terms of the links that a tree gives.
// Nothing here is compiled.

import ../selector { Tree }

pub type Direction = up | back

// Unlike an Int, this has no limit.
spec data Distance { links: Int }

pub spec fn link<T: Tree>(tree: T, direction: Direction, node: T.Node) -> T.Node? {
  match direction {
    :up => tree.parent(node)
    :back => tree.previous_sibling(node)
  }
}

// More links than any real tree has in a row.
pub const too_far = 1 << 62

pub spec fn walk<T: Tree>(tree: T, direction: Direction, node: T.Node, links: Int) -> T.Node? {
  if links <= 0 {
    node
  } else {
    walk(tree, direction, try link(tree, direction, node), links - 1)
  }
}

spec fn is_at<T: Tree>(
  tree: T,
  direction: Direction,
  start: T.Node,
  distance: Distance,
  end: T.Node,
) -> Bool {
  distance.links >= 1 and walk(tree, direction, start, distance.links) == some(end)
}

// Whether `end` is an ancestor of `start`, or an earlier sibling.
pub spec fn leads_to<T: Tree>(tree: T, direction: Direction, start: T.Node, end: T.Node) -> Bool {
  opaque
  any distance: Distance { is_at(tree, direction, start, distance, end) }
}

// This is all that the proofs ask of a tree: siblings have the same parent, and links end.
pub spec fn is_tree<T: Tree>(tree: T) -> Bool {
  every node: T.Node {
    (tree.previous_sibling(node) is not some(sibling) or tree.parent(sibling) == tree.parent(node))
      and walk(tree, :up, node, too_far) is none
      and walk(tree, :back, node, too_far) is none
  }
}

pub proof fn first_link<T: Tree>(tree: T, direction: Direction, start: T.Node, end: T.Node) {
  claim leads_to(tree, direction, start, end)
    == (link(tree, direction, start) is some(next)
      and (next == end or leads_to(tree, direction, next, end)))

  if link(tree, direction, start) is some(next) {
    prove is_at(tree, direction, start, Distance { links: 1 }, next)
    prove every distance: Distance {
      if is_at(tree, direction, next, distance, end) {
        is_at(tree, direction, start, Distance { links: distance.links + 1 }, end)
      }
    }
  }
}

pub proof fn leads_on<T: Tree>(
  tree: T,
  direction: Direction,
  start: T.Node,
  middle: T.Node,
  end: T.Node,
) {
  require leads_to(tree, direction, start, middle), leads_to(tree, direction, middle, end)
  claim leads_to(tree, direction, start, end)

  prove every distance: Distance {
    if is_at(tree, direction, start, distance, middle) { leads_to(tree, direction, start, end) }
  } by {
    walk_leads_on(tree, direction, start, distance.links, middle, end)
  }
}

proof fn walk_leads_on<T: Tree>(
  tree: T,
  direction: Direction,
  start: T.Node,
  links: Int,
  middle: T.Node,
  end: T.Node,
) {
  require walk(tree, direction, start, links) == some(middle),
    leads_to(tree, direction, middle, end)
  decreases links
  claim leads_to(tree, direction, start, end)

  if links > 0 and link(tree, direction, start) is some(next) {
    walk_leads_on(tree, direction, next, links - 1, middle, end)
    first_link(tree, direction, start, end)
  }
}

pub proof fn same_parent<T: Tree>(tree: T, node: T.Node, sibling: T.Node) {
  require is_tree(tree), leads_to(tree, :back, node, sibling)
  claim tree.parent(sibling) == tree.parent(node)

  prove every distance: Distance {
    if is_at(tree, :back, node, distance, sibling) { tree.parent(sibling) == tree.parent(node) }
  } by {
    walk_keeps_parent(tree, node, distance.links, sibling)
  }
}

proof fn walk_keeps_parent<T: Tree>(tree: T, node: T.Node, links: Int, sibling: T.Node) {
  require is_tree(tree), walk(tree, :back, node, links) == some(sibling)
  decreases links
  claim tree.parent(sibling) == tree.parent(node)

  if links > 0 and tree.previous_sibling(node) is some(next) {
    walk_keeps_parent(tree, next, links - 1, sibling)
  }
}

pub proof fn is_in_reach<T: Tree>(tree: T, direction: Direction, start: T.Node, end: T.Node) {
  require is_tree(tree), leads_to(tree, direction, start, end)
  claim any links in 0..too_far { walk(tree, direction, start, links) == some(end) }

  prove every distance: Distance {
    if is_at(tree, direction, start, distance, end) { distance.links < too_far }
  } by {
    stays_ended(tree, direction, start, too_far, distance.links)
  }
}

proof fn stays_ended<T: Tree>(tree: T, direction: Direction, start: T.Node, links: Int, more: Int) {
  require walk(tree, direction, start, links) is none
  decreases links
  claim if more >= links { walk(tree, direction, start, more) is none }

  if links > 0 and link(tree, direction, start) is some(next) {
    stays_ended(tree, direction, next, links - 1, more - 1)
  }
}
