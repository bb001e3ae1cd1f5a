// Defines for claims which nodes come after a node, and which are under it. Nothing here is
// compiled.

import ./tree_facts { first_child_of, next_of }
import ../proofs/links { is_in_tree, links_stay_in_tree, reaches_bottom, too_far }
import ../selector { Tree }

// A node and its later siblings.
pub spec fn row_from<T: Tree>(tree: T, first: T.Node?, limit: Int) -> [T.Node] {
  if limit <= 0 { return [] }
  node = first else return []
  [node] + row_from(tree, next_of(tree, node), limit - 1)
}

// The same, with each node followed by all that's under it.
pub spec fn outline_from<T: Tree>(tree: T, first: T.Node?, limit: Int) -> [T.Node] {
  if limit <= 0 { return [] }
  node = first else return []
  [node]
    + outline_from(tree, first_child_of(tree, node), limit - 1)
    + outline_from(tree, next_of(tree, node), limit - 1)
}

// A node and everything under it, in outline order.
pub spec fn outline_of<T: Tree>(tree: T, start: T.Node) -> [T.Node] {
  [start] + outline_from(tree, first_child_of(tree, start), too_far)
}

// The limit leaves no node out.
pub proof fn outline_unfolds<T: Tree>(tree: T, node: T.Node) {
  require is_in_tree(tree, node)
  claim row_from(tree, node, too_far) == [node] + row_from(tree, next_of(tree, node), too_far)
  claim outline_from(tree, node, too_far)
    == [node]
      + outline_from(tree, first_child_of(tree, node), too_far)
      + outline_from(tree, next_of(tree, node), too_far)

  links_stay_in_tree(tree, node)
  outline_is_complete(tree, first_child_of(tree, node), too_far - 1)
  outline_is_complete(tree, next_of(tree, node), too_far - 1)
}

proof fn outline_is_complete<T: Tree>(tree: T, first: T.Node?, limit: Int) {
  require reaches_bottom(tree, first, limit)
  decreases limit
  claim row_from(tree, first, limit + 1) == row_from(tree, first, limit)
  claim outline_from(tree, first, limit + 1) == outline_from(tree, first, limit)

  if first is some(node) {
    outline_is_complete(tree, first_child_of(tree, node), limit - 1)
    outline_is_complete(tree, next_of(tree, node), limit - 1)
  }
}
