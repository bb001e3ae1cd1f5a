// Defines for claims which nodes come after a node, and which are under it. Nothing here is
// compiled.

import ./reading { first_child_of, next_of }
import ./selector { Tree }

// A node and its later siblings.
pub spec fn row_from<T: Tree>(tree: T, first: T.Node?, limit: Int) -> [T.Node] {
  if limit <= 0 { return [] }
  node = first else return []
  [node] + row_from(tree, next_of(tree, node), limit - 1)
}

// The same, with each node followed by all that's under it.
pub spec fn outline_from<T: Tree>(tree: T, first: T.Node?, limit: Int) -> [T.Node] {
  if limit <= 0 { return [] }
  node = first else return []
  [node]
    + outline_from(tree, first_child_of(tree, node), limit - 1)
    + outline_from(tree, next_of(tree, node), limit - 1)
}
