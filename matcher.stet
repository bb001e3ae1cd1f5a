// Decides whether a node matches a selector.

import ./syntax { Test }
import ./tree { Tree }

pub fn passes<T: Tree>(tree: T, node: T.Node, test: Test) -> Bool {
  match test {
    :anything => true
    :name(name) => tree.name(node) == name
    :id(id) => tree.id(node) is some(own) and own == id
    :class(class) => tree.has_class(node, class)
  }
}
