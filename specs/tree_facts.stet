// Reads a tree for claims. A tree's functions may panic on a value that stands for no node, such as
// an index that's out of range, and a claim that called them there would say nothing. These always
// have an answer, which is the tree's own wherever it gives one. Nothing here is compiled.

import ../selector { Place, Tree }

pub spec fn parent_of<T: Tree>(tree: T, node: T.Node) -> T.Node? {
  if tree.parent(node) returns _ { tree.parent(node) } else { none }
}

pub spec fn previous_of<T: Tree>(tree: T, node: T.Node) -> T.Node? {
  if tree.previous_sibling(node) returns _ { tree.previous_sibling(node) } else { none }
}

pub spec fn next_of<T: Tree>(tree: T, node: T.Node) -> T.Node? {
  if tree.next_sibling(node) returns _ { tree.next_sibling(node) } else { none }
}

pub spec fn first_child_of<T: Tree>(tree: T, node: T.Node) -> T.Node? {
  if tree.first_child(node) returns _ { tree.first_child(node) } else { none }
}

pub spec fn place_of<T: Tree>(tree: T, node: T.Node) -> Place? {
  if tree.place(node) returns _ { tree.place(node) } else { none }
}

pub spec fn name_of<T: Tree>(tree: T, node: T.Node) -> Str? {
  if tree.name(node) returns _ { tree.name(node) } else { none }
}

pub spec fn id_of<T: Tree>(tree: T, node: T.Node) -> Str? {
  if tree.id(node) returns _ { tree.id(node) } else { none }
}

pub spec fn attribute_of<T: Tree>(tree: T, node: T.Node, name: Str) -> Text? {
  if tree.attribute(node, name) returns _ { tree.attribute(node, name) } else { none }
}

pub spec fn is_in_class<T: Tree>(tree: T, node: T.Node, class: Str) -> Bool {
  tree.has_class(node, class) returns _ and tree.has_class(node, class)
}

pub spec fn is_in_state<T: Tree>(tree: T, node: T.Node, state: Str) -> Bool {
  tree.has_state(node, state) returns _ and tree.has_state(node, state)
}
