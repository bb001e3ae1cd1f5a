// The functions that a caller supplies for reading its own nodes.

pub trait Tree {
  // Stands for one node, as an index, a handle or a path does. No two nodes may be equal.
  type Node: Key + Copy + Owned

  // The kind of node, such as "button".
  name(self, node: Self.Node) -> Str
  id(self, node: Self.Node) -> Str?
  has_class(self, node: Self.Node, class: Str) -> Bool

  // This is only asked about the states that you declared when you parsed the selector.
  has_state(self, node: Self.Node, state: Str) -> Bool

  // Returns none if the node doesn't have the attribute.
  attribute(self, node: Self.Node, name: Str) -> Text?

  // Siblings have the same parent, or all have none. Following these must never lead in a circle.
  parent(self, node: Self.Node) -> Self.Node?
  previous_sibling(self, node: Self.Node) -> Self.Node?
  next_sibling(self, node: Self.Node) -> Self.Node?

  // This is optional. Without it, :nth-child counts a node's siblings one by one.
  place(self, _node: Self.Node) -> Place? { none }
}

// How many siblings are on each side of a node.
pub data Place { before: Size, after: Size }
