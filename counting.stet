// What a pseudo-class such as :nth-child or :last-of-type asks about a node's position.

import ./formula { Formula }
import ./selector { Tree }

// The end that has position 1.
pub type End = first | last

// The siblings that count.
pub type Among = all_siblings | same_name

pub data Counting { from: End, among: Among, formula: Formula }

// Asks for just the node at one end.
pub fn at_end(from: End, among: Among) -> Counting {
  Counting { from, among, formula: Formula { step: 0, offset: 1 } }
}

// Whether a sibling counts toward the node's position.
pub fn Counting.is_peer<T: Tree>(self, tree: T, node: T.Node, sibling: T.Node) -> Bool {
  @among == :all_siblings or tree.name(sibling) == tree.name(node)
}

pub fn neighbor<T: Tree>(tree: T, node: T.Node, toward: End) -> T.Node? {
  match toward {
    :first => tree.previous_sibling(node)
    :last => tree.next_sibling(node)
  }
}
