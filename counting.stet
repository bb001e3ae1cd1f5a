// Tests a node's position among its siblings.

import ./formula { Formula, Position }
import ./selector { Tree }

// The end that has position 1.
pub type End = first | last

// The siblings that count.
pub type Among = all_siblings | same_name

pub data Counting { from: End, among: Among, formula: Formula }

// Asks for just the node at one end.
pub fn at_end(from: End, among: Among) -> Counting {
  Counting { from, among, formula: Formula { step: 0, offset: 1 } }
}

pub fn Counting.selects<T: Tree>(self, tree: T, node: T.Node) -> Bool {
  if @among == :all_siblings and tree.place(node) is some(place) {
    return @formula.selects(1 + if @from == :first { place.before } else { place.after })
  }

  var position: Position = 1, current = node
  while neighbor(tree, current, @from) is some(sibling) {
    // This is what keeps :first-child from walking a long list.
    if @formula.ends_before(position) { return false }

    if @among == :all_siblings or tree.name(sibling) == tree.name(node) { position += 1 }
    current = sibling
  }

  @formula.selects(position)
}

fn neighbor<T: Tree>(tree: T, node: T.Node, toward: End) -> T.Node? {
  match toward {
    :first => tree.previous_sibling(node)
    :last => tree.next_sibling(node)
  }
}
