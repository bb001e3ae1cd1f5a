// Finds the nodes that match, among a start and everything under it.

must only panic explicitly

import ./selector { Tree }
import ./survey { Survey, is_match }
import ./syntax { Syntax }

// Returns the nodes that match any of the selectors, in outline order.
pub fn pick<T: Tree>(
  tree: T,
  selectors: [Syntax],
  start: T.Node,
  stops_at_first: Bool,
) -> List<T.Node> {
  var surveys = List.filled_by(selectors.size, _ => Survey<T.Node> {})
  var picked = List<T.Node>()

  // The last of these is visited first. Each leads on to its later siblings, except for the start.
  var waiting: List<T.Node> = [start], is_start = true
  while waiting.pop() is some(node) {
    if is_picked(tree, selectors, node, edit surveys) {
      picked.push(node)
      if stops_at_first { break }
    }

    if not is_start and tree.next_sibling(node) is some(sibling) { waiting.push(sibling) }
    if tree.first_child(node) is some(child) { waiting.push(child) }
    is_start = false
  }

  picked
}

fn is_picked<T: Tree>(
  tree: T,
  selectors: [Syntax],
  node: T.Node,
  edit surveys: [Survey<T.Node>],
) -> Bool {
  require surveys.size == selectors.size

  for at, syntax in selectors {
    if is_match(tree, syntax, syntax.main_index(), :leftward, node, edit surveys[at]) {
      return true
    }
  }

  false
}
