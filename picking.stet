// Finds the nodes that match, among a start and everything under it.

must only panic explicitly

import ./proofs/links { is_in_tree, links_stay_in_tree, too_far }
import ./proofs/tasks { has_right_survey }
import ./selector { Tree }
import ./specs/meaning { fits }
import ./specs/outlines { outline_from, outline_of, outline_unfolds }
import ./survey { Survey, is_match }
import ./syntax { Syntax }

// Returns the nodes that match any of the selectors, in outline order.
pub fn pick<T: Tree>(
  tree: T,
  selectors: [Syntax],
  start: T.Node,
  stops_at_first: Bool,
) -> List<T.Node> {
  spec is_sound = is_in_tree(tree, start)
  spec nodes = outline_of(tree, start)
  spec wanted = nodes.filter(node => fits_any(tree, selectors, node))
  claim if is_sound and stops_at_first { result.first() == wanted.first() }
  claim if is_sound and not stops_at_first { result == wanted }

  var surveys = List.filled_by(selectors.size, at => Survey<T.Node>(selectors[at]))
  var picked = List<T.Node>()

  // The last of these is visited first. Each leads on to its later siblings, except for the start.
  var waiting: List<T.Node> = [start], is_start = true
  spec var visited = 0
  while waiting.pop() is some(node) {
    // Each pass visits the outline's next node, so the loop ends.
    invariant if is_sound {
      0 <= visited <= nodes.size
        and if is_start {
          visited == 0 and waiting == [start]
        } else {
          nodes[visited..] == still_to_visit(tree, waiting)
        }
    }

    invariant if is_sound {
      picked == nodes[..visited].filter(each => fits_any(tree, selectors, each))
    }

    invariant surveys.size == selectors.size and (picked.is_empty() or not stops_at_first)
    invariant if is_sound {
      has_right_surveys(tree, selectors, surveys)
        and every each in waiting { is_in_tree(tree, each) }
    }

    proof if is_sound {
      links_stay_in_tree(tree, node)
      outline_unfolds(tree, node)
      prove visited < nodes.size and nodes[visited] == node
    }

    spec visited += 1
    if is_picked(tree, selectors, node, edit surveys) {
      picked.push(node)
      if stops_at_first { break }
    }

    if not is_start and tree.next_sibling(node) is some(sibling) { waiting.push(sibling) }
    if tree.first_child(node) is some(child) { waiting.push(child) }
    is_start = false
  }

  picked
}

fn is_picked<T: Tree>(
  tree: T,
  selectors: [Syntax],
  node: T.Node,
  edit surveys: [Survey<T.Node>],
) -> Bool {
  require surveys.size == selectors.size
  spec is_sound = is_in_tree(tree, node) and has_right_surveys(tree, selectors, old surveys)
  claim if is_sound {
    result == fits_any(tree, selectors, node) and has_right_surveys(tree, selectors, surveys)
  }

  for at, syntax in selectors {
    invariant if is_sound {
      has_right_surveys(tree, selectors, surveys) and not fits_any(tree, selectors[..at], node)
    }

    if is_match(tree, syntax, syntax.main_index(), :leftward, node, edit surveys[at]) {
      return true
    }
  }

  false
}

pub spec fn fits_any<T: Tree>(tree: T, selectors: [Syntax], node: T.Node) -> Bool {
  any syntax in selectors { fits(tree, syntax, syntax.chains.size - 1, node) }
}

spec fn has_right_surveys<T: Tree>(
  tree: T,
  selectors: [Syntax],
  surveys: [Survey<T.Node>],
) -> Bool {
  surveys.size == selectors.size
    and every at, survey in surveys { has_right_survey(tree, selectors[at], survey) }
}

spec fn still_to_visit<T: Tree>(tree: T, waiting: [T.Node]) -> [T.Node] {
  next = waiting.last() else return []
  outline_from(tree, next, too_far) + still_to_visit(tree, waiting[..waiting.size - 1])
}
