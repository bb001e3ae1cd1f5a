// Tests a node's position among its siblings.

must only panic explicitly

import ./formula { Formula }
import ./position { peers_are_never_negative, peers_beyond, position_of, reaches_end }
import ./proofs/links { is_in_tree, links_stay_in_tree, too_far }
import ./selector { Tree }
import ./tally { Count, Tally, after_long_walk, has_right_counts, long_walk, try_selects }

// The end that has position 1.
pub type End = first | last

// The siblings that count.
pub type Among = all_siblings | same_name

pub data Counting { from: End, among: Among, formula: Formula }

// Asks for just the node at one end.
pub fn at_end(from: End, among: Among) -> Counting {
  Counting { from, among, formula: Formula { step: 0, offset: 1 } }
}

pub fn Counting.selects<T: Tree>(self, tree: T, node: T.Node, edit tally: Tally<T.Node>) -> Bool {
  spec is_sound = is_in_tree(tree, node) and has_right_counts(tree, old tally)
  claim if is_sound { has_right_counts(tree, tally) }
  claim if is_sound {
    result == @formula.describes(position_of(tree, @from, @among, node))
  }

  proof if is_sound { links_stay_in_tree(tree, node) }
  if @among == :all_siblings and tree.place(node) is some(place) {
    return @formula.selects(1 + if @from == :first { place.before } else { place.after })
  }

  if try_selects(tree, self, node, edit tally) is some(is_selected) { return is_selected }

  name = if @among == :same_name { some(tree.name(node)) } else { none }
  var position: Size = 1, others: Size = 0, current = node
  spec var links_left = too_far

  // Stopping at the formula's end is what keeps :first-child from walking a long list.
  while not @formula.ends_before(position) and neighbor(tree, current, @from) is some(sibling) {
    // Each pass uses up a link, so the loop ends.
    invariant if is_sound {
      links_left > 0 and reaches_end(tree, @from, current, links_left)
    }

    invariant if is_sound {
      position + peers_beyond(tree, @from, @among, node, current, links_left)
        == position_of(tree, @from, @among, node)
    }

    spec links_left -= 1

    if name is not some(own) or tree.name(sibling) == own { position += 1 } else { others += 1 }
    current = sibling
  }

  proof peers_are_never_negative(tree, @from, @among, node, current, links_left)
  is_exact = not @formula.ends_before(position)
  if others >= long_walk {
    tally.record(@from, @among, node, Count { position, is_exact })
    after_long_walk(tree, @from, node, others, edit tally)
  }

  is_exact and @formula.selects(position)
}

// Whether a sibling counts toward the node's position.
pub fn Counting.is_peer<T: Tree>(self, tree: T, node: T.Node, sibling: T.Node) -> Bool {
  @among == :all_siblings or tree.name(sibling) == tree.name(node)
}

pub fn neighbor<T: Tree>(tree: T, node: T.Node, toward: End) -> T.Node? {
  match toward {
    :first => tree.previous_sibling(node)
    :last => tree.next_sibling(node)
  }
}
