// Decides whether one node passes one test.

must only panic explicitly

import ./counting { at_end }
import ./meaning { satisfies }
import ./position { is_countable }
import ./selector { Tree }
import ./syntax { Test }
import ./tally { Tally, has_right_counts }

// A call for each test would slow a small match by a tenth.
pub inline fn passes<T: Tree>(
  tree: T,
  test: Test,
  node: T.Node,
  edit tally: Tally<T.Node>,
) -> Bool {
  claim if is_countable(tree, node) and has_right_counts(tree, old tally) {
    result == satisfies(tree, test, node) and has_right_counts(tree, tally)
  }

  match test {
    :anything => true
    :name(name) => tree.name(node) == name
    :id(id) => tree.id(node) is some(own) and own == id
    :class(class) => tree.has_class(node, class)
    :has_attribute(name) => tree.attribute(node, name) is not none
    :attribute(name, comparison) =>
      tree.attribute(node, name) is some(value) and comparison.accepts(value)
    :state(state) => tree.has_state(node, state)
    :root => tree.parent(node) is none
    :empty => tree.first_child(node) is none
    :position(counting) => counting.selects(tree, node, edit tally)
    :only(among) => at_end(:first, among).selects(tree, node, edit tally)
      and at_end(:last, among).selects(tree, node, edit tally)
  }
}
