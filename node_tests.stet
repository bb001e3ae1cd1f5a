// Decides whether one node passes one test.

must only panic explicitly

import ./candidate { Candidate }
import ./counter { Counter, is_selected }
import ./counting { at_end }
import ./long_attributes { LongAttributes, has_right_attributes, recall_or_test, test_at }
import ./proofs/links { is_in_tree }
import ./selector { Tree }
import ./specs/meaning { satisfies }
import ./syntax { Syntax, Test }
import ./tally { has_right_counts }

// What the tests have found that would be slow to find again.
pub data Findings<Node: Key + Owned> {
  counter: Counter<Node>,
  long_attributes: LongAttributes<Node>,
}

pub fn Findings.new(syntax: Syntax) -> Findings<Node> {
  Findings { counter: Counter {}, long_attributes: LongAttributes(syntax) }
}

pub spec fn has_right_findings<T: Tree>(tree: T, syntax: Syntax, found: Findings<T.Node>) -> Bool {
  has_right_counts(tree, found.counter.tally)
    and has_right_attributes(tree, syntax, found.long_attributes)
}

// A call for each test would slow a small match by a tenth.
pub inline fn passes_test<T: Tree>(
  tree: T,
  test: Test,
  candidate: Candidate<T.Node>,
  edit found: Findings<T.Node>,
) -> Bool {
  claim every syntax: Syntax {
    if is_in_tree(tree, candidate.node)
        and test_at(syntax, candidate) == test
        and has_right_findings(tree, syntax, old found) {
      result == satisfies(tree, test, candidate.node) and has_right_findings(tree, syntax, found)
    }
  }

  node = candidate.node
  match test {
    :anything => true
    :name(name) => tree.name(node) == name
    :id(id) => tree.id(node) is some(own) and own == id
    :class(class) => tree.has_class(node, class)
    :attribute(attribute) => recall_or_test(tree, attribute, candidate, edit found.long_attributes)
    :state(state) => tree.has_state(node, state)
    :root => tree.parent(node) is none
    :empty => tree.first_child(node) is none
    :position(counting) => is_selected(tree, counting, node, edit found.counter)
    :only(among) => is_selected(tree, at_end(:first, among), node, edit found.counter)
      and is_selected(tree, at_end(:last, among), node, edit found.counter)
  }
}
