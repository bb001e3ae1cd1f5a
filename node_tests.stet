// Decides whether one node passes one test.

must only panic explicitly

import ./candidate { Attempt, Candidate }
import ./counter { Counter, is_selected }
import ./counting { at_end }
import ./meaning { satisfies }
import ./proofs/links { is_in_tree }
import ./selector { Tree }
import ./syntax { Syntax, Test }
import ./tally { has_right_counts }

// What the tests have found that would be slow to find again.
pub data Findings<Node: Key + Owned> {
  counter: Counter<Node> = Counter {},

  // Whether a node's long attribute passes a test, by that test's chain and part. It's kept even
  // for [a], since the tree may copy the value each time that it's asked.
  long_attributes: Map<Candidate<Node>, Bool> = Map(),
}

// An attribute with fewer bytes is about as quick to test again as to record.
const long_attribute = 256

pub spec fn has_right_findings<T: Tree>(tree: T, syntax: Syntax, found: Findings<T.Node>) -> Bool {
  has_right_counts(tree, found.counter.tally) and every candidate, answer in found.long_attributes {
    test_at(syntax, candidate.index, candidate.part) is some(test)
      and answer == satisfies(tree, test, candidate.node)
  }
}

spec fn test_at(syntax: Syntax, index: Int, part: Int) -> Test? {
  chain = try syntax.chains.get(index)
  if (try chain.parts.get(part)).step is :test(test) { test } else { none }
}

// `test` is the part that `now` has come to, in the chain at `index`. A call for each test would
// slow a small match by a tenth.
pub inline fn passes<T: Tree>(
  tree: T,
  syntax: Syntax,
  index: Size,
  now: Attempt<T.Node>,
  test: Test,
  edit found: Findings<T.Node>,
) -> Bool {
  require index < syntax.chains.size, now.part < syntax.chains[index].parts.size
  claim if is_in_tree(tree, now.node)
      and test_at(syntax, index, now.part) == test
      and has_right_findings(tree, syntax, old found) {
    result == satisfies(tree, test, now.node) and has_right_findings(tree, syntax, found)
  }

  node = now.node
  match test {
    :anything => true
    :name(name) => tree.name(node) == name
    :id(id) => tree.id(node) is some(own) and own == id
    :class(class) => tree.has_class(node, class)
    :has_attribute(name) => test_attribute(tree, syntax, index, now, name, edit found, _ => true)
    :attribute(name, comparison) =>
      test_attribute(tree, syntax, index, now, name, edit found, value => comparison.accepts(value))
    :state(state) => tree.has_state(node, state)
    :root => tree.parent(node) is none
    :empty => tree.first_child(node) is none
    :position(counting) => is_selected(tree, counting, node, edit found.counter)
    :only(among) => is_selected(tree, at_end(:first, among), node, edit found.counter)
      and is_selected(tree, at_end(:last, among), node, edit found.counter)
  }
}

// Any number of nodes may lead to this one, as its children do, so a long value is only read once.
fn test_attribute<T: Tree>(
  tree: T,
  syntax: Syntax,
  index: Size,
  now: Attempt<T.Node>,
  name: Str,
  edit found: Findings<T.Node>,
  accepts: fn(Str) -> Bool,
) -> Bool {
  require index < syntax.chains.size, now.part < syntax.chains[index].parts.size

  if not found.long_attributes.is_empty()
      and found.long_attributes.get(now.in_chain(index)) is some(answer) {
    return answer
  }

  value = tree.attribute(now.node, name) else return false
  is_accepted = accepts(value)
  if value.size >= long_attribute and not syntax.is_tried_once(index, now.part) {
    found.long_attributes[now.in_chain(index)] = is_accepted
  }

  is_accepted
}
