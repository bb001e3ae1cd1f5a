// Tests a node's attribute, and remembers the answer if its value is long. Any number of nodes may
// lead to that node, as its children do, and each would otherwise read the value again.

must only panic explicitly

import ./candidate { Candidate }
import ./comparison { AttributeTest }
import ./selector { Tree }
import ./specs/meaning { satisfies }
import ./syntax { SubjectParts, Syntax, Test }

pub type LongAttributes<Node: Key + Owned> {
  // An answer is kept even for [a], since the tree may copy the value each time that it's asked.
  answers: Map<Candidate<Node>, Bool>,

  // These are tried just once on each node, so their answers aren't worth keeping.
  subject_parts: SubjectParts,
}

// An attribute with fewer bytes is about as quick to test again as to record.
const long_attribute = 256

pub fn LongAttributes.new(syntax: Syntax) -> LongAttributes<Node> {
  LongAttributes { answers: Map(), subject_parts: syntax.subject_parts }
}

pub spec fn has_right_attributes<T: Tree>(
  tree: T,
  syntax: Syntax,
  known: LongAttributes<T.Node>,
) -> Bool {
  every candidate, answer in known.answers {
    test_at(syntax, candidate) is some(test) and answer == satisfies(tree, test, candidate.node)
  }
}

pub spec fn test_at<Node: Owned>(syntax: Syntax, candidate: Candidate<Node>) -> Test? {
  chain = try syntax.chains.get(candidate.index)
  if (try chain.parts.get(candidate.part)).step is :test(test) { test } else { none }
}

pub fn recall_or_test<T: Tree>(
  tree: T,
  test: AttributeTest,
  candidate: Candidate<T.Node>,
  edit known: LongAttributes<T.Node>,
) -> Bool {
  if not known.answers.is_empty() and known.answers.get(candidate) is some(answer) { return answer }

  value = tree.attribute(candidate.node, test.name) else return false
  is_accepted = test.comparison is not some(comparison) or comparison.accepts(value)
  if value.size >= long_attribute and not known.subject_parts.has(candidate.index, candidate.part) {
    known.answers[candidate] = is_accepted
  }

  is_accepted
}
