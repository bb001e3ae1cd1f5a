// Decides whether nodes fit a chain, when many of them are asked about, as in a pick or a :has.
//
// matcher.stet's search is quicker for one node, and says what failed, but it shares only some of
// its work with the next search. A survey records the answer for every candidate that it comes to,
// so however many nodes are asked about, each part's search passes each node once.

must only panic explicitly

import ./node_tests { passes }
import ./progress { Attempt }
import ./selector { Tree }
import ./syntax { Heading, Relation, Syntax }
import ./tally { Tally }

// A node that a search has come to. `part` is the search's relation, in the chain at `index`.
pub data Candidate<Node: Owned> {
  index: Size,
  heading: Heading,
  part: Size,
  relation: Relation,
  node: Node,
}

// `answers` says whether the rest of the chain fits from a candidate, or from any beyond it.
pub data Survey<Node: Key + Owned> {
  tally: Tally<Node> = Tally(),
  answers: Map<Candidate<Node>, Bool> = Map(),
}

// These are kept in a list, since a call for each would exhaust the stack in a deep or wide tree.
pub type Task<Node: Owned> =
  | attempt(Attempt<Node>)
  | search(Candidate<Node>)
  | record(Candidate<Node>)  // The tasks above this one are its candidate's search.

pub fn is_match<T: Tree>(
  tree: T,
  syntax: Syntax,
  index: Size,
  heading: Heading,
  subject: T.Node,
  edit survey: Survey<T.Node>,
) -> Bool {
  require index < syntax.chains.size

  var tasks: List<Task<T.Node>> = [:attempt(Attempt { part: 0, node: subject })]
  var is_found = false
  while tasks.pop() is some(task) {
    match task {
      :record(candidate) => survey.answers[candidate] = is_found
      _ if is_found => {}
      :attempt(now) => if now.part >= syntax.chains[index].parts.size {
        is_found = true
      } else if take_step(tree, syntax, index, heading, now, edit survey) is some(next) {
        tasks.push(next)
      }
      :search(candidate) => if survey.answers.get(candidate) is some(answer) {
        is_found = answer
      } else {
        plan_search(tree, candidate, edit tasks)
      }
    }
  }

  is_found
}

// Returns the task that follows a step, or none if the step fails.
fn take_step<T: Tree>(
  tree: T,
  syntax: Syntax,
  index: Size,
  heading: Heading,
  now: Attempt<T.Node>,
  edit survey: Survey<T.Node>,
) -> Task<T.Node>? {
  require index < syntax.chains.size, now.part < syntax.chains[index].parts.size

  Attempt { part, node } = now
  match syntax.chains[index].parts[part].step {
    :test(test) => if not passes(tree, test, node, edit survey.tally) { return none }
    :none_of(choices) => if matches_any(tree, syntax, choices, :leftward, node, edit survey) {
      return none
    }
    :has(choices) => if not matches_any(tree, syntax, choices, :rightward, node, edit survey) {
      return none
    }
    :follow(relation) => {
      next = try nearest(tree, heading, relation, node)
      if not is_search(heading, relation) {
        return :attempt(Attempt { part: part + 1, node: next })
      }

      return :search(Candidate { index, heading, part, relation, node: next })
    }
  }

  :attempt(Attempt { part: part + 1, node })
}

pub fn matches_any<T: Tree>(
  tree: T,
  syntax: Syntax,
  choices: [Size],
  heading: Heading,
  node: T.Node,
  edit survey: Survey<T.Node>,
) -> Bool {
  for choice in choices {
    // allow(deep-input): it only recurses into a nested selector, and the parser limits their depth.
    if is_match(tree, syntax, choice, heading, node, edit survey) { return true }
  }

  false
}

// Whether a relation may lead to more than one node.
pub table is_search(heading: Heading, relation: Relation) -> Bool {
  _          | :ancestor or :earlier_sibling => true
  :rightward | :parent                       => true
  _          | _                             => false
}

// Returns the first node that a relation leads to.
fn nearest<T: Tree>(tree: T, heading: Heading, relation: Relation, node: T.Node) -> T.Node? {
  match (heading, relation) {
    (:leftward, :parent | :ancestor) => tree.parent(node)
    (:leftward, :previous_sibling | :earlier_sibling) => tree.previous_sibling(node)
    (:rightward, :parent | :ancestor) => tree.first_child(node)
    (:rightward, :previous_sibling | :earlier_sibling) => tree.next_sibling(node)
  }
}

// The last task is done first, so this tries the candidate itself, and then those beyond it.
fn plan_search<T: Tree>(tree: T, candidate: Candidate<T.Node>, edit tasks: List<Task<T.Node>>) {
  Candidate { heading, part, relation, node, .. } = candidate
  tasks.push(:record(candidate))

  // A node's other children are the first one's later siblings.
  if heading == :rightward
      and relation is :parent | :ancestor
      and tree.next_sibling(node) is some(sibling) {
    tasks.push(:search(Candidate { ..candidate, node: sibling }))
  }

  if relation is :ancestor | :earlier_sibling
      and nearest(tree, heading, relation, node) is some(farther) {
    tasks.push(:search(Candidate { ..candidate, node: farther }))
  }

  tasks.push(:attempt(Attempt { part: part + 1, node }))
}
