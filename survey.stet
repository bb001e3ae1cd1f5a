// Decides whether nodes fit a chain, when many of them are asked about, as in a pick or a :has.
//
// matcher.stet's search is quicker for one node, and says what failed, but it shares only some of
// its work with the next search. A survey records the answer for every candidate that it comes to,
// so however many nodes are asked about, each part's search passes each node once.

must only panic explicitly

import ./candidate { Attempt, Candidate }
import ./node_tests { Findings, passes_test }
import ./proofs/links { is_in_tree, links_stay_in_tree }
import ./proofs/tasks {
  total_cost, attempting, belongs, come_to, finds, has_right_survey, link_leads_on, task_cost,
  planned, planning, rest_fits,
}
import ./selector { Tree }
import ./syntax { Heading, Relation, Syntax }

// Asks whether the rest of a chain fits from a candidate, or from any beyond it. The candidate's
// part is the relation that led to it.
pub data Search<Node: Owned> { heading: Heading, relation: Relation, from: Candidate<Node> }
  where from.part < Size.largest()

pub fn Search.moved_to(self, take node: Node) -> Search<Node> {
  from = Candidate { index: @from.index, part: @from.part, node }
  Search { from, heading: @heading, relation: @relation }
}

pub data Survey<Node: Key + Owned> { found: Findings<Node>, answers: Map<Search<Node>, Bool> }

pub fn Survey.new(syntax: Syntax) -> Survey<Node> {
  Survey { found: Findings(syntax), answers: Map() }
}

// These are kept in a list, since a call for each would exhaust the stack in a deep or wide tree.
pub type Task<Node: Owned> =
  | attempt(Attempt<Node>)
  | search(Search<Node>)
  | record(Search<Node>)  // The tasks above this one carry out its search.

pub fn is_match<T: Tree>(
  tree: T,
  syntax: Syntax,
  index: Size,
  heading: Heading,
  subject: T.Node,
  edit survey: Survey<T.Node>,
) -> Bool {
  require index < syntax.chains.size
  decreases (index, 2)
  spec is_sound = is_in_tree(tree, subject) and has_right_survey(tree, syntax, old survey)
  spec fits = rest_fits(tree, syntax, index, heading, 0, subject)
  claim if is_sound { result == fits and has_right_survey(tree, syntax, survey) }

  var tasks: List<Task<T.Node>> = [:attempt(Attempt { part: 0, node: subject })]
  var is_found = false
  spec parts = syntax.chains[index].parts.size
  spec var cost_left = task_cost(tree, heading, parts, tasks[0])
  while tasks.pop() is some(task) {
    invariant if is_sound {
      come_to(tree, syntax, index, heading, tasks, is_found, fits)
        and has_right_survey(tree, syntax, survey)
    }

    // Each task that's done lowers the cost, so the loop ends.
    invariant if is_sound { 0 <= total_cost(tree, heading, parts, tasks) <= cost_left }

    spec cost_left -= 1
    match task {
      :record(search) => survey.answers[search] = is_found
      _ if is_found => {}
      :attempt(now) => if now.part >= syntax.chains[index].parts.size {
        is_found = true
      } else if take_step(tree, syntax, index, heading, now, edit survey) is some(next) {
        tasks.push(next)
      }
      :search(search) => if survey.answers.get(search) is some(answer) {
        is_found = answer
      } else {
        proof if is_sound { planning(tree, syntax, tasks, search, fits) }

        plan_search(tree, search, edit tasks)
      }
    }
  }

  is_found
}

// Returns the task that follows a step, or none if the step fails.
fn take_step<T: Tree>(
  tree: T,
  syntax: Syntax,
  index: Size,
  heading: Heading,
  now: Attempt<T.Node>,
  edit survey: Survey<T.Node>,
) -> Task<T.Node>? {
  require index < syntax.chains.size, now.part < syntax.chains[index].parts.size
  decreases (index, 1)
  spec is_sound = is_in_tree(tree, now.node) and has_right_survey(tree, syntax, old survey)
  spec parts = syntax.chains[index].parts.size
  claim if is_sound { has_right_survey(tree, syntax, survey) }
  claim if is_sound {
    rest_fits(tree, syntax, index, heading, now.part, now.node)
      == (result is some(next) and finds(tree, syntax, index, heading, next))
  }

  claim if is_sound and result is some(next) {
    next is not :record(_)
      and belongs(tree, syntax, index, heading, next)
      and task_cost(tree, heading, parts, next) < task_cost(tree, heading, parts, :attempt(now))
  }

  Attempt { part, node } = now
  proof if is_sound {
    attempting(tree, syntax, index, heading, part, node)
    link_leads_on(tree, heading, :parent, node, parts - part)
    link_leads_on(tree, heading, :previous_sibling, node, parts - part)
  }

  match syntax.chains[index].parts[part].step {
    :test(test) => if not passes_test(tree, test, now.in_chain(index), edit survey.found) {
      return none
    }
    :none_of(choices) => {
      is_negated = matches_any(tree, syntax, index, choices, :leftward, node, edit survey)
      if is_negated { return none }
    }
    :has(choices) => {
      is_held = matches_any(tree, syntax, index, choices, :rightward, node, edit survey)
      if not is_held { return none }
    }
    :any_of(choices, _) => {
      is_chosen = matches_any(tree, syntax, index, choices, :leftward, node, edit survey)
      if not is_chosen { return none }
    }
    :follow(relation) => {
      next = try nearest(tree, heading, relation, node)
      if not is_search(heading, relation) {
        return :attempt(Attempt { part: part + 1, node: next })
      }

      return :search(Search { from: Candidate { index, part, node: next }, heading, relation })
    }
  }

  :attempt(Attempt { part: part + 1, node })
}

// `choices` are held by the chain at `index`.
pub fn matches_any<T: Tree>(
  tree: T,
  syntax: Syntax,
  index: Size,
  choices: [Size],
  heading: Heading,
  node: T.Node,
  edit survey: Survey<T.Node>,
) -> Bool {
  require index < syntax.chains.size, choices.all(choice => choice < index)
  decreases (index, 0)
  spec is_sound = is_in_tree(tree, node) and has_right_survey(tree, syntax, old survey)
  claim if is_sound { has_right_survey(tree, syntax, survey) }
  claim if is_sound {
    result == any choice in choices { rest_fits(tree, syntax, choice, heading, 0, node) }
  }

  for choice in choices {
    // allow(deep-input): it only recurses into choices, whose depth the parser limits.
    if is_match(tree, syntax, choice, heading, node, edit survey) { return true }
  }

  false
}

// Whether a relation may lead to more than one node.
pub table is_search(heading: Heading, relation: Relation) -> Bool {
  _          | :ancestor or :earlier_sibling => true
  :rightward | :parent                       => true
  _          | _                             => false
}

// Returns the first node that a relation leads to.
fn nearest<T: Tree>(tree: T, heading: Heading, relation: Relation, node: T.Node) -> T.Node? {
  match (heading, relation) {
    (:leftward, :parent | :ancestor) => tree.parent(node)
    (:leftward, :previous_sibling | :earlier_sibling) => tree.previous_sibling(node)
    (:rightward, :parent | :ancestor) => tree.first_child(node)
    (:rightward, :previous_sibling | :earlier_sibling) => tree.next_sibling(node)
  }
}

// The last task is done first, so this tries the candidate itself, and then those beyond it.
fn plan_search<T: Tree>(tree: T, search: Search<T.Node>, edit tasks: List<Task<T.Node>>) {
  claim identical(tasks[..], planned(tree, old tasks, search))

  Search { from: Candidate { part, node, .. }, heading, relation } = search
  tasks.push(:record(search))

  // A node's other children are the first one's later siblings.
  if heading == :rightward
      and relation is :parent | :ancestor
      and tree.next_sibling(node) is some(sibling) {
    tasks.push(:search(search.moved_to(sibling)))
  }

  if relation is :ancestor | :earlier_sibling
      and nearest(tree, heading, relation, node) is some(farther) {
    tasks.push(:search(search.moved_to(farther)))
  }

  tasks.push(:attempt(Attempt { part: part + 1, node }))
}
