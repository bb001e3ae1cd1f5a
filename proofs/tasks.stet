// Shows that a survey's tasks come to the right answer, and that they end. Nothing here is
// compiled.

import ./ending { links_lessen_reach, reach }
import ./links { is_in_tree, links_stay_in_tree, too_far }
import ./search { first_step }
import ../candidate { Attempt, Candidate }
import ../node_tests { has_right_findings }
import ../selector { Tree }
import ../specs/meaning { allows, fits_parts, fits_rightward, right_of }
import ../specs/outlines { outline_from, outline_unfolds, row_from }
import ../specs/tree_facts { first_child_of, next_of, parent_of, previous_of }
import ../survey { Search, Survey, Task, is_search }
import ../syntax { Heading, Relation, Syntax }

// Whether some nodes, starting at this one, fit a chain from `part` on.
pub spec fn rest_fits<T: Tree>(
  tree: T,
  syntax: Syntax,
  index: Int,
  heading: Heading,
  part: Int,
  node: T.Node,
) -> Bool {
  chain = syntax.chains.get(index) else return false
  match heading {
    :leftward => fits_parts(tree, syntax, index, part, chain.parts.size, node)
    :rightward => fits_rightward(tree, syntax, index, part, node)
  }
}

// Whether the rest of the chain fits from a search's candidate, or from any beyond it.
pub spec fn answer_for<T: Tree>(tree: T, syntax: Syntax, search: Search<T.Node>) -> Bool {
  opaque

  Search { from, heading, relation } = search
  Candidate { index, part, node } = from
  if heading is :leftward {
    return rest_fits(tree, syntax, index, heading, part + 1, node)
      or rest_fits(tree, syntax, index, heading, part, node)
  }

  nodes = if relation is :ancestor {
    outline_from(tree, node, too_far)
  } else {
    row_from(tree, node, too_far)
  }

  any next in nodes { fits_rightward(tree, syntax, index, part + 1, next) }
}

pub spec fn has_right_survey<T: Tree>(tree: T, syntax: Syntax, survey: Survey<T.Node>) -> Bool {
  has_right_findings(tree, syntax, survey.found)
    and every search, answer in survey.answers { answer == answer_for(tree, syntax, search) }
}

pub spec fn nearest_of<T: Tree>(
  tree: T,
  heading: Heading,
  relation: Relation,
  node: T.Node,
) -> T.Node? {
  if relation is :parent | :ancestor {
    if heading is :leftward { parent_of(tree, node) } else { first_child_of(tree, node) }
  } else {
    if heading is :leftward { previous_of(tree, node) } else { next_of(tree, node) }
  }
}

// Whether a task belongs to this chain, and its node is in the tree.
pub spec fn belongs<T: Tree>(
  tree: T,
  syntax: Syntax,
  index: Int,
  heading: Heading,
  task: Task<T.Node>,
) -> Bool {
  chain = syntax.chains.get(index) else return false
  match task {
    :attempt(now) => is_in_tree(tree, now.node) and now.part <= chain.parts.size
    :search(search) => is_in_tree(tree, search.from.node)
      and search.from.index == index
      and search.heading == heading
      and chain.parts.get(search.from.part)?.step is some(:follow(relation))
      and relation == search.relation
      and is_search(heading, relation)
    :record(_) => true
  }
}

pub spec fn finds<T: Tree>(
  tree: T,
  syntax: Syntax,
  index: Int,
  heading: Heading,
  task: Task<T.Node>,
) -> Bool {
  match task {
    :attempt(now) => rest_fits(tree, syntax, index, heading, now.part, now.node)
    :search(search) => answer_for(tree, syntax, search)
    :record(_) => false
  }
}

// Whether doing these tasks would give this answer, and record only right ones on the way.
pub spec fn come_to<T: Tree>(
  tree: T,
  syntax: Syntax,
  index: Int,
  heading: Heading,
  tasks: [Task<T.Node>],
  is_found: Bool,
  answer: Bool,
) -> Bool {
  task = tasks.last() else return is_found == answer
  will_be_found = is_found or finds(tree, syntax, index, heading, task)
  belongs(tree, syntax, index, heading, task)
    and (task is not :record(search) or is_found == answer_for(tree, syntax, search))
    and come_to(tree, syntax, index, heading, tasks[..tasks.size - 1], will_be_found, answer)
}

// How many nodes a chain could get to from this one.
pub spec fn room<T: Tree>(tree: T, heading: Heading, node: T.Node) -> Int {
  claim result >= 0

  if heading is :leftward { reach(tree, node) } else { outline_from(tree, node, too_far).size }
}

// The most tasks that are done for this one, itself included. It leads to at most four others, and
// each has fewer parts or less room left. This limit is only for showing that they end, and leaves
// out the answers that make them quick.
pub spec fn task_cost<T: Tree>(tree: T, heading: Heading, parts: Int, task: Task<T.Node>) -> Int {
  claim result >= 1

  match task {
    :attempt(now) => cost_of_levels(parts - now.part + room(tree, heading, now.node))
    :search(search) =>
      cost_of_levels(parts - search.from.part + room(tree, heading, search.from.node))
    :record(_) => 1
  }
}

pub spec fn total_cost<T: Tree>(
  tree: T,
  heading: Heading,
  parts: Int,
  tasks: [Task<T.Node>],
) -> Int {
  claim result >= 0

  tasks.sum(task => task_cost(tree, heading, parts, task))
}

spec fn cost_of_levels(levels: Int) -> Int {
  claim result >= 1

  if levels <= 0 { 1 } else { 5 * cost_of_levels(levels - 1) }
}

proof fn fewer_levels(fewer: Int, levels: Int) {
  decreases levels
  claim if 0 <= fewer < levels { 5 * cost_of_levels(fewer) <= cost_of_levels(levels) }

  if 0 <= fewer < levels { fewer_levels(fewer, levels - 1) }
}

// Following a link stays in the tree, and lowers the cost.
pub proof fn link_leads_on<T: Tree>(
  tree: T,
  heading: Heading,
  relation: Relation,
  node: T.Node,
  parts_left: Int,
) {
  require is_in_tree(tree, node), parts_left > 0

  cost = cost_of_levels(parts_left + room(tree, heading, node))
  claim 5 * cost_of_levels(parts_left - 1 + room(tree, heading, node)) <= cost
  claim if nearest_of(tree, heading, relation, node) is some(next) {
    is_in_tree(tree, next)
      and 5 * cost_of_levels(parts_left + room(tree, heading, next)) <= cost
      and 5 * cost_of_levels(parts_left - 1 + room(tree, heading, next)) <= cost
  }

  links_stay_in_tree(tree, node)
  links_lessen_reach(tree, node)
  outline_unfolds(tree, node)
  if nearest_of(tree, heading, relation, node) is some(next) {
    fewer_levels(parts_left + room(tree, heading, next), parts_left + room(tree, heading, node))
  }
}

// What the rest of a chain comes to, after its next step.
pub proof fn attempting<T: Tree>(
  tree: T,
  syntax: Syntax,
  index: Size,
  heading: Heading,
  part: Size,
  node: T.Node,
) {
  require is_in_tree(tree, node), index < syntax.chains.size, part < syntax.chains[index].parts.size

  step = syntax.chains[index].parts[part].step
  claim rest_fits(tree, syntax, index, heading, part, node)
    == if step is :follow(relation) {
      nearest_of(tree, heading, relation, node) is some(next)
        and if is_search(heading, relation) {
          answer_for(tree, syntax, Search {
            from: Candidate { index, part, node: next },
            heading,
            relation,
          })
        } else {
          rest_fits(tree, syntax, index, heading, part + 1, next)
        }
    } else {
      allows(tree, syntax, index, step, node, node)
        and rest_fits(tree, syntax, index, heading, part + 1, node)
    }

  if step is :follow(relation) {
    first_step(tree, syntax, index, part, node, nearest_of(tree, :leftward, relation, node))
  }
}

// A search succeeds by its candidate, by a later child, or by following its relation again.
proof fn searching<T: Tree>(tree: T, syntax: Syntax, search: Search<T.Node>) {
  require belongs(tree, syntax, search.from.index, search.heading, :search(search))

  (index, heading, part) = (search.from.index, search.heading, search.from.part)
  claim answer_for(tree, syntax, search)
    == (rest_fits(tree, syntax, index, heading, part + 1, search.from.node)
      or finds_from(tree, syntax, search, later_child(tree, search))
      or finds_from(tree, syntax, search, farther(tree, search)))

  attempting(tree, syntax, index, heading, part, search.from.node)
  outline_unfolds(tree, search.from.node)
}

spec fn finds_from<T: Tree>(
  tree: T,
  syntax: Syntax,
  search: Search<T.Node>,
  beyond: T.Node?,
) -> Bool {
  beyond is some(node) and answer_for(tree, syntax, search.moved_to(node))
}

// The candidate's next sibling, if the search came from above and so covers that too.
spec fn later_child<T: Tree>(tree: T, search: Search<T.Node>) -> T.Node? {
  if search.heading is :rightward and search.relation is :parent | :ancestor {
    next_of(tree, search.from.node)
  } else {
    none
  }
}

spec fn farther<T: Tree>(tree: T, search: Search<T.Node>) -> T.Node? {
  if search.relation is :ancestor | :earlier_sibling {
    nearest_of(tree, search.heading, search.relation, search.from.node)
  } else {
    none
  }
}

spec fn with_search<Node: Owned + Copy>(
  tasks: [Task<Node>],
  search: Search<Node>,
  beyond: Node?,
) -> [Task<Node>] {
  node = beyond else return tasks
  tasks + [Task<Node>.search(search.moved_to(node))]
}

// The tasks, once those for a search have been added.
pub spec fn planned<T: Tree>(
  tree: T,
  tasks: [Task<T.Node>],
  search: Search<T.Node>,
) -> [Task<T.Node>] {
  opaque

  first = tasks + [Task<T.Node>.record(search)]
  second = with_search(first, search, later_child(tree, search))
  third = with_search(second, search, farther(tree, search))
  third + [Task<T.Node>.attempt(Attempt { part: search.from.part + 1, node: search.from.node })]
}

proof fn pushing<T: Tree>(
  tree: T,
  syntax: Syntax,
  index: Int,
  heading: Heading,
  tasks: [Task<T.Node>],
  task: Task<T.Node>,
  is_found: Bool,
  answer: Bool,
) {
  require belongs(tree, syntax, index, heading, task)
  require task is not :record(search) or is_found == answer_for(tree, syntax, search)
  require come_to(
    tree,
    syntax,
    index,
    heading,
    tasks,
    is_found or finds(tree, syntax, index, heading, task),
    answer,
  )
  claim come_to(tree, syntax, index, heading, tasks + [task], is_found, answer)
}

// The tasks that replace a search come to the same answer, at a lower cost.
pub proof fn planning<T: Tree>(
  tree: T,
  syntax: Syntax,
  tasks: [Task<T.Node>],
  search: Search<T.Node>,
  answer: Bool,
) {
  (index, heading) = (search.from.index, search.heading)

  require index < syntax.chains.size, belongs(tree, syntax, index, heading, :search(search))
  require come_to(tree, syntax, index, heading, tasks, answer_for(tree, syntax, search), answer)

  parts = syntax.chains[index].parts.size
  claim come_to(tree, syntax, index, heading, planned(tree, tasks, search), false, answer)
  claim total_cost(tree, heading, parts, planned(tree, tasks, search))
    < total_cost(tree, heading, parts, tasks) + task_cost(tree, heading, parts, :search(search))

  searching(tree, syntax, search)
  link_leads_on(tree, heading, :parent, search.from.node, parts - search.from.part)
  link_leads_on(tree, heading, :previous_sibling, search.from.node, parts - search.from.part)

  attempt = Task<T.Node>.attempt(Attempt { part: search.from.part + 1, node: search.from.node })
  by_itself = finds(tree, syntax, index, heading, attempt)
  by_farther = by_itself or finds_from(tree, syntax, search, farther(tree, search))
  first = tasks + [Task<T.Node>.record(search)]
  second = with_search(first, search, later_child(tree, search))
  third = with_search(second, search, farther(tree, search))
  pushing(
    tree,
    syntax,
    index,
    heading,
    tasks,
    :record(search),
    answer_for(tree, syntax, search),
    answer,
  )
  if later_child(tree, search) is some(node) {
    pushing(tree, syntax, index, heading, first, :search(search.moved_to(node)), by_farther, answer)
  }

  if farther(tree, search) is some(node) {
    pushing(tree, syntax, index, heading, second, :search(search.moved_to(node)), by_itself, answer)
  }

  pushing(tree, syntax, index, heading, third, attempt, false, answer)
}
