// Defines for claims what it means for a node to match. Nothing here is compiled.

import ./outlines { outline_from, row_from }
import ./real_position { position_of }
import ./tree_facts {
  attribute_of, first_child_of, id_of, is_in_class, is_in_state, name_of, next_of, parent_of,
  previous_of,
}
import ../mismatch { Reason }
import ../proofs/links { Direction, leads_to, link, too_far, walk }
import ../selector { Tree }
import ../syntax { Relation, Step, Syntax, Test }

// Whether it's right to say that a node matches a chain, if `blamed` is none, or else that the part
// at `blamed` is the first that no choice of nodes gets past.
pub spec fn is_verdict<T: Tree>(
  tree: T,
  syntax: Syntax,
  index: Int,
  node: T.Node,
  blamed: Int?,
) -> Bool {
  part = blamed else return fits(tree, syntax, index, node)
  not fits(tree, syntax, index, node)
    and fits_parts(tree, syntax, index, 0, part, node)
    and not fits_parts(tree, syntax, index, 0, part + 1, node)
}

// Whether a part is a test that this node doesn't pass, or a relation that leads nowhere from it.
pub spec fn fails_on<T: Tree>(
  tree: T,
  syntax: Syntax,
  index: Int,
  part: Int,
  node: T.Node,
) -> Bool {
  chain = syntax.chains.get(index) else return false
  blamed = chain.parts.get(part) else return false
  if blamed.step is :follow(_) { return link(tree, direction_of(blamed.step), node) is none }
  not allows(tree, syntax, index, blamed.step, node, node)
}

pub spec fn is_reason(reason: Reason, step: Step) -> Bool {
  match reason {
    :failed_test => step is not :follow(_)
    :no_parent => step is :follow(_) and direction_of(step) is :up
    :no_earlier_sibling => step is :follow(_) and direction_of(step) is :back
  }
}

// Whether some nodes, starting at this one, fit all of a chain.
pub spec fn fits<T: Tree>(tree: T, syntax: Syntax, index: Int, node: T.Node) -> Bool {
  decreases (index, 2, 0)

  0 <= index < syntax.chains.size
    and fits_parts(tree, syntax, index, 0, syntax.chains[index].parts.size, node)
}

// The same, for just the parts from `start` up to `end`.
pub spec fn fits_parts<T: Tree>(
  tree: T,
  syntax: Syntax,
  index: Int,
  start: Int,
  end: Int,
  node: T.Node,
) -> Bool {
  opaque

  decreases (index, 1, end - start)

  if start >= end { return true }
  if not (0 <= index < syntax.chains.size and 0 <= start < syntax.chains[index].parts.size) {
    return false
  }

  // This means "any next node". A recursive definition has to say where those are found.
  step = syntax.chains[index].parts[start].step
  any links in 0..too_far {
    walk(tree, direction_of(step), node, links) is some(next)
      and allows(tree, syntax, index, step, node, next)
      and fits_parts(tree, syntax, index, start + 1, end, next)
  }
}

pub spec fn direction_of(step: Step) -> Direction {
  if step is :follow(:parent | :ancestor) { :up } else { :back }
}

// Whether a step of the chain at `index` may lead from one node to the next.
pub spec fn allows<T: Tree>(
  tree: T,
  syntax: Syntax,
  index: Int,
  step: Step,
  node: T.Node,
  next: T.Node,
) -> Bool {
  decreases (index, 0, 0)

  match step {
    :test(test) => next == node and satisfies(tree, test, node)
    :none_of(choices) => next == node
      and every choice in choices { choice < index and not fits(tree, syntax, choice, node) }
    :has(choices) => next == node and any choice in choices {
      choice < index and fits_rightward(tree, syntax, choice, 0, node)
    }
    :any_of(choices, _) => next == node
      and any choice in choices { choice < index and fits(tree, syntax, choice, node) }
    :follow(:parent) => parent_of(tree, node) == some(next)
    :follow(:ancestor) => leads_to(tree, :up, node, next)
    :follow(:previous_sibling) => previous_of(tree, node) == some(next)
    :follow(:earlier_sibling) => leads_to(tree, :back, node, next)
  }
}

// Whether some nodes, starting at this one, fit a chain in a :has, from its part at `start` on.
pub spec fn fits_rightward<T: Tree>(
  tree: T,
  syntax: Syntax,
  index: Int,
  start: Int,
  node: T.Node,
) -> Bool {
  opaque

  decreases (index, 1, (syntax.chains.get(index)?.parts.size else 0) - start)

  if not (0 <= index < syntax.chains.size and start >= 0) { return false }
  if start >= syntax.chains[index].parts.size { return true }

  step = syntax.chains[index].parts[start].step
  if step is :follow(relation) {
    return any next in right_of(tree, relation, node) {
      fits_rightward(tree, syntax, index, start + 1, next)
    }
  }

  allows(tree, syntax, index, step, node, node)
    and fits_rightward(tree, syntax, index, start + 1, node)
}

// The nodes that may stand on a relation's right, when this one is on its left.
pub spec fn right_of<T: Tree>(tree: T, relation: Relation, node: T.Node) -> [T.Node] {
  match relation {
    :parent => row_from(tree, first_child_of(tree, node), too_far)
    :ancestor => outline_from(tree, first_child_of(tree, node), too_far)
    :previous_sibling => row_from(tree, next_of(tree, node), 1)
    :earlier_sibling => row_from(tree, next_of(tree, node), too_far)
  }
}

pub spec fn satisfies<T: Tree>(tree: T, test: Test, node: T.Node) -> Bool {
  opaque

  match test {
    :anything => true
    :name(name) => name_of(tree, node) is some(own) and own == name
    :id(id) => id_of(tree, node) is some(own) and own == id
    :class(class) => is_in_class(tree, node, class)
    :attribute(attribute) => attribute_of(tree, node, attribute.name) is some(value)
      and (attribute.comparison is not some(comparison) or comparison.accepts(value))
    :state(state) => is_in_state(tree, node, state)
    :root => parent_of(tree, node) is none
    :empty => first_child_of(tree, node) is none
    :position(counting) =>
      counting.formula.describes(position_of(tree, counting.from, counting.among, node))
    :only(among) =>
      position_of(tree, :first, among, node) == 1 and position_of(tree, :last, among, node) == 1
  }
}
