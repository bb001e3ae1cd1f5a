// Decides whether a node matches a selector.

import ./counting { at_end }
import ./progress { Attempt, Progress }
import ./selector { Tree }
import ./syntax { Step, Syntax, Test }

// Whether a negated chain fits a node, for each pair that one match has worked out so far.
type Answers<Node: Key + Owned> = Map<(Size, Node), Bool>

// Returns none if the node matches. Otherwise it returns where the attempt that got farthest
// failed, and of several that got as far, the first.
pub fn find_failure<T: Tree>(tree: T, syntax: Syntax, node: T.Node) -> Attempt<T.Node>? {
  var answers = Answers<T.Node>()
  search(tree, syntax, syntax.main_index(), node, edit answers)
}

// Looks for nodes that fit a chain, and returns what `find_failure` does.
fn search<T: Tree>(
  tree: T,
  syntax: Syntax,
  index: Size,
  subject: T.Node,
  edit answers: Answers<T.Node>,
) -> Attempt<T.Node>? {
  parts = syntax.chains[index].parts
  var progress = Progress { now: Attempt { part: 0, node: subject } }
  var farthest = progress.now
  while progress.now.part < parts.size {
    now = progress.now
    step = parts[now.part].step

    // allow(may-not-terminate): it only recurses into a negation, and those have a limit.
    if take_step(tree, syntax, step, now.node, edit answers) is some(node) {
      progress = progress.advanced(step, node)
    } else {
      if now.part > farthest.part { farthest = now }
      progress = progress.backtracked() else return farthest
    }
  }

  none
}

// Returns the node that a step leads to, which for a test is the same one, or none if it fails.
fn take_step<T: Tree>(
  tree: T,
  syntax: Syntax,
  step: Step,
  node: T.Node,
  edit answers: Answers<T.Node>,
) -> T.Node? {
  match step {
    :test(test) => if passes(tree, test, node) { node } else { none }
    :none_of(choices) => {
      for index in choices {
        if search_once(tree, syntax, index, node, edit answers) { return none }
      }

      node
    }
    :follow(:parent | :ancestor) => tree.parent(node)
    :follow(:previous_sibling | :earlier_sibling) => tree.previous_sibling(node)
  }
}

// Each candidate of one search would repeat the searches in its negations, so without these
// answers the time would be exponential in how deeply they're nested.
fn search_once<T: Tree>(
  tree: T,
  syntax: Syntax,
  index: Size,
  node: T.Node,
  edit answers: Answers<T.Node>,
) -> Bool {
  if answers.get((index, node)) is some(answer) { return answer }
  fits = search(tree, syntax, index, node, edit answers) is none
  if syntax.chains[index].has_search() { answers[(index, node)] = fits }
  fits
}

fn passes<T: Tree>(tree: T, test: Test, node: T.Node) -> Bool {
  match test {
    :anything => true
    :name(name) => tree.name(node) == name
    :id(id) => tree.id(node) is some(own) and own == id
    :class(class) => tree.has_class(node, class)
    :has_attribute(name) => tree.attribute(node, name) is not none
    :attribute(name, comparison) =>
      tree.attribute(node, name) is some(value) and comparison.accepts(value)
    :state(state) => tree.has_state(node, state)
    :root => tree.parent(node) is none
    :position(counting) => counting.selects(tree, node)
    :only(among) =>
      at_end(:first, among).selects(tree, node) and at_end(:last, among).selects(tree, node)
  }
}
