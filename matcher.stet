// Decides whether a node matches a selector.

import ./counting { at_end }
import ./syntax { Chain, Syntax, Test }
import ./selector { Tree }

// A search that has got past the parts before `part`, and so has come to `node`.
pub data Attempt<Node: Owned> { part: Size, node: Node }

// Whether a negated chain fits a node, for each pair that one match has worked out so far.
type Answers<Node: Key + Owned> = Map<(Size, Node), Bool>

// Returns none if the node matches. Otherwise it returns where the attempt that got farthest
// failed, and of several that got as far, the first.
pub fn find_failure<T: Tree>(tree: T, syntax: Syntax, node: T.Node) -> Attempt<T.Node>? {
  var answers = Answers<T.Node>()
  search(tree, syntax.chains, syntax.main_index(), node, edit answers)
}

// Looks for nodes that fit a chain, and returns what `find_failure` does.
//
// Trying every combination of ancestors and siblings could take exponential time. But a nearer
// candidate has all the ancestors, or all the earlier siblings, that a farther one has. So once
// the next search of the same kind has begun, going back to an older one can't help, and only the
// latest of each kind is kept. To resume one is to follow its relation again, from the candidate
// that failed.
fn search<T: Tree>(
  tree: T,
  chains: [Chain],
  index: Size,
  subject: T.Node,
  edit answers: Answers<T.Node>,
) -> Attempt<T.Node>? {
  parts = chains[index].parts
  var now = Attempt { part: 0, node: subject }
  var farthest = now
  var next_ancestor: Attempt<T.Node>? = none, next_sibling: Attempt<T.Node>? = none
  while now.part < parts.size {
    reached: T.Node? = match parts[now.part].step {
      :test(test) => if passes(tree, chains, test, now.node, edit answers) {
        now.node
      } else {
        none
      }
      :follow(:parent | :ancestor) => tree.parent(now.node)
      :follow(:previous_sibling | :earlier_sibling) => tree.previous_sibling(now.node)
    }

    if reached is some(node) {
      match parts[now.part].step {
        :follow(:ancestor) => {
          next_ancestor = Attempt { part: now.part, node }
          next_sibling = none
        }
        // The other siblings would only lead to this parent again.
        :follow(:parent) => next_sibling = none
        :follow(:earlier_sibling) => next_sibling = Attempt { part: now.part, node }
        :follow(:previous_sibling) | :test(_) => {}
      }

      now = Attempt { part: now.part + 1, node }
    } else {
      if now.part > farthest.part { farthest = now }
      now = next_sibling.take() else next_ancestor.take() else return farthest
    }
  }

  none
}

fn passes<T: Tree>(
  tree: T,
  chains: [Chain],
  test: Test,
  node: T.Node,
  edit answers: Answers<T.Node>,
) -> Bool {
  match test {
    :anything => true
    :name(name) => tree.name(node) == name
    :id(id) => tree.id(node) is some(own) and own == id
    :class(class) => tree.has_class(node, class)
    :has_attribute(name) => tree.attribute(node, name) is not none
    :attribute(name, comparison) =>
      tree.attribute(node, name) is some(value) and comparison.accepts(value)
    :state(state) => tree.has_state(node, state)
    :root => tree.parent(node) is none
    :position(counting) => counting.selects(tree, node)
    :only(among) =>
      at_end(:first, among).selects(tree, node) and at_end(:last, among).selects(tree, node)
    :none_of(choices) => {
      for index in choices {
        if search_once(tree, chains, index, node, edit answers) { return false }
      }

      true
    }
  }
}

// Each candidate of one search would repeat the searches in its negations, so without these
// answers the time would be exponential in how deeply they're nested.
fn search_once<T: Tree>(
  tree: T,
  chains: [Chain],
  index: Size,
  node: T.Node,
  edit answers: Answers<T.Node>,
) -> Bool {
  if answers.get((index, node)) is some(answer) { return answer }
  fits = search(tree, chains, index, node, edit answers) is none
  if chains[index].has_search() { answers[(index, node)] = fits }
  fits
}
