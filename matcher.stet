// Decides whether a node matches a selector.

must only panic explicitly

import ./proofs/ending { is_on_time, most_passes, reach, stays_on_time }
import ./proofs/links { is_in_tree, links_stay_in_tree }
import ./meaning { fails_on, fits, is_verdict }
import ./node_tests { passes }
import ./progress { Attempt, Progress }
import ./proofs/search { is_first, is_inside, is_on_track, stepping }
import ./selector { Tree }
import ./syntax { Syntax }

// Whether a negated chain fits a node, for each pair that one match has worked out so far.
type Answers<Node: Key + Owned> = Map<(Size, Node), Bool>

spec fn are_right<T: Tree>(tree: T, syntax: Syntax, answers: Answers<T.Node>) -> Bool {
  every key, answer in answers { answer == fits(tree, syntax, key.0, key.1) }
}

// Returns none if the node matches. Otherwise it returns where the attempt that got farthest
// failed, and of several that got as far, the first.
pub fn find_failure<T: Tree>(tree: T, syntax: Syntax, node: T.Node) -> Attempt<T.Node>? {
  claim if is_in_tree(tree, node) {
    is_verdict(tree, syntax, syntax.main_index(), node, result?.part)
  }

  claim if is_in_tree(tree, node) and result is some(failure) {
    fails_on(tree, syntax, syntax.main_index(), failure.part, failure.node)
  }

  claim if result is some(failure) { failure.part < syntax.chains[syntax.main_index()].parts.size }

  var answers = Answers<T.Node>()
  search(tree, syntax, syntax.main_index(), node, edit answers)
}

// Looks for nodes that fit a chain, and returns what `find_failure` does.
fn search<T: Tree>(
  tree: T,
  syntax: Syntax,
  index: Size,
  subject: T.Node,
  edit answers: Answers<T.Node>,
) -> Attempt<T.Node>? {
  require index < syntax.chains.size
  decreases (index, 1)
  spec is_sound = is_in_tree(tree, subject) and are_right(tree, syntax, old answers)
  claim if is_sound { are_right(tree, syntax, answers) }
  claim if is_sound { is_verdict(tree, syntax, index, subject, result?.part) }
  claim if is_sound and result is some(failure) {
    fails_on(tree, syntax, index, failure.part, failure.node)
  }

  claim if result is some(failure) { failure.part < syntax.chains[index].parts.size }

  parts = syntax.chains[index].parts
  var progress = Progress { now: Attempt { part: 0, node: subject } }
  var farthest = progress.now
  spec var passes = 0
  while progress.now.part < parts.size {
    // The search ends, and doesn't take exponential time.
    invariant if is_sound { passes <= most_passes(parts.size, reach(tree, subject)) }

    // That's because each pass leaves less to do, and stays among nodes whose links end.
    invariant if is_sound {
      is_on_time(tree, parts.size, subject, progress, passes) and is_inside(tree, progress)
    }

    // If any chain of nodes fits, then one is still among those that are left to try.
    invariant if is_sound {
      is_on_track(tree, syntax, index, subject, progress, farthest.part)
    }

    // Until a step has failed, `farthest` is just where the search began.
    invariant if is_sound {
      fails_on(tree, syntax, index, farthest.part, farthest.node)
        or (farthest.part == 0 and (progress.now.part > 0 or identical(progress.now, farthest)))
    }

    spec passes += 1
    now = progress.now
    step = parts[now.part].step

    // allow(deep-input): it only recurses into a negation, and the parser limits their depth.
    reached = take_step(tree, syntax, index, now, edit answers)
    proof if is_sound {
      links_stay_in_tree(tree, now.node)
      stays_on_time(tree, syntax, index, subject, progress, passes - 1, reached)
      stepping(tree, syntax, index, subject, progress, farthest.part, reached)
    }

    if reached is some(node) {
      progress = progress.advanced(step, node)
    } else {
      if now.part > farthest.part { farthest = now }
      progress = progress.backtracked() else return farthest
    }
  }

  none
}

// Returns the node that a step leads to, which for a test is the same one, or none if it fails.
fn take_step<T: Tree>(
  tree: T,
  syntax: Syntax,
  index: Size,
  now: Attempt<T.Node>,
  edit answers: Answers<T.Node>,
) -> T.Node? {
  require index < syntax.chains.size, now.part < syntax.chains[index].parts.size
  decreases (index, 0)
  spec is_sound = is_in_tree(tree, now.node) and are_right(tree, syntax, old answers)
  claim if is_sound { are_right(tree, syntax, answers) }
  claim if is_sound {
    is_first(tree, syntax, index, syntax.chains[index].parts[now.part].step, now.node, result)
  }

  node = now.node
  match syntax.chains[index].parts[now.part].step {
    :test(test) => if passes(tree, test, node) { node } else { none }
    :none_of(choices) => {
      for done, choice in choices {
        invariant if is_sound { are_right(tree, syntax, answers) }
        invariant if is_sound {
          every tried in choices[..done] { not fits(tree, syntax, tried, node) }
        }

        // This is why the recursion ends.
        prove choice < index
        if search_once(tree, syntax, choice, node, edit answers) { return none }
      }

      node
    }
    :follow(:parent | :ancestor) => tree.parent(node)
    :follow(:previous_sibling | :earlier_sibling) => tree.previous_sibling(node)
  }
}

// Each candidate of one search would repeat the searches in its negations, so without these
// answers the time would be exponential in how deeply they're nested.
fn search_once<T: Tree>(
  tree: T,
  syntax: Syntax,
  index: Size,
  node: T.Node,
  edit answers: Answers<T.Node>,
) -> Bool {
  require index < syntax.chains.size
  decreases (index, 2)
  claim if is_in_tree(tree, node) and are_right(tree, syntax, old answers) {
    are_right(tree, syntax, answers) and result == fits(tree, syntax, index, node)
  }

  if answers.get((index, node)) is some(answer) { return answer }
  answer = search(tree, syntax, index, node, edit answers) is none
  if syntax.chains[index].has_search() { answers[(index, node)] = answer }
  answer
}
