// Decides whether a node matches a selector.

must only panic explicitly

import ./candidate { Attempt, Candidate }
import ./node_tests { Findings, has_right_findings, passes_test }
import ./progress { Progress }
import ./proofs/ending { is_on_time, most_steps, reach, stays_on_time }
import ./proofs/links { is_in_tree, links_stay_in_tree }
import ./proofs/search { decides, fits_from, is_first, is_inside, is_on_track, stepping }
import ./proofs/tasks { has_right_survey }
import ./selector { Tree }
import ./specs/meaning { fails_on, fits, fits_rightward, is_verdict }
import ./survey { Survey, matches_any }
import ./syntax { Syntax }

// What one match has worked out so far. Without it, each candidate of a search would repeat the
// counts and the searches in its choices, and each level of nesting would multiply the time.
type Memory<Node: Key + Owned> {
  found: Findings<Node>,

  // What each :has has found. Most selectors have none, so it's only made when it's needed.
  survey: Survey<Node>? = none,

  // The chains that have been searched. Most are searched just once, so that time isn't recorded.
  searched: Set<Size> = Set(),

  // How the search of a choice ends, once it has come to this candidate.
  answers: Map<Candidate<Node>, Bool> = Map(),
}

spec fn has_right_memory<T: Tree>(tree: T, syntax: Syntax, memory: Memory<T.Node>) -> Bool {
  has_right_findings(tree, syntax, memory.found)
    and has_right_survey_if_any(tree, syntax, memory.survey)
    and every candidate, answer in memory.answers { answer == fits_from(tree, syntax, candidate) }
}

spec fn has_right_survey_if_any<T: Tree>(tree: T, syntax: Syntax, kept: Survey<T.Node>?) -> Bool {
  kept is not some(survey) or has_right_survey(tree, syntax, survey)
}

// Returns none if the node matches. Otherwise it returns where the attempt that got farthest
// failed, and of several that got as far, the first.
pub fn find_failure<T: Tree>(tree: T, syntax: Syntax, node: T.Node) -> Attempt<T.Node>? {
  claim if is_in_tree(tree, node) {
    is_verdict(tree, syntax, syntax.main_index(), node, result?.part)
  }

  claim if is_in_tree(tree, node) and result is some(failure) {
    fails_on(tree, syntax, syntax.main_index(), failure.part, failure.node)
  }

  claim if result is some(failure) { failure.part < syntax.chains[syntax.main_index()].parts.size }

  var memory = Memory<T.Node> { found: Findings(syntax) }
  search(tree, syntax, syntax.main_index(), node, edit memory)
}

// Looks for nodes that fit a chain, and returns what `find_failure` does. A choice's search may be
// cut short by an earlier one's answer, so there only whether it fails means anything.
fn search<T: Tree>(
  tree: T,
  syntax: Syntax,
  index: Size,
  subject: T.Node,
  edit memory: Memory<T.Node>,
) -> Attempt<T.Node>? {
  require index < syntax.chains.size
  decreases (index, 1)
  spec is_sound = is_in_tree(tree, subject) and has_right_memory(tree, syntax, old memory)
  claim if is_sound { has_right_memory(tree, syntax, memory) }
  claim if is_sound { (result is none) == fits(tree, syntax, index, subject) }
  claim if is_sound and index == syntax.main_index() {
    is_verdict(tree, syntax, index, subject, result?.part)
      and (result is not some(failure) or fails_on(tree, syntax, index, failure.part, failure.node))
  }

  claim if result is some(failure) { failure.part < syntax.chains[index].parts.size }

  parts = syntax.chains[index].parts
  is_recorded = index != syntax.main_index()
    and syntax.chains[index].has_search()
    and not memory.searched.add(index)
  var progress = Progress { now: Attempt { part: 0, node: subject } }
  var farthest = progress.now, is_match = true
  var trail = List<Attempt<T.Node>>()
  spec var steps = 0
  while progress.now.part < parts.size {
    // The search ends, and doesn't take exponential time.
    invariant if is_sound { steps <= most_steps(parts.size, reach(tree, subject)) }

    // That's because each step leaves less to do, and stays among nodes whose links end.
    invariant if is_sound {
      is_on_time(tree, parts.size, subject, progress, steps) and is_inside(tree, progress)
    }

    // If any chain of nodes fits, then one is still among those that are left to try.
    invariant if is_sound {
      is_on_track(tree, syntax, index, subject, progress, farthest.part)
    }

    // Until a step has failed, `farthest` is just where the search began.
    invariant if is_sound {
      fails_on(tree, syntax, index, farthest.part, farthest.node)
        or (farthest.part == 0 and (progress.now.part > 0 or identical(progress.now, farthest)))
    }

    // Any search that comes to one of these candidates ends as this one does.
    invariant if is_sound {
      every attempt in trail {
        fits_from(tree, syntax, attempt.in_chain(index)) == fits(tree, syntax, index, subject)
      }
    }

    // The loop is left as soon as there's an answer, and the memory stays right.
    invariant is_match
      and farthest.part <= parts.size
      and (farthest.part < parts.size or parts.size == 0)
    invariant if is_sound { has_right_memory(tree, syntax, memory) }

    spec steps += 1
    now = progress.now
    step = parts[now.part].step

    // allow(deep-input): it only recurses into choices, and the parser limits their depth.
    reached = take_step(tree, syntax, index, now, edit memory)
    proof if is_sound {
      links_stay_in_tree(tree, now.node)
      stays_on_time(tree, syntax, index, subject, progress, steps - 1, reached)
      stepping(tree, syntax, index, subject, progress, farthest.part, reached)
    }

    if reached is some(node) {
      progress = progress.advanced(step, node)
      if is_recorded and progress.deciding_search(step) is some(deciding) {
        proof if is_sound {
          decides(tree, syntax, index, subject, progress, farthest.part)
        }

        if memory.answers.get(deciding.in_chain(index)) is some(answer) {
          is_match = answer
          break
        }

        trail.push(deciding)
      }
    } else {
      if now.part > farthest.part { farthest = now }
      progress = progress.backtracked() else {
        is_match = false
        break
      }
    }
  }

  prove if is_sound { is_match == fits(tree, syntax, index, subject) }
  for attempt in trail { memory.answers[attempt.in_chain(index)] = is_match }

  if is_match { none } else { farthest }
}

// Returns the node that a step leads to, which for a test is the same one, or none if it fails.
fn take_step<T: Tree>(
  tree: T,
  syntax: Syntax,
  index: Size,
  now: Attempt<T.Node>,
  edit memory: Memory<T.Node>,
) -> T.Node? {
  require index < syntax.chains.size, now.part < syntax.chains[index].parts.size
  decreases (index, 0)
  spec is_sound = is_in_tree(tree, now.node) and has_right_memory(tree, syntax, old memory)
  claim if is_sound { has_right_memory(tree, syntax, memory) }
  claim if is_sound {
    is_first(tree, syntax, index, syntax.chains[index].parts[now.part].step, now.node, result)
  }

  node = now.node
  step = syntax.chains[index].parts[now.part].step
  match step {
    :test(test) => if passes_test(tree, test, now.in_chain(index), edit memory.found) {
      node
    } else {
      none
    }
    :none_of(choices) | :any_of(choices, _) => {
      for done, choice in choices {
        invariant if is_sound { has_right_memory(tree, syntax, memory) }
        invariant if is_sound {
          every tried in choices[..done] { not fits(tree, syntax, tried, node) }
        }

        // This is why the recursion ends.
        prove choice < index
        if search(tree, syntax, choice, node, edit memory) is none {
          return if step is :none_of(_) { none } else { node }
        }
      }

      if step is :none_of(_) { node } else { none }
    }
    :has(choices) => if has_any(tree, syntax, index, choices, node, edit memory.survey) {
      node
    } else {
      none
    }
    :follow(:parent | :ancestor) => tree.parent(node)
    :follow(:previous_sibling | :earlier_sibling) => tree.previous_sibling(node)
  }
}

fn has_any<T: Tree>(
  tree: T,
  syntax: Syntax,
  index: Size,
  choices: [Size],
  node: T.Node,
  edit kept: Survey<T.Node>?,
) -> Bool {
  require index < syntax.chains.size, choices.all(choice => choice < index)
  claim if is_in_tree(tree, node) and has_right_survey_if_any(tree, syntax, old kept) {
    has_right_survey_if_any(tree, syntax, kept)
      and result == any choice in choices { fits_rightward(tree, syntax, choice, 0, node) }
  }

  var survey = kept.take() else Survey<T.Node>(syntax)
  is_match = matches_any(tree, syntax, index, choices, :rightward, node, edit survey)
  kept = survey
  is_match
}
