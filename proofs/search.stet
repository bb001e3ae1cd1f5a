// Shows that a search loses nothing by the candidates that it skips. Nothing here is compiled.

import ./links {
  first_link, is_in_reach, is_in_tree, leads_on, leads_to, links_stay_in_tree, stays_in_tree,
  too_far, walk,
}
import ../candidate { Attempt, Candidate }
import ../progress { Progress }
import ../selector { Tree }
import ../specs/meaning { allows, direction_of, fits, fits_parts, is_verdict }
import ../specs/tree_facts { parent_of, previous_of }
import ../syntax { Step, Syntax }

// The question of whether the parts of one chain fit, up to `end`. Each `end` is a goal of its own,
// which is how the search is shown to blame the right part.
spec data Goal { syntax: Syntax, index: Int, end: Int }

spec fn Goal.is_valid(self) -> Bool {
  0 <= @index < @syntax.chains.size and @end <= @syntax.chains[@index].parts.size
}

spec fn is_step(goal: Goal, part: Int, step: Step) -> Bool {
  goal.is_valid()
    and 0 <= part < goal.end
    and identical(goal.syntax.chains[goal.index].parts[part].step, step)
}

spec fn succeeds_from<T: Tree>(tree: T, goal: Goal, part: Int, node: T.Node) -> Bool {
  fits_parts(tree, goal.syntax, goal.index, part, goal.end, node)
}

spec fn would_succeed<T: Tree>(tree: T, goal: Goal, attempt: Attempt<T.Node>?) -> Bool {
  attempt is some(waiting) and succeeds_from(tree, goal, waiting.part, waiting.node)
}

// Whether `other` is an ancestor of `node`, or an earlier sibling of one.
spec fn is_higher<T: Tree>(tree: T, node: T.Node, other: T.Node) -> Bool {
  any ancestor: T.Node { is_by_ancestor(tree, node, ancestor, other) }
}

spec fn is_by_ancestor<T: Tree>(tree: T, node: T.Node, ancestor: T.Node, other: T.Node) -> Bool {
  leads_to(tree, :up, node, ancestor)
    and (other == ancestor or leads_to(tree, :back, ancestor, other))
}

spec fn succeeds_higher<T: Tree>(tree: T, goal: Goal, part: Int, node: T.Node) -> Bool {
  any other: T.Node {
    is_higher(tree, node, other) and succeeds_from(tree, goal, part, other)
  }
}

spec fn succeeds_earlier<T: Tree>(tree: T, goal: Goal, part: Int, node: T.Node) -> Bool {
  any other: T.Node {
    leads_to(tree, :back, node, other) and succeeds_from(tree, goal, part, other)
  }
}

// The search's invariant, for one goal. `farthest` is the farthest part that has failed.
spec fn is_on_track_for<T: Tree>(
  tree: T,
  goal: Goal,
  subject: T.Node,
  progress: Progress<T.Node>,
  farthest: Int,
) -> Bool {
  opaque

  now = progress.now
  by_sibling = would_succeed(tree, goal, progress.sibling_search)
  by_ancestor = would_succeed(tree, goal, progress.ancestor_search)
  is_left = succeeds_from(tree, goal, now.part, now.node) or by_sibling or by_ancestor

  // The goal can be met exactly if it has been, or if what's left to try would meet it.
  (succeeds_from(tree, goal, 0, subject) == (goal.end <= farthest or is_left))
    // All that a search could still do is bring us to the same part, at a farther node.
    and (now.part >= goal.end or not by_sibling or succeeds_earlier(tree, goal, now.part, now.node))
    and (now.part >= goal.end or not by_ancestor or succeeds_higher(tree, goal, now.part, now.node))
    and (progress.sibling_search is not some(resumed)
      or resumed.part >= goal.end
      or not by_ancestor
      or succeeds_higher(tree, goal, resumed.part, resumed.node))
}

// Whether `next` is the first node that a step leads to, or none if it leads to no node.
pub spec fn is_first<T: Tree>(
  tree: T,
  syntax: Syntax,
  index: Int,
  step: Step,
  node: T.Node,
  next: T.Node?,
) -> Bool {
  match step {
    :follow(:parent | :ancestor) => next == parent_of(tree, node)
    :follow(:previous_sibling | :earlier_sibling) => next == previous_of(tree, node)
    :test(_) | :none_of(_) | :has(_) | :any_of(_, _) => next
      == if allows(tree, syntax, index, step, node, node) { some(node) } else { none }
  }
}

// The definition's limit on how far to look for the next node leaves none out.
proof fn expand<T: Tree>(tree: T, goal: Goal, part: Int, step: Step, node: T.Node) {
  require is_in_tree(tree, node), is_step(goal, part, step)
  claim succeeds_from(tree, goal, part, node) == any next: T.Node {
    allows(tree, goal.syntax, goal.index, step, node, next)
      and succeeds_from(tree, goal, part + 1, next)
  }

  prove every next: T.Node {
    if allows(tree, goal.syntax, goal.index, step, node, next) {
      any links in 0..too_far { walk(tree, direction_of(step), node, links) == some(next) }
    }
  } by {
    if step is :follow(:ancestor | :earlier_sibling) {
      is_in_reach(tree, direction_of(step), node, next)
    } else if step is :follow(_) {
      prove walk(tree, direction_of(step), node, 1) == some(next)
    }
  }
}

// A step succeeds by its first candidate, or for a search, by resuming from that.
proof fn one_step<T: Tree>(
  tree: T,
  goal: Goal,
  part: Int,
  step: Step,
  node: T.Node,
  first: T.Node?,
) {
  require is_in_tree(tree, node),
    is_step(goal, part, step),
    is_first(tree, goal.syntax, goal.index, step, node, first)
  claim succeeds_from(tree, goal, part, node)
    == (first is some(next)
      and (succeeds_from(tree, goal, part + 1, next)
        or (step is :follow(:ancestor | :earlier_sibling)
          and succeeds_from(tree, goal, part, next))))

  expand(tree, goal, part, step, node)
  links_stay_in_tree(tree, node)
  if first is some(next) {
    expand(tree, goal, part, step, next)
    first_link(tree, :up, node, next)
  }
}

// Whatever is above a higher node is above the parent of `node` too.
proof fn above_higher<T: Tree>(tree: T, node: T.Node, other: T.Node) {
  require is_in_tree(tree, node), is_higher(tree, node, other)
  claim is_in_tree(tree, other)
    and parent_of(tree, node) is some(parent)
    and (parent_of(tree, other) is not some(above) or leads_to(tree, :up, parent, above))

  prove every ancestor: T.Node {
    if is_by_ancestor(tree, node, ancestor, other) {
      is_in_tree(tree, other)
        and parent_of(tree, node) is some(parent)
        and (parent_of(tree, other) is not some(above) or leads_to(tree, :up, parent, above))
    }
  } by {
    stays_in_tree(tree, :up, node, ancestor)
    first_link(tree, :up, node, ancestor)
    if parent_of(tree, node) is some(parent) and parent_of(tree, ancestor) is some(above) {
      if parent != ancestor { leads_on(tree, :up, parent, ancestor, above) }
    }
  }
}

// Moving either node back among its siblings leaves the second one higher.
proof fn stays_higher<T: Tree>(
  tree: T,
  node: T.Node,
  other: T.Node,
  sibling: T.Node,
  earlier: T.Node,
) {
  require is_higher(tree, node, other), parent_of(tree, sibling) == parent_of(tree, node)
  require earlier == other or leads_to(tree, :back, other, earlier)
  claim is_higher(tree, sibling, earlier)

  prove every ancestor: T.Node {
    if is_by_ancestor(tree, node, ancestor, other) {
      is_by_ancestor(tree, sibling, ancestor, earlier)
    }
  } by {
    if other != ancestor and earlier != other { leads_on(tree, :back, ancestor, other, earlier) }
  }
}

// Follows a higher node through the step that takes the search from `node` to `next`.
proof fn higher_goes_on<T: Tree>(
  tree: T,
  goal: Goal,
  part: Int,
  step: Step,
  node: T.Node,
  next: T.Node,
) {
  require is_in_tree(tree, node), is_step(goal, part, step)
  require is_first(tree, goal.syntax, goal.index, step, node, next),
    succeeds_higher(tree, goal, part, node)
  claim if step is :follow(:ancestor) {
    succeeds_from(tree, goal, part, next)
  } else {
    succeeds_higher(tree, goal, part + 1, next)
  }

  prove every other: T.Node {
    if is_higher(tree, node, other) and succeeds_from(tree, goal, part, other) {
      if step is :follow(:ancestor) {
        succeeds_from(tree, goal, part, next)
      } else {
        succeeds_higher(tree, goal, part + 1, next)
      }
    }
  } by {
    above_higher(tree, node, other)
    links_stay_in_tree(tree, node)
    expand(tree, goal, part, step, other)
    prove every after: T.Node {
      if allows(tree, goal.syntax, goal.index, step, other, after) {
        if step is :follow(:ancestor) {
          allows(tree, goal.syntax, goal.index, step, next, after)
        } else {
          is_higher(tree, next, after)
        }
      }
    } by {
      if step is :follow(:ancestor) and parent_of(tree, other) is some(above) and above != after {
        first_link(tree, :up, other, after)
        leads_on(tree, :up, next, above, after)
      }

      if step is not :follow(:parent | :ancestor) { stays_higher(tree, node, other, next, after) }
    }
  }
}

// The same for an earlier sibling. A step upward makes it no better than `node` itself.
proof fn earlier_goes_on<T: Tree>(
  tree: T,
  goal: Goal,
  part: Int,
  step: Step,
  node: T.Node,
  next: T.Node,
) {
  require is_in_tree(tree, node), is_step(goal, part, step)
  require is_first(tree, goal.syntax, goal.index, step, node, next),
    succeeds_earlier(tree, goal, part, node)
  claim if step is :follow(:parent | :ancestor | :earlier_sibling) {
    succeeds_from(tree, goal, part, node)
  } else {
    succeeds_earlier(tree, goal, part + 1, next)
  }

  prove every other: T.Node {
    if leads_to(tree, :back, node, other) and succeeds_from(tree, goal, part, other) {
      if step is :follow(:parent | :ancestor | :earlier_sibling) {
        succeeds_from(tree, goal, part, node)
      } else {
        succeeds_earlier(tree, goal, part + 1, next)
      }
    }
  } by {
    stays_in_tree(tree, :back, node, other)
    expand(tree, goal, part, step, other)
    prove every after: T.Node {
      if allows(tree, goal.syntax, goal.index, step, other, after) {
        if step is :follow(:parent | :ancestor | :earlier_sibling) {
          allows(tree, goal.syntax, goal.index, step, node, after)
        } else {
          leads_to(tree, :back, next, after)
        }
      }
    } by {
      first_link(tree, :back, other, after)
      if step is :follow(:earlier_sibling) { leads_on(tree, :back, node, other, after) }
    }
  }
}

// A search that's resumed from `next` brings us to a higher node, or to an earlier one.
proof fn resuming<T: Tree>(tree: T, goal: Goal, part: Int, step: Step, node: T.Node, next: T.Node) {
  require is_in_tree(tree, node), is_step(goal, part, step)
  require is_first(tree, goal.syntax, goal.index, step, node, next)
  claim if step is :follow(:ancestor) and succeeds_from(tree, goal, part, next) {
    succeeds_higher(tree, goal, part + 1, next)
  }

  claim if step is :follow(:earlier_sibling) and succeeds_from(tree, goal, part, next) {
    succeeds_earlier(tree, goal, part + 1, next)
  }

  claim if step is :follow(:earlier_sibling) and succeeds_higher(tree, goal, part, node) {
    succeeds_higher(tree, goal, part, next)
  }

  links_stay_in_tree(tree, node)
  expand(tree, goal, part, step, next)
  prove every other: T.Node {
    if leads_to(tree, :up, next, other) { is_by_ancestor(tree, next, other, other) }
  }

  prove every other: T.Node {
    if step is :follow(:earlier_sibling) and is_higher(tree, node, other) {
      is_higher(tree, next, other)
    }
  } by {
    stays_higher(tree, node, other, next, other)
  }
}

proof fn advancing<T: Tree>(
  tree: T,
  goal: Goal,
  subject: T.Node,
  progress: Progress<T.Node>,
  farthest: Int,
  step: Step,
  next: T.Node,
) {
  require is_in_tree(tree, progress.now.node),
    goal.is_valid(),
    is_on_track_for(tree, goal, subject, progress, farthest)
  require progress.now.part < goal.syntax.chains[goal.index].parts.size
  require identical(goal.syntax.chains[goal.index].parts[progress.now.part].step, step)
  require is_first(tree, goal.syntax, goal.index, step, progress.now.node, next)
  claim is_on_track_for(tree, goal, subject, progress.advanced(step, next), farthest)

  part = progress.now.part
  node = progress.now.node
  if part < goal.end {
    one_step(tree, goal, part, step, node, next)
    if succeeds_higher(tree, goal, part, node) {
      higher_goes_on(tree, goal, part, step, node, next)
    }

    if succeeds_earlier(tree, goal, part, node) {
      earlier_goes_on(tree, goal, part, step, node, next)
    }

    resuming(tree, goal, part, step, node, next)
  }
}

// Whether all the nodes that the search may go on from are in the tree.
pub spec fn is_inside<T: Tree>(tree: T, progress: Progress<T.Node>) -> Bool {
  is_in_tree(tree, progress.now.node)
    and (progress.sibling_search is not some(search) or is_in_tree(tree, search.node))
    and (progress.ancestor_search is not some(search) or is_in_tree(tree, search.node))
}

// The search's invariant.
pub spec fn is_on_track<T: Tree>(
  tree: T,
  syntax: Syntax,
  index: Int,
  subject: T.Node,
  progress: Progress<T.Node>,
  farthest: Int,
) -> Bool {
  0 <= index < syntax.chains.size and every end in 0..=syntax.chains[index].parts.size {
    is_on_track_for(tree, Goal { syntax, index, end }, subject, progress, farthest)
  }
}

// Each step of the search keeps the invariant, or ends with the right verdict.
pub proof fn stepping<T: Tree>(
  tree: T,
  syntax: Syntax,
  index: Size,
  subject: T.Node,
  progress: Progress<T.Node>,
  farthest: Size,
  reached: T.Node?,
) {
  require is_in_tree(tree, progress.now.node),
    is_on_track(tree, syntax, index, subject, progress, farthest)

  size = syntax.chains[index].parts.size

  require progress.now.part < size, farthest < size

  step = syntax.chains[index].parts[progress.now.part].step

  require is_first(tree, syntax, index, step, progress.now.node, reached)

  failed = max(farthest, progress.now.part)
  claim if reached is some(next) {
    is_on_track(tree, syntax, index, subject, progress.advanced(step, next), farthest)
  } else if progress.backtracked() is some(resumed) {
    is_on_track(tree, syntax, index, subject, resumed, failed)
  } else {
    is_verdict(tree, syntax, index, subject, failed)
  }

  if reached is some(next) {
    prove every end in 0..=size {
      is_on_track_for(
        tree,
        Goal { syntax, index, end },
        subject,
        progress.advanced(step, next),
        farthest,
      )
    } by {
      advancing(tree, Goal { syntax, index, end }, subject, progress, farthest, step, next)
    }
  }
}

// Whether the rest of a chain fits from a search's candidate, or from a farther one.
pub spec fn fits_from<T: Tree>(tree: T, syntax: Syntax, candidate: Candidate<T.Node>) -> Bool {
  chain = syntax.chains.get(candidate.index) else return false
  goal = Goal { syntax, index: candidate.index, end: chain.parts.size }
  succeeds_from(tree, goal, candidate.part + 1, candidate.node)
    or succeeds_from(tree, goal, candidate.part, candidate.node)
}

// A step of a whole chain succeeds by its first node, or for a search, from that candidate.
pub proof fn first_step<T: Tree>(
  tree: T,
  syntax: Syntax,
  index: Size,
  part: Size,
  node: T.Node,
  first: T.Node?,
) {
  require is_in_tree(tree, node), index < syntax.chains.size

  end = syntax.chains[index].parts.size

  require part < end

  step = syntax.chains[index].parts[part].step

  require is_first(tree, syntax, index, step, node, first)

  claim fits_parts(tree, syntax, index, part, end, node)
    == (first is some(next)
      and (fits_parts(tree, syntax, index, part + 1, end, next)
        or (step is :follow(:ancestor | :earlier_sibling)
          and fits_parts(tree, syntax, index, part, end, next))))

  one_step(tree, Goal { syntax, index, end }, part, step, node, first)
}

// The chain fits exactly if what's left to try does.
pub proof fn decides<T: Tree>(
  tree: T,
  syntax: Syntax,
  index: Size,
  subject: T.Node,
  progress: Progress<T.Node>,
  farthest: Size,
) {
  require is_on_track(tree, syntax, index, subject, progress, farthest)

  goal = Goal { syntax, index, end: syntax.chains[index].parts.size }

  require farthest < goal.end

  claim fits(tree, syntax, index, subject)
    == (succeeds_from(tree, goal, progress.now.part, progress.now.node)
      or would_succeed(tree, goal, progress.sibling_search)
      or would_succeed(tree, goal, progress.ancestor_search))
}
