// Shows that a search ends, and limits how many steps it takes. Nothing here is compiled.
//
// `claim terminates` can't say this. It takes no condition, and a search needn't end if the tree's
// links lead in a circle. So the search counts its steps, and has the limit as an invariant.

import ./links { is_in_tree, links_stay_in_tree, reaches_first, reaches_top, too_far }
import ./search { is_first }
import ../progress { Progress }
import ../selector { Tree }
import ../specs/tree_facts { parent_of, previous_of }
import ../syntax { Syntax }

// How many nodes a search could get to from this one. They're its ancestors, and the earlier
// siblings of those and of itself.
pub spec fn reach<T: Tree>(tree: T, node: T.Node) -> Int {
  opaque

  claim result >= 0

  count_upward(tree, node, too_far)
}

spec fn count_upward<T: Tree>(tree: T, node: T.Node, limit: Int) -> Int {
  claim result >= 0

  if limit <= 0 { return 0 }
  earlier = count_earlier(tree, node, too_far)
  parent = parent_of(tree, node) else return earlier
  earlier + 1 + count_upward(tree, parent, limit - 1)
}

spec fn count_earlier<T: Tree>(tree: T, node: T.Node, limit: Int) -> Int {
  claim result >= 0

  if limit <= 0 { return 0 }
  sibling = previous_of(tree, node) else return 0
  1 + count_earlier(tree, sibling, limit - 1)
}

proof fn upward_is_complete<T: Tree>(tree: T, node: T.Node, limit: Int) {
  require reaches_top(tree, node, limit)
  decreases limit
  claim count_upward(tree, node, limit + 1) == count_upward(tree, node, limit)

  if parent_of(tree, node) is some(parent) { upward_is_complete(tree, parent, limit - 1) }
}

proof fn earlier_is_complete<T: Tree>(tree: T, node: T.Node, limit: Int) {
  require reaches_first(tree, node, limit)
  decreases limit
  claim count_earlier(tree, node, limit + 1) == count_earlier(tree, node, limit)

  if previous_of(tree, node) is some(sibling) { earlier_is_complete(tree, sibling, limit - 1) }
}

pub proof fn links_lessen_reach<T: Tree>(tree: T, node: T.Node) {
  require is_in_tree(tree, node)
  claim if parent_of(tree, node) is some(parent) { reach(tree, parent) < reach(tree, node) }
  claim if previous_of(tree, node) is some(sibling) { reach(tree, sibling) < reach(tree, node) }

  links_stay_in_tree(tree, node)
  if parent_of(tree, node) is some(parent) { upward_is_complete(tree, parent, too_far - 1) }

  if previous_of(tree, node) is some(sibling) { earlier_is_complete(tree, sibling, too_far - 1) }
}

// The most steps that a search takes, for a chain with this many parts.
pub spec fn most_steps(parts: Int, reach_of_subject: Int) -> Int {
  (2 * reach_of_subject + 2) * (2 * reach_of_subject + 2) * (parts + 1)
}

// What's left for the search among ancestors, for the one among siblings, and for the attempt at
// hand. Like a number's digits, one only goes up when an earlier one goes down.
spec data Work { ancestors: Int, siblings: Int, parts: Int }

spec fn work_left<T: Tree>(tree: T, parts: Int, progress: Progress<T.Node>) -> Work {
  now = reach(tree, progress.now.node)
  Work {
    ancestors: if progress.ancestor_search is some(search) {
      2 * reach(tree, search.node) + 1
    } else {
      2 * reach(tree, (progress.sibling_search else progress.now).node)
    },
    siblings: if progress.sibling_search is some(search) {
      2 * reach(tree, search.node) + 1
    } else {
      2 * now
    },
    parts: parts - progress.now.part,
  }
}

spec fn Work.total(self, parts: Int, most_reach: Int) -> Int {
  opaque
  (@ancestors * (2 * most_reach + 2) + @siblings) * (parts + 1) + @parts
}

spec fn Work.is_within(self, parts: Int, most_reach: Int) -> Bool {
  0 <= @ancestors <= 2 * most_reach + 1
    and 0 <= @siblings <= 2 * most_reach + 1
    and 0 <= @parts <= parts
}

spec fn Work.is_less(self, other: Work) -> Bool {
  @ancestors < other.ancestors
    or (@ancestors == other.ancestors
      and (@siblings < other.siblings or (@siblings == other.siblings and @parts < other.parts)))
}

proof fn total_falls(work: Work, earlier: Work, parts: Int, most_reach: Int) {
  require work.is_within(parts, most_reach),
    earlier.is_within(parts, most_reach),
    work.is_less(earlier)
  claim work.total(parts, most_reach) < earlier.total(parts, most_reach)
}

// Whether the steps so far, and the most that could follow, are within the limit.
pub spec fn is_on_time<T: Tree>(
  tree: T,
  parts: Int,
  subject: T.Node,
  progress: Progress<T.Node>,
  steps: Int,
) -> Bool {
  opaque

  most_reach = reach(tree, subject)
  work = work_left(tree, parts, progress)
  resumed = reach(tree, (progress.sibling_search else progress.now).node)
  work.is_within(parts, most_reach)
    and reach(tree, progress.now.node) <= resumed
    and 2 * resumed <= work.ancestors
    and (progress.sibling_search is not some(search) or search.part < parts)
    and (progress.ancestor_search is not some(search) or search.part < parts)
    and steps + work.total(parts, most_reach) < most_steps(parts, most_reach)
}

// Each step is within the limit, and leaves the search on time for the next.
pub proof fn stays_on_time<T: Tree>(
  tree: T,
  syntax: Syntax,
  index: Size,
  subject: T.Node,
  progress: Progress<T.Node>,
  steps: Int,
  reached: T.Node?,
) {
  require index < syntax.chains.size

  parts = syntax.chains[index].parts.size

  require is_in_tree(tree, progress.now.node), progress.now.part < parts
  require is_on_time(tree, parts, subject, progress, steps)

  step = syntax.chains[index].parts[progress.now.part].step

  require is_first(tree, syntax, index, step, progress.now.node, reached)

  next = if reached is some(node) {
    some(progress.advanced(step, node))
  } else {
    progress.backtracked()
  }

  claim steps + 1 <= most_steps(parts, reach(tree, subject))
  claim if next is some(later) { is_on_time(tree, parts, subject, later, steps + 1) }

  links_lessen_reach(tree, progress.now.node)
  work = work_left(tree, parts, progress)
  if next is some(later) {
    total_falls(work_left(tree, parts, later), work, parts, reach(tree, subject))
  }
}
