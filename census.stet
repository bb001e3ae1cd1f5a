// Counts a whole row of siblings by name in one pass. Where names differ, each node's own count
// would pass most of the row, and tell nothing about the others.

must only panic explicitly

import ./counting { End }
import ./proofs/links { is_in_tree, links_stay_in_tree, too_far }
import ./selector { Tree }
import ./sibling_walk { neighbor }
import ./specs/real_position { beside, counts_alike, peers_beyond }
import ./specs/tree_facts { name_of }
import ./tally { Count, Tally, has_right_counts }

// Records the position among those of its name for the node and each of its siblings, and returns
// how many there are. If that's more than `limit`, it records nothing and returns none.
pub fn take_census<T: Tree>(
  tree: T,
  from: End,
  node: T.Node,
  limit: Size,
  edit tally: Tally<T.Node>,
) -> Size? {
  spec is_sound = is_in_tree(tree, node) and has_right_counts(tree, old tally)
  claim if is_sound { has_right_counts(tree, tally) }
  claim if result is some(size) { size <= limit }

  far_end = try find_end(tree, if from == :first { :last } else { :first }, node, limit)
  row = try list_row(tree, from, far_end, limit)
  var by_name = Map<Str, Size>()
  for at, sibling in reverse row {
    invariant if is_sound { has_right_counts(tree, tally) }

    // `by_name` has counted the siblings that are nearer the end.
    invariant if is_sound {
      every name: Str {
        (by_name.get(name) else 0) == count_named(tree, row[at..], name)
      }
    }

    proof if is_sound { peers_in_row(tree, from, row, at, sibling) }
    edit position = by_name.get_or_insert(tree.name(sibling), 0)
    position += 1
    tally.record(from, :same_name, sibling, Count { position, is_exact: true })
  }

  row.size
}

// Returns the sibling at one end, if it's fewer than `limit` links away.
fn find_end<T: Tree>(tree: T, end: End, node: T.Node, limit: Size) -> T.Node? {
  claim if is_in_tree(tree, node) and result is some(found) { is_in_tree(tree, found) }

  var current = node
  for _ in 0..limit {
    proof if is_in_tree(tree, node) { links_stay_in_tree(tree, current) }
    current = neighbor(tree, current, end) else return current
  }

  none
}

// Returns the siblings from `start` to one end, if there are at most `limit`.
fn list_row<T: Tree>(tree: T, end: End, start: T.Node, limit: Size) -> List<T.Node>? {
  claim if result is some(row) { row.size <= limit }
  claim if is_in_tree(tree, start) and result is some(row) { is_row(tree, end, row, none) }

  var row = List<T.Node>(), current = start
  while row.size < limit {
    invariant if is_in_tree(tree, start) {
      is_in_tree(tree, current) and is_row(tree, end, row, current)
    }

    proof if is_in_tree(tree, start) { links_stay_in_tree(tree, current) }
    row.push(current)
    current = neighbor(tree, current, end) else return row
  }

  none
}

// Whether each node leads to the next, and the last of them to `beyond`.
spec fn is_row<T: Tree>(tree: T, end: End, row: [T.Node], beyond: T.Node?) -> Bool {
  every at, node in row {
    is_in_tree(tree, node)
      and beside(tree, end, node) == if at + 1 < row.size { some(row[at + 1]) } else { beyond }
  }
}

spec fn count_named<T: Tree>(tree: T, nodes: [T.Node], name: Str?) -> Int {
  nodes.count(node => name_of(tree, node) == name)
}

// The siblings beyond one in a row are the rest of that row.
proof fn peers_in_row<T: Tree>(tree: T, end: End, row: [T.Node], at: Int, node: T.Node) {
  require is_row(tree, end, row, none), 0 <= at < row.size
  decreases row.size - at
  claim peers_beyond(tree, end, :same_name, node, row[at], too_far)
    == count_named(tree, row[at + 1..], name_of(tree, node))

  if at + 1 < row.size {
    links_stay_in_tree(tree, row[at])
    counts_alike(tree, end, :same_name, node, node, row[at + 1], too_far - 1, too_far)
    peers_in_row(tree, end, row, at + 1, node)
  }
}
