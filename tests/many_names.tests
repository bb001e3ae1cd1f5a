// Checks the -of-type counts against a model, and their effort, in long rows with many names.

import random
import selector
import ./meter { Budget, Meter, Metered }
import ./outline { Outline }
import ./shapes { draw_many_names }

// Returns each node's positions among the siblings of its name, from the first and from the last.
fn positions_by_name(tree: Outline) -> List<(Int, Int)> {
  var groups = Map<(Int?, Text), List<Int>>()
  for node, item in tree.items {
    groups.get_or_insert((item.parent, item.name), []).push(node)
  }

  var positions = List.filled(tree.items.size, (0, 0))
  for _, group in groups {
    for at, node in group { positions[node] = (at + 1, group.size - at) }
  }

  positions
}

// Returns an -of-type count, and whether it selects a node with these positions.
fn count_of_type(kind: Int, positions: (Int, Int)) -> (Text, Bool) {
  (first, last) = positions
  match kind {
    0 => (":first-of-type", first == 1)
    1 => (":last-of-type", last == 1)
    2 => (":only-of-type", first == 1 and last == 1)
    3 => (":nth-of-type(3)", first == 3)
    4 => (":nth-last-of-type(2)", last == 2)
    5 => (":nth-of-type(odd)", first % 2 == 1)
    6 => (":nth-last-of-type(3n+2)", last % 3 == 2)
    7 => (":nth-of-type(-n+10)", first <= 10)
    else => (":nth-last-of-type(-n+20)", last <= 20)
  }
}

test "the -of-type counts are right and quick, however many names there are" (seed: Int) {
  var rng = random.new(seed)
  tree = Metered { tree: draw_many_names(edit rng) }
  positions = positions_by_name(tree.tree)
  nodes = List.filled_by(positions.size, node => node)
  kinds = List.filled_by(rng.between(1, 2), _ => rng.below(9))
  text = kinds.map(kind => count_of_type(kind, (1, 1)).0).join("")
  wanted = nodes.filter(node => kinds.all(kind => count_of_type(kind, positions[node]).1))
  budget = Budget { links_left: 100 * kinds.size * nodes.size }
  with Meter = copy budget { expect selector.parse(text).pick(tree, 0) == wanted }

  last_row = nodes.last_where(node => tree.tree.name(node) != "label") else panic("no rows")
  for asked in ["{text}.absent ~ *", ":has(~ {text}.absent) ~ *", ":is({text} > *).absent ~ *"] {
    with Meter = copy budget { expect not selector.parse(asked).matches(tree, last_row) }
  }
}
