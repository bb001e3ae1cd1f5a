// Trees in which repeated work would show, because they're long, deep, varied or wordy.

import random { Rng }
import ./drawing { draw_rows, words }
import ./meter { Metered, long_value }
import ./outline { Item, Outline, nested }

// How many nodes make a long run.
pub const size = 1000

// A list that's far from the others of its name, and that has many rows.
pub fn list_among_gaps(has_peers: Bool) -> Outline {
  end = (0, Item { name: if has_peers { "list" } else { "gap" } })
  gaps = List.filled(size, (0, Item { name: "gap" }))
  rows = List.filled(size, (1, Item { name: "row" }))
  nested([end].list() + gaps + [(0, Item { name: "list" })] + rows + gaps + [end])
}

// A list of rows, each of which holds a label.
pub fn labeled_rows() -> Metered {
  rows = List.filled_by(2 * size, i => (1 + i % 2, Item { name: ["row", "label"][i % 2] }))
  Metered { tree: nested([(0, Item { name: "list" })].list() + rows) }
}

// A few long runs of like nodes. Each run's nodes are side by side, or each inside the one before.
pub fn draw_long_tree(edit rng: Rng) -> Outline {
  runs = draw_rows(edit rng).first_items(3).list()
  var rows = List<(Int, Item)>(), level = 0
  for run in runs {
    item = Item { name: run.name, id: run.id, classes: run.classes, attributes: run.attributes }
    descent = rng.below(3) / 2
    for _ in 0..size / runs.size {
      rows.push((level, item))
      level += descent
    }

    if descent == 0 { level += rng.below(2) }
  }

  nested(rows)
}

// The same under one top, and perhaps with a child for each node, from which a search may go up.
pub fn draw_bushy_tree(edit rng: Rng) -> Outline {
  long = draw_long_tree(edit rng)
  has_leaves = rng.below(2) == 0
  var rows: List<(Int, Item)> = [(0, Item { name: "a" })], levels = List<Int>()
  for item in long.items {
    level = if item.parent is some(parent) { levels[parent] + 1 } else { 1 }
    levels.push(level)
    rows.push((level, Item { ..item, next: none, first_child: none }))
    if has_leaves { rows.push((level + 1, Item { name: "a" })) }
  }

  nested(rows)
}

// A few lists under one top. Each has any number of names, which come in turn, in blocks, mirrored
// or at random, and some of its rows hold a label.
pub fn draw_many_names(edit rng: Rng) -> Outline {
  var rows: List<(Int, Item)> = [(0, Item { name: "top" })]
  for _ in 0..rng.between(1, 3) {
    rows.push((1, Item { name: "list" }))
    length = [50, 200, size, 2 * size][rng.below(4)]
    names = [1, 2, 20, 40, 100, length / 2, length][rng.below(7)]
    order = rng.below(4)
    for at in 0..length {
      name = [at, at * names / length, min(at, length - 1 - at), rng.below(names)][order] % names
      rows.push((2, Item { name: "n{name}" }))
      if rng.below(8) == 0 { rows.push((3, Item { name: "label" })) }
    }
  }

  nested(rows)
}

// A few nodes whose attributes are long. One of them has many rows, each of which holds a label.
// Returns the last of those rows too.
pub fn draw_wordy_tree(edit rng: Rng) -> (Outline, Int) {
  drawn = draw_rows(edit rng).first_items(8).list()
  list = rng.below(drawn.size)
  var rows: List<(Int, Item)> = [(0, Item { name: "a" })], last_row = 0
  for at, row in drawn {
    attributes =
      Map.of(words, name => (name, (row.attributes.get(name) else "") + " a".repeat(long_value)))
    rows.push((row.level + 1, Item { name: row.name, classes: row.classes, attributes }))
    if at != list { continue }
    for _ in 0..size / 2 {
      last_row = rows.size
      rows += [(row.level + 2, Item { name: "row" }), (row.level + 3, Item { name: "label" })]
    }
  }

  (nested(rows), last_row)
}
