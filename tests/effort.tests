// Counts the links that a call follows and the long attributes that it reads, which says how its
// time grows without using a clock.

import random { Rng }
import selector { Place, Tree }
import ./drawing { Complex, draw_complex, draw_rows, words, write }
import ./outline { Item, Outline, nested }
import ./spelling { one_of }

port Meter {
  add_link()
  add_child_link()
  add_long_attribute()
}

type Budget { links_left: Int, allows_children: Bool = true, long_attributes_left: Int = 0 }

Budget is Meter {
  fn add_link(edit self) {
    if @links_left == 0 { panic("the match followed too many links") }
    @links_left -= 1
  }

  fn add_child_link(edit self) {
    if not @allows_children { panic("the match asked for a child") }
  }

  fn add_long_attribute(edit self) {
    if @long_attributes_left == 0 { panic("the match read too many long attributes") }
    @long_attributes_left -= 1
  }
}

data Metered { tree: Outline }

Metered is Tree {
  Node = Int

  fn name(self, node: Int) -> Str { @tree.name(node) }
  fn id(self, node: Int) -> Str? { @tree.id(node) }
  fn has_class(self, node: Int, class: Str) -> Bool { @tree.has_class(node, class) }
  fn has_state(self, node: Int, state: Str) -> Bool { @tree.has_state(node, state) }
  fn parent(self, node: Int) -> Int? { metered(@tree.parent(node)) }
  fn previous_sibling(self, node: Int) -> Int? { metered(@tree.previous_sibling(node)) }
  fn next_sibling(self, node: Int) -> Int? { metered(@tree.next_sibling(node)) }
  fn place(self, node: Int) -> Place? { @tree.place(node) }

  fn attribute(self, node: Int, name: Str) -> Text? {
    value = try @tree.attribute(node, name)
    if value.size >= size { Meter.add_long_attribute() }
    value
  }

  fn first_child(self, node: Int) -> Int? {
    Meter.add_child_link()
    metered(@tree.first_child(node))
  }
}

fn metered(link: Int?) -> Int? {
  Meter.add_link()
  link
}

const size = 1000

// Tests the last of many rows, which are side by side or each inside the one before.
fn matches_last_row(text: Str, are_nested: Bool = false) -> Bool {
  var tree =
    nested(List.filled_by(size, i => (if are_nested { i } else { 0 }, Item { name: "row" })))
  tree.items[0].classes.push("first")
  with Meter = Budget { links_left: 20 * size } {
    selector.parse(text).matches(Metered { tree }, size - 1)
  }
}

test "a negation doesn't search a long list again for each candidate" {
  expect matches_last_row("row:not(.first ~ row) ~ row")
  expect matches_last_row("row:not(.first row) row", are_nested: true)
  expect not matches_last_row("row:not(.absent ~ row).absent ~ row")
}

test "nor does an :is or a :where" {
  group = each(":is", ":where")
  expect not matches_last_row("{group}(.absent ~ row, .absent ~ *) ~ row")
  expect not matches_last_row("{group}({group}(.absent *) *) row", are_nested: true)
  expect matches_last_row("{group}(.first ~ row, .first).first ~ row")
}

test "a long list isn't counted again for each candidate" {
  count = each("nth-of-type(odd)", "nth-last-child(even)", "nth-child(-n+500)")
  expect matches_last_row("row:{count}.first ~ row")
}

// A list that's far from the others of its name, and that has many rows.
fn list_among_gaps(has_peers: Bool) -> Outline {
  end = (0, Item { name: if has_peers { "list" } else { "gap" } })
  gaps = List.filled(size, (0, Item { name: "gap" }))
  rows = List.filled(size, (1, Item { name: "row" }))
  nested([end].list() + gaps + [(0, Item { name: "list" })] + rows + gaps + [end])
}

test "a parent's siblings aren't walked again for each of its children" {
  has_peers = each(false, true)
  var tree = list_among_gaps(has_peers)
  tree.items[size + 2].classes.push("first")
  count = each("first-of-type", "last-of-type", "only-of-type", "nth-of-type(-n+1)")
  parsed = selector.parse(":not(:{count} > *).first ~ row")
  with Meter = Budget { links_left: 80 * size } {
    expect parsed.matches(Metered { tree }, 2 * size + 1) == has_peers
  }

  with Meter = Budget { links_left: 80 * size } {
    picked = selector.parse(":{count} > row").pick(Metered { tree }, size + 1)
    expect picked.size == if has_peers { 0 } else { size }
  }
}

// A list of rows, each of which holds a label.
fn labeled_rows() -> Metered {
  rows = List.filled_by(2 * size, i => (1 + i % 2, Item { name: ["row", "label"][i % 2] }))
  Metered { tree: nested([(0, Item { name: "list" })].list() + rows) }
}

test "picking doesn't search a long list again from under each of its rows" {
  text = each(
    ".absent ~ row label",
    ".absent ~ row > label",
    "label:not(:not(.absent ~ * *))",
    ":is(.absent ~ row) > label",
    ":where(.absent ~ * *)",
  )
  with Meter = Budget { links_left: 20 * size } {
    expect selector.parse(text).pick(labeled_rows(), 0) == []
  }
}

test "a :has doesn't search again for each node that asks" {
  text = each(
    ":has(.absent) > row",
    ":has(> .absent) label",
    ":has(~ .absent)",
    ":has(~ * ~ * > .absent)",
    ":has(+ * :not(:not(.absent ~ * *)))",
    ":has(> :is(.absent ~ *, :has(~ .absent)))",
  )

  with Meter = Budget { links_left: 30 * size } {
    expect selector.parse(text).pick(labeled_rows(), 0) == []
    expect not selector.parse(":has({text})").matches(labeled_rows(), 0)
  }
}

test "picking the first node stops the walk" {
  with Meter = Budget { links_left: 6 } {
    expect selector.parse("label").pick_first(labeled_rows(), 0) == 2
    expect selector.pick_first(selector.parse_list("slider, label"), labeled_rows(), 0) == 2
  }
}

// A few long runs of like nodes. Each run's nodes are side by side, or each inside the one before.
fn draw_long_tree(edit rng: Rng) -> Outline {
  runs = draw_rows(edit rng).first_items(3).list()
  var rows = List<(Int, Item)>(), level = 0
  for run in runs {
    item = Item { name: run.name, id: run.id, classes: run.classes, attributes: run.attributes }
    descent = rng.below(3) / 2
    for _ in 0..size / runs.size {
      rows.push((level, item))
      level += descent
    }

    if descent == 0 { level += rng.below(2) }
  }

  nested(rows)
}

// The same under one top, and perhaps with a child for each node, from which a search may go up.
fn draw_bushy_tree(edit rng: Rng) -> Outline {
  long = draw_long_tree(edit rng)
  has_leaves = rng.below(2) == 0
  var rows: List<(Int, Item)> = [(0, Item { name: "a" })], levels = List<Int>()
  for item in long.items {
    level = if item.parent is some(parent) { levels[parent] + 1 } else { 1 }
    levels.push(level)
    rows.push((level, Item { ..item, next: none, first_child: none }))
    if has_leaves { rows.push((level + 1, Item { name: "a" })) }
  }

  nested(rows)
}

// Counts relations and tests, with those inside their choices.
fn count_parts(complex: Complex) -> Int {
  complex.compounds.sum(
    compound => 1 + compound.tests.sum(simple => match simple.meaning {
      :negation(choices) | :has(choices) | :is_any(choices) | :where_any(choices) =>
        1 + choices.sum(count_parts)
      else => 1
    })
  )
}

test "any match follows each link only a few times for each part" (seed: Int) {
  var rng = random.new(seed)
  tree = Metered { tree: draw_long_tree(edit rng) }
  nodes = tree.tree.items.size
  for _ in 0..5 {
    complex = draw_complex(edit rng, nesting: rng.below(2))

    // No candidate is .absent, so each is asked about the drawn selector.
    text = ":not({write(complex.compounds)}).absent{one_of(edit rng, [" ", " ~ ", " ~ * "])}*"
    with Meter = Budget { links_left: (12 + 3 * count_parts(complex)) * nodes } {
      expect not selector.parse(text, words).matches(tree, nodes - 1)
    }
  }
}

test "any pick follows each link only a few times for each part" (seed: Int) {
  var rng = random.new(seed)
  tree = Metered { tree: draw_bushy_tree(edit rng) }
  nodes = tree.tree.items.size
  for _ in 0..5 {
    complex = draw_complex(edit rng, nesting: rng.below(2))
    with Meter = Budget { links_left: (12 + 3 * count_parts(complex)) * nodes } {
      _ = selector.parse(write(complex.compounds), words).pick(tree, 0)
    }
  }
}

test "any :has follows each link only a few times for each part" (seed: Int) {
  var rng = random.new(seed)
  tree = Metered { tree: draw_bushy_tree(edit rng) }
  nodes = tree.tree.items.size
  for _ in 0..5 {
    complex = draw_complex(edit rng, nesting: rng.below(2))
    with Meter = Budget { links_left: (12 + 3 * count_parts(complex)) * nodes } {
      expect not selector.parse(":has({write(complex.compounds)}.absent)", words).matches(tree, 0)
    }
  }
}

// A few lists under one top. Each has any number of names, which come in turn, in blocks, mirrored
// or at random, and some of its rows hold a label.
fn draw_many_names(edit rng: Rng) -> Outline {
  var rows: List<(Int, Item)> = [(0, Item { name: "top" })]
  for _ in 0..rng.between(1, 3) {
    rows.push((1, Item { name: "list" }))
    length = [50, 200, size, 2 * size][rng.below(4)]
    names = [1, 2, 20, 40, 100, length / 2, length][rng.below(7)]
    order = rng.below(4)
    for at in 0..length {
      name = [at, at * names / length, min(at, length - 1 - at), rng.below(names)][order] % names
      rows.push((2, Item { name: "n{name}" }))
      if rng.below(8) == 0 { rows.push((3, Item { name: "label" })) }
    }
  }

  nested(rows)
}

// Returns each node's positions among the siblings of its name, from the first and from the last.
fn positions_by_name(tree: Outline) -> List<(Int, Int)> {
  var groups = Map<(Int?, Text), List<Int>>()
  for node, item in tree.items {
    groups.get_or_insert((item.parent, item.name), []).push(node)
  }

  var positions = List.filled(tree.items.size, (0, 0))
  for _, group in groups {
    for at, node in group { positions[node] = (at + 1, group.size - at) }
  }

  positions
}

// Returns an -of-type count, and whether it selects a node with these positions.
fn count_of_type(kind: Int, positions: (Int, Int)) -> (Text, Bool) {
  (first, last) = positions
  match kind {
    0 => (":first-of-type", first == 1)
    1 => (":last-of-type", last == 1)
    2 => (":only-of-type", first == 1 and last == 1)
    3 => (":nth-of-type(3)", first == 3)
    4 => (":nth-last-of-type(2)", last == 2)
    5 => (":nth-of-type(odd)", first % 2 == 1)
    6 => (":nth-last-of-type(3n+2)", last % 3 == 2)
    7 => (":nth-of-type(-n+10)", first <= 10)
    else => (":nth-last-of-type(-n+20)", last <= 20)
  }
}

test "the -of-type counts are right and quick, however many names there are" (seed: Int) {
  var rng = random.new(seed)
  tree = Metered { tree: draw_many_names(edit rng) }
  positions = positions_by_name(tree.tree)
  nodes = List.filled_by(positions.size, node => node)
  kinds = List.filled_by(rng.between(1, 2), _ => rng.below(9))
  text = kinds.map(kind => count_of_type(kind, (1, 1)).0).join("")
  wanted = nodes.filter(node => kinds.all(kind => count_of_type(kind, positions[node]).1))
  budget = Budget { links_left: 100 * kinds.size * nodes.size }
  with Meter = copy budget { expect selector.parse(text).pick(tree, 0) == wanted }

  last_row = nodes.last_where(node => tree.tree.name(node) != "label") else panic("no rows")
  for asked in ["{text}.absent ~ *", ":has(~ {text}.absent) ~ *", ":is({text} > *).absent ~ *"] {
    with Meter = copy budget { expect not selector.parse(asked).matches(tree, last_row) }
  }
}

// A few nodes whose attributes are long. One of them has many rows, each of which holds a label.
// Returns the last of those rows too.
fn draw_wordy_tree(edit rng: Rng) -> (Outline, Int) {
  drawn = draw_rows(edit rng).first_items(8).list()
  list = rng.below(drawn.size)
  var rows: List<(Int, Item)> = [(0, Item { name: "a" })], last_row = 0
  for at, row in drawn {
    attributes =
      Map.of(words, name => (name, (row.attributes.get(name) else "") + " a".repeat(size)))
    rows.push((row.level + 1, Item { name: row.name, classes: row.classes, attributes }))
    if at != list { continue }
    for _ in 0..size / 2 {
      last_row = rows.size
      rows += [(row.level + 2, Item { name: "row" }), (row.level + 3, Item { name: "label" })]
    }
  }

  (nested(rows), last_row)
}

test "each part reads a long attribute once, however many nodes lead to it" (seed: Int) {
  var rng = random.new(seed)
  (tree, last_row) = draw_wordy_tree(edit rng)
  wordy_nodes = tree.items.count(item => not item.attributes.is_empty())
  for _ in 0..5 {
    complex = draw_complex(edit rng, nesting: rng.below(2))
    way = one_of(edit rng, [
      " > *", " > * > *", " + * > *", " ~ * > *", " > * + *", " *", " > * ~ *",
    ])
    chain = "{write(complex.compounds)}{one_of(edit rng, ["", "[a]", "[A*=a]"])}{way}"
    budget = Budget {
      links_left: Int.max_value(),
      long_attributes_left: (1 + count_parts(complex)) * wordy_nodes,
    }

    with Meter = copy budget { _ = selector.parse(chain, words).pick(Metered { tree }, 0) }
    for text in [":is({chain}, *).absent ~ *", ":has(> :is({chain}, *).absent) *"] {
      with Meter = copy budget {
        expect not selector.parse(text, words).matches(Metered { tree }, last_row)
      }
    }
  }
}

test "nor does a :has read one again for each child of the node that it's asked of" {
  footer = Item { name: "footer", attributes: Map.of_pairs([("t", "a".repeat(size))]) }
  rows = List.filled(size, (1, Item { name: "row" }))
  tree = Metered { tree: nested([(0, Item { name: "list" })].list() + rows + [(0, footer)]) }
  with Meter = Budget { links_left: 20 * size, long_attributes_left: 1 } {
    expect not selector.parse(":is(:has(+ [t*=b]) > row) ~ row").matches(tree, size)
  }
}

fn looks_down(complex: Complex) -> Bool {
  complex.compounds.any(compound => compound.tests.any(simple => match simple.meaning {
    :has(_) | :empty => true
    :negation(choices) | :is_any(choices) | :where_any(choices) => choices.any(looks_down)
    else => false
  }))
}

test "a match only asks for children if its selector has :has or :empty" (seed: Int) {
  var rng = random.new(seed)
  rows = draw_rows(edit rng)
  tree = Metered { tree: nested(rows.map(row => (row.level, Item { name: row.name }))) }
  for _ in 0..30 {
    complex = draw_complex(edit rng, nesting: rng.below(3))
    parsed = selector.parse(write(complex.compounds), words)
    with Meter = Budget { links_left: Int.max_value(), allows_children: looks_down(complex) } {
      for node in 0..rows.size {
        expect parsed.matches(tree, node) == (parsed.mismatch(tree, node) is none)
      }
    }
  }
}
