// A tree for the tests, which is written as an indented outline.

import selector { Place, Tree }

pub data Item {
  name: Text,
  id: Text? = none,
  classes: List<Text> = [],
  states: List<Text> = [],
  attributes: Map<Text, Text> = Map(),
  parent: Int? = none,
  previous: Int? = none,
  next: Int? = none,
  first_child: Int? = none,
  place: Place? = none,
}

// A node is its item's index, so the nodes of an outline are its lines, counted from 0.
pub data Outline { items: List<Item> }

pub Outline is Tree {
  Node = Int

  fn name(self, node: Int) -> Str { @items[node].name }
  fn id(self, node: Int) -> Str? { try @items[node].id }
  fn has_class(self, node: Int, class: Str) -> Bool { @items[node].classes.has(class) }
  fn has_state(self, node: Int, state: Str) -> Bool { @items[node].states.has(state) }
  fn attribute(self, node: Int, name: Str) -> Text? { @items[node].attributes.get(name) }
  fn parent(self, node: Int) -> Int? { @items[node].parent }
  fn previous_sibling(self, node: Int) -> Int? { @items[node].previous }
  fn next_sibling(self, node: Int) -> Int? { @items[node].next }
  fn first_child(self, node: Int) -> Int? { @items[node].first_child }
  fn place(self, node: Int) -> Place? { @items[node].place }
}

pub const three_children = "a\n  b\n  c\n  d"

pub const two_panels = """
  window
    panel #left
      row
        label
        button .primary
      row
        button
    panel #right :empty
      button .primary
    status
  """

// Each line is a name, and then words such as #id, .class, :state and key=value. A level is two
// spaces.
pub fn outline(text: Str) -> Outline {
  nested(text.lines().map(line => ((line.size - line.trim_start().size) / 2, read_item(line))))
}

// Links items by their levels. An item can be at most one level deeper than the one before it.
pub fn nested(rows: [(Int, Item)]) -> Outline {
  var items = List<Item>(), latest_by_level = List<Int>()
  for node, (level, item) in rows {
    parent = latest_by_level.get(level - 1)
    previous = latest_by_level.get(level)
    if previous is some(sibling) {
      items[sibling].next = node
    } else if parent is some(above) {
      items[above].first_child = node
    }

    items.push(Item { ..item, parent, previous })
    latest_by_level.truncate(level)
    latest_by_level.push(node)
  }

  Outline { items }
}

fn read_item(line: Str) -> Item {
  words = line.words().list()
  var item = Item { name: words[0] }
  for word in words[1..] {
    if word.strip_prefix("#") is some(id) { item.id = id }
    if word.strip_prefix(".") is some(class) { item.classes.push(class) }
    if word.strip_prefix(":") is some(state) { item.states.push(state) }
    if word.cut('=') is (key, some(value)) { item.attributes[key] = value }
  }

  item
}

// Returns the nodes that a selector matches, and checks that picking finds the same ones.
pub fn Outline.pick(self, text: Str, states: [Text] = []) -> List<Int> {
  parsed = selector.parse(text, states)
  var matched = List<Int>(), picked = List<Int>()
  for node in 0..@items.size {
    if parsed.matches(self, node) { matched.push(node) }
    if @parent(node) is none { picked.append(parsed.pick(self, node)) }
  }

  expect picked == matched
  picked
}

// Picks from one start, and checks that it finds just the nodes at or under it that match.
pub fn Outline.pick_from(self, start: Int, text: Str) -> List<Int> {
  picked = selector.parse(text).pick(self, start)
  expect picked == @pick(text).filter(node => @is_at_or_under(node, start))
  picked
}

fn Outline.is_at_or_under(self, node: Int, start: Int) -> Bool {
  var current = node
  while current != start { current = @parent(current) else return false }
  true
}

pub fn pick_in_panels(text: Str) -> List<Int> { outline(two_panels).pick(text) }

// Returns the error that a selector is refused with.
pub fn refusal(text: Str) -> Text {
  _ = selector.parse(text) catch error { return "{error}" }
  "accepted"
}
