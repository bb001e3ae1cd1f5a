// A tree for the tests, which is written as an indented outline.

import selector { Tree }

pub data Item { name: Text, id: Text? = none, classes: List<Text> = [] }

// A node is its item's index, so the nodes of an outline are its lines, counted from 0.
pub data Outline { items: List<Item> }

pub Outline is Tree {
  Node = Int

  fn name(self, node: Int) -> Str { @items[node].name }
  fn id(self, node: Int) -> Str? { try @items[node].id }
  fn has_class(self, node: Int, class: Str) -> Bool { @items[node].classes.has(class) }
}

// Each line is a name, and then words such as #id and .class.
pub fn outline(text: Str) -> Outline { Outline { items: text.lines().map(read_item) } }

fn read_item(line: Str) -> Item {
  words = line.words().list()
  var item = Item { name: words[0] }
  for word in words[1..] {
    if word.strip_prefix("#") is some(id) { item.id = id }
    if word.strip_prefix(".") is some(class) { item.classes.push(class) }
  }

  item
}

// Returns the nodes that a selector matches.
pub fn Outline.pick(self, text: Str) -> List<Int> {
  parsed = selector.parse(text)
  var picked = List<Int>()
  for node in 0..@items.size {
    if parsed.matches(self, node) { picked.push(node) }
  }

  picked
}

// Returns the error that a selector is refused with.
pub fn refusal(text: Str) -> Text {
  _ = selector.parse(text) catch error { return "{error}" }
  "accepted"
}
