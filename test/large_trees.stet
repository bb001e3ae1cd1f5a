// Picks from very wide and very deep trees that don't know their places, and checks the time.

import selector { Tree }

const count = 100_000
const time_limit = 2s

// A list, which is node 0, and its rows.
data Wide {}

Wide is Tree {
  Node = Int

  fn name(self, node: Int) -> Str {
    if node == 0 { "list" } else { "row" }
  }

  fn id(self, _node: Int) -> Str? { none }
  fn has_class(self, _node: Int, _class: Str) -> Bool { false }
  fn has_state(self, _node: Int, _state: Str) -> Bool { false }
  fn attribute(self, _node: Int, _name: Str) -> Text? { none }

  fn parent(self, node: Int) -> Int? {
    if node > 0 { 0 } else { none }
  }

  fn previous_sibling(self, node: Int) -> Int? {
    if node > 1 { node - 1 } else { none }
  }

  fn next_sibling(self, node: Int) -> Int? {
    if 0 < node < count { node + 1 } else { none }
  }

  fn first_child(self, node: Int) -> Int? {
    if node == 0 { 1 } else { none }
  }
}

// Boxes, each of which is the only child of the one before.
data Deep {}

Deep is Tree {
  Node = Int

  fn name(self, _node: Int) -> Str { "box" }
  fn id(self, _node: Int) -> Str? { none }
  fn has_class(self, _node: Int, _class: Str) -> Bool { false }
  fn has_state(self, _node: Int, _state: Str) -> Bool { false }
  fn attribute(self, _node: Int, _name: Str) -> Text? { none }

  fn parent(self, node: Int) -> Int? {
    if node > 0 { node - 1 } else { none }
  }

  fn previous_sibling(self, _node: Int) -> Int? { none }
  fn next_sibling(self, _node: Int) -> Int? { none }
  fn first_child(self, node: Int) -> Int? {
    if node < count - 1 { node + 1 } else { none }
  }
}

fn check_pick<T: Tree>(tree: T, top: T.Node, text: Str, wanted: Int) {
  started = Clock.monotonic()
  picked = selector.parse(text).pick(tree, top).size
  time = Clock.monotonic() - started
  Console.print("{text} picks {picked} in {time}")
  if picked != wanted or time >= time_limit {
    panic("it should pick {wanted}, in under {time_limit}")
  }
}

fn main() {
  check_pick(Wide {}, 0, "row:nth-of-type(odd)", 50_000)
  check_pick(Wide {}, 0, "row:nth-last-child(-n+30000)", 30_000)
  check_pick(Wide {}, 0, "row:has(~ row)", 99_999)
  check_pick(Wide {}, 0, ".first ~ row", 0)
  check_pick(Wide {}, 0, ":has(.first) > row", 0)
  check_pick(Wide {}, 0, ":is(.first ~ row, :has(~ .last))", 0)
  check_pick(Wide {}, 0, ":where(row ~ row)", 99_999)
  check_pick(Deep {}, 0, ":has(:is(label *, :where(label box) *))", 0)
  check_pick(Deep {}, 0, "box:has(box)", 99_999)
  check_pick(Deep {}, 0, ":has(label)", 0)
  check_pick(Deep {}, 0, "label box", 0)
  check_pick(Deep {}, 0, ":has(:has(:not(:not(label *))))", 0)
}
