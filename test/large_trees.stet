// Picks from very wide and very deep trees that don't know their places, and checks the time.

import selector { Tree }

const count = 100_000
const time_limit = 2s

// A list, which is node 0 and may have the attribute `t`, and its rows, which take their names from
// `names` in turn.
data Wide { names: List<Text> = ["row"], t: Text? = none }

Wide is Tree {
  Node = Int

  fn name(self, node: Int) -> Str {
    if node == 0 { "list" } else { @names[(node - 1) % @names.size] }
  }

  fn id(self, _node: Int) -> Str? { none }
  fn has_class(self, _node: Int, _class: Str) -> Bool { false }
  fn has_state(self, _node: Int, _state: Str) -> Bool { false }

  fn attribute(self, node: Int, name: Str) -> Text? {
    if name == "t" and node == 0 { @t } else { none }
  }

  fn parent(self, node: Int) -> Int? {
    if node > 0 { 0 } else { none }
  }

  fn previous_sibling(self, node: Int) -> Int? {
    if node > 1 { node - 1 } else { none }
  }

  fn next_sibling(self, node: Int) -> Int? {
    if 0 < node < count { node + 1 } else { none }
  }

  fn first_child(self, node: Int) -> Int? {
    if node == 0 { 1 } else { none }
  }
}

// A window that holds a header with the attribute `t`, and then a list of rows.
data Headed { t: Text }

type Widget = window | header | list | row(Int)

Headed is Tree {
  Node = Widget

  fn name(self, node: Widget) -> Str {
    match node {
      :window => "window"
      :header => "header"
      :list => "list"
      :row(_) => "row"
    }
  }

  fn id(self, _node: Widget) -> Str? { none }
  fn has_class(self, _node: Widget, _class: Str) -> Bool { false }
  fn has_state(self, _node: Widget, _state: Str) -> Bool { false }

  fn attribute(self, node: Widget, name: Str) -> Text? {
    if name == "t" and node is :header { @t } else { none }
  }

  fn parent(self, node: Widget) -> Widget? {
    match node {
      :window => none
      :header | :list => :window
      :row(_) => :list
    }
  }

  fn previous_sibling(self, node: Widget) -> Widget? {
    match node {
      :list => :header
      :row(number) if number > 1 => :row(number - 1)
      else => none
    }
  }

  fn next_sibling(self, node: Widget) -> Widget? {
    match node {
      :header => :list
      :row(number) if number < count => :row(number + 1)
      else => none
    }
  }

  fn first_child(self, node: Widget) -> Widget? {
    match node {
      :window => :header
      :list => :row(1)
      :header | :row(_) => none
    }
  }
}

// Boxes, each of which is the only child of the one before.
data Deep {}

Deep is Tree {
  Node = Int

  fn name(self, _node: Int) -> Str { "box" }
  fn id(self, _node: Int) -> Str? { none }
  fn has_class(self, _node: Int, _class: Str) -> Bool { false }
  fn has_state(self, _node: Int, _state: Str) -> Bool { false }
  fn attribute(self, _node: Int, _name: Str) -> Text? { none }

  fn parent(self, node: Int) -> Int? {
    if node > 0 { node - 1 } else { none }
  }

  fn previous_sibling(self, _node: Int) -> Int? { none }
  fn next_sibling(self, _node: Int) -> Int? { none }
  fn first_child(self, node: Int) -> Int? {
    if node < count - 1 { node + 1 } else { none }
  }
}

fn check_pick<T: Tree>(tree: T, top: T.Node, text: Str, wanted: Int) {
  started = Clock.monotonic()
  picked = selector.parse(text).pick(tree, top).size
  time = Clock.monotonic() - started
  Console.print("{text} picks {picked} in {time}")
  if picked != wanted or time >= time_limit {
    panic("it should pick {wanted}, in under {time_limit}")
  }
}

fn check_last_fails(tree: Wide, text: Str) {
  started = Clock.monotonic()
  is_match = selector.parse(text).matches(tree, count)
  time = Clock.monotonic() - started
  Console.print("{text} gives {is_match} in {time}")
  if is_match or time >= time_limit { panic("it should give false, in under {time_limit}") }
}

fn check_long_attribute() {
  t = List.filled_by(count, row => "r{row}").join(" ")
  list = Wide { t }
  check_pick(list, 0, "list[t~=zzz] > row", 0)
  check_pick(list, 0, "list[t~=r99999] > row", count)
  check_pick(list, 0, "row:not([t~=zzz] > *)", count)
  check_pick(list, 0, "[t][t^=R0 i] > row", count)
  check_last_fails(list, ":is(list[t~=zzz] > row) ~ row")
  check_pick(Headed { t }, Widget.window, "header[t~=zzz] + list > row", 0)
  check_pick(Headed { t }, Widget.window, "header[t~=r99999] + list > row", count)
}

fn check_many_names() {
  distinct = Wide { names: List.filled_by(count, row => "n{row}") }
  check_pick(distinct, 0, ":first-of-type", count + 1)
  check_pick(distinct, 0, ":last-of-type", count + 1)
  check_pick(distinct, 0, ":only-of-type", count + 1)
  check_pick(distinct, 0, ":nth-last-of-type(2)", 0)
  check_last_fails(distinct, ":nth-of-type(odd).x ~ *")

  twice = Wide { names: List.filled_by(count / 2, row => "n{row}") }
  check_pick(twice, 0, ":nth-of-type(2)", count / 2)
  check_pick(twice, 0, ":nth-last-of-type(even)", count / 2)
  check_pick(twice, 0, ":only-of-type", 1)
}

fn main() {
  check_long_attribute()
  check_many_names()
  check_pick(Wide {}, 0, "row:nth-of-type(odd)", 50_000)
  check_pick(Wide {}, 0, "row:nth-last-child(-n+30000)", 30_000)
  check_pick(Wide {}, 0, "row:has(~ row)", 99_999)
  check_pick(Wide {}, 0, ".first ~ row", 0)
  check_pick(Wide {}, 0, ":has(.first) > row", 0)
  check_pick(Wide {}, 0, ":is(.first ~ row, :has(~ .last))", 0)
  check_pick(Wide {}, 0, ":where(row ~ row)", 99_999)
  check_pick(Deep {}, 0, ":has(:is(label *, :where(label box) *))", 0)
  check_pick(Deep {}, 0, "box:has(box)", 99_999)
  check_pick(Deep {}, 0, ":has(label)", 0)
  check_pick(Deep {}, 0, "label box", 0)
  check_pick(Deep {}, 0, ":has(:has(:not(:not(label *))))", 0)
}
