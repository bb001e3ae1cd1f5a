// A program that uses the package. It tries each of its arguments as a selector on a small window,
// says why each widget does or doesn't match, and lists the paths of those that it picks.

import selector { Tree }

data Widget {
  kind: Text,
  id: Text? = none,
  classes: List<Text> = [],
  label: Text? = none,
  has_focus: Bool = false,
  children: List<Widget> = [],
}

// Widgets don't know their parents, so a node is a path of child indexes from the top.
type Path = List<Int>

fn Widget.at(self, path: [Int]) -> read Widget {
  [index, ..] = path else return self
  @children[index].at(path[1..])
}

fn Widget.sibling(self, path: [Int], distance: Int) -> Path? {
  index = (try path.last()) + distance
  parent = path[..path.size - 1]
  if 0 <= index < @at(parent).children.size { parent + [index] } else { none }
}

Widget is Tree {
  Node = Path

  fn name(self, node: Path) -> Str { @at(node).kind }
  fn id(self, node: Path) -> Str? { try @at(node).id }
  fn has_class(self, node: Path, class: Str) -> Bool { @at(node).classes.has(class) }
  fn has_state(self, node: Path, state: Str) -> Bool { state == "focus" and @at(node).has_focus }

  fn attribute(self, node: Path, name: Str) -> Text? {
    if name == "label" { @at(node).label } else { none }
  }

  fn parent(self, node: Path) -> Path? {
    if node.is_empty() { none } else { node[..node.size - 1] }
  }

  fn previous_sibling(self, node: Path) -> Path? { @sibling(node, -1) }
  fn next_sibling(self, node: Path) -> Path? { @sibling(node, 1) }

  fn first_child(self, node: Path) -> Path? {
    if @at(node).children.is_empty() { none } else { node + [0] }
  }
}

fn sample_window() -> Widget {
  buttons: List<Widget> = [
    Widget { kind: "button", classes: ["primary"], label: "Save", has_focus: true },
    Widget { kind: "button", classes: ["primary"], label: "Save as" },
    Widget { kind: "button", label: "Cancel" },
  ]

  panel = Widget { kind: "panel", id: "actions", children: buttons }
  help = Widget { kind: "button", classes: ["primary"], label: "Help" }
  Widget { kind: "window", children: [help, Widget { kind: "row", children: [panel] }] }
}

fn print_verdicts(window: Widget, parsed: selector.Selector, path: Path) {
  widget = window.at(path)
  title = "{"  ".repeat(path.size)}{widget.kind} {widget.label else ""}"
  verdict = if parsed.mismatch(window, path) is some(why) { "no: {why}" } else { "MATCHES" }
  Console.print("{title.pad_end(24)}{verdict}")

  // allow(may-not-terminate): each call is one level deeper in the window.
  for index in 0..widget.children.size { print_verdicts(window, parsed, copy path + [index]) }
}

fn main() -> u8 {
  var texts: List<Text> = Env.args().map(argument => "{argument}")
  if texts.is_empty() { texts.push("panel > button.primary:nth-child(2n+1)") }

  for text in texts {
    parsed = selector.parse(text, states: ["focus"]) catch error {
      Log.line("bad selector: {error}")
      return 1
    }

    Console.print("{text} has specificity {parsed.specificity}")
    print_verdicts(sample_window(), parsed, [])
    Console.print("picked {parsed.pick(sample_window(), [])}")
  }

  0
}
