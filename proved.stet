// The matching claims only speak of a node that `is_in_tree`. This shows that they hold, and
// aren't empty, for the README's tree, whose functions panic on an index that's out of range.

import ./counting { End }
import ./proofs/links {
  Route, is_in_tree, is_sound_along, leads_to, reaches_bottom, reaches_first, reaches_top, too_far,
}
import ./proofs/once { outline_has_each_once }
import ./selector { Selector, Tree }
import ./specs/outlines { outline_of }
import ./specs/real_position { reaches_end }

pub data Widget {
  kind: Text,
  classes: List<Text>,
  parent: Int?,
  previous: Int?,
  next: Int?,
  child: Int?,
}

pub data Window { widgets: List<Widget> }

Window is Tree {
  Node = Int

  fn name(self, node: Int) -> Str { @widgets[node].kind }
  fn id(self, _node: Int) -> Str? { none }
  fn has_class(self, node: Int, class: Str) -> Bool { @widgets[node].classes.has(class) }
  fn has_state(self, _node: Int, _state: Str) -> Bool { false }
  fn attribute(self, _node: Int, _name: Str) -> Text? { none }
  fn parent(self, node: Int) -> Int? { @widgets[node].parent }
  fn previous_sibling(self, node: Int) -> Int? { @widgets[node].previous }
  fn next_sibling(self, node: Int) -> Int? { @widgets[node].next }
  fn first_child(self, node: Int) -> Int? { @widgets[node].child }
}

// Whether the widgets are listed as in an outline, with each after its parent and earlier siblings.
pub spec fn Window.is_in_order(self) -> Bool {
  every node, widget in @widgets {
    (widget.parent is not some(parent) or 0 <= parent < node)
      and (widget.next is not some(next)
        or (node < next < @widgets.size and @widgets[next].previous == node))
      and (widget.child is not some(child)
        or (node < child < @widgets.size
          and @widgets[child].parent == node
          and @widgets[child].previous is none))
      and (widget.previous is not some(previous)
        or (0 <= previous < node and @widgets[previous].parent == widget.parent))
  }
}

pub proof fn every_widget_is_in_tree(window: Window, node: Int) {
  require window.is_in_order(), 0 <= node < window.widgets.size
  claim is_in_tree(window, node)

  prove every route: Route { is_sound_along(window, node, route) } by {
    routes_are_sound(window, node, route)
  }
}

// Calling them in a claim also has the package's own claims proved for this type of tree.
pub proof fn matches_exactly_what_fits(parsed: Selector, window: Window, node: Int) {
  require window.is_in_order(), 0 <= node < window.widgets.size
  claim if parsed.matches(window, node) returns is_match { is_match == parsed.fits(window, node) }
  claim if parsed.mismatch(window, node) returns why { (why is none) == parsed.fits(window, node) }

  every_widget_is_in_tree(window, node)
}

// A pick has a widget once if it's in the start's outline and matches, and otherwise doesn't.
pub proof fn picks_exactly_what_matches(parsed: Selector, window: Window, start: Int, node: Int) {
  require window.is_in_order(), 0 <= start < window.widgets.size, 0 <= node < window.widgets.size
  claim if parsed.pick(window, start) returns picked
      and parsed.matches(window, node) returns is_match {
    picked.count_of(node) == if is_match and outline_of(window, start).has(node) { 1 } else { 0 }
  }

  claim if parsed.pick(window, start) returns picked
      and parsed.pick_first(window, start) returns first {
    first == picked.first()
  }

  every_widget_is_in_tree(window, node)
  outline_has_each_once(window, start, node)
}

// Even with many selectors, no widget is picked twice, or from outside the start.
pub proof fn picks_stay_inside(list: [Selector], window: Window, start: Int, node: Int) {
  require window.is_in_order(), 0 <= start < window.widgets.size
  claim if selector.pick(list, window, start) returns picked and picked.has(node) {
    picked.count_of(node) == 1 and (node == start or leads_to(window, :up, node, start))
  }

  claim if selector.pick(list, window, start) returns picked
      and selector.pick_first(list, window, start) returns first {
    first == picked.first()
  }

  every_widget_is_in_tree(window, start)
  outline_has_each_once(window, start, node)
}

proof fn routes_are_sound(window: Window, start: Int?, route: Route) {
  require window.is_in_order(), start is not some(first) or 0 <= first < window.widgets.size
  claim is_sound_along(window, start, route)

  if start is some(node) {
    parents_end(window, node, too_far)
    children_end(window, node, too_far)
    widget = window.widgets[node]
    if route is :up(rest) { routes_are_sound(window, widget.parent, rest) }
    if route is :back(rest) { routes_are_sound(window, widget.previous, rest) }
    if route is :down(rest) { routes_are_sound(window, widget.child, rest) }
    if route is :forward(rest) { routes_are_sound(window, widget.next, rest) }
  }
}

proof fn children_end(window: Window, node: Int, limit: Int) {
  require window.is_in_order(), 0 <= node < window.widgets.size, window.widgets.size - node <= limit
  decreases limit
  claim reaches_bottom(window, node, limit)

  if window.widgets[node].child is some(child) { children_end(window, child, limit - 1) }
  if window.widgets[node].next is some(next) { children_end(window, next, limit - 1) }
}

proof fn parents_end(window: Window, node: Int, limit: Int) {
  require window.is_in_order(), 0 <= node < window.widgets.size, node < limit
  decreases node
  claim reaches_top(window, node, limit)

  earlier_siblings_end(window, node, too_far)
  if window.widgets[node].parent is some(parent) { parents_end(window, parent, limit - 1) }
}

proof fn earlier_siblings_end(window: Window, node: Int, limit: Int) {
  require window.is_in_order(), 0 <= node < window.widgets.size, node < limit
  decreases node
  claim reaches_first(window, node, limit)

  // Counting needs the row to end on both sides.
  row_ends(window, :first, node, too_far)
  row_ends(window, :last, node, too_far)
  if window.widgets[node].previous is some(previous) {
    earlier_siblings_end(window, previous, limit - 1)
  }
}

proof fn row_ends(window: Window, end: End, node: Int, limit: Int) {
  require window.is_in_order(), 0 <= node < window.widgets.size
  require limit >= if end is :first { node + 1 } else { window.widgets.size - node }
  decreases limit
  claim reaches_end(window, end, node, limit)

  widget = window.widgets[node]
  if (if end is :first { widget.previous } else { widget.next }) is some(sibling) {
    row_ends(window, end, sibling, limit - 1)
  }
}
