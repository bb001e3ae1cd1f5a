// Counts the links that a call follows and the long attributes that it reads, which says how its
// time grows without using a clock.

import selector { Place, Tree }
import ./outline { Outline }

// An attribute is long if it has this many bytes.
pub const long_value = 1000

pub port Meter {
  add_link()
  add_child_link()
  add_long_attribute()
}

pub data Budget { links_left: Int, allows_children: Bool = true, long_attributes_left: Int = 0 }

pub Budget is Meter {
  fn add_link(edit self) {
    if @links_left == 0 { panic("the match followed too many links") }
    @links_left -= 1
  }

  fn add_child_link(edit self) {
    if not @allows_children { panic("the match asked for a child") }
  }

  fn add_long_attribute(edit self) {
    if @long_attributes_left == 0 { panic("the match read too many long attributes") }
    @long_attributes_left -= 1
  }
}

pub data Metered { tree: Outline }

pub Metered is Tree {
  Node = Int

  fn name(self, node: Int) -> Str { @tree.name(node) }
  fn id(self, node: Int) -> Str? { @tree.id(node) }
  fn has_class(self, node: Int, class: Str) -> Bool { @tree.has_class(node, class) }
  fn has_state(self, node: Int, state: Str) -> Bool { @tree.has_state(node, state) }
  fn parent(self, node: Int) -> Int? { metered(@tree.parent(node)) }
  fn previous_sibling(self, node: Int) -> Int? { metered(@tree.previous_sibling(node)) }
  fn next_sibling(self, node: Int) -> Int? { metered(@tree.next_sibling(node)) }
  fn place(self, node: Int) -> Place? { @tree.place(node) }

  fn attribute(self, node: Int, name: Str) -> Text? {
    value = try @tree.attribute(node, name)
    if value.size >= long_value { Meter.add_long_attribute() }
    value
  }

  fn first_child(self, node: Int) -> Int? {
    Meter.add_child_link()
    metered(@tree.first_child(node))
  }
}

fn metered(link: Int?) -> Int? {
  Meter.add_link()
  link
}
