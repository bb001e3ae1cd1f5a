// States are the pseudo-classes that a caller declares.

import selector { ParseError }
import ./outline { Outline, outline, three_children, two_panels }

test "a declared state is read from the tree" {
  tree = outline("a :hover\n  a :hover :focus\n  a")
  expect tree.pick(":hover", states: ["hover", "focus"]) == [0, 1]
  expect tree.pick(":hover > :focus", states: ["hover", "focus"]) == [1]
}

test "a state that wasn't declared with this spelling is unknown" {
  expect selector.parse(each(":focus", ":Hover"), states: ["hover"]) fails ParseError {
    problem: :unknown_pseudo_class(_),
    ..,
  }
}

// The two panels, with only the right one in a state.
fn panels_with_state(state: Str) -> Outline {
  var tree = outline(two_panels)
  tree.items[7].states = [state]
  tree
}

test "a declared state replaces a built-in pseudo-class" {
  name = each("root", "empty", "nth-child", "not", "has", "is", "where")
  expect outline("a\n  b :{name}").pick(":{name}", states: [name]) == [1]
  expect outline("a\n  b :{name}\n    c\n  d").pick(":{name}", states: [name]) == [1]
  expect panels_with_state(name).pick(":{name}", states: [name]) == [7]
}

test "a declared state replaces only the spelling that was declared" {
  var tree = outline(three_children)
  tree.items[2].states.push("root")
  expect tree.pick(":root", states: ["root"]) == [2]
  expect tree.pick(":ROOT", states: ["root"]) == [0]

  name = each("is", "where")
  expect panels_with_state(name).pick(":{name.upper_ascii()}(label)", states: [name]) == [3]
}
