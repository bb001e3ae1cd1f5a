import selector { Mismatch }
import ./outline { outline, three_children }

const window = """
  window
    panel .dark
      panel
        label
        button .primary
  """

const button = 4

fn mismatch(text: Str) -> Mismatch<Int>? { selector.parse(text).mismatch(outline(window), button) }

// The part that's blamed, its offset, and the node that it failed on.
fn blame(text: Str) -> (Text, Int, Int)? {
  found = try mismatch(text)
  (found.part, found.offset, found.node)
}

test "a node that matches has no mismatch" {
  expect mismatch("window > .dark label + button.primary") is none
}

test "a mismatch blames the node's own tests first, from left to right" {
  expect blame("dialog > slider.wide") == ("slider", 9, button)
  expect blame("dialog > button.wide#save") == (".wide", 15, button)
  expect blame("button:nth-child( 2n + 1 )") == (":nth-child( 2n + 1 )", 6, button)
  expect blame(":not(.x, panel > *)") == (":not(.x, panel > *)", 0, button)
}

test "a part may fail on another node" {
  expect blame("panel.dark > button") == (".dark", 5, 2)
  expect blame("label[é] + button") == ("[é]", 5, 3)
}

test "the candidate that got farthest is blamed, and the nearest if there's a tie" {
  expect blame("panel.dark#main button") == ("#main", 10, 1)
  expect blame("dialog > panel button") == ("dialog", 0, 1)
  expect blame("dialog button") == ("dialog", 0, 2)
}

test "a relation fails if it leads to no node" {
  expect mismatch("* > window *") == Mismatch { part: ">", offset: 2, node: 0, reason: :no_parent }
  expect mismatch("*  window *") == Mismatch { part: "  ", offset: 1, node: 0, reason: :no_parent }
  expect mismatch("* ~ label + *")
    == Mismatch { part: "~", offset: 2, node: 3, reason: :no_earlier_sibling }
}

test "a mismatch can be shown" {
  expect "{try mismatch(".wide")}" == ".wide doesn't match"
  expect "{try mismatch("* window *")}" == "there is no parent"
  expect "{try mismatch("* + * + *")}" == "there is no earlier sibling"
}

test "a mismatch shows its part as it was written, control characters included" {
  found = try selector.parse("b:not(\nb)").mismatch(outline(three_children), 1)
  expect found.offset == 1
  expect "{found}" == ":not(\nb) doesn't match"
}

test "offsets in a list count from the start of the list" {
  list = selector.parse_list("é, button.wide")
  expect list[1].mismatch(outline(window), button)?.offset == 10
}
