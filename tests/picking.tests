import selector
import ./outline { outline, two_panels }

fn pick(text: Str, start: Int = 0) -> List<Int> {
  selector.parse(text).pick(outline(two_panels), start)
}

test "all the nodes that match are picked in outline order, or just the first" {
  tree = outline(two_panels)
  expect pick("button") == [4, 6, 8]
  expect selector.parse("button").pick_first(tree, 0) == 4
  expect pick("slider") == []
  expect selector.parse("slider").pick_first(tree, 0) is none
  expect pick(":empty") == [3, 4, 6, 8, 9]
  expect tree.pick(":empty", states: ["empty"]) == [7]
}

test "a list picks a node once if any of its selectors matches" {
  tree = outline(two_panels)
  list = selector.parse_list("status, .primary, button")
  expect selector.pick(list, tree, 0) == [4, 6, 8, 9]
  expect selector.pick_first(list, tree, 0) == 4
  expect selector.pick([], tree, 0) == []
}

test "the start may be picked, but not its siblings" {
  expect pick("*", start: 1) == [1, 2, 3, 4, 5, 6]
  expect pick("row", start: 2) == [2]
}

test "matching sees the nodes outside the start" {
  expect pick("window panel", start: 1) == [1]
  expect pick("row + row > button", start: 5) == [6]
}
