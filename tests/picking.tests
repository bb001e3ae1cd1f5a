import selector
import ./outline { outline, pick_in_panels, two_panels }

test "all the nodes that match are picked in outline order, or just the first" {
  tree = outline(two_panels)
  expect pick_in_panels("button") == [4, 6, 8]
  expect selector.parse("button").pick_first(tree, 0) == 4
  expect pick_in_panels("slider") == []
  expect selector.parse("slider").pick_first(tree, 0) is none
  expect pick_in_panels(":empty") == [3, 4, 6, 8, 9]
}

test "a list picks a node once if any of its selectors matches" {
  tree = outline(two_panels)
  list = selector.parse_list("status, .primary, button")
  expect selector.pick(list, tree, 0) == [4, 6, 8, 9]
  expect selector.pick_first(list, tree, 0) == 4
  expect selector.pick([], tree, 0) == []
}

test "the start may be picked, but not its siblings" {
  expect outline(two_panels).pick_from(1, "*") == [1, 2, 3, 4, 5, 6]
  expect outline(two_panels).pick_from(2, "row") == [2]
}

test "matching sees the nodes outside the start" {
  expect outline(two_panels).pick_from(1, "window panel") == [1]
  expect outline(two_panels).pick_from(5, "row + row > button") == [6]
}
