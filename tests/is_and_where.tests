import selector { Mismatch }
import ./outline { outline, pick_in_panels, refusal, two_panels }

test "an :is or a :where matches a node that any of its choices does" {
  expect pick_in_panels(":is(row, #right) > button") == [4, 6, 8]
  expect pick_in_panels(":WHERE( label , status )") == [3, 9]
  expect pick_in_panels("button:not(:is(#left *))") == [8]
  expect pick_in_panels(":is(panel > row) :is(label + *, :only-child)") == [4, 6]
  expect pick_in_panels(":is(button, .primary)") == [4, 6, 8]
  expect pick_in_panels(":Is(:where(:has(> label), status))") == [2, 9]
}

test "a choice sees the whole tree, even in a :has or outside a pick's start" {
  expect pick_in_panels("row:has({each(":is", ":where")}(panel button))") == [2, 5]
  expect outline(two_panels).pick_from(5, ":is(window row + row *)") == [6]
}

test "an :is or a :where is blamed whole, on the node that it was asked of" {
  part = each(":is(row, window)", ":where(row > *, label ~ panel)")
  expect selector.parse("{part} > button").mismatch(outline(two_panels), 8)
    == Mismatch { part, offset: 0, node: 7, reason: :failed_test }
}

test "an :is or a :where needs its parentheses, and a :not skips no choice" {
  expect refusal(":is") == "line 1, column 4: expected ("
  expect refusal(":where (a)") == "line 1, column 7: expected ("
  expect refusal(":is(a, b") == "line 1, column 9: expected )"
  expect refusal(":not(label,)") == "line 1, column 12: expected a selector"
}
