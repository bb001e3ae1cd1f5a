import selector { Mismatch }
import ./outline { outline, pick_in_panels, refusal, two_panels }

test pick_in_panels {
  ":is(row, #right) > button"                    => [4, 6, 8]
  ":WHERE( label , status )"                     => [3, 9]
  "button:not(:is(#left *))"                     => [8]
  ":is(panel > row) :is(label + *, :only-child)" => [4, 6]
  ":is(button, .primary)"                        => [4, 6, 8]
  ":Is(:where(:has(> label), status))"           => [2, 9]
}

test "a choice sees the whole tree, even in a :has or outside a pick's start" {
  expect pick_in_panels("row:has({each(":is", ":where")}(panel button))") == [2, 5]
  expect outline(two_panels).pick_from(5, ":is(window row + row *)") == [6]
}

test "a group is blamed whole, on the node that it was asked of" {
  part = each(":is(row, window)", ":where(row > *, label ~ panel)")
  expect selector.parse("{part} > button").mismatch(outline(two_panels), 8)
    == Mismatch { part, offset: 0, node: 7, reason: :failed_test }
}

test refusal {
  ":is"          => "line 1, column 4: expected ("
  ":where (a)"   => "line 1, column 7: expected ("
  ":is(a, b"     => "line 1, column 9: expected )"
  ":not(label,)" => "line 1, column 12: expected a selector"
}
