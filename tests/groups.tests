import selector { Mismatch, ParseError }
import ./outline { outline, pick_in_panels, refusal, two_panels }

test pick_in_panels {
  ":is(row, #right) > button"                    => [4, 6, 8]
  ":WHERE( label , status )"                     => [3, 9]
  "button:not(:is(#left *))"                     => [8]
  ":is(panel > row) :is(label + *, :only-child)" => [4, 6]
  ":is(button, .primary)"                        => [4, 6, 8]
  ":Is(:where(:has(> label), status))"           => [2, 9]
}

test "a choice sees the whole tree, even in a :has or outside a pick's start" {
  expect pick_in_panels("row:has({each(":is", ":where")}(panel button))") == [2, 5]
  expect outline(two_panels).pick_from(5, ":is(window row + row *)") == [6]
}

test "a declared state replaces :is or :where" {
  name = each("is", "where")
  var tree = outline(two_panels)
  tree.items[7].states.push(name)
  expect tree.pick(":{name}", states: [name]) == [7]
  expect tree.pick(":{name.upper_ascii()}(label)", states: [name]) == [3]
}

test "a group is blamed whole, on the node that it was asked of" {
  part = each(":is(row, window)", ":where(row > *, label ~ panel)")
  expect selector.parse("{part} > button").mismatch(outline(two_panels), 8)
    == Mismatch { part, offset: 0, node: 7, reason: :failed_test }
}

test refusal {
  ":is"          => "line 1, column 4: expected ("
  ":where (a)"   => "line 1, column 7: expected ("
  ":is(a, b"     => "line 1, column 9: expected )"
  ":not(label,)" => "line 1, column 12: expected a selector"
}

test "all four share one limit on nesting" {
  expect pick_in_panels(":is(".repeat(32) + "label" + ")".repeat(32)) == [3]
  expect pick_in_panels(":is(:not(:where(:not(".repeat(8) + "label" + ")".repeat(32)) == [3]

  inner = each(":where(a)", ":is(a)", ":not(a)", ":has(a)")
  expect refusal(":is(".repeat(32) + inner + ")".repeat(32))
    == "line 1, column 129: :not, :has, :is and :where can't be nested more than 32 deep in all"
  expect selector.parse(":is(".repeat(each(33, 100_000))) fails ParseError {
    problem: :nested_too_deeply,
    offset: 128,
    ..,
  }
}
