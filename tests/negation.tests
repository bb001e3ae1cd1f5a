import selector
import ./outline { Item, nested, outline, refusal }

const window = """
  window
    panel .dark
      button .primary
      button hidden=yes
    panel
      button
      label
  """

test "a negation may hold any selectors" {
  tree = outline(window)
  expect tree.pick("button:not(.primary)") == [3, 5]
  expect tree.pick(each("button:not(.primary, [hidden])", "button:NOT( .primary ):not([hidden])"))
    == [5]
  expect tree.pick("button:not(button.primary[hidden])") == [2, 3, 5]
  expect tree.pick(":not(.dark *, :root)") == [1, 4, 5, 6]
  expect tree.pick(":not(:first-child) > :not(button + *)") == [5]
  expect tree.pick(":not(:not(label, .dark))") == [1, 6]
  expect tree.pick(":not(*)") == []
}

test "a negated ancestor may be any ancestor" {
  expect outline(window).pick(":not(.dark) button") == [2, 3, 5]
}

test "an unknown pseudo-class is an error inside a negation too" {
  expect refusal(":not(a, :not(:hovr))") == "line 1, column 14: unknown pseudo-class :hovr"
}

test "a broken negation is refused" {
  expect refusal(":not") == "line 1, column 5: expected ("
  expect refusal(each(":not()", ":not(,a)", ":not(> a)")) == "line 1, column 6: expected a selector"
  expect refusal(":not(a,)") == "line 1, column 8: expected a selector"
  expect refusal(":not(a") == "line 1, column 7: expected )"
  expect refusal("a )") == "line 1, column 3: expected the end of the selector"
}

test "searches inside negations don't multiply" {
  // This means "b * * … *", so with no b, every level tries all of its candidates.
  var text = "b"
  relation = each(" ", " ~ ")
  for _ in 0..16 { text = ":not(:not({text}{relation}*))" }

  tree = nested(List.filled_by(100, i => (if relation == " " { i } else { 0 }, Item { name: "a" })))
  expect not selector.parse(text).matches(tree, 99)
}
