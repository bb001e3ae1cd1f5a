import selector { Mismatch, Specificity }
import ./outline { outline, pick_in_panels, refusal, two_panels }

test "a selector in a :has may begin with any relation" {
  expect pick_in_panels("panel:has(button)") == [1, 7]
  expect pick_in_panels("panel:has(> button)") == [7]
  expect pick_in_panels(":has(~ status)") == [1, 7]
  expect pick_in_panels(":has(> label, + status)") == [2, 7]
  expect pick_in_panels(":has(~ * > .primary)") == [1]
  expect pick_in_panels(":HAS( >label )") == [2]
  expect outline(two_panels).pick_from(1, "panel:has(+ panel)") == [1]
}

test "the leftmost node of a :has is under the node, and is never the node itself" {
  expect pick_in_panels(":has(row button)") == [0, 1]
  expect pick_in_panels("row:has(panel button)") == []
  expect pick_in_panels(":has(row + row)") == [0, 1]
}

test "a :has tries a farther candidate when the nearest one fails" {
  expect pick_in_panels(":has(row > button:not(.primary))") == [0, 1]
  expect pick_in_panels(":has(> panel > button)") == [0]
  expect outline("a\nb\nc\nb\nd").pick(":has(~ b + d)") == [0, 1, 2]
}

test "a negation in a :has sees the whole tree" {
  expect pick_in_panels(":has(> button:not(#left *))") == [7]
}

test ":has and :not nest in themselves and in each other" {
  expect pick_in_panels("row:not(:has(.primary))") == [5]
  expect pick_in_panels(":has(> :has(> .primary))") == [0, 1]
}

test "a :has counts as its most specific selector" {
  expect selector.parse("panel:has(> #save, .a.b):empty").specificity
    == Specificity { ids: 1, classes: 1, names: 1 }
}

test "a :has is blamed whole, on the node that it was asked of" {
  expect selector.parse("panel:has(> label) button").mismatch(outline(two_panels), 4)
    == Mismatch { part: ":has(> label)", offset: 5, node: 1, reason: :failed_test }
}

test "a broken :has is refused" {
  expect refusal("a:has(:hovr)") == "line 1, column 7: unknown pseudo-class :hovr"
  expect refusal(":has()") == "line 1, column 6: expected a selector"
  expect refusal(":has(> )") == "line 1, column 8: expected a selector"
  expect refusal(":has(a,)") == "line 1, column 8: expected a selector"
  expect refusal(":has(> > a)") == "line 1, column 8: expected a selector"
  expect refusal(":has(:not(> a))") == "line 1, column 11: expected a selector"
  expect refusal(":has") == "line 1, column 5: expected ("
  expect refusal(":has(a") == "line 1, column 7: expected )"
}
