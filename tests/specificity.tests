import selector { Specificity }
import ./outline { outline, refusal }

fn specificity_of(text: Str) -> Specificity { selector.parse(text, states: ["hover"]).specificity }

// Returns a selector's identifiers, classes and names, and checks that they're shown in that order.
fn counts(text: Str) -> (Int, Int, Int) {
  specificity = specificity_of(text)
  Specificity { ids, classes, names } = specificity
  expect "{specificity}" == "({ids}, {classes}, {names})"
  (ids, classes, names)
}

test "a specificity counts identifiers, classes and names" {
  expect counts("* > * ~ *") == (0, 0, 0)
  expect counts("panel label + button") == (0, 0, 3)
  expect counts("panel > button.primary:nth-child(2n+1)") == (0, 2, 2)
  expect counts("#a#a.b.b") == (2, 2, 0)
  expect counts("[id=a][b]") == (0, 2, 0)
  expect counts(":root:hover:only-child:last-of-type") == (0, 4, 0)
  expect counts("a:empty") == (0, 1, 1)
}

test "a negation counts as its most specific selector" {
  expect counts(":not(*)") == (0, 0, 0)
  expect counts("a:not(b > .c)") == (0, 1, 2)
  expect counts(":not(.a.b.c, #d, e)") == (1, 0, 0)
  expect counts(":not(:not(a, .b) c):not(.d)") == (0, 2, 1)
}

test "an :is counts as its most specific selector, and a :where as nothing" {
  expect counts(":is(#left, row) button") == (1, 0, 1)
  expect counts(":where(#left, row) button") == (0, 0, 1)
  expect counts(":is(a b c, .d, :where(#e))") == (0, 1, 0)
  expect counts(":where(:is(#a):not(.b) c)") == (0, 0, 0)
  expect counts(":not(:where(#a)):has(:is(b))") == (0, 0, 1)
}

test "no number of lesser parts outranks a greater one" {
  expect specificity_of("#a") > specificity_of("a" + ".b".repeat(70_000))
  expect specificity_of(".a") > specificity_of("a ".repeat(70_000))
  expect specificity_of("a.b") > specificity_of(".b")
    and specificity_of("a.b") == specificity_of(".c d")
  expect "{specificity_of("#a.b.c")}" == "(1, 2, 0)"
}

test "each selector in a list has its own specificity and matcher" {
  list = selector.parse_list("#a , b:not(.c, .d)[x=','],:not(b)")
  expect list.map(each => "{each.specificity}") == ["(1, 0, 0)", "(0, 2, 1)", "(0, 0, 1)"]
  expect list.map(each => each.matches(outline("b x=,"), 0)) == [false, true, false]
}

fn list_refusal(text: Str) -> Text {
  _ = selector.parse_list(text) catch error { return "{error}" }
  "accepted"
}

test "one bad selector fails its whole list" {
  expect list_refusal("a,\nb:hovr") == "line 2, column 2: unknown pseudo-class :hovr"
  expect list_refusal(each("a,", "a,,b")) == "line 1, column 3: expected a selector"
  expect list_refusal("a)") == "line 1, column 2: expected a comma or the end of the list"
}

test "a list isn't taken for one selector" {
  expect refusal("a, b") == "line 1, column 2: expected the end of the selector"
}
