import selector { ParseError }
import ./outline { refusal }

test "an unknown pseudo-class is an error that points at it" {
  expect refusal("a >\n  é:hovr.b") == "line 2, column 4: unknown pseudo-class :hovr"

  name = each("first", "first-childs", "nth", "has", "empty", "Rööt")
  expect selector.parse("a:{name}{each("", "(1)", " b")}") fails ParseError {
    problem: :unknown_pseudo_class(name),
    offset: 1,
    line: 1,
    column: 2,
  }
}

test "a colon needs a name" {
  expect refusal(each("a:", "a: root", "a::before")) == "line 1, column 3: expected a pseudo-class"
}
