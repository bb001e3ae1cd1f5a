import selector { ParseError }
import ./outline { outline, refusal }

test "an unknown pseudo-class is an error that points at it" {
  expect refusal("a >\n  é:hovr.b") == "line 2, column 4: unknown pseudo-class :hovr"

  name = each("first", "first-childs", "nth", "has", "empty", "Rööt")
  expect selector.parse("a:{name}{each("", "(1)", " b")}") fails ParseError {
    problem: :unknown_pseudo_class(name),
    offset: 1,
    line: 1,
    column: 2,
  }
}

test "a colon needs a name" {
  expect refusal(each("a:", "a: root", "a::before")) == "line 1, column 3: expected a pseudo-class"
}

test "a declared state is read from the tree" {
  tree = outline("a :hover\n  a :hover :focus\n  a")
  expect tree.pick(":hover", states: ["hover", "focus"]) == [0, 1]
  expect tree.pick(":hover > :focus", states: ["hover", "focus"]) == [1]
}

test "a state that wasn't declared with this spelling is unknown" {
  expect selector.parse(each(":focus", ":Hover"), states: ["hover"]) fails ParseError {
    problem: :unknown_pseudo_class(_),
    ..,
  }
}

test "a declared state replaces a built-in pseudo-class" {
  expect outline("a\n  b :root").pick(":root", states: ["root"]) == [1]
}

test "no name is accepted unless it's built in or declared" (letters: List<u8>) {
  name = "x" + letters.map(letter => "{Char(u8('a') + letter % 26)}").join("")
  expect refusal(":{name}") == "line 1, column 1: unknown pseudo-class :{name}"
}
