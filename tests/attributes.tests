import selector { ParseError }
import ./outline { Item, Outline, outline, refusal, three_children }

// Whether a selector matches a node whose attribute x has this value.
fn accepts(text: Str, value: Text) -> Bool {
  item = Item { name: "a", attributes: Map.of_pairs([("x", value)]) }
  (Outline { items: [item] }).pick(text) == [0]
}

test "an empty attribute is there, and a missing one passes no test" {
  tree = outline("a x=1\na x=\na y=1")
  expect tree.pick("[x]") == [0, 1]
  expect tree.pick(each("[x='']", "[x|='']")) == [1]
  expect tree.pick("[X]") == []
}

test "each operator compares an attribute's value in its own way" {
  expect accepts("[x=ab]", "ab") and not accepts("[x=ab]", each("abc", "AB", " ab"))
  expect accepts("[x~=b]", each("b", "a b", "a\tb\nc")) and not accepts("[x~=b]", "ab bc")
  expect accepts("[x|=en]", each("en", "en-GB")) and not accepts("[x|=en]", each("eng", "x-en"))
  expect accepts("[x^=ab]", "abc") and not accepts("[x^=ab]", "cab")
  expect accepts("[x$=ab]", "cab") and not accepts("[x$=ab]", "abc")
  expect accepts("[x*=ab]", "cabc") and not accepts("[x*=ab]", "a b")
}

test "an empty piece is never found, and nor is a word with a space in it" {
  expect not accepts(each("[x~='']", "[x^='']", "[x$='']", "[x*='']"), each("", "a  b"))
  expect not accepts("[x~='a b']", "a b")
}

test "the flag i ignores ASCII case" {
  expect accepts(each("[x=aB i]", "[x='aB'I]", "[ x ^= a i ]"), "Ab")
  expect not accepts(each("[x=aB s]", "[x=aB S]"), "Ab")
  expect not accepts("[x=é i]", "É")
}

test "an attribute test's value may be bare or quoted" {
  expect accepts("[x=-0.5]", "-0.5")
  expect accepts(
    each(`[x="it's ], ok"]`, `[x='it\'s ], ok']`, `[x=it\27s\ \]\,\20ok]`),
    "it's ], ok",
  )
  expect accepts("[x='a\\\r\nb\\a c']", "ab\nc")
}

test "each test of one long attribute gets its own answer" {
  var tree = outline(three_children)
  tree.items[0].attributes["t"] = "x" + " ".repeat(300) + "y"
  expect tree.pick("[t^=x]:not([t$=x]) > *") == [1, 2, 3]
  expect selector.pick(selector.parse_list("[t$=x] > *, [t^=x] > *"), tree, 0) == [1, 2, 3]
  expect tree.pick("[t^=x][t$=x] > *") == []
}

test "a broken attribute test is refused" {
  expect refusal("[]") == "line 1, column 2: expected an attribute's name"
  expect refusal(each("[x", "[x!=1]")) == "line 1, column 3: expected ] or one of = ~= |= ^= $= *="
  expect refusal("[x=]") == "line 1, column 4: expected a value"
  expect refusal("[x=a b]") == "line 1, column 6: expected ]"

  text = each("[x='a]", "[x='a\"]", "[x='a\nb']")
  expect selector.parse(text) fails ParseError { problem: :unclosed_string, offset: 3, .. }
}
