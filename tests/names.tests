import selector { ParseError }
import ./outline { outline, refusal, three_children }

test "names, identifiers and classes match exactly, case included" {
  tree = outline("""
    button #save .primary .wide
    button .wide
    label #title .primary
    """)

  expect tree.pick("*") == [0, 1, 2]
  expect tree.pick("button") == [0, 1]
  expect tree.pick("#title") == [2]
  expect tree.pick(".primary") == [0, 2]
  expect tree.pick("*.wide.primary") == [0]
  expect tree.pick(" \tbutton.wide#save\r\n") == [0]
  expect tree.pick(each("Button", "#Save", ".Wide", "butt", "label.wide", "#save#title")) == []
}

test "a name may be in any script, or start with a digit" {
  tree = outline("größe .按钮\n3d-view #42 .-_")
  expect tree.pick("größe.按钮") == [0]
  expect tree.pick("3d-view#42.-_") == [1]
}

test "a byte order mark is a letter of a name, and isn't skipped" {
  expect outline(three_children).pick("\u{feff}a") == []
}

test "an escape puts any character in a name" {
  tree = outline("ui:panel .w-1/2\nAB #é")
  expect tree.pick(`ui\:panel.w-1\/2`) == [0]
  expect tree.pick(each(`\41 B`, `\000041B`, `\41\42`, "\\41\r\nB", `#\e9`, `#\é`)) == [1]
}

test "an escape that names no character is refused" {
  text = each(`a\`, "a\\\n", `a\0`, `a\d800`, `a\110000`)
  expect selector.parse(text) fails ParseError { problem: :invalid_escape, offset: 1, .. }
}

test "an error says where it is" {
  expect refusal("") == "line 1, column 1: expected a selector"
  expect refusal("a.") == "line 1, column 3: expected a class"
  expect refusal("\n\n größe# b") == "line 3, column 8: expected an identifier"
  expect selector.parse("é.") fails ParseError { offset: 3, line: 1, column: 3, .. }
}

test "only a line feed ends a line in an error's position" {
  (gap, offset, line, column) = each(("\r", 2, 1, 3), ("\u{c}", 2, 1, 3), ("\r\n", 3, 2, 1))
  error = ParseError { problem: :unknown_pseudo_class("x"), offset, line, column }
  expect selector.parse("a{gap}:x") fails (error)
}

test "what can't be part of a name is refused" {
  expect selector.parse(each("a*", "*a", "a\u{a0}b", "a“", "a|b", "a/**/")) fails ParseError {
    offset: 1,
    ..,
  }
}
