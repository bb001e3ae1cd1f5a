import selector
import ./outline { Item, nested, outline, refusal }

const window = """
  window
    panel
      label
      row
        button
      button
      slider
      button
    button
  """

test "each relation leads to the nodes that it names" {
  tree = outline(window)
  expect tree.pick(each("panel > button", "panel>button")) == [5, 7]
  expect tree.pick(each("panel button", "panel \n button ")) == [4, 5, 7]
  expect tree.pick(each("row + button", "row+button")) == [5]
  expect tree.pick(each("row ~ button", "row~button")) == [5, 7]
  expect tree.pick("window label + * button") == [4]
}

test "a node isn't its own ancestor or sibling" {
  tree = outline(window)
  expect tree.pick(each("panel panel", "row ~ row", "* window", "* + label")) == []
}

test "nodes with no parent can be siblings" { expect outline("a\nb\n  c").pick("a + b > c") == [2] }

test "a farther ancestor is tried when the nearest one fails" {
  tree = outline("""
    dialog
      panel
        row
          panel
            button
    """)

  expect tree.pick("dialog > panel button") == [4]
}

test "a farther ancestor is tried when the nearest one's siblings fail" {
  tree = outline("""
    title
    panel
      label
      panel
        panel
          button
    """)

  expect tree.pick(each("title + panel button", "title ~ panel button")) == [5]
}

test "a farther sibling is tried when the nearest one fails" {
  expect outline("title\nrow\ngap\nrow\nbutton").pick("title + row ~ button") == [4]
}

test "a relation needs a selector on each side" {
  expect refusal("> a") == "line 1, column 1: expected a selector"
  expect refusal("a > ") == "line 1, column 5: expected a selector"
  expect refusal("a > + b") == "line 1, column 5: expected a selector"
  expect refusal("a $") == "line 1, column 3: expected a selector"
}

test "a search that fails doesn't try every combination" {
  deep = nested(List.filled_by(500, level => (level, Item { name: "a" })))
  expect not selector.parse("b" + " a".repeat(100)).matches(deep, 499)

  wide = nested(List.filled(500, (0, Item { name: "a" })))
  expect not selector.parse("b" + " ~ a".repeat(100)).matches(wide, 499)
}

test "a long selector needs no stack" {
  deep = nested(List.filled_by(50_000, level => (level, Item { name: "a" })))
  expect selector.parse("a" + " > a".repeat(49_999)).matches(deep, 49_999)
  expect selector.parse(":has(" + "> a".repeat(49_999) + ")").matches(deep, 0)
  expect selector.parse(":has(" + " a".repeat(49_999) + ")").matches(deep, 0)
}
