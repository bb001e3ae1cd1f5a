import selector { ParseError, Place, Tree }
import ./outline { Item, nested, outline, refusal }

// Returns the positions that a formula selects among eight siblings.
fn positions(formula: Str) -> List<Int> {
  tree = nested(List.filled(8, (0, Item { name: "a" })))
  tree.pick(":nth-child({formula})").map(node => node + 1)
}

test "each way to write a formula selects the same positions" {
  expect positions(each("odd", "ODD", "2n+1", "+2N + 1", " 2n- 1 ", "02n -3")) == [1, 3, 5, 7]
  expect positions(each("even", "2n", "2n+0", "2n-0")) == [2, 4, 6, 8]
  expect positions(each("3", "+3", "0n+3", "-0n+3")) == [3]
  expect positions(each("n+7", "+n+7", "1n+7")) == [7, 8]
  expect positions(each("-n+3", "-1n + 3")) == [1, 2, 3]
  expect positions(each("0", "-1", "-n", "-2n-1", "0n")) == []
}

test "every small formula selects the positions that it lists" {
  for step in -9..=9 {
    for offset in -12..=20 {
      listed = List.filled_by(30, n => step * n + offset)
      wanted = List.filled_by(8, i => i + 1).filter(position => listed.has(position))
      expect positions("{step}n{if offset < 0 { "" } else { "+" }}{offset}") == wanted
    }
  }
}

test "the largest numbers are exact, and larger ones are refused" {
  expect positions("n-9223372036854775808").size == 8
  expect positions("-9223372036854775808n+2") == [2]
  expect positions("-9223372036854775800n+9223372036854775807") == [7]

  text = ":nth-child({each("9223372036854775808", "-9223372036854775809n")})"
  expect selector.parse(text) fails ParseError { problem: :number_too_large, offset: 11, .. }
}

test "a number that's too large is reported where it starts, before any later slip" {
  expect refusal(":nth-child(99999999999999999999n+)")
    == "line 1, column 12: this number doesn't fit in 64 bits"
  expect refusal(":nth-child(n+99999999999999999999)")
    == "line 1, column 13: this number doesn't fit in 64 bits"
}

test "a broken formula is refused" {
  expect refusal(":nth-child") == "line 1, column 11: expected ("
  expect refusal(":nth-child({each("", "x", "-", "+ 2", "--n", "-odd")})")
    == "line 1, column 12: expected a formula such as 2n+1"
  expect refusal(":nth-child({each("n+", "n+-1", "n-n")})")
    == "line 1, column 14: expected a number"
  expect refusal(":nth-child({each("2 n", "n 1", "2n1", "12.5")})")
    == "line 1, column 14: expected )"
  expect refusal(":first-child(1)") == "line 1, column 13: expected the end of the selector"
}

test "positions count from either end, among all siblings or those of one name" {
  tree = outline("""
    list
      a
      b
        c
      a
      a
      d
    """)

  expect tree.pick(":root") == [0]
  expect tree.pick(each(":first-child", ":First-CHILD")) == [0, 1, 3]
  expect tree.pick(":last-child") == [0, 3, 6]
  expect tree.pick(":only-child") == [0, 3]
  expect tree.pick(":nth-last-child(2n)") == [2, 5]
  expect tree.pick("list > :first-of-type") == [1, 2, 6]
  expect tree.pick("list > :last-of-type") == [2, 5, 6]
  expect tree.pick("list > :only-of-type") == [2, 6]
  expect tree.pick(":nth-of-type(n+2)") == [4, 5]
  expect tree.pick("a:nth-last-of-type(-n+2)") == [4, 5]
}

// Far too many siblings to walk.
data LongList { knows_places: Bool, names: List<Text> = ["row"] }

const last_row = 999_999_999_999

LongList is Tree {
  Node = Int

  fn name(self, node: Int) -> Str { @names[node % @names.size] }
  fn id(self, _node: Int) -> Str? { none }
  fn has_class(self, _node: Int, _class: Str) -> Bool { false }
  fn has_state(self, _node: Int, _state: Str) -> Bool { false }
  fn attribute(self, _node: Int, _name: Str) -> Text? { none }
  fn parent(self, _node: Int) -> Int? { none }
  fn first_child(self, _node: Int) -> Int? { none }

  fn previous_sibling(self, node: Int) -> Int? {
    if node > 0 { node - 1 } else { none }
  }

  fn next_sibling(self, node: Int) -> Int? {
    if node < last_row { node + 1 } else { none }
  }

  fn place(self, node: Int) -> Place? {
    if @knows_places { Place { before: node, after: last_row - node } } else { none }
  }
}

test "a tree that knows its places isn't walked" {
  list = LongList { knows_places: true }
  expect selector.parse(":nth-child(even):nth-last-child(1)").matches(list, last_row)
  expect not selector.parse(":nth-last-child(odd)").matches(list, 0)
}

test "counting stops once the formula has no positions left" {
  parsed = selector.parse(each(":first-child", ":last-of-type", ":nth-child(-n+3)"))
  expect not parsed.matches(LongList { knows_places: false }, last_row / 2)
}

test "many names don't make a count walk the whole of a far longer list" {
  list = LongList { knows_places: false, names: List.filled_by(100, name => "n{name}") }
  expect selector.parse(":nth-of-type(10) ~ *").matches(list, 2000)
  expect selector.parse(":nth-of-type(even):nth-of-type(1) ~ *").mismatch(list, 2000) is not none

  parsed =
    selector.parse(":is(:first-of-type, :last-of-type)" + " + :not(:only-of-type)".repeat(500))
  expect parsed.matches(list, 500) and not parsed.matches(list, last_row / 2)
}
