// Turns a selector's text into its parts.

import scan { Scanner }
import ./syntax { Test }
import ./tokens { expected, is_at_name, read_name, skip_spaces }

pub fn parse(text: Str) -> List<Test> {
  var input = scan.new(text)
  skip_spaces(edit input)
  tests = read_compound(edit input)
  skip_spaces(edit input)
  if not input.is_at_end() { fail expected(input, "the end of the selector") }
  tests
}

// Reads the tests of one node, such as button.primary#save.
fn read_compound(edit input: Scanner) -> List<Test> {
  var tests = List<Test>()
  while read_test(edit input, tests.is_empty()) is some(test) { tests.push(test) }
  if tests.is_empty() { fail expected(input, "a selector") }
  tests
}

// Returns none if no test starts here. A name or a * can only be a node's first test.
fn read_test(edit input: Scanner, is_first: Bool) -> Test? {
  if is_first and input.eat("*") { return :anything }
  if is_first and is_at_name(input) { return :name(read_name(edit input, "a name")) }
  if input.eat("#") { return :id(read_name(edit input, "an identifier")) }
  if input.eat(".") { return :class(read_name(edit input, "a class")) }
  none
}
