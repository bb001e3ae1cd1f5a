// Turns a selector's text into its parts.

import scan { Scanner }
import ./comparison { Comparison, Operator }
import ./syntax { Chain, Relation, Step, Test }
import ./tokens { expected, is_at_name, read_name, read_value, skip_spaces }

pub fn parse(text: Str) -> Chain {
  var input = scan.new(text)
  chain = read_chain(edit input)
  if not input.is_at_end() { fail expected(input, "the end of the selector") }
  chain
}

// Reads one selector, and the spaces around it.
fn read_chain(edit input: Scanner) -> Chain {
  skip_spaces(edit input)
  var groups: List<List<Step>> = [read_compound(edit input)]
  while read_relation(edit input) is some(relation) {
    groups.push([:follow(relation)])
    groups.push(read_compound(edit input))
  }

  var steps = List<Step>()
  while groups.pop() is some(group) { steps.append(group) }
  Chain { steps }
}

// Reads a relation and the spaces around it. Returns none if the selector ends here.
fn read_relation(edit input: Scanner) -> Relation? {
  start = input.offset()
  skip_spaces(edit input)
  relation: Relation = match try input.peek() {
    '>' => :parent
    '+' => :previous_sibling
    '~' => :earlier_sibling
    else => return if input.offset() > start { :ancestor } else { none }
  }

  _ = input.next()
  skip_spaces(edit input)
  relation
}

// Reads the tests of one node, such as button.primary#save.
fn read_compound(edit input: Scanner) -> List<Step> {
  var steps = List<Step>()
  while read_test(edit input, steps.is_empty()) is some(test) { steps.push(:test(test)) }
  if steps.is_empty() { fail expected(input, "a selector") }
  steps
}

// Returns none if no test starts here. A name or a * can only be a node's first test.
fn read_test(edit input: Scanner, is_first: Bool) -> Test? {
  if is_first and input.eat("*") { return :anything }
  if is_first and is_at_name(input) { return :name(read_name(edit input, "a name")) }
  if input.eat("#") { return :id(read_name(edit input, "an identifier")) }
  if input.eat(".") { return :class(read_name(edit input, "a class")) }
  if input.eat("[") { return read_attribute(edit input) }
  none
}

// Reads what follows the [ of a test such as [hidden] or [label^="save" i].
fn read_attribute(edit input: Scanner) -> Test {
  skip_spaces(edit input)
  name = read_name(edit input, "an attribute's name")
  skip_spaces(edit input)
  if input.eat("]") { return :has_attribute(name) }

  operator = read_operator(edit input)
  skip_spaces(edit input)
  wanted = read_value(edit input)
  skip_spaces(edit input)
  ignores_case = input.eat("i") or input.eat("I")
  if not ignores_case { _ = input.eat("s") or input.eat("S") }
  skip_spaces(edit input)
  if not input.eat("]") { fail expected(input, "]") }
  :attribute(name, Comparison { operator, wanted, ignores_case })
}

fn read_operator(edit input: Scanner) -> Operator {
  for operator in Operator.all {
    if input.eat(operator.symbol) { return operator }
  }

  fail expected(input, "] or one of = ~= |= ^= $= *=")
}
