// Turns a selector's text into its parts.

import scan { Scanner }
import ./comparison { Comparison, Operator }
import ./counting { Among, Counting, End, at_end }
import ./formula_parser { read_formula }
import ./syntax { Chain, Relation, Step, Test }
import ./tokens {
  eat_no_case, error_at, expected, is_at_name, read_name, read_symbol, read_value, skip_spaces,
}

pub fn parse(text: Str, states: [Text]) -> Chain {
  var input = scan.new(text)
  chain = read_chain(edit input, states)
  if not input.is_at_end() { fail expected(input, "the end of the selector") }
  chain
}

// Reads one selector, and the spaces around it.
fn read_chain(edit input: Scanner, states: [Text]) -> Chain {
  skip_spaces(edit input)
  var groups: List<List<Step>> = [read_compound(edit input, states)]
  while read_relation(edit input) is some(relation) {
    groups.push([:follow(relation)])
    groups.push(read_compound(edit input, states))
  }

  var steps = List<Step>()
  while groups.pop() is some(group) { steps.append(group) }
  Chain { steps }
}

// Reads a relation and the spaces around it. Returns none if the selector ends here.
fn read_relation(edit input: Scanner) -> Relation? {
  start = input.offset()
  skip_spaces(edit input)
  relation: Relation = match try input.peek() {
    '>' => :parent
    '+' => :previous_sibling
    '~' => :earlier_sibling
    else => return if input.offset() > start { :ancestor } else { none }
  }

  _ = input.next()
  skip_spaces(edit input)
  relation
}

// Reads the tests of one node, such as button.primary#save.
fn read_compound(edit input: Scanner, states: [Text]) -> List<Step> {
  var steps = List<Step>()
  while read_test(edit input, states, steps.is_empty()) is some(test) { steps.push(:test(test)) }
  if steps.is_empty() { fail expected(input, "a selector") }
  steps
}

// Returns none if no test starts here. A name or a * can only be a node's first test.
fn read_test(edit input: Scanner, states: [Text], is_first: Bool) -> Test? {
  if is_first and input.eat("*") { return :anything }
  if is_first and is_at_name(input) { return :name(read_name(edit input, "a name")) }
  if input.eat("#") { return :id(read_name(edit input, "an identifier")) }
  if input.eat(".") { return :class(read_name(edit input, "a class")) }
  if input.eat("[") { return read_attribute(edit input) }
  if input.peek() == ':' { return read_pseudo_class(edit input, states) }
  none
}

fn read_pseudo_class(edit input: Scanner, states: [Text]) -> Test {
  start = input.offset()
  read_symbol(edit input, ":")
  name = read_name(edit input, "a pseudo-class")

  // The caller's states come first, so that adding a pseudo-class here can't change their meaning.
  if states.has(name) { return :state(name) }

  match name.lower_ascii() {
    "root" => :root
    "first-child" => :position(at_end(:first, :all_siblings))
    "last-child" => :position(at_end(:last, :all_siblings))
    "only-child" => :only(:all_siblings)
    "nth-child" => read_counting(edit input, :first, :all_siblings)
    "nth-last-child" => read_counting(edit input, :last, :all_siblings)
    "first-of-type" => :position(at_end(:first, :same_name))
    "last-of-type" => :position(at_end(:last, :same_name))
    "only-of-type" => :only(:same_name)
    "nth-of-type" => read_counting(edit input, :first, :same_name)
    "nth-last-of-type" => read_counting(edit input, :last, :same_name)
    else => fail error_at(input, start, :unknown_pseudo_class(name))
  }
}

fn read_counting(edit input: Scanner, from: End, among: Among) -> Test {
  read_symbol(edit input, "(")
  skip_spaces(edit input)
  formula = read_formula(edit input)
  skip_spaces(edit input)
  read_symbol(edit input, ")")
  :position(Counting { from, among, formula })
}

// Reads what follows the [ of a test such as [hidden] or [label^="save" i].
fn read_attribute(edit input: Scanner) -> Test {
  skip_spaces(edit input)
  name = read_name(edit input, "an attribute's name")
  skip_spaces(edit input)
  if input.eat("]") { return :has_attribute(name) }

  operator = read_operator(edit input)
  skip_spaces(edit input)
  wanted = read_value(edit input)
  skip_spaces(edit input)
  ignores_case = eat_no_case(edit input, "i")
  if not ignores_case { _ = eat_no_case(edit input, "s") }
  skip_spaces(edit input)
  read_symbol(edit input, "]")
  :attribute(name, Comparison { operator, wanted, ignores_case })
}

fn read_operator(edit input: Scanner) -> Operator {
  for operator in Operator.all {
    if input.eat(operator.symbol) { return operator }
  }

  fail expected(input, "] or one of = ~= |= ^= $= *=")
}
