// Reads an attribute test.

import scan { Scanner }
import ./comparison { AttributeTest, Comparison, Operator }
import ./tokens { eat_no_case, expected, read_name, read_symbol, read_value, skip_spaces }

// Reads what follows the [ of a test such as [hidden] or [label^="save" i].
pub fn read_attribute(edit input: Scanner) -> AttributeTest {
  skip_spaces(edit input)
  name = read_name(edit input, "an attribute's name")
  skip_spaces(edit input)
  if input.eat("]") { return AttributeTest { name, comparison: none } }

  operator = read_operator(edit input)
  skip_spaces(edit input)
  wanted = read_value(edit input)
  skip_spaces(edit input)
  ignores_case = eat_no_case(edit input, "i")
  if not ignores_case { _ = eat_no_case(edit input, "s") }
  skip_spaces(edit input)
  read_symbol(edit input, "]")
  AttributeTest { name, comparison: Comparison { operator, wanted, ignores_case } }
}

fn read_operator(edit input: Scanner) -> Operator {
  for operator in Operator.all {
    if input.eat(operator.symbol) { return operator }
  }

  fail expected(input, "] or one of = ~= |= ^= $= *=")
}
