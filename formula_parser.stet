// Reads a counting formula.

import scan { Scanner }
import ./formula { Formula }
import ./parse_error { Flaw }
import ./tokens {
  eat_no_case, expected, is_at_name, read_name, read_symbol, skip_spaces, stays_aligned,
}

const decimal_digits = ascii_set("0123456789")

// Reads a formula in parentheses, such as (odd), (3), (2n) or (-n + 3).
pub fn read_formula(edit input: Scanner) -> Formula {
  claim input.remaining() <= old input.remaining() and stays_aligned(old input, input)

  read_symbol(edit input, "(")
  skip_spaces(edit input)
  formula = read_terms(edit input, number_at)
  skip_spaces(edit input)
  read_symbol(edit input, ")")
  formula
}

// Returns the offset of the word `of`, if it comes next after a parenthesis and a formula. That
// formula's numbers may be of any size.
pub fn find_of_clause(take input: Scanner) -> Size? {
  start = input.offset()
  if not input.eat("(") { return none }
  skip_spaces(edit input)
  _ = read_terms(edit input, (_, _, _) => 0) catch _ { return none }
  skip_spaces(edit input)
  if not is_at_name(input) { return none }

  // In `oddof` or `2nof`, it's only the end of another word.
  if (try input.text_since(start).bytes.last()).is_letter() { return none }

  offset = input.offset()
  word = read_name(edit input, "of") catch _ { return none }
  if word.equals_no_case_ascii("of") { offset } else { none }
}

// This is the grammar of a formula. `value_of` is given each number's start, sign and digits as
// soon as they're read, so one that's too large is reported before any later slip.
fn read_terms(edit input: Scanner, value_of: fn(Size, Str, Str) -> Int fails Flaw) -> Formula {
  if eat_no_case(edit input, "odd") { return Formula { step: 2, offset: 1 } }
  if eat_no_case(edit input, "even") { return Formula { step: 2, offset: 0 } }

  start = input.offset()
  sign = read_sign(edit input) else "+"
  digits = input.eat_while(decimal_digits)
  if eat_no_case(edit input, "n") {
    step = value_of(start, sign, if digits.is_empty() { "1" } else { digits })
    return Formula { step, offset: read_offset(edit input, value_of) }
  }

  if digits.is_empty() {
    fail Flaw { problem: :expected("a formula such as 2n+1"), offset: start }
  }

  Formula { step: 0, offset: value_of(start, sign, digits) }
}

// Reads what follows the n, which may be nothing.
fn read_offset(edit input: Scanner, value_of: fn(Size, Str, Str) -> Int fails Flaw) -> Int {
  skip_spaces(edit input)
  start = input.offset()
  sign = read_sign(edit input) else return 0
  skip_spaces(edit input)
  digits = input.eat_while(decimal_digits)
  if digits.is_empty() { fail expected(input, "a number") }
  value_of(start, sign, digits)
}

fn read_sign(edit input: Scanner) -> Text? {
  if input.eat("+") { "+" } else if input.eat("-") { "-" } else { none }
}

fn number_at(start: Size, sign: Str, digits: Str) -> Int {
  "{sign}{digits}".to_int() else fail Flaw { problem: :number_too_large, offset: start }
}
