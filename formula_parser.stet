// Reads a counting formula.

import scan { Scanner }
import ./formula { Formula }
import ./parse_error { Flaw }
import ./tokens { eat_no_case, expected, skip_spaces, stays_aligned }

const decimal_digits = ascii_set("0123456789")

// Reads a formula such as odd, 3, 2n or -n + 3.
pub fn read_formula(edit input: Scanner) -> Formula {
  claim input.remaining() <= old input.remaining() and stays_aligned(old input, input)

  if eat_no_case(edit input, "odd") { return Formula { step: 2, offset: 1 } }
  if eat_no_case(edit input, "even") { return Formula { step: 2, offset: 0 } }

  start = input.offset()
  sign = read_sign(edit input) else "+"
  digits = input.eat_while(decimal_digits)
  if eat_no_case(edit input, "n") {
    step = number_at(start, sign, if digits.is_empty() { "1" } else { digits })
    return Formula { step, offset: read_offset(edit input) }
  }

  if digits.is_empty() {
    fail Flaw { problem: :expected("a formula such as 2n+1"), offset: start }
  }

  Formula { step: 0, offset: number_at(start, sign, digits) }
}

// Reads what `read_formula` would if numbers had no limit, and returns whether there was a formula.
pub fn skip_formula(edit input: Scanner) -> Bool {
  if eat_no_case(edit input, "odd") or eat_no_case(edit input, "even") { return true }

  _ = read_sign(edit input)
  digits = input.eat_while(decimal_digits)
  if not eat_no_case(edit input, "n") { return not digits.is_empty() }
  _ = read_offset(edit input) catch flaw { return flaw.problem is :number_too_large }
  true
}

// Reads what follows the n, which may be nothing.
fn read_offset(edit input: Scanner) -> Int {
  skip_spaces(edit input)
  start = input.offset()
  sign = read_sign(edit input) else return 0
  skip_spaces(edit input)
  digits = input.eat_while(decimal_digits)
  if digits.is_empty() { fail expected(input, "a number") }
  number_at(start, sign, digits)
}

fn read_sign(edit input: Scanner) -> Text? {
  if input.eat("+") { "+" } else if input.eat("-") { "-" } else { none }
}

fn number_at(start: Size, sign: Str, digits: Str) -> Int {
  "{sign}{digits}".to_int() else fail Flaw { problem: :number_too_large, offset: start }
}
