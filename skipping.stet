// Passes over a choice of an :is or a :where that can't be used.

import scan { Scanner }
import ./tokens { expected, stays_aligned }

// Reads from a choice's start up to the comma or the closing parenthesis that ends it.
pub fn skip_choice(edit input: Scanner) {
  claim terminates
  claim input.remaining() <= old input.remaining() and stays_aligned(old input, input)

  var closers = List<Char>()
  while not (closers.is_empty() and is_at_end_of_choice(input)) {
    char = input.next() else fail expected(input, ")")
    match char {
      '\\' => _ = input.next()
      '"' | '\'' => skip_string(edit input, char)
      '(' => closers.push(')')
      '[' => closers.push(']')
      else => if closers.last() == char { _ = closers.pop() }
    }
  }
}

pub fn is_at_end_of_choice(input: Scanner) -> Bool { input.peek() is some(',' | ')') }

// Reads what follows an opening quote. Unlike in a value, its escapes and line breaks may be wrong.
fn skip_string(edit input: Scanner, quote: Char) {
  claim terminates
  claim input.remaining() <= old input.remaining() and stays_aligned(old input, input)

  while input.next() is some(char) and char != quote {
    if char == '\\' { _ = input.next() }
  }
}
