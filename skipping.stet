// Passes over a choice of an :is or a :where that can't be used.

import scan { Scanner }
import ./formula_parser { find_of_clause }
import ./parse_error { Flaw }
import ./pseudo_names { identify, read_pseudo_name }
import ./specs/known_pseudo_classes { has_read_only_known, is_right_about_unknown }
import ./syntax { Depth }
import ./tokens { expected, is_aligned, stays_aligned }

// The inside of the choice, or of some parentheses or square brackets in it. In square brackets, a
// colon doesn't start a pseudo-class.
data Inside { closer: Char, depth: Depth, is_bracketed: Bool = false }

// Reads from a choice's start up to the comma or the closing parenthesis that ends it. The parser
// stopped at the choice's first problem, so this fails for any later one that isn't forgiven.
pub fn skip_choice(edit input: Scanner, states: [Text], depth: Depth) {
  claim terminates
  claim input.remaining() <= old input.remaining() and stays_aligned(old input, input)
  claim if succeeds { has_read_only_known(states) }
  claim if is_aligned(old input) and fails flaw {
    is_right_about_unknown(flaw.problem, flaw.offset, old input.text, states)
  }

  var inside = Inside { closer: ')', depth }, outer = List<Inside>()
  while not (outer.is_empty() and is_at_end_of_choice(input)) {
    if input.peek() == ':' and not inside.is_bracketed {
      if skip_pseudo_name(edit input, states, inside.depth) {
        outer.push(replace(edit inside, Inside { closer: ')', depth: inside.depth + 1 }))
      }

      continue
    }

    if input.rest.starts_with("/*") { fail Flaw { problem: :comment, offset: input.offset() } }

    char = input.next() else fail expected(input, ")")
    match char {
      '\\' => _ = input.next()
      '"' | '\'' => skip_string(edit input, char)
      '(' => outer.push(replace(edit inside, Inside { ..inside, closer: ')' }))
      '[' => outer.push(replace(edit inside, Inside { ..inside, closer: ']', is_bracketed: true }))
      else => if char == inside.closer and outer.pop() is some(around) { inside = copy around }
    }
  }
}

// Reads a colon and any name after it, and fails if that's an unknown pseudo-class, is too deep or
// has an `of` clause. Returns whether it opens a level of nesting, and then it has read the
// parenthesis too.
fn skip_pseudo_name(edit input: Scanner, states: [Text], depth: Depth) -> Bool {
  if input.eat("::") { return false }  // A pseudo-element is just a slip.

  written = read_pseudo_name(edit input) catch _ { return false }
  match identify(written, states, depth) {
    :test(_) => false
    :counting(_, _) => {
      if find_of_clause(input) is some(offset) { fail Flaw { problem: :of_clause, offset } }
      false
    }
    :holder(_) => input.eat("(")
  }
}

pub fn is_at_end_of_choice(input: Scanner) -> Bool { input.peek() is some(',' | ')') }

// Reads what follows an opening quote. Unlike in a value, its escapes and line breaks may be wrong.
fn skip_string(edit input: Scanner, quote: Char) {
  claim terminates
  claim input.remaining() <= old input.remaining() and stays_aligned(old input, input)

  while input.next() is some(char) and char != quote {
    if char == '\\' { _ = input.next() }
  }
}
