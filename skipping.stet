// Passes over a choice of an :is or a :where that can't be used.

import scan { Scanner }
import ./formula_parser { skip_formula }
import ./parse_error { Flaw }
import ./parser { Depth, PseudoName, holder_named, read_built_in, read_pseudo_name }
import ./pseudo_classes { has_read_only_known, is_right_about_unknown }
import ./syntax { max_nesting }
import ./tokens { expected, is_aligned, read_name, skip_spaces, stays_aligned }

// The inside of the choice, or of some parentheses or square brackets in it. In square brackets, a
// colon doesn't start a pseudo-class.
data Inside { closer: Char, depth: Depth, is_bracketed: Bool = false }

// Reads from a choice's start up to the comma or the closing parenthesis that ends it. The parser
// stopped at the choice's first problem, so this fails for any later one that isn't forgiven.
pub fn skip_choice(edit input: Scanner, states: [Text], depth: Depth) {
  claim terminates
  claim input.remaining() <= old input.remaining() and stays_aligned(old input, input)
  claim if succeeds { has_read_only_known(states) }
  claim if is_aligned(old input) and fails flaw {
    is_right_about_unknown(flaw.problem, flaw.offset, old input.text, states)
  }

  var inside = Inside { closer: ')', depth }, outer = List<Inside>()
  while not (outer.is_empty() and is_at_end_of_choice(input)) {
    if input.peek() == ':' and not inside.is_bracketed {
      if skip_pseudo_name(edit input, states, inside.depth) {
        outer.push(replace(edit inside, Inside { closer: ')', depth: inside.depth + 1 }))
      }

      continue
    }

    if input.rest.starts_with("/*") { fail Flaw { problem: :comment, offset: input.offset() } }

    char = input.next() else fail expected(input, ")")
    match char {
      '\\' => _ = input.next()
      '"' | '\'' => skip_string(edit input, char)
      '(' => outer.push(replace(edit inside, Inside { ..inside, closer: ')' }))
      '[' => outer.push(replace(edit inside, Inside { ..inside, closer: ']', is_bracketed: true }))
      else => if char == inside.closer and outer.pop() is some(around) { inside = copy around }
    }
  }
}

// Reads a colon and any name after it, and fails if that's an unknown pseudo-class, is too deep or
// has an `of` clause. Returns whether it opens a level of nesting, and then it has read the
// parenthesis too.
fn skip_pseudo_name(edit input: Scanner, states: [Text], depth: Depth) -> Bool {
  if input.eat("::") { return false }  // A pseudo-element is just a slip.

  PseudoName { name, offset } = read_pseudo_name(edit input) catch _ { return false }
  if states.has(name) { return false }

  if holder_named(name) is not none {
    if depth >= max_nesting { fail Flaw { problem: :nested_too_deeply, offset } }
    return input.eat("(")
  }

  // This only fails for a name that takes a formula.
  var ahead = copy input
  test = read_built_in(edit ahead, name) catch _ {
    if find_of_clause(input) is some(word) { fail Flaw { problem: :of_clause, offset: word } }
    return false
  }

  if test is none { fail Flaw { problem: :unknown_pseudo_class(name), offset } }
  false
}

// Returns the offset of the word `of`, if it comes next after a parenthesis and a formula.
fn find_of_clause(take input: Scanner) -> Size? {
  start = input.offset()
  if not input.eat("(") { return none }
  skip_spaces(edit input)
  if not skip_formula(edit input) { return none }
  skip_spaces(edit input)

  // In `oddof` or `2nof`, it's only the end of another word.
  if (try input.text_since(start).bytes.last()).is_letter() { return none }

  offset = input.offset()
  word = read_name(edit input, "of") catch _ { return none }
  if word.equals_no_case_ascii("of") { offset } else { none }
}

pub fn is_at_end_of_choice(input: Scanner) -> Bool { input.peek() is some(',' | ')') }

// Reads what follows an opening quote. Unlike in a value, its escapes and line breaks may be wrong.
fn skip_string(edit input: Scanner, quote: Char) {
  claim terminates
  claim input.remaining() <= old input.remaining() and stays_aligned(old input, input)

  while input.next() is some(char) and char != quote {
    if char == '\\' { _ = input.next() }
  }
}
