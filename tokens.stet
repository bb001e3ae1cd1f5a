// Reads the small pieces that a selector is written in.

import scan { Scanner }
import ./parse_error { Flaw }

const spaces = ascii_set(" \t\n\r\u{c}")

// Whether what's left to read is the end of the text, so that offsets mean what they should.
pub spec fn is_aligned(input: Scanner) -> Bool {
  input.text.bytes[input.offset()..] == input.rest.bytes
}

pub spec fn stays_aligned(before: Scanner, after: Scanner) -> Bool {
  after.text == before.text and (not is_aligned(before) or is_aligned(after))
}

pub fn expected(input: Scanner, what: Str) -> Flaw {
  Flaw { problem: :expected(what), offset: input.offset() }
}

pub fn skip_spaces(edit input: Scanner) {
  claim input.remaining() <= old input.remaining() and stays_aligned(old input, input)

  input.skip_while(spaces)
}

// Reads some punctuation that has to come next.
pub fn read_symbol(edit input: Scanner, symbol: Str) {
  if not input.eat(symbol) { fail expected(input, symbol) }
}

// Reads an ASCII word in upper or lower case if it comes next, and returns whether it did.
pub fn eat_no_case(edit input: Scanner, word: Str) -> Bool {
  ahead = input.rest.first_bytes(word.size)
  ahead.equals_no_case_ascii(word) and input.eat(ahead)
}

pub fn is_at_name(input: Scanner) -> Bool {
  input.peek() is some(char) and (char == '\\' or is_name_char(char))
}

// Reads a name and resolves its escapes. `what` describes it, for the error if there isn't one.
pub fn read_name(edit input: Scanner, what: Str) -> Text {
  claim terminates
  claim input.remaining() <= old input.remaining() and stays_aligned(old input, input)
  claim if succeeds { input.remaining() < old input.remaining() }

  start = input.offset()
  var name = ""
  loop {
    name.add(input.eat_chars_while(is_name_char))
    if input.peek() != '\\' { break }
    name.push_char(read_escape(edit input))
  }

  if input.offset() == start { fail expected(input, what) }
  name
}

// Reads a string in quotes, or a bare word. That may have dots, so that 0.5 needs no quotes.
pub fn read_value(edit input: Scanner) -> Text {
  claim terminates
  claim input.remaining() <= old input.remaining() and stays_aligned(old input, input)

  if input.peek() is some(quote) and quote is '"' | '\'' { return read_string(edit input, quote) }

  var value = ""
  while is_at_name(input) or input.peek() == '.' {
    value.add(if input.eat(".") { "." } else { read_name(edit input, "a value") })
  }

  if value.is_empty() { fail expected(input, "a value") }
  value
}

fn read_string(edit input: Scanner, quote: Char) -> Text {
  claim terminates
  claim input.remaining() <= old input.remaining() and stays_aligned(old input, input)

  start = input.offset()
  _ = input.next()

  var value = ""
  loop {
    value.add(
      input.eat_chars_while(char => char != quote and char != '\\' and not is_line_break(char))
    )
    if input.peek() != '\\' { break }
    if not eat_line_continuation(edit input) { value.push_char(read_escape(edit input)) }
  }

  if input.next() != quote { fail Flaw { problem: :unclosed_string, offset: start } }
  value
}

// A backslash at the end of a line lets a string go on.
fn eat_line_continuation(edit input: Scanner) -> Bool {
  var ahead = input
  if not (ahead.eat("\\") and eat_line_break(edit ahead)) { return false }
  input = ahead
  true
}

// These are CSS's ranges. They leave out the likes of a no-break space and a curly quote, which
// would otherwise be pasted into a name unseen, and make it match nothing.
fn is_name_char(char: Char) -> Bool {
  match char {
    'a'..='z' | 'A'..='Z' | '0'..='9' | '-' | '_' => true
    '\u{b7}' | '\u{c0}'..='\u{d6}' | '\u{d8}'..='\u{f6}' | '\u{f8}'..='\u{37d}' => true
    '\u{37f}'..='\u{1fff}' | '\u{200c}' | '\u{200d}' | '\u{203f}' | '\u{2040}' => true
    '\u{2070}'..='\u{218f}' | '\u{2c00}'..='\u{2fef}' | '\u{3001}'..='\u{d7ff}' => true
    '\u{f900}'..='\u{fdcf}' | '\u{fdf0}'..='\u{fffd}' | '\u{10000}'..='\u{10ffff}' => true
    else => false
  }
}

// Reads a backslash, and then either a character or up to six hex digits and an optional space.
fn read_escape(edit input: Scanner) -> Char {
  claim input.remaining() <= old input.remaining() and stays_aligned(old input, input)
  claim if succeeds { input.remaining() < old input.remaining() }

  start = input.offset()
  _ = input.eat("\\")

  var code: u32 = 0, digits = 0
  while digits < 6 and input.peek()?.to_digit(16) is some(digit) {
    invariant digits >= 0 and code < 1 << (4 * digits)

    _ = input.next()
    code = code * 16 + u32(digit)
    digits += 1
  }

  if digits == 0 {
    if input.next() is some(char) and not is_line_break(char) { return char }
  } else if code != 0 and Char.of(code) is some(char) {
    _ = eat_line_break(edit input) or input.eat(" ") or input.eat("\t")
    return char
  }

  fail Flaw { problem: :invalid_escape, offset: start }
}

fn is_line_break(char: Char) -> Bool { char is '\n' | '\r' | '\u{c}' }

fn eat_line_break(edit input: Scanner) -> Bool {
  input.eat("\r\n") or input.eat("\n") or input.eat("\r") or input.eat("\u{c}")
}
