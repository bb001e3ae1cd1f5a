// What's wrong with a selector's text, and where.

import scan
import ./specs/known_pseudo_classes { is_located }
import ./syntax { max_nesting }

// `offset` counts bytes from 0. `line` and `column` count from 1, and a column is a character.
pub data ParseError { problem: Problem, offset: Size, line: Int, column: Int }

// What the parser fails with. Finding a line and a column reads all the text before them, so that's
// left until the whole parse has failed.
pub data Flaw { problem: Problem, offset: Size }

pub fn Flaw.located(take self, text: Str) -> ParseError {
  claim result.problem == (old self).problem and result.offset == (old self).offset
  claim is_located(result, text)

  position = scan.position(text, @offset)
  ParseError { problem: @problem, offset: @offset, line: position.line, column: position.column }
}

pub type Problem =
  | expected(Text)  // Says in words what should have come here.
  | unknown_pseudo_class(Text)
  | number_too_large
  | nested_too_deeply
  | invalid_escape
  | unclosed_string

  // These two are only reported in an :is or a :where. Elsewhere, something else is expected.
  | comment
  | of_clause

// Whether an :is or a :where skips a choice that has this problem, and doesn't fail.
pub fn Problem.is_forgiven(self) -> Bool {
  match self {
    :expected(_) | :number_too_large | :invalid_escape | :unclosed_string => true
    // If a misspelled state were skipped, :not(:is(:hovr)) would silently match every node.
    :unknown_pseudo_class(_) | :nested_too_deeply => false
    // These are valid CSS, so skipping them would change what a pasted selector means.
    :comment | :of_clause => false
  }
}

ParseError is Shown {
  fn text(self) -> Text { "line {@line}, column {@column}: {@problem}" }
}

Problem is Shown {
  fn text(self) -> Text {
    match self {
      :expected(what) => "expected {what}"
      :unknown_pseudo_class(name) => "unknown pseudo-class :{escape_controls(name)}"
      :number_too_large => "this number doesn't fit in 64 bits"
      :nested_too_deeply =>
        ":not, :has, :is and :where can't be nested more than {max_nesting} deep in all"
      :invalid_escape => "this backslash isn't followed by a character or a valid code for one"
      :unclosed_string => "this string isn't closed on its line"
      :comment => "comments aren't supported"
      :of_clause => "an of clause isn't supported after a formula"
    }
  }
}

// Programs print and log messages, where a control character could break a line or control a
// terminal. As in CSS, a space ends an escape, so that what follows isn't read as part of its code.
fn escape_controls(name: Str) -> Text {
  var shown = "", is_after_escape = false
  for char in name.chars {
    if is_after_escape { shown.push(' ') }
    is_after_escape = char is '\u{0}'..='\u{1f}' | '\u{7f}'..='\u{9f}'
    if is_after_escape { shown.add("\\{Int(char).hex(1)}") } else { shown.push_char(char) }
  }

  shown
}
