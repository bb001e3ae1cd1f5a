// Defines for claims which pseudo-classes are known, and how the others are refused. Nothing here
// is compiled.

import scan
import ../parse_error { ParseError, Problem }
import ../pseudo_names

pub spec fn is_known(name: Str, states: [Text]) -> Bool {
  states.has(name) or is_holder(name) or is_built_in_test(name)
}

pub spec fn is_holder(name: Str) -> Bool { name.lower_ascii() is "not" | "has" | "is" | "where" }

pub spec fn is_built_in_test(name: Str) -> Bool {
  name.lower_ascii() is "root" | "first-child" | "last-child" | "only-child" | "nth-child"
    | "nth-last-child" | "first-of-type" | "last-of-type" | "only-of-type" | "nth-of-type"
    | "nth-last-of-type" | "empty"
}

pub spec fn has_read_only_known(states: [Text]) -> Bool {
  every pseudo_names.read_pseudo_name returned found { is_known(found.name, states) }
}

pub spec fn is_right_about_unknown(
  problem: Problem,
  offset: Int,
  text: Str,
  states: [Text],
) -> Bool {
  reports_any_unknown(problem, offset, states) and is_fair(problem, offset, text, states)
}

// Whether an error points at any unknown pseudo-class that's been read.
spec fn reports_any_unknown(problem: Problem, offset: Int, states: [Text]) -> Bool {
  every pseudo_names.read_pseudo_name returned found {
    is_known(found.name, states)
      or (problem == :unknown_pseudo_class(found.name) and offset == found.offset)
  }
}

// An error that calls a pseudo-class unknown has to be right, and to point at its colon.
spec fn is_fair(problem: Problem, offset: Int, text: Str, states: [Text]) -> Bool {
  opaque

  problem is not :unknown_pseudo_class(name)
    or (not is_known(name, states) and text.bytes.get(offset) == ':')
}

// Whether an error's line and column are those of its offset.
pub spec fn is_located(error: ParseError, text: Str) -> Bool {
  opaque

  scan.position(text, error.offset) == scan.Position { line: error.line, column: error.column }
}
