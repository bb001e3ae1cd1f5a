// :not, :has, :is and :where share one limit on nesting.

import selector { ParseError }
import ./outline { outline, pick_in_panels, refusal }

const limit = 32

// Repeats an opening such as `:has(:not(` until `inner` is as deep as is allowed.
fn at_limit(opening: Str, inner: Str) -> Text {
  opening.repeat(limit / opening.count("(")) + inner + ")".repeat(limit)
}

test "a selector at the limit on nesting is matched all the way down" {
  expect outline("a\nb").pick(at_limit(":not(", "a")) == [0]
  expect outline("a\n  a").pick(at_limit(":has(:not(", "a")) == [0]
  expect pick_in_panels(at_limit(":is(", "label")) == [3]
  expect pick_in_panels(at_limit(":is(:not(:where(:not(", "label")) == [3]

  chain = outline(List.filled_by(limit + 2, level => "  ".repeat(level) + "a").join("\n"))
  expect chain.pick(at_limit(":has(", "a")) == [0, 1]
}

test "one level of any kind past the limit on nesting is an error" {
  (opening, column) = each((":is(", 129), (":has(:not(", 161))
  inner = each(":where(a)", ":is(a)", ":not(a)", ":has(a)")
  expect refusal(at_limit(opening, inner))
    == "line 1, column {column}: :not, :has, :is and :where can't be nested more than 32 deep in all"
}

test "nesting too deeply is reported at the first level too many, however many follow" {
  (opening, offset) = each((":not(", 160), (":has(", 160), (":is(", 128))
  text = opening.repeat(each(limit + 1, 100_000))
  expect selector.parse(text) fails ParseError { problem: :nested_too_deeply, offset: (offset), .. }
}

test "nesting too deeply is an error in a choice that would be skipped" {
  deepest = ":not(".repeat(31) + "(a)" + ")".repeat(31)
  expect pick_in_panels(":is(> {deepest} {deepest}, label)") == [3]
  expect selector.parse(":is(> :has({deepest}), label)") fails ParseError {
    problem: :nested_too_deeply,
    offset: 161,
    ..,
  }
}
