// Comments and `of` clauses are valid CSS that the package doesn't read. Skipping a choice that has
// one would silently change what a pasted selector means.

import selector { ParseError }
import ./outline { outline }

test "a comment is an error at its slash, even in a choice that would be skipped" {
  (text, column) = each(
    (":is(b, /* a, c, */ d)", 8),
    (":not(:is(b /* x */))", 12),
    (":where(b >, /* :hovr */ d)", 13),
    (":is($ [t=/*], b)", 10),
    (":is(b /* don't */, d)", 7),
    (`:is(\\/* x */, b)`, 7),
    (":is(b /* x", 7),
  )

  expect selector.parse(text) fails ParseError { line: 1, column: (column), .. }
}

test "so is the word of after a formula" {
  (text, column) = each(
    (":not(:is(b:nth-child(1 of b)))", 24),
    (":is($:nth-last-child(odd OF b), c)", 26),
    (":is(:nth-child(2of b))", 17),
    (":is(:nth-child(99999999999999999999n + 1 of b))", 42),
  )

  expect selector.parse(text) fails ParseError { line: 1, column: (column), .. }
}

test "the first error that can't be skipped is the one that's reported" {
  expect selector.parse(":is(:hovr /* x */)") fails ParseError {
    problem: :unknown_pseudo_class("hovr"),
    column: 5,
    ..,
  }

  rest = each("/* x */ of :hovr", "of /* x */ :hovr", "of :hovr /* x */")
  expect selector.parse(":is(:nth-child(2 {rest}))") fails ParseError { column: 18, .. }
}

test "what only looks like one of them is still skipped" {
  skipped = each(
    `[t="/* x */"] >`,
    `\/*`,
    "c / d",
    "c:nth-child(2 off)",
    "c of",
    "c::before",
    "*|c",
    "c:nth-child(oddof c)",
    "c:nth-child(two of c)",
    "c::nth-child(2 of c)",
    "[:nth-child(2 of c)]",
    "c:root(2 of c)",
    "c:hover(2 of c)",
    "c:nth-of-type(2 of c)",
    "[t=don't], /* c */, [t=won't]",
  )

  tree = outline("a\n  b\n  c\n  d")
  expect tree.pick(":is({skipped}, b)", states: ["hover", "nth-of-type"]) == [1]
}
