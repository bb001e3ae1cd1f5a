// Comments and `of` clauses are valid CSS that the package doesn't read. Skipping a choice that has
// one would silently change what a pasted selector means.

import random { Rng }
import selector { ParseError }
import ./drawing { draw_complex, draw_surroundings, words, write }
import ./outline { outline, refusal, three_children }
import ./spelling { any_case, one_of, padded, spaces, spell_formula, spell_name }

test "a comment is an error at its slash, even in a choice that would be skipped" {
  (text, column) = each(
    (":is(b, /* a, c, */ d)", 8),
    (":not(:is(b /* x */))", 12),
    (":where(b >, /* :hovr */ d)", 13),
    (":is($ [t=/*], b)", 10),
    (":is(b /* don't */, d)", 7),
    (`:is(\\/* x */, b)`, 7),
    (":is(b /* x", 7),
  )

  expect selector.parse(text) fails ParseError { line: 1, column: (column), .. }
}

test "the word of after a formula is an error, even in a choice that would be skipped" {
  (text, column) = each(
    (":not(:is(b:nth-child(1 of b)))", 24),
    (":is($:nth-last-child(odd OF b), c)", 26),
    (":is(:nth-child(2of b))", 17),
    (":is(:nth-child(99999999999999999999n + 1 of b))", 42),
  )

  expect selector.parse(text) fails ParseError { line: 1, column: (column), .. }
}

test "a comment or an of clause has its own problem only inside an :is or a :where" {
  expect selector.parse(":is(b /* x */)") fails ParseError { problem: :comment, .. }
  expect refusal(":is(b /* x */)") == "line 1, column 7: comments aren't supported"
  expect refusal("b /* x */") == "line 1, column 3: expected a selector"

  expect selector.parse(":is(:nth-child(1 of b))") fails ParseError { problem: :of_clause, .. }
  expect refusal(":is(:nth-child(1 of b))")
    == "line 1, column 18: an of clause isn't supported after a formula"
  expect refusal(":nth-child(1 of b)") == "line 1, column 14: expected )"
}

test "an of clause follows a well-formed formula, whatever the size of its numbers" {
  (formula, column) = each(("2n", 19), ("n+99999999999999999999", 39))
  text = ":is(:nth-child({formula} of c), b)"
  expect selector.parse(text) fails ParseError {
    problem: :of_clause,
    line: 1,
    column: (column),
    ..,
  }
}

test "a choice is skipped if its of follows a broken formula" {
  inside = each("2nof c", "n+ of c", "99999999999999999999n+ of c")
  expect outline(three_children).pick(":is(:nth-child({inside}), b)") == [1]
}

test "the first error that can't be skipped is the one that's reported" {
  expect selector.parse(":is(:hovr /* x */)") fails ParseError {
    problem: :unknown_pseudo_class("hovr"),
    column: 5,
    ..,
  }

  rest = each("/* x */ of :hovr", "of /* x */ :hovr", "of :hovr /* x */")
  expect selector.parse(":is(:nth-child(2 {rest}))") fails ParseError { column: 18, .. }
}

test "what only looks like a comment or an of clause is still skipped" {
  skipped = each(
    `[t="/* x */"] >`,
    `\/*`,
    "c / d",
    "c:nth-child(2 off)",
    "c of",
    "c::before",
    "*|c",
    "c:nth-child(oddof c)",
    "c:nth-child(two of c)",
    "c::nth-child(2 of c)",
    "[:nth-child(2 of c)]",
    "c:root(2 of c)",
    "c:hover(2 of c)",
    "c:nth-of-type(2 of c)",
    "[t=don't], /* c */, [t=won't]",
  )

  tree = outline(three_children)
  expect tree.pick(":is({skipped}, b)", states: ["hover", "nth-of-type"]) == [1]
}

// Returns each offset that's neither in quotes nor just after a backslash that escapes it.
fn bare_offsets(text: Str) -> List<Int> {
  var offsets = List<Int>(), quote: Char? = none, is_escaped = false, offset = 0
  for char in text.chars {
    if quote is none and not is_escaped { offsets.push(offset) }
    if is_escaped or char == '\\' {
      is_escaped = not is_escaped
    } else if quote == char {
      quote = none
    } else if quote is none and char is '"' | '\'' {
      quote = char
    }

    offset += char.utf8_size()
  }

  offsets + [offset]
}

test "no selector is accepted with a comment anywhere in it" (seed: Int) {
  var rng = random.new(seed)
  text = ":is({write(draw_complex(edit rng, nesting: 1).compounds)})"
  expect selector.parse(text, words) succeeds
  for at in bare_offsets(text) {
    comment = one_of(edit rng, ["/**/", "/* a, b, */", "/* don't */", "/*)*/", "/*"])
    expect selector.parse(text[..at] + comment + text[at..], words) fails _
  }
}

// Returns text with an error that can't be skipped, and that error's offset in it.
fn draw_unskippable(edit rng: Rng) -> (Text, Int) {
  name = any_case(
    edit rng,
    "nth-{one_of(edit rng, ["", "last-"])}{one_of(edit rng, ["child", "of-type"])}",
  )
  formula = spell_formula(edit rng, rng.between(-3, 3), rng.between(-3, 5))
  counting = ":{spell_name(edit rng, name)}({padded(edit rng, formula)}{spaces(edit rng)}"
  word = any_case(edit rng, "of")
  match rng.below(4) {
    0 => (":hovr ", 0)
    1 => (one_of(edit rng, ["/* a, b, */", "/* don't */", "/*"]), 0)
    2 => ("{counting}/**/)", counting.size)
    else => {
      selectors = one_of(edit rng, [" a", " a, b", ".a", "[a]", "*", ""])
      ("{counting}{spell_name(edit rng, word)}{selectors})", counting.size)
    }
  }
}

test "of two errors that can't be skipped, the first is reported wherever they stand" (seed: Int) {
  var rng = random.new(seed)
  for _ in 0..20 {
    (before, after) = draw_surroundings(edit rng, depth: [0, 1, 1, 2, 3, 30][rng.below(6)])
    (first, offset) = draw_unskippable(edit rng)
    second = if rng.below(2) == 0 { draw_unskippable(edit rng).0 } else { "" }
    text = before + first + one_of(edit rng, ["", " a", "$", ", "]) + second + after
    expect selector.parse(text, words) fails ParseError { offset: (before.size + offset), .. }
    expect selector.parse_list(text, words) fails ParseError { offset: (before.size + offset), .. }
  }
}
