// Work that was quadratic in the text's length would pass these tests' time limit.

import selector { ParseError }
import ./outline { outline }

const times = 100_000

test "a long run of any piece is parsed and matched" {
  text = each(
    "a" + ".b".repeat(times),
    "a" + ":nth-child(n)".repeat(times),
    "a" + ":not(c)".repeat(times),
    "a" + ":not(:has(c))".repeat(times),
    "a:not(:has(c" + ", > c d".repeat(times) + "))",
    "a:not(c" + ", c d".repeat(times) + ")",
    "a:not(" + `\41 `.repeat(times) + ")",
    "a:not([x=" + "b.".repeat(times) + "])",
    "a:not([x='" + "b\\\n".repeat(times) + "'])",
    "a" + ":is(c, a)".repeat(times),
    "a" + ":where($, a)".repeat(times),
    ":is(" + "c >,\n".repeat(times) + "a)",
    ":is(" + "([".repeat(times) + "])".repeat(times) + ", a)",
    ":is(".repeat(32) + "c ".repeat(times) + "$) ".repeat(31) + "$, a)",
    ":is($" + ":root:nth-child(".repeat(times) + ")".repeat(times) + ", a)",
    ":is(" + ":nth-child(2 off/)".repeat(times) + ", a)",
    "a" + " \n".repeat(times),
  )

  expect outline("a .b x=y").pick(text) == [0]
}

test "a long list is parsed, and an error at its end is located" {
  text = "a,\n".repeat(times)
  expect selector.parse_list(text + "a").size == times + 1
  expect selector.parse_list(text + ":hovr") fails ParseError { line: 100_001, column: 1, .. }
}
