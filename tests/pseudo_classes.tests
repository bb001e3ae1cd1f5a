import random { Rng }
import selector { ParseError }
import ./drawing { draw_surroundings, words }
import ./outline { outline, refusal }
import ./spelling { any_case, one_of, spell_name }

test "an unknown pseudo-class is an error that points at it" {
  expect refusal("a >\n  é:hovr.b") == "line 2, column 4: unknown pseudo-class :hovr"

  name = each("first", "first-childs", "nth", "matches", "blank", "Rööt")
  expect selector.parse("a:{name}{each("", "(1)", " b")}") fails ParseError {
    problem: :unknown_pseudo_class(name),
    offset: 1,
    line: 1,
    column: 2,
  }
}

test "a colon needs a name" {
  expect refusal(each("a:", "a: root", "a::before")) == "line 1, column 3: expected a pseudo-class"
}

test ":empty matches a node with no children" {
  tree = outline("a\n  b :empty\n    c\n  d")
  expect tree.pick(each(":empty", ":EMPTY")) == [2, 3]
}

test "no name is accepted unless it's built in or declared" (letters: List<u8>) {
  name = "x" + letters.map(letter => "{Char(u8('a') + letter % 26)}").join("")
  expect refusal(":{name}") == "line 1, column 1: unknown pseudo-class :{name}"
}

const built_in: List<Text> = [
  "not", "has", "root", "first-child", "last-child", "only-child", "nth-child", "nth-last-child",
  "first-of-type", "last-of-type", "only-of-type", "nth-of-type", "nth-last-of-type", "empty",
  "is", "where",
]

const rest_of_css: List<Text> = ["matches", "any", "blank", "hover", "scope", "nth-col", "before"]

// Most of these are one slip away from a name that's known.
fn draw_unknown_name(edit rng: Rng) -> Text {
  loop {
    var chars = one_of(edit rng, built_in + rest_of_css + words).char_list()
    at = rng.below(chars.size)
    other = ['s', 'n', '-', '_', '1', ' ', ':', '(', 'é', 'ſ'][rng.below(10)]
    match rng.below(6) {
      0 => _ = chars.remove(at)
      1 => chars.insert(at, other)
      2 => chars.push(other)
      3 => chars[at] = other
      4 => chars.truncate(at)
      else => {}
    }

    name = any_case(edit rng, chars.map(char => "{char}").join(""))
    if name != "" and not words.has(name) and not built_in.has(name.lower_ascii()) { return name }
  }
}

test "an unknown pseudo-class is an error wherever it stands" (seed: Int) {
  var rng = random.new(seed)
  for _ in 0..20 {
    name = draw_unknown_name(edit rng)
    (before, after) = draw_surroundings(edit rng, depth: [0, 0, 1, 2, 3, 30][rng.below(6)])
    start = "{before}:{spell_name(edit rng, name)}"

    // Nothing else is wrong with the text.
    expect selector.parse(start + after, words + [name]) succeeds

    text = start + one_of(edit rng, ["", "", "(2)", "(a)", ":other", "$"]) + after
    error = ParseError {
      problem: :unknown_pseudo_class(name),
      offset: before.size,
      line: 1 + before.count("\n"),
      column: 1 + (before.cut_last('\n').1 else before).char_count(),
    }

    expect selector.parse(text, words) fails (error)
    expect selector.parse_list("{text}, a", words) fails (error)
  }
}
