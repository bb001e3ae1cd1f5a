import random
import selector { Mismatch, Selector, Specificity }
import ./outline { outline, pick_in_panels, refusal, two_panels }

test "a choice that can't be used is skipped, and the others still count" {
  text = each(
    ":is(label,)",
    ":is(button >, label)",
    ":where(> row, label)",
    ":is([width>100], label)",
    ":is(:nth-child(two), label)",
    ":is(:not(row,), label)",
    `:is([title="a, b)" x], label)`,
    ":is(,, label, ,)",
    ":is(row$, label, row])",
    ":is(row:has(label,), row:has(), label)",
    ":is(:is(row) >, :where(row >, label))",
    `:is(:nth-child(99999999999999999999), \0, label)`,
  )

  expect pick_in_panels(text) == [3]
}

test "a skipped choice doesn't end at what's escaped, quoted or in brackets" {
  skipped = each(
    `\, row`,
    `\) \( \[ \" \\`,
    `", row, ')"`,
    `', row, \', row, \\'`,
    "'\n, row, '",
    "[, row, ), [, row, ], row, ]",
    "(, row, ], (, row, ), row, )",
  )

  expect pick_in_panels(":is($ {skipped}, label)") == [3]
  expect pick_in_panels(":is(label, $ {skipped})") == [3]
}

test "a choice can't begin with a relation, even in a :has" {
  expect pick_in_panels(":has(:is(> label))") == []
  expect pick_in_panels(":has(> :is(+ row, label))") == [2]
}

test "an :is or a :where with no choices left matches nothing" {
  part = each(":is()", ":where( )", ":is(#left >, $)")
  expect pick_in_panels(part) == []
  expect pick_in_panels("label:not({part})") == [3]

  parsed = selector.parse(part)
  expect parsed.specificity == Specificity {}
  expect parsed.mismatch(outline(two_panels), 3)
    == Mismatch { part, offset: 0, node: 3, reason: :failed_test }
}

test "a skipped choice adds nothing to a specificity" {
  expect selector.parse(each(":is(#left >, .primary)", ":is(.primary, :not(#a) #b$)")).specificity
    == Specificity { classes: 1 }
}

test "a choice that never ends is an error" {
  text = each(
    ":is(",
    ":is(a,",
    ":is(a >",
    ":is([a), b)",
    ":is((a, b)",
    `:is("a, b)`,
    `:is(a, $\)`,
    `:is(\`,
    ":is([a=(], b)",
    ":is(:where(a, b)",
  )
  expect refusal(text) == "line 1, column {text.size + 1}: expected )"
}

test "a slip outside an :is or a :where isn't forgiven" {
  expect refusal(":not(:is(a),)") == "line 1, column 13: expected a selector"
  expect refusal(":has(:is(a,) >)") == "line 1, column 15: expected a selector"
  expect selector.parse_list(":is(a,),") fails _
  expect selector.parse_list(":is(a >, b), :where(,)").size == 2
}

test "an unknown pseudo-class isn't forgiven" {
  expect refusal(":is(:hovr, label)") == "line 1, column 5: unknown pseudo-class :hovr"
  expect refusal(":not(:where($, :is(a:hovr)))") == "line 1, column 21: unknown pseudo-class :hovr"
}

test "an unknown pseudo-class isn't forgiven after another problem in its choice" {
  before = each(
    ":is(> ",
    ":is([a>1]",
    ":is(:nth-child(2 off ",
    ":where(:not(a,) ",
    ":is(a::b",
    ":is($ ([]",
  )
  expect refusal("{before}:hovr), a)")
    == "line 1, column {before.size + 1}: unknown pseudo-class :hovr"
}

test "a skipped choice may have known pseudo-classes, and colons that don't start one" {
  skipped = each(
    "> :hover:ROOT:nth-child(x):not",
    `$ :\72oot`,
    "a::before",
    "[a:b]",
    "[a=f(:b)]",
    "':b'",
    `$\:b`,
    "a: b",
  )
  expect outline(two_panels).pick(":is({skipped}, label)", states: ["hover"]) == [3]
}

// Pieces that leave no quote or bracket open, so a choice that's made of them ends at its comma.
const pieces: List<Text> = [
  "row",
  "button",
  "*",
  "#left",
  ".primary",
  " ",
  " ",
  ">",
  "+",
  "~",
  "$",
  ".",
  "[a]",
  "[a>1]",
  "','",
  `\,`,
  "(,)",
  ":first-child ",
  ":nth-child(2)",
  ":nth-child(b)",
  ":not(row)",
  ":not(row,)",
  ":has(> row)",
  ":is(row,)",
  ":where(#left)",
]

test "an :is or a :where is the choices that can be parsed by themselves" (seed: Int) {
  var rng = random.new(seed)
  tree = outline(two_panels)
  for _ in 0..50 {
    var texts = List<Text>(), usable = List<Selector>()
    for _ in 0..rng.below(5) {
      var text = ""
      for _ in 0..rng.below(4) { text.add(pieces[rng.below(pieces.size)]) }
      texts.push(text)
      usable.push(selector.parse(text) catch _ { continue })
    }

    list = texts.join(",")
    expect pick_in_panels(":is({list})") == selector.pick(usable, tree, 0)
    expect pick_in_panels(":where({list})") == selector.pick(usable, tree, 0)
    expect selector.parse(":is({list})").specificity
      == (usable.map(each => each.specificity).max() else Specificity {})
    expect selector.parse("a.b:where({list})").specificity == Specificity { classes: 1, names: 1 }
  }
}
