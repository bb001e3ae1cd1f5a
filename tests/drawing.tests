// Draws random trees and selectors. A selector has both its meaning and its text, so that a test
// needn't parse it to know what it asks.

import random { Rng }
import ./spelling {
  any_case, one_of, optional_spaces, padded, spaces, spell_formula, spell_name, spell_value,
}

// One line of an outline.
pub data Row {
  level: Int,
  name: Text,
  id: Text?,
  classes: List<Text>,
  states: List<Text>,
  attributes: Map<Text, Text>,
}

pub type Meaning =
  | anything
  | name(Text)
  | id(Text)
  | class(Text)
  | state(Text)
  | attribute(Attribute)
  | root
  | empty
  | nth(Counting)
  | only(Bool)  // Whether it only counts siblings of the same name.
  | negation(List<Complex>)
  | has(List<Complex>)
  | is_any(List<Complex>)
  | where_any(List<Complex>)

// `operator` is empty if the attribute only has to be there.
pub data Attribute { name: Text, operator: Text, wanted: Text, ignores_case: Bool }
pub data Counting { step: Int, offset: Int, from_end: Bool, by_name: Bool }
pub data Simple { meaning: Meaning, text: Text }

// `relation` is what's written before the tests, with its spaces. It's empty for a selector's first
// compound, unless that's in a :has and begins with a symbol.
pub data Compound { relation: Text, tests: List<Simple> }
pub data Complex { compounds: List<Compound> }

// Identifiers, classes, states and attributes all use these, so that mixing them up would show.
pub const words: List<Text> = ["a", "é:1", "A"]

pub fn write(compounds: [Compound]) -> Text {
  compounds.map(each => each.relation + each.tests.map(simple => simple.text).join("")).join("")
}

// Writes selectors with commas between them, and returns the offset of each as well.
pub fn write_list(edit rng: Rng, list: [Complex]) -> (Text, List<Int>) {
  var text = "", offsets = List<Int>()
  for at, complex in list {
    if at > 0 { text.add(",") }
    text.add(optional_spaces(edit rng))
    offsets.push(text.size)
    text.add(write(complex.compounds) + optional_spaces(edit rng))
  }

  (text, offsets)
}

fn draw_name(edit rng: Rng) -> Text {
  if rng.below(3) == 0 { "b" } else { "a" }
}

fn draw_words(edit rng: Rng) -> List<Text> {
  var drawn = List<Text>()
  for word in words {
    if rng.below(2) == 0 { drawn.push(word) }
  }

  drawn
}

fn draw_value(edit rng: Rng, most_pieces: Int) -> Text {
  var value = ""
  for _ in 0..rng.below(most_pieces + 1) {
    value.add(one_of(edit rng, [
      "a",
      "a",
      "a",
      "a",
      "A",
      "b",
      "-",
      "-",
      " ",
      "\t",
      "é",
      "É",
      `'"\]`,
    ]))
  }

  value
}

pub fn draw_rows(edit rng: Rng) -> List<Row> {
  var rows = List<Row>(), level = 0
  for _ in 0..1 + rng.below(24) {
    var attributes = Map<Text, Text>()
    for name in draw_words(edit rng) { attributes[name] = draw_value(edit rng, 4) }
    rows.push(Row {
      level,
      name: draw_name(edit rng),
      id: draw_words(edit rng).first(),
      classes: draw_words(edit rng),
      states: draw_words(edit rng),
      attributes,
    })

    level = max(0, level + [1, 1, 1, 0, 0, 0, 0, -1, -2][rng.below(9)])
  }

  rows
}

// Most tests are easy to pass, so that a search gets far enough to have to go back.
pub fn draw_complex(edit rng: Rng, nesting: Int) -> Complex {
  var compounds = List<Compound>()
  for at in 0..1 + rng.below(2 + 2 * nesting) {
    var tests = List<Simple>()
    if rng.below(3) > 0 {
      name = draw_name(edit rng)
      tests.push(Simple { meaning: :name(name), text: spell_name(edit rng, name) })
    } else if rng.below(4) > 0 {
      tests.push(Simple { meaning: :anything, text: "*" })
    }

    while tests.is_empty() or rng.below(4) == 0 { tests.push(draw_simple(edit rng, nesting)) }
    relation = if at == 0 { "" } else { draw_relation(edit rng) }
    compounds.push(Compound { relation, tests })
  }

  Complex { compounds }
}

fn draw_relation(edit rng: Rng) -> Text {
  symbol = one_of(edit rng, ["", ">", "+", "~"])
  if symbol == "" { spaces(edit rng) } else { padded(edit rng, symbol) }
}

// Draws any test but a name or a *.
pub fn draw_simple(edit rng: Rng, nesting: Int) -> Simple {
  if nesting > 0 and rng.below(2) == 0 { return draw_nested(edit rng, nesting - 1) }

  word = one_of(edit rng, words)
  match rng.below(11) {
    0 => Simple { meaning: :root, text: built_in(edit rng, "root") }
    1 => Simple { meaning: :id(word), text: "#{spell_name(edit rng, word)}" }
    2 => Simple { meaning: :class(word), text: ".{spell_name(edit rng, word)}" }
    3 => Simple { meaning: :state(word), text: ":{spell_name(edit rng, word)}" }
    4..=6 => draw_attribute(edit rng, word)
    7 => Simple { meaning: :empty, text: built_in(edit rng, "empty") }
    else => draw_counting(edit rng)
  }
}

fn built_in(edit rng: Rng, name: Str) -> Text {
  cased = any_case(edit rng, name)
  ":{spell_name(edit rng, cased)}"
}

// Draws a pseudo-class that holds selectors.
fn draw_nested(edit rng: Rng, nesting: Int) -> Simple {
  word = one_of(edit rng, ["not", "not", "has", "has", "is", "where"])
  var choices = List<Complex>()
  is_forgiving = word is "is" | "where"
  for _ in 0..if is_forgiving { rng.below(4) } else { 1 + rng.below(3) } {
    var choice = draw_complex(edit rng, nesting)
    if word == "has" {
      choice.compounds[0].relation = draw_relation(edit rng).trim_start()
    }

    choices.push(choice)
  }

  name = built_in(edit rng, word)
  list = if is_forgiving {
    write_with_slips(edit rng, choices)
  } else {
    write_list(edit rng, choices).0
  }

  text = "{name}({list})"
  meaning: Meaning = match word {
    "not" => :negation(choices)
    "has" => :has(choices)
    "is" => :is_any(choices)
    else => :where_any(choices)
  }

  Simple { meaning, text }
}

// Writes choices, and among them some that are to be skipped.
fn write_with_slips(edit rng: Rng, choices: [Complex]) -> Text {
  var texts = List<Text>()
  for choice in choices { texts.push(padded(edit rng, write(choice.compounds))) }
  while rng.below(3) == 0 {
    at = rng.below(texts.size + 1)
    texts.insert(at, draw_unusable_choice(edit rng))
  }

  texts.join(",")
}

// Each of these spoils any choice that it's in. A selector in one would match if it were let out.
const slips: List<Text> = [
  "$",
  "]",
  "> >",
  "::before",
  "[a>1]",
  ":nth-child(two)",
  ":nth-child(99999999999999999999)",
  ":not(*,)",
  ":not(> *)",
  ":has()",
  ":root()",
  ":is ()",
  `.\0 `,
  `$\,*\)`,
  `$\\`,
  `$\(\[\"`,
  "(,*,(,*,),*,)",
  "[,*,),[,*,],*,]",
  "(],*,)",
  `",*,)'(["`,
  `',*,\',*,\\'`,
  "[a=',\n*,']",
  `[a="],*,)" x]`,
  "[a:b]",
  "':b'",
  `$\:b`,
  "[(:b)]",
]

fn draw_unusable_choice(edit rng: Rng) -> Text {
  valid = write(draw_complex(edit rng, nesting: 0).compounds)
  slip = one_of(edit rng, slips)
  one_of(edit rng, [
    "",
    " ",
    "> {valid}",
    "{valid} +",
    "{valid} {slip}",
    "{slip} {valid}",
    ":is({valid}) {slip}",
  ])
}

pub fn draw_attribute(edit rng: Rng, name: Str) -> Simple {
  operator = one_of(edit rng, ["", "=", "~=", "|=", "^=", "$=", "*="])
  wanted = draw_value(edit rng, 2)
  flag = one_of(edit rng, ["", "i", "s"])
  var pieces: List<Text> = [spell_name(edit rng, name)]
  if operator != "" {
    pieces += [operator, spell_value(edit rng, wanted), any_case(edit rng, flag)]
  }

  var text = "["
  for piece in pieces { text.add(padded(edit rng, piece)) }
  meaning = Meaning.attribute(Attribute { name, operator, wanted, ignores_case: flag == "i" })
  Simple { meaning, text: text + "]" }
}

fn draw_counting(edit rng: Rng) -> Simple {
  from_end = rng.below(2) == 0
  by_name = rng.below(2) == 0
  among = if by_name { "of-type" } else { "child" }
  match rng.below(6) {
    0 => Simple { meaning: :only(by_name), text: built_in(edit rng, "only-{among}") }
    1 => Simple {
      meaning: :nth(Counting { step: 0, offset: 1, from_end, by_name }),
      text: built_in(edit rng, "{if from_end { "last" } else { "first" }}-{among}"),
    }
    else => {
      step = rng.between(-3, 3)
      offset = rng.between(-3, 5)
      name = built_in(edit rng, "nth-{if from_end { "last-" } else { "" }}{among}")
      formula = spell_formula(edit rng, step, offset)
      Simple {
        meaning: :nth(Counting { step, offset, from_end, by_name }),
        text: "{name}({padded(edit rng, formula)})",
      }
    }
  }
}

// Returns valid text for each side of a pseudo-class, which is nested this deep.
pub fn draw_surroundings(edit rng: Rng, depth: Int) -> (Text, Text) {
  var before = "", after = ""
  for level in 0..=depth {
    holder = if level > 0 { one_of(edit rng, [":not(", ":has(", ":is(", ":where("]) } else { "" }
    before.add(holder)
    if rng.below(4) > 0 {
      before.add(write(draw_complex(edit rng, nesting: 1).compounds))
      before.add(one_of(edit rng, ["", "", " ", "\n> ", "~", if level > 0 { ",\n" } else { "+" }]))
    }

    // What's in a choice that's skipped is still checked.
    if holder is ":is(" | ":where(" { before.add(one_of(edit rng, ["", "", "$", "[a>1]", "> > "])) }

    rest = one_of(edit rng, ["", ".a", ":root", " b", ">b", "[a]"])
    after = if level > 0 { "{rest}){after}" } else { rest }
  }

  (before, after)
}
