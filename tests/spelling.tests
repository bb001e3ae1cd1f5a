// Chooses at random among the ways to write one thing.

import random { Rng }

pub fn one_of(edit rng: Rng, choices: [Text]) -> Text { choices[rng.below(choices.size)] }

pub fn spaces(edit rng: Rng) -> Text {
  one_of(edit rng, [" ", " ", "  ", "\t", "\n", "\r\n", "\u{c}"])
}

pub fn optional_spaces(edit rng: Rng) -> Text {
  if rng.below(3) == 0 { spaces(edit rng) } else { "" }
}

pub fn padded(edit rng: Rng, text: Str) -> Text {
  before = optional_spaces(edit rng)
  before + text + optional_spaces(edit rng)
}

pub fn any_case(edit rng: Rng, word: Str) -> Text {
  var text = ""
  for char in word.chars {
    text.push_char(if rng.below(8) == 0 { char.upper_ascii() } else { char })
  }

  text
}

fn escaped(edit rng: Rng, char: Char) -> Text {
  if rng.below(2) == 0 and char.to_digit(16) is none and char is not '\n' | '\r' | '\u{c}' {
    return "\\{char}"
  }

  // Without a space to end it, the code could take in what comes next.
  code = Int(char).hex(rng.between(1, 6))
  "\\{any_case(edit rng, code)}{one_of(edit rng, [" ", "\t", "\n", "\r\n", "\u{c}"])}"
}

pub fn spell_name(edit rng: Rng, name: Str) -> Text {
  var text = ""
  for char in name.chars {
    is_plain = char is 'a'..='z' | 'A'..='Z' | '0'..='9' | '-' | '_' | 'é' | 'É'
    text.add(if is_plain and rng.below(8) > 0 { "{char}" } else { escaped(edit rng, char) })
  }

  text
}

// A bare word ends in a space, which keeps it apart from a flag.
pub fn spell_value(edit rng: Rng, value: Str) -> Text {
  if value != "" and rng.below(2) == 0 { return spell_name(edit rng, value) + " " }

  quote = one_of(edit rng, ["'", "\""])
  var text = copy quote
  for char in value.chars {
    is_plain = "{char}" != quote and char is not '\\' | '\n' | '\r' | '\u{c}'
    text.add(if is_plain and rng.below(8) > 0 { "{char}" } else { escaped(edit rng, char) })
    if rng.below(8) == 0 { text.add("\\\n") }
  }

  text + quote
}

pub fn spell_formula(edit rng: Rng, step: Int, offset: Int) -> Text {
  is_short = rng.below(2) == 0
  plus = one_of(edit rng, ["", "+"])
  if is_short and step == 2 and offset is 0 | 1 {
    return any_case(edit rng, if offset == 0 { "even" } else { "odd" })
  }

  if is_short and step == 0 { return "{if offset < 0 { "" } else { plus }}{offset}" }

  digits = if is_short and step.abs() == 1 { "" } else { "{step.abs()}" }
  term = "{if step < 0 { "-" } else { plus }}{digits}{any_case(edit rng, "n")}"
  if is_short and offset == 0 { return term }
  "{term}{padded(edit rng, if offset < 0 { "-" } else { "+" })}{offset.abs()}"
}
