// Programs print and log an error's message, so it mustn't break a line or control a terminal.

import selector { ParseError }
import ./outline { refusal }

test "a message shows a control character as an escape" {
  (text, shown) = each(
    (`:a\a b`, `:a\a b`),
    (`:\00001B`, `:\1b`),
    (":\\\u{1b}", `:\1b`),
    (":\\\u{0}a", `:\0 a`),
    (`:\d\a\ `, `:\d \a  `),
    (`:\7f\9f\a0`, ":\\7f \\9f \u{a0}"),
    (`:hov\72`, ":hovr"),
  )

  expect refusal(text) == "line 1, column 1: unknown pseudo-class {shown}"
}

test "an unknown pseudo-class's name stays decoded in the error's problem" {
  expect selector.parse(`:a\a b`) fails ParseError { problem: :unknown_pseudo_class("a\nb"), .. }
}

test "a message shows each character as itself, unless it's a control character" {
  for code in 1..0x3000 {
    char = Char.of(u32(code)) else panic("these are all characters")
    escape = "\\{code.hex(1)}"
    is_control = code < 0x20 or 0x7f <= code <= 0x9f
    expect refusal(":{escape} a{escape}").trim_prefix("line 1, column 1: unknown pseudo-class :")
      == if is_control { "{escape} a{escape}" } else { "{char}a{char}" }
  }
}
