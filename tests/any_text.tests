// Whatever is typed gives either selectors that can be used, or an error that's inside the text and
// whose message has no control character.

import random
import selector
import ./outline { outline }

fn try_text(text: Str) {
  list = selector.parse_list(text, states: ["hover"]) catch error {
    before = text[..error.offset]
    expect error.line == 1 + before.count("\n")
    expect error.column == 1 + (before.cut_last('\n').1 else before).char_count()
    expect not "{error}".chars.any(char => char is '\u{0}'..='\u{1f}' | '\u{7f}'..='\u{9f}')
    return
  }

  tree = outline("a .a\n  a a=a\n  é :hover")
  expect selector.pick(list, tree, 0)
    == [0, 1, 2].filter(node => list.any(parsed => parsed.matches(tree, node)))
  for parsed in list {
    for node in 0..3 {
      found = parsed.mismatch(tree, node) else continue
      expect text.slice(found.offset, found.offset + found.part.size) == found.part
    }
  }
}

const punctuation = "*;#; ;\n;>;+;~;,;=;^=;];';\";\\;:;);-;/;\u{a0};\u{1b};\u{85}"

const words =
  "a;é;.a;[a;:hover;:not(;:has(;:is(;:where(;:empty;:\\;:nth-child(;n;2;of;99999999999999999999"

test "pieces of selectors in any order give usable selectors or a located error" (seed: Int) {
  pieces = punctuation.split(';').list() + words.split(';').list()
  var rng = random.new(seed)
  for _ in 0..200 {
    var text = ""
    for _ in 0..rng.below(8) { text.add(pieces[rng.below(pieces.size)]) }
    try_text(text)
  }
}

test "any text gives usable selectors or a located error" (text: Text) { try_text(text) }

// A thorough run damages this sample, so it has every part of the syntax.
const sample =
  `a#b.\e9 [c][d^="e\"" i] > *:not(f ~ g, :hover) + :nth-last-of-type(-2n + 5), [h=0.5]:root`
    + ":has(> i j, k:empty):is(l, [m>')'], :where(> n, o))"

test "each piece of a sample gives usable selectors or a located error" {
  expect selector.parse_list(sample, states: ["hover"]).size == 2
  for end in 0..=sample.size {
    for start in 0..=end { try_text(sample[start..end]) }
  }
}
