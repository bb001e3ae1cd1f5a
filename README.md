# selector
A Stet package that parses stylesheet-like selectors, such as `panel > button.primary:nth-child(2n+1)`, and matches them against any tree. Each selector has a specificity, can test a node, and can say which of its parts failed.

Add it to your program with `stet add PATH/TO/THIS/FOLDER local/selector`. Then give it functions for reading your nodes:

```stet
import local/selector { Tree }

data Widget { kind: Text, classes: List<Text> = [], parent: Int?, previous: Int?, next: Int? }
data Window { widgets: List<Widget> }

Window is Tree {
  Node = Int  // A handle or a path would do too.

  fn name(self, node: Int) -> Str { @widgets[node].kind }
  fn id(self, _node: Int) -> Str? { none }
  fn has_class(self, node: Int, class: Str) -> Bool { @widgets[node].classes.has(class) }
  fn has_state(self, _node: Int, _state: Str) -> Bool { false }
  fn attribute(self, _node: Int, _name: Str) -> Text? { none }
  fn parent(self, node: Int) -> Int? { @widgets[node].parent }
  fn previous_sibling(self, node: Int) -> Int? { @widgets[node].previous }
  fn next_sibling(self, node: Int) -> Int? { @widgets[node].next }
}

fn main() {
  window = Window {
    widgets: [
      Widget { kind: "panel", parent: none, previous: none, next: none },
      Widget { kind: "button", classes: ["primary"], parent: 0, previous: none, next: 2 },
      Widget { kind: "button", classes: ["primary"], parent: 0, previous: 1, next: none },
    ],
  }

  odd_buttons = selector.parse("panel > button.primary:nth-child(2n+1)")
  Console.print("{odd_buttons.specificity}")  // (0, 2, 2)
  Console.print("{odd_buttons.matches(window, 1)}")  // true
  if odd_buttons.mismatch(window, 2) is some(why) {
    Console.print("{why}")  // :nth-child(2n+1) doesn't match
  }

  _ = selector.parse("button:hovr") catch error {
    Console.print("{error}")  // line 1, column 7: unknown pseudo-class :hovr
  }
}
```

demo/main.stet does the same for nested widgets that don't know their parents. `stet run demo/main.stet -- 'row button:not(:focus)'` builds it, and shows why each widget does or doesn't match.

## Calls
| Call | What it gives |
|-|-|
| `parse(text)` | One selector. It fails with a `ParseError`, which has a `problem`, a byte `offset`, a `line` and a `column`. |
| `parse_list(text)` | The selectors in a list such as `a, b`. One bad selector fails the whole list. |
| `parse(text, states: ["hover"])` | The same, with your own pseudo-classes, which `has_state` answers. One that's named like a built-in one replaces it. |
| `s.specificity` | Its `ids`, `classes` and `names`, which `<` compares in that order. Attribute tests and pseudo-classes count as classes, and a negation counts as its most specific selector. |
| `s.matches(tree, node)` | Whether the node matches. |
| `s.mismatch(tree, node)` | None if it matches. Otherwise, the `part` that failed as it was written, its `offset`, the `node` that it failed on, and a `reason`. |

Parts are tried from the node outward, so `a.b > c.d` goes `c`, `.d`, `>`, `a`, `.b`. A mismatch names the first part that no choice of ancestors and siblings gets past, and the nearest node that got that far.

Siblings must have the same parent, or all have none, your links must not lead in a circle, and your tree must not change during a call. Nothing checks these, so a circle can hang a match.

At worst, one match takes time and memory in proportion to the selector's parts times the node's ancestors, its siblings and theirs. The `-of-type` counts take that for each different name among the siblings. Nothing is kept between calls, so testing every node of a list can take the square of its length. For `:nth-child` and `:nth-last-child` you can avoid that by supplying `place`, which says how many siblings are on each side of a node. It has to be right, since it's believed.

## Syntax
| Write | For |
|-|-|
| `button` `*` `#save` `.primary` | A name, any node, an identifier, a class |
| `[a]` `[a=v]` | An attribute that's there, or has this value |
| `[a^=v]` `[a$=v]` `[a*=v]` | One that starts with, ends with or contains v, which isn't empty |
| `[a~=v]` `[a\|=v]` | One that has the word v, or is v or starts with `v-` |
| `[a="v w" i]` | A value in single or double quotes, and the flag that ignores ASCII case |
| `a > b` `a b` `a + b` `a ~ b` | A child, a descendant, the next sibling, any later sibling |
| `:not(a, b > c)` | A node that matches none of these. Negations nest up to 32 deep. |
| `:nth-child(2n+1)` `:nth-last-child(-n+3)` | Positions from the first or the last sibling, which is 1. `odd`, `even` and `3` work too, and numbers have 64 bits. |
| `:first-child` `:last-child` `:only-child` `:root` | A node at an end, with no siblings, or with no parent |
| `:nth-of-type()` `:nth-last-of-type()` `:first-of-type` `:last-of-type` `:only-of-type` | The same counts, among siblings with the node's name |

Case matters, except in built-in pseudo-classes, formulas and flags. Escapes are as in CSS, such as `\:` and `\e9`, but one that names no character is an error. Unlike in CSS, a name may start with a digit, and `[opacity=0.5]` needs no quotes. There are no comments, namespaces or pseudo-elements.

## What's proved
Of any text:
- Parsing ends, and never panics, except by running out of stack.
- If the parser reads a pseudo-class that's neither built in nor declared, the whole parse fails with that name, and with the offset, line and column of its colon. That includes one in a negation or a list. No known one is called unknown. Seeing where a name starts and ends, and resolving its escapes, are only tested.

Of a selector, once it's been parsed:
- Its specificity is the count of its identifiers, classes and names, where a negation counts as its most specific selector. In comparing two, no number of classes makes up for an identifier, and no number of names for a class.
- A formula selects exactly the positions that it describes, for any step and offset.
- No index or sum in the matcher can fail, short of counting 2^56 siblings.

Of a selector and a node:
- The node matches exactly when some chain of ancestors and siblings fits, through any negations. What an attribute's operator and flag accept is only tested.
- A formula is given the node's real position, from either end, among all siblings or those of its name, and with or without `place`.
- There's a mismatch exactly when the node doesn't match. Its part is the first that no chain gets past, that part does fail on its node, and its reason fits the part. That a chain leads to that node, and to no nearer one, is only tested.
- Matching ends. One search takes at most (2r + 2)² × (p + 1) steps, for p parts, where r counts the node's ancestors, its earlier siblings and theirs. A negation or a count of siblings is one step there, however far it walks, so the time for a whole match is only tested.

Those last four suppose that links end, that siblings share a parent, that `place` is right and that the tree doesn't change. They suppose it only of the node and those that its links lead to, so your functions may panic on other values, such as an index that's out of range. They're proved for a stand-in tree whose functions are only supposed to return, and again for the demo's tree and the one above, but not for your own type. proved.stet also proves that each widget of the one above qualifies, if they're listed as in an outline. For the demo's, that's only tested.

`stet add` counts guards and loops without reading the claims, so it still lists some. And since a circle of links would never end, the matcher's three loops that follow links are limited by proved invariants, and not by `claim terminates`.

## What's only tested
No claim says that valid text is accepted, that it's read into the right parts, or where the other errors point. Nor does one say that parsing takes linear time, or that the limit on nesting keeps parsing and matching within the stack.

Besides examples, the tests compare matches, whole mismatches and specificities with a model that tries every chain. They draw random trees, with and without places, and random selectors and lists, with every kind of test and varied escapes, quotes, spaces and case. Others put near misses of known pseudo-classes anywhere in a selector, or try arbitrary and very long text. To check the time that a match takes, they count the links that random selectors follow in long lists and deep trees.
