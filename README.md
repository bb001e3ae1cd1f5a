# selector
This Stet package lets your users pick nodes from a tree by writing selectors, as they would in a stylesheet. For example, `panel > button.primary` picks each primary button whose parent is a panel. It works on any tree, such as a toolkit's widgets or an editor's scene, because you supply the functions that read your nodes.

A selector can also test a single node, and say which of its parts failed. Its specificity ranks it against other selectors that match the same node.

## Getting started
Add the package to your program with `stet add PATH/TO/THIS/FOLDER local/selector`. Make your type a `Tree`, parse a selector's text with `selector.parse`, and call `pick` with the tree and the node to start from. This is a whole program, and the comments in `main` show what it prints.

```stet
import local/selector { Tree }

data Widget {
  kind: Text,
  classes: List<Text> = [],
  parent: Int? = none,
  previous: Int? = none,
  next: Int? = none,
  child: Int? = none,
}

data Window { widgets: List<Widget> }

Window is Tree {
  Node = Int  // A handle would do too, or a path if the tree isn't very deep.

  fn name(self, node: Int) -> Str { @widgets[node].kind }
  fn id(self, _node: Int) -> Str? { none }
  fn has_class(self, node: Int, class: Str) -> Bool { @widgets[node].classes.has(class) }
  fn has_state(self, _node: Int, _state: Str) -> Bool { false }
  fn attribute(self, _node: Int, _name: Str) -> Text? { none }
  fn parent(self, node: Int) -> Int? { @widgets[node].parent }
  fn previous_sibling(self, node: Int) -> Int? { @widgets[node].previous }
  fn next_sibling(self, node: Int) -> Int? { @widgets[node].next }
  fn first_child(self, node: Int) -> Int? { @widgets[node].child }
}

fn main() {
  window = Window {
    widgets: [
      Widget { kind: "panel", child: 1 },
      Widget { kind: "button", classes: ["primary"], parent: 0, next: 2 },
      Widget { kind: "button", classes: ["primary"], parent: 0, previous: 1 },
    ],
  }

  buttons = selector.parse("panel > button")
  Console.print("{buttons.pick(window, 0)}")  // [1, 2]
  if buttons.pick_first(window, 0) is some(first) {
    Console.print("{first}")  // 1
  }

  list = selector.parse_list("button + button, panel:has(.primary)")
  Console.print("{selector.pick(list, window, 0)}")  // [0, 2]

  odd_buttons = selector.parse("panel > button.primary:nth-child(2n+1)")
  Console.print("{odd_buttons.specificity}")  // (0, 2, 2)
  Console.print("{odd_buttons.matches(window, 1)}")  // true
  if odd_buttons.mismatch(window, 2) is some(why) {
    Console.print("{why}")  // :nth-child(2n+1) doesn't match
  }

  _ = selector.parse("button:hovr") catch error {
    Console.print("{error}")  // line 1, column 7: unknown pseudo-class :hovr
  }
}
```

demo/main.stet does the same for nested widgets that don't know their parents. `stet run demo/main.stet -- 'row button:not(:focus)'` builds it, and shows why each widget does or doesn't match.

## Calls
| Call | What it gives |
|-|-|
| `parse(text)` | One selector, which is called `s` below. It fails with a `ParseError`. |
| `parse_list(text)` | The selectors in a list such as `a, b`. One bad selector fails the whole list. |
| `parse(text, states: ["hover"])` | The same, with your own pseudo-classes, which `has_state` answers. One that's named like a built-in one replaces it. |
| `s.specificity` | Its `ids`, `classes` and `names`, which `<` compares in that order. Attribute tests and pseudo-classes count as classes, but a `:not`, a `:has` or an `:is` counts as its most specific selector, and a `:where` as nothing. |
| `s.pick(tree, start)` | The nodes that match, among `start` and everything under it. They're in outline order: a node, then all that's under it, then its next sibling. Matching still sees the whole tree. |
| `s.pick_first(tree, start)` | The first of those, or none. The walk stops there. |
| `pick(list, tree, start)` `pick_first(list, tree, start)` | The same for a list of selectors. A node is picked once if any of them matches it. |
| `s.matches(tree, node)` | Whether the node matches. |
| `s.mismatch(tree, node)` | None if it matches. Otherwise, the `part` that failed as it was written, its `offset`, the `node` that it failed on, and a `reason`. |

A `ParseError` has a `problem`, a byte `offset`, a `line` and a `column`. Its message shows a control character as an escape, such as `\1b`, but the name in its `problem` is decoded.

A selector's parts are tried from the node outward, so `a.b > c.d` goes `c`, `.d`, `>`, `a`, `.b`. A mismatch names the first part that no choice of ancestors and siblings gets past, and the nearest node that got that far. A `:not`, a `:has`, an `:is` or a `:where` is one part. Unlike an error's message, a mismatch's shows the part as it was written, control characters included.

## Syntax
| Write | For |
|-|-|
| `button` `*` `#save` `.primary` | A name, any node, an identifier, a class |
| `[a]` `[a=v]` | An attribute that's there, or has this value |
| `[a^=v]` `[a$=v]` `[a*=v]` | One that starts with, ends with or contains v, which isn't empty |
| `[a~=v]` `[a\|=v]` | One that has the word v, or is v or starts with `v-` |
| `[a="v w" i]` | A value in single or double quotes, and the flag that ignores ASCII case |
| `a > b` `a b` `a + b` `a ~ b` | A child, a descendant, the next sibling, any later sibling |
| `:not(a, b > c)` | A node that matches none of these |
| `:is(a, b > c)` `:where(a, b > c)` | A node that matches any of these. They differ only in specificity. |
| `:has(a, > b c)` | A node from which any of these fits. With `>`, `+` or `~` first, the leftmost node is its child, its next sibling or any later one, and otherwise any descendant. |
| `:empty` | A node with no children |
| `:nth-child(2n+1)` `:nth-last-child(-n+3)` | Positions from the first or the last sibling, which is 1. `odd`, `even` and `3` work too, and numbers have 64 bits. |
| `:first-child` `:last-child` `:only-child` `:root` | A node at an end, with no siblings, or with no parent |
| `:nth-of-type()` `:nth-last-of-type()` `:first-of-type` `:last-of-type` `:only-of-type` | The same counts, among siblings with the node's name |

`:not`, `:has`, `:is` and `:where` nest in themselves and in each other, 32 deep in all. Those other than `:has` always see the whole tree, and their selectors can't begin with a relation.

`:is` and `:where` skip a choice that can't be used, so `:is(button >, label)` means `label`, and with no choices left they match nothing. A skipped choice runs to the next comma or closing parenthesis that isn't escaped or inside quotes, square brackets or inner parentheses, and it's an error if none comes. `:not`, `:has` and lists skip nothing, so a bad `:not` or `:has` spoils the whole choice that it's in. A choice is skipped even if it's valid CSS, when it has a namespace, a pseudo-element or parentheses after one of your states. So is one with a stray quote, which runs to the next quote of its kind, and takes in any choices on the way.

Four things are errors even in a choice that would be skipped, and the first in the text is reported:
- A comment, which is a `/*` that isn't in quotes and whose slash isn't escaped.
- The word `of`, in any case, after a counting formula, as in `:nth-child(1 of b)`.
- An unknown pseudo-class. Browsers skip those, so declare the states that a pasted selector uses.
- Nesting too deeply.

Case matters, except in built-in pseudo-classes, formulas and flags. Escapes are as in CSS, such as `\:` and `\e9`, but one that names no character is an error. Unlike in CSS, a name may start with a digit, and `[opacity=0.5]` needs no quotes. There are no comments, `of` clauses, namespaces or pseudo-elements.

## Rules that your tree must keep
A node's children are its `first_child` and that one's later siblings. Nothing checks the following rules, so breaking one can give wrong answers, and a circle can hang a match or a pick.
- Siblings must have the same parent, or all have none.
- Your links must agree with each other, and must not lead in a circle.
- Your tree must not change during a call.
- You may supply `place`, which says how many siblings are on each side of a node. It has to be right, since it's believed.
- Your functions have to return for every node that the links lead to. They may panic on other values, such as an index that's out of range.

## Time and memory
At worst, a pick takes time and memory in proportion to the selector's parts times the tree's nodes, with or without `place` and however many names there are, and so does one match with `:has`. A deep or wide tree takes no more stack than a small one.

Any other match takes at worst time and memory in proportion to the selector's parts times the node's ancestors, its siblings and theirs. It only asks for children if it has `:empty`. Nothing is kept between calls, so pick from a long list, since testing its nodes one by one can take the square of its length. For `:nth-child` and `:nth-last-child` you can avoid that by supplying `place`.

A long attribute costs its length once for each part that tests it, however many nodes lead to it. With the flag `i`, a pick's time also grows with the length of the selector's value. Your other functions, such as `has_class`, are taken to be quick, and may be asked about a parent again for each of its children.

Until it returns, a call keeps its own copies of your nodes. Each relation that searches keeps the nodes that it passes. A count such as `:nth-child(odd)` keeps the nodes whose positions it finds, even with no relation, and an attribute test may keep those whose value is long. A pick also holds the nodes that it returns. How much that takes depends on the size of your `Node`:
- With an index or a handle, a search or a count keeps up to about 60 bytes for each node. So a hundred searches over 100,000 nodes can take 600 MB.
- A larger node adds its whole size each time that it's kept, and takes longer to copy and compare. A path of `Int`s adds 8 bytes for each level, so in a chain, memory grows with the square of the depth. Picking `label box` or `:nth-child(odd).x` in a chain of 10,000 boxes takes about 400 MB with paths, and under 1 MB with indexes.

So in a very deep tree, use an index or a handle, and not a path. Nothing limits the memory, so limit the length of text from strangers if your tree is very large.

## What's proved
These are proved of any text:
- Parsing ends, and never panics, except by running out of stack.
- A parsed `:not` or `:has` holds at least one selector.
- If the parser reads a pseudo-class that's neither built in nor declared, the whole parse fails with that name, and with the offset, line and column of its colon. That includes one in a `:not`, a `:has`, an `:is`, a `:where` or a list. No known one is called unknown.

The other proofs start from the parts that the parser made, and not from your text. These are proved of any selector:
- Its specificity is the count of its identifiers, classes and names. A `:not`, a `:has` or an `:is` counts as its most specific selector, and a `:where` as nothing. In comparing two, no number of classes makes up for an identifier, and no number of names for a class.
- A formula selects exactly the positions that it describes, for any step and offset.
- Matching and picking never overflow or use a bad index, short of counting 2^56 siblings.

These are proved of testing a node, if the tree keeps [its rules](#rules-that-your-tree-must-keep). They take the comparing of an attribute's value as given.
- The node matches exactly when some chain of nodes fits, through any nesting of `:not`, `:has`, `:is` and `:where`. An `:is` or a `:where` fits exactly when one of its remaining choices does.
- A formula is given the node's real position, from either end, among all siblings or those of its name, and with or without `place`.
- There's a mismatch exactly when the node doesn't match. It blames the first part that no chain gets past, gives a node on which that part fails, and has the right reason.
- Matching ends. It takes at most (2r + 2)² × (p + 1) steps for p parts, where r counts the node's ancestors, its earlier siblings and theirs. But a pseudo-class is just one step there, however far it walks, so this doesn't limit the time.

These are proved of picking from such a tree, with a selector or a list:
- A pick is exactly the nodes that match, in the order that `first_child` and `next_sibling` lead to them from the start, and `pick_first` is the first of them.
- Picking ends.
- In the example's `Window`, no node is picked twice, and each is the start or is under it.

The proofs about testing and picking are checked for a stand-in for any tree that keeps the rules, for the example's `Window` and for the demo's calls, but not for your own type. A `Window` is also proved to keep the rules if its widgets are listed in outline order, with links that agree.

`stet add` still lists some guards and loops as unproved, since it doesn't read the claims. Five of those loops follow your links, so they can only be proved to end for a tree that keeps the rules.

## What's only tested
In parsing, these are tested but not proved:
- Valid text is accepted, and other text is refused, including comments and `of` clauses.
- The parts say what your text says. That includes telling `:is` from `:where`, which choices are skipped, a formula's numbers, the order of the parts, and the text and offset that a mismatch gives for one.
- The parser finds the pseudo-classes in a skipped choice, sees where a name starts and ends, and resolves its escapes.
- An error other than an unknown pseudo-class points at the right place.
- An error's message has no control character.

In matching and picking, these are tested but not proved:
- An attribute's value is compared correctly, as in `[a^=v i]`.
- A mismatch's node is the nearest that the selector led to.
- In a tree other than the example's `Window`, no node is picked twice, or from outside the start.
- `pick_first` stops early.
- A match without `:has` or `:empty` never asks for children.
- The demo's tree keeps the rules.

No proof covers how much time or memory parsing, matching and picking take, or that the limit on nesting keeps them within the stack.

Besides examples, the tests compare matches, picks from every start, whole mismatches and specificities with a model that tries every chain. They draw random trees, with and without places, and random selectors and lists, with every kind of test, choices that have to be skipped, and varied escapes, quotes, spaces and case. Others compare an `:is` or a `:where` with its choices parsed one by one, put comments, `of` clauses and near misses of known pseudo-classes anywhere in a selector, or try arbitrary and very long text. To check the time that a match or a pick takes, they count the links that random selectors follow in long lists, deep trees and lists with many names, and the long attributes that they read. The scripts in test/ time picks from 100,000 nodes, run the example above, and check that a tree without `first_child` doesn't build.
