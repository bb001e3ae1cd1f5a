# Notes

## Rules that must always hold
1. A pseudo-class that nobody knows is an error that points at it, and never matches silently. A comment or an `of` clause is always refused too. That holds inside `:not`, `:has`, `:is` and `:where`, and even in a choice that would be skipped.
2. A counting formula selects exactly the positions that it describes, with negative steps too.
3. A selector matches whenever some chain of nodes fits, through any nesting of `:not`, `:has`, `:is` and `:where`, even if the nearest candidate fails, and never otherwise. An `:is` or a `:where` fits exactly when one of the choices that weren't skipped does.
4. One identifier outranks any number of classes, and one class outranks any number of names. Nothing inside `:where` changes a specificity.
5. A node gets an explanation exactly when it doesn't match, and the part that's blamed really is the one that failed. A `:has`, an `:is` or a `:where` is blamed whole, on the node that it was asked of.
6. Nothing that a user types crashes or hangs the program that asked, however deep or wide the tree, and however many names it has. So neither a match nor a pick walks the same nodes or reads a long attribute again for each candidate, and parsing doesn't read the whole text again for each skipped choice.
7. Picking gives exactly the nodes at or under the start that match when tested one by one, each once, in outline order. Picking just the first stops the walk there.
8. Testing one node never asks for children, unless the selector has `:has` or `:empty`.
9. A tree that doesn't say what a node's first child is fails to build.
10. No parse error's message holds a control character.
11. A parsed `:not` or `:has` holds at least one selector. Only `:is` and `:where` may be empty.

## Other rules
Where SPEC.md and README.md are silent, the package follows CSS.
- A declared state replaces only the spelling that was declared. With one named `root`, `:ROOT` still means the built-in one, and so for `has`, `empty`, `is` and `where`.
- In a skipped choice, a quote may be closed on a later line. A `)` or a `]` only closes the latest thing that's open, so the `]` in `[a=(]` closes nothing. If the choice never ends, a `)` is expected at the end of the text.
- In a skipped choice, a pseudo-class is one colon and a name, outside quotes and square brackets. So `:is(a::before, [b:c], d)` is `d`.
- In a skipped choice, parentheses that hold no selectors may nest to any depth.
- An `of` is an error after any well-formed formula, even one whose numbers are too large, and even if it's written with escapes or touches a digit, as in `2of b`. After anything else, as in `:nth-child(two of b)` or `:nth-child(oddof b)`, the choice is skipped.
- A comment or an `of` clause has the problem `comment` or `of_clause` inside `:is` and `:where`. Elsewhere, the error says what was expected.
- In a message, a control character is a backslash and its code in lowercase hex, and then a space unless it ends the name. That's U+0001 to U+001F and U+007F to U+009F, and also U+0000, which gets into a name if it follows a backslash.
- A byte order mark isn't skipped. As in CSS's syntax, it's a letter of a name, so a selector that starts with one silently matches nothing. Strip it when you read a file.
- Only a line feed ends a line in an error's position, and not a lone carriage return or a form feed.
- The claims' condition, `is_in_tree`, isn't exported, since that would make the proofs' terms part of the interface.
