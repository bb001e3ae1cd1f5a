# Notes

## Open questions
- **Should a pick's memory be limited?** It isn't, since the ticket gives no limit. Like its time, it can grow with the selector's parts times the tree's nodes, at about 60 bytes for each node that each search passes. So limit the length of text from strangers if your tree is very large.

## Rules that must always hold
1. A pseudo-class that nobody knows is an error that points at it. It never matches silently, even inside `:not` or `:has`.
2. A counting formula selects exactly the positions that it describes, with negative steps too.
3. A selector matches whenever some chain of nodes fits, through any nesting of `:has` and `:not`, even if the nearest candidate fails, and never otherwise.
4. One identifier outranks any number of classes, and one class outranks any number of names.
5. A node gets an explanation exactly when it doesn't match, and the part that's blamed really is the one that failed. A `:has` is blamed whole, on the node that it was asked of.
6. Nothing that a user types crashes or hangs the program that asked, however deep or wide the tree. So neither a match nor a pick walks the same nodes again for each candidate.
7. Picking gives exactly the nodes at or under the start that match when tested one by one, each once, in outline order. Picking just the first stops the walk there.
8. Testing one node never asks for children, unless the selector has `:has` or `:empty`.
9. A tree that doesn't say what a node's first child is fails to build.

## Other rules
Where SPEC.md and README.md are silent, the package follows CSS.
- A declared state replaces only the spelling that was declared. With one named `root`, `:ROOT` still means the built-in one, and so for `has` and `empty`.
- A byte order mark isn't skipped. As in CSS's syntax, it's a letter of a name, so a selector that starts with one silently matches nothing. Strip it when you read a file.
- Only a line feed ends a line in an error's position, and not a lone carriage return or a form feed.
- The claims' condition, `is_in_tree`, isn't exported, since that would make the proofs' terms part of the interface.
