# Notes

## Open questions
SPEC.md is a brief, so these were decided here. Where it's silent, the package follows CSS.
- **Which part failed, when several chains of nodes were tried?** The part that stopped the chain that got farthest, reading from the tested node outward.
- **Which pseudo-classes are known?** Negation, `:root`, those that count siblings, and any state that the caller declares, such as `:hover`. The rest of CSS's, such as `:has` and `:empty`, are unknown, and so are errors.
- **May negation nest without end?** No. Each level takes stack, so there's a limit, and passing it is a located error.
- **Should a broken tree be caught?** It isn't. Links in a circle can hang a match or fill memory, and a wrong `place` silently gives wrong answers. Checking would slow every match.
- **Must testing a whole list be fast?** Each call starts afresh, so `.a ~ row` on every row of a list takes the square of its length. So does a single match of `:nth-of-type(odd).a ~ *` if every sibling has its own name. Curing the first would take a call that tests many nodes.
- **Does a state named `root` replace `:ROOT` too?** No, only the spelling that was declared. The others still mean the built-in one.
- **Is a byte order mark skipped?** No. As in CSS's syntax, it's a letter of a name, so a selector that starts with one silently matches nothing. Strip it when you read a file.
- **What ends a line, in an error's position?** Only a line feed, and not a lone carriage return or a form feed.
- **May callers build proofs on the matching claims?** Only awkwardly. The claims' condition, `is_in_tree`, isn't exported, since that would make the proofs' terms part of the interface.

## Rules that must always hold
1. A pseudo-class that nobody knows is an error that points at it. It never matches silently, even inside a negation.
2. A counting formula selects exactly the positions that it describes, with negative steps too.
3. A selector matches whenever some chain of ancestors and siblings fits, even if the nearest candidate fails, and never otherwise.
4. One identifier outranks any number of classes, and one class outranks any number of names.
5. A node gets an explanation exactly when it doesn't match, and the part that's blamed really is the one that failed.
6. Nothing that a user types crashes or hangs the program that asked. So a match doesn't walk the same siblings or ancestors again for each candidate.
