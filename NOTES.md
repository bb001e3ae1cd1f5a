# Notes

## Open questions
SPEC.md is a brief, so these were decided here. Where it's silent, the package follows CSS.
- **Which part failed, when several chains of nodes were tried?** The part that stopped the chain that got farthest, reading from the tested node outward.
- **Which pseudo-classes are known?** Negation, `:root`, those that count siblings, and any state that the caller declares, such as `:hover`. The rest of CSS's, such as `:has` and `:empty`, are unknown, and so are errors.
- **May negation nest without end?** No. Each level takes stack, so there's a limit, and passing it is a located error.

## Rules that must always hold
1. A pseudo-class that nobody knows is an error that points at it. It never matches silently, even inside a negation.
2. A counting formula selects exactly the positions that it describes, with negative steps too.
3. A selector matches whenever some chain of ancestors and siblings fits, even if the nearest candidate fails, and never otherwise.
4. One identifier outranks any number of classes, and one class outranks any number of names.
5. A node gets an explanation exactly when it doesn't match, and the part that's blamed really is the one that failed.
6. Nothing that a user types crashes or hangs the program that asked.
