# Reviews

## 2027-01-07, at fa43af2
One bug, about time. No wrong answer or panic was found.

### Bug: a parent's attribute is searched again for each of its children
**Input.** A `list` has 200,000 `row` children. Its attribute `t` names them all, as a list of selected or owned rows would: `r0 r1 … r199999`, which is 1.5 MB. No places are supplied. Pick `list[t~=zzz] > row` from the top.

**Right answer.** No nodes, in well under a second. There's one attribute to search, and `list[t~=zzz] row` gives the same answer in 7 ms. README.md says that a pick takes time in proportion to the parts times the nodes, with no exception for this. Rule 6 in NOTES.md says that nothing a user types hangs the program, however wide the tree.

**What it did.** It gave the right nodes after 235 s. The time grows with the square of the list: 3.7 s for 25,000 rows, 14 s for 50,000, and about 60 s for 100,000. With a fixed attribute of 100 KB, 100,000 rows take 11 s.

One match does it too. On the last of 100,000 rows, `:is(list[t~=zzz] > row) ~ row` takes 57 s, and 5 ms without the `>`.

### For the owner to decide
These follow README.md or NOTES.md, but could hurt a user.
1. **Should `:is` and `:where` silently skip valid CSS that the package doesn't read?** Take an `a` with the children `b` and `c`. `:is(a, /* old */ b)` picks only the `a`, and `:not(:is(b /* x */))` picks all three, `b` included. So does `:not(:is(b:nth-child(1 of b)))`. A browser would read each of these, and the ticket expects pasted selectors. A caller can't learn that a choice was skipped. Likewise `:not(:is(:hovr))` is an error, but `:not(:is(::hovr))` picks every node.
2. **Is the cost of `-of-type` still acceptable when siblings all have different names,** as an object's keys do? Among 100,000, picking `:first-of-type` takes 48 s and `:only-of-type` 104 s, and one match of `:nth-of-type(odd).x ~ *` takes 45 s. An earlier ticket allowed this, but rule 6 has no exception for it, and limiting the length of a stranger's text doesn't help.

These were settled earlier, and behave as they're described:
- A byte order mark before `a` makes it match nothing, with no error.
- A wrong `place` gives wrong answers, and a circle of parents hangs a match.
- Testing `.a ~ row` on 100,000 rows one by one takes 30 s, where a pick takes 11 ms.
- A hundred searches over 100,000 nodes take roughly 500 to 700 MB.

### What was tried
All of it ran in programs that added the package by `stet add`.
- 160,000 random selectors and lists, many of them damaged, were compared with a parser and a matcher written separately in Python. About 71,000 were valid. They agreed on what's refused or skipped, where an unknown pseudo-class is, specificities, picks, first picks and whole mismatches. Every error's line and column fitted its offset. The trees were random, with and without places, and some states replaced built-in names.
- Edges: 64-bit formulas, 32 and 33 levels in kept and skipped choices, empty text and lists, and texts of up to 4 MB with unclosed quotes and parentheses. Each parsed in under a second.
- 2,520 random nested selectors were picked and matched on trees of 30,000 nodes in seven shapes. The slowest took 22 ms.
- The README's example builds, releases and prints what it says, and the demo runs.
