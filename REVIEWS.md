# Reviews

## 2027-01-07, at fa43af2
One bug, about time. No wrong answer or panic was found.

### Bug: a parent's attribute is searched again for each of its children
**Input.** A `list` has 200,000 `row` children. Its attribute `t` names them all, as a list of selected or owned rows would: `r0 r1 … r199999`, which is 1.5 MB. No places are supplied. Pick `list[t~=zzz] > row` from the top.

**Right answer.** No nodes, in well under a second. There's one attribute to search, and `list[t~=zzz] row` gives the same answer in 7 ms. README.md says that a pick takes time in proportion to the parts times the nodes, with no exception for this. Rule 6 in NOTES.md says that nothing a user types hangs the program, however wide the tree.

**What it did.** It gave the right nodes after 235 s. The time grows with the square of the list: 3.7 s for 25,000 rows, 14 s for 50,000, and about 60 s for 100,000. With a fixed attribute of 100 KB, 100,000 rows take 11 s.

One match does it too. On the last of 100,000 rows, `:is(list[t~=zzz] > row) ~ row` takes 57 s, and 5 ms without the `>`.

### For the owner to decide
These follow README.md or NOTES.md, but could hurt a user.
1. **Should `:is` and `:where` silently skip valid CSS that the package doesn't read?** Take an `a` with the children `b` and `c`. `:is(a, /* old */ b)` picks only the `a`, and `:not(:is(b /* x */))` picks all three, `b` included. So does `:not(:is(b:nth-child(1 of b)))`. A browser would read each of these, and the ticket expects pasted selectors. A caller can't learn that a choice was skipped. Likewise `:not(:is(:hovr))` is an error, but `:not(:is(::hovr))` picks every node.
2. **Is the cost of `-of-type` still acceptable when siblings all have different names,** as an object's keys do? Among 100,000, picking `:first-of-type` takes 48 s and `:only-of-type` 104 s, and one match of `:nth-of-type(odd).x ~ *` takes 45 s. An earlier ticket allowed this, but rule 6 has no exception for it, and limiting the length of a stranger's text doesn't help.

These were settled earlier, and behave as they're described:
- A byte order mark before `a` makes it match nothing, with no error.
- A wrong `place` gives wrong answers, and a circle of parents hangs a match.
- Testing `.a ~ row` on 100,000 rows one by one takes 30 s, where a pick takes 11 ms.
- A hundred searches over 100,000 nodes take roughly 500 to 700 MB.

### What was tried
All of it ran in programs that added the package by `stet add`.
- 160,000 random selectors and lists, many of them damaged, were compared with a parser and a matcher written separately in Python. About 71,000 were valid. They agreed on what's refused or skipped, where an unknown pseudo-class is, specificities, picks, first picks and whole mismatches. Every error's line and column fitted its offset. The trees were random, with and without places, and some states replaced built-in names.
- Edges: 64-bit formulas, 32 and 33 levels in kept and skipped choices, empty text and lists, and texts of up to 4 MB with unclosed quotes and parentheses. Each parsed in under a second.
- 2,520 random nested selectors were picked and matched on trees of 30,000 nodes in seven shapes. The slowest took 22 ms.
- The README's example builds, releases and prints what it says, and the demo runs.

## 2027-01-07, second review, at eb5b241
No new bug was found. The code hasn't changed since the review above, so its bug and its questions are still open.

### For the owner to decide
1. **Should README.md say that paths cost more memory?** It says that a search keeps about 60 bytes for each node, and the ticket relied on that in leaving memory unlimited. It also offers a path as a node, and the demo uses one. With the demo's kind of path, picking `.x ~ box` among 100,000 siblings that are 30 deep takes 35 MB, and not 6. In a chain of boxes, picking `label box` takes 103 MB at 5,000 deep, 405 MB at 10,000 and 1.6 GB at 20,000. Picking `:nth-child(odd).x`, which has no relation, takes as much, and so does one match of `:has(label)`. It isn't counted as a bug, since few real trees are that deep, but limiting the text's length doesn't help.
2. **Should a choice that's commented out still match?** Take an `a` with the children `b`, `c` and `d`. `:is(b, /* a, c, */ d)` silently picks `b` and `c`, where CSS means `b` and `d`. Outside `:is`, the same list is an error. This follows the ticket's rule for skipping, and adds to the first review's question 1: a pasted comment can turn a choice on, as well as lose one.
3. **Should a state named `is` silently spoil a nested `:is(…)`?** With that state declared, `:not(:is(b))` is an error, but `:not(:where(:is(b)))` picks every node, `b` included. Two of the ticket's rules meet here: the state replaces `:is`, and the choice that this breaks is skipped.

Two smaller things:
- With the flag `i`, a pick's time grows with the length of the selector's value. On 100,000 nodes, a value of 1 MB takes 3.5 s, and 3 ms without the flag. One of 1 KB takes 6 ms.
- As NOTES.md says, a stray quote in a skipped choice runs to the next one. So `:is([t=don't], label, [t=won't])` loses `label`, and a `:hovr` in its place isn't reported.

### What was tried
All of it ran in a scratch copy, or in programs that added the package by `stet add`.
- **Known answers.** For each of 30,000 nodes, in forests that weren't listed in outline order, a selector was built from its path. Names and values had escaped quotes, brackets, line breaks and emoji. Each picked just its node, and gave the right picks inside `:is` and `:has`, and the right specificity beside a skipped choice.
- **Other kinds of node.** Texts, lists, variants, very negative numbers, and optionals with none as the root gave the same picks, first picks, matches and mismatches as indexes. Handles spaced up to 2^46 apart were as fast.
- **Other builds.** The package's tests pass as JavaScript, as Wasm and optimized. So do those kinds of node, 32 levels of nesting, formulas beyond 2^53, and trees 50,000 deep or wide. No browser was tried. Six tasks that shared a selector got the same picks as one.
- **Large counts.** 3,000 random nested selectors that mix formulas such as `-n+15000` were picked and matched on 30,000 nodes, including siblings with no parent, and names that are rare or come in blocks. The slowest took 39 ms.
- **Speed since the ticket.** Nine picks, matches and parses take the same time as at 18434cb, before `:is` and `:where`. An `:is` of 10,000 identifiers takes as long as the plain list, which is 7 s on 100,000 nodes.
- **Odd text by hand.** This covered digits and spaces that aren't ASCII's usual ones, padded numbers, escaped pseudo-class names, and quotes, control characters and bad UTF-8 in the demo's arguments.
