# Reviews

## 2027-01-06, of 3c3ae6d
I found two bugs. Both make the tree ask about a part that it needn't, and neither changes the row that's selected. Patterns are written as in the ticket: `a | b` is a choice, `_` is a wildcard, and semicolons separate rows.

### Bugs
Both use this shape, a credit rating that has to be bought, with an age in either case:

```stet
Shape.variant([Case { name: "good", fields: [:range(0, 120)] }, Case { name: "poor", fields: [:range(0, 120)] }])
```

**1. A test whose branches are all the same is kept, and equal subtrees aren't one node.**
- Input: the rows `good(0 to 17) | poor(0 to 17)`; `_`, given to `analyse`, or to `analyse_asking_first` with [0] named.
- Right answer: three nodes, whose only test is of [0], so the rating is never asked for. The ticket and NOTES.md say that a test whose branches are all the same is left out, and README.md says "Equal subtrees are one node".
- What it did: either call gives five nodes. `node(2)` and `node(3)` are identical: a test of [0] that sends 0 to 17 to node 0, and 18 to 120 to node 1. The root tests [] only to choose between those two. Selecting `good(10)` asks about [] and then [0].

**2. A named part that every value has isn't asked about first, if it's inside a variant.**
- Input: the rows `good(0 to 17) | poor(0 to 17)`; `poor(_)`; `_`, with [0] named.
- Right answer: the root tests [0], and `good(10)` selects row 0 after [0] alone. The ticket says "The tree starts with a test of that part". README.md and the open question in NOTES.md make an exception for a part that only some values have, to keep rule 5. Here every value has a number from 0 to 120 at [0], so asking for it first keeps that rule.
- What it did: the root tests []. `good(10)` selects row 0 after [] and then [0], so the rating is bought where the age would have settled it.

### For the owner to decide
NOTES.md or README.md allows each of these, but they could hurt a user. I saw each happen.
1. **Should `select` give an outcome to a value that's outside its shape?** With the shape (18 to 65, 0 to 1) and the one row `(18 to 65, 0)`, the value (12, 0) selects row 0, although the row says 18 to 65. The age is never asked for, so there's no `BadReading`.
2. **Should naming a part move its variant up, when the part then isn't tested?** The shape is (0 to 1, a variant of a and b(0 to 1)), and the rows are `(0, _)`; `(0, b(0))`; `(_, a)`. With no part named, (0, a) is only asked about [0]. With [1, 0] named, every value is asked about [1] first, yet the tree has no test of [1, 0]. Only the unreachable row 1 looks at it.
3. **Should `some(_)` in a choice be multiplied out?** Take one row with `none | some(_)` in every field, where each is a variant of none, some(0 to 120) and other. 16 fields take 366 MB for a tree of 18 nodes, and 18 fields get `TooMuchWork`.
4. **Is it all right that a few thousand plain rows on two columns are refused?** For the shape (0 to 1,000,000, 0 to 1), the 5,000 rows `(0 to n, 1)`, for n from 0, get `TooMuchWork`. With [1] named they take 5 ms.
5. **Should one huge example refuse the whole analysis?** Take a variant of big, ok and small, where big holds 2^30 numbers, and the one row `ok`. It gets `TooMuchWork` even with `max_examples: 1`, though `small` would do.
6. **Should `TooDeep` say more?** A pattern of 2,001 levels prints "the value is nested too deeply", with no row or limit.

### What I tried
All of it was through callers in a native build. I didn't try JavaScript or Wasm.
- 30,000 random tables against a brute-force model of my own, on every value, each with no part named and with two paths. They had nested choices, empty variants and tuples, and numbers at both ends of Int. The selected rows, unreachable rows, unused alternatives, examples and refused paths were all right, and no part was asked about twice or when it wasn't there.
- The same tables on 68e5e1b, before the ticket. With no part named, the trees and the examples are the same.
- Rows of 1,998 to 2,001 columns, list items or nested choices, with a part named, and the deepest lists inside tasks.
- A pattern, a shape, a path, a value and a chain of names, each a million deep. Paths with the largest and smallest Int, `max_steps` of 0 and 1, and empty or look-alike case names.
- Up to 40,000 rows or 20,000 alternatives, timed with and without a named part. Nothing crashed, and nothing took more than about 2 seconds or 1.4 GB.
- slow/strict_importer.sh, which passes.

### What README.md calls proved
Each rule has a claim that says it. I added two gaps: nothing is proved about a value outside its shape, and a refusal by `BadShape` or a limit isn't proved to be deserved. I also reworded the gap about `inspect`, and moved the rules on refusals out of the list that begins "if `analyse` returns a table".
