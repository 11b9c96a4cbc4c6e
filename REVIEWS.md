# Reviews

## 2027-01-06, of 3c3ae6d
I found two bugs. Both make the tree ask about a part that it needn't, and neither changes the row that's selected. Patterns are written as in the ticket: `a | b` is a choice, `_` is a wildcard, and semicolons separate rows.

### Bugs
Both use this shape, a credit rating that has to be bought, with an age in either case:

```stet
Shape.variant([Case { name: "good", fields: [:range(0, 120)] }, Case { name: "poor", fields: [:range(0, 120)] }])
```

**1. A test whose branches are all the same is kept, and equal subtrees aren't one node.**
- Input: the rows `good(0 to 17) | poor(0 to 17)`; `_`, given to `analyse`, or to `analyse_asking_first` with [0] named.
- Right answer: three nodes, whose only test is of [0], so the rating is never asked for. The ticket and NOTES.md say that a test whose branches are all the same is left out, and README.md says "Equal subtrees are one node".
- What it did: either call gives five nodes. `node(2)` and `node(3)` are identical: a test of [0] that sends 0 to 17 to node 0, and 18 to 120 to node 1. The root tests [] only to choose between those two. Selecting `good(10)` asks about [] and then [0].

**2. A named part that every value has isn't asked about first, if it's inside a variant.**
- Input: the rows `good(0 to 17) | poor(0 to 17)`; `poor(_)`; `_`, with [0] named.
- Right answer: the root tests [0], and `good(10)` selects row 0 after [0] alone. The ticket says "The tree starts with a test of that part". README.md and the open question in NOTES.md make an exception for a part that only some values have, to keep rule 5. Here every value has a number from 0 to 120 at [0], so asking for it first keeps that rule.
- What it did: the root tests []. `good(10)` selects row 0 after [] and then [0], so the rating is bought where the age would have settled it.

### For the owner to decide
NOTES.md or README.md allows each of these, but they could hurt a user. I saw each happen.
1. **Should `select` give an outcome to a value that's outside its shape?** With the shape (18 to 65, 0 to 1) and the one row `(18 to 65, 0)`, the value (12, 0) selects row 0, although the row says 18 to 65. The age is never asked for, so there's no `BadReading`.
2. **Should naming a part move its variant up, when the part then isn't tested?** The shape is (0 to 1, a variant of a and b(0 to 1)), and the rows are `(0, _)`; `(0, b(0))`; `(_, a)`. With no part named, (0, a) is only asked about [0]. With [1, 0] named, every value is asked about [1] first, yet the tree has no test of [1, 0]. Only the unreachable row 1 looks at it.
3. **Should `some(_)` in a choice be multiplied out?** Take one row with `none | some(_)` in every field, where each is a variant of none, some(0 to 120) and other. 16 fields take 366 MB for a tree of 18 nodes, and 18 fields get `TooMuchWork`.
4. **Is it all right that a few thousand plain rows on two columns are refused?** For the shape (0 to 1,000,000, 0 to 1), the 5,000 rows `(0 to n, 1)`, for n from 0, get `TooMuchWork`. With [1] named they take 5 ms.
5. **Should one huge example refuse the whole analysis?** Take a variant of big, ok and small, where big holds 2^30 numbers, and the one row `ok`. It gets `TooMuchWork` even with `max_examples: 1`, though `small` would do.
6. **Should `TooDeep` say more?** A pattern of 2,001 levels prints "the value is nested too deeply", with no row or limit.

### What I tried
All of it was through callers in a native build. I didn't try JavaScript or Wasm.
- 30,000 random tables against a brute-force model of my own, on every value, each with no part named and with two paths. They had nested choices, empty variants and tuples, and numbers at both ends of Int. The selected rows, unreachable rows, unused alternatives, examples and refused paths were all right, and no part was asked about twice or when it wasn't there.
- The same tables on 68e5e1b, before the ticket. With no part named, the trees and the examples are the same.
- Rows of 1,998 to 2,001 columns, list items or nested choices, with a part named, and the deepest lists inside tasks.
- A pattern, a shape, a path, a value and a chain of names, each a million deep. Paths with the largest and smallest Int, `max_steps` of 0 and 1, and empty or look-alike case names.
- Up to 40,000 rows or 20,000 alternatives, timed with and without a named part. Nothing crashed, and nothing took more than about 2 seconds or 1.4 GB.
- slow/strict_importer.sh, which passes.

### What README.md calls proved
Each rule has a claim that says it. I added two gaps: nothing is proved about a value outside its shape, and a refusal by `BadShape` or a limit isn't proved to be deserved. I also reworded the gap about `inspect`, and moved the rules on refusals out of the list that begins "if `analyse` returns a table".

## 2027-01-06, second review, of 3f6f55a
I looked where the first review didn't, and found one more bug. It needs a wide table and a raised `max_examples`, and gives no wrong answer. The code hasn't changed since the first review, so its two bugs are still open.

### Bug
**3. Asking for many examples takes more memory than `max_steps` allows, and can crash.**
- Input: the shape has 513 fields, each from 0 to 999,999. The one row has 0 in the first 512, and in the last a choice of 200,000 even numbers, `0 | 2 | … | 399998`. Call `analyse` with `Limits { max_examples: 1_000_000 }`, as someone who wants every gap would. `max_steps` keeps its default.
- Right answer: `TooMuchWork`, within 4 GB. README.md says "allow 40 bytes a step, which is 4 GB in all", and the comment on `Limits` says "up to 40 bytes each". Rule 6 in NOTES.md says that too much work is refused with the reason, and is never a crash.
- What it did: a native build gave `TooMuchWork` only after taking 8.6 GB in one caller of mine, and 6.5 GB in another. By `stet run --js` the process died with "JavaScript heap out of memory", and by `stet run --wasm` with "The program ran out of memory". With the default 10 examples, a native build accepts the table in 136 MB.
- A smaller input, for a test: 129 fields, 10,000 even numbers and `Limits { max_steps: 2_000_000, max_examples: 10_000 }`. Run it in `tasks.isolated` with 100,000,000 bytes, which is 40 a step and the 20 MB that tests/memory.tests allows for the input. It's stopped with "the work ran out of memory" after 0.1 seconds.

### For the owner to decide
These follow the first review's six. I saw each happen.

7. **Should a choice that spells out a wildcard change the tree?** The shape is (a variant of none and some(0 to 9), 0 to 1). With the rows `(_, 0)`; `(none, _)`, the tree reaches row 0 by testing [1] alone. With `none | some(_)` in place of the first `_`, it tests [0] and then [1]. NOTES.md allows that, but README.md says, with no exception, that spelling out a wildcard doesn't change the tree.
8. **Should two separate block lists be refused?** The shape is two numbers from 0 to 99,999. The 5,000 rows `(n, _)` and then the 5,000 rows `(_, n)`, for even n from 0, get `TooMuchWork`. With 2,000 of each, the tree has just 4,003 nodes. This is like question 4.
9. **Should README.md say that its times and memory are for native builds?** It measured up to 4 seconds and about 1 GB for the default limits. By `stet run`, which makes development builds, I saw up to 20 seconds and 2.5 GB as JavaScript, and 9 seconds and 2.3 GB as Wasm, which may be too much for a page. Native builds took up to 6 seconds and 1.7 GB.
10. **Should a test or the demo be able to use one table inside another's `inspect`?** `rules.select(_ => :number(bands.select(_ => :number(500)) else 0))` doesn't compile in this project's folder: "other-route: This breaks a claim about `ask`". A program that gets the package by `stet add` isn't affected. There it gives the right answer, and is released even with `must not panic` and `must terminate`.

### What I tried
- JavaScript and Wasm, though not in a browser. test/large_tables.stet and 59 of the package's tests, including the random tables, pass on both.
- On all three targets, shapes and patterns 100,000 levels deep, copying, comparing and printing the deepest example, 999 choices with cases between them, and 50,000 alternatives below 1,998 tests. None overflowed the stack.
- 300,000 random tables of three or four numbers, each with a part named. Below the named test, each branch was the tree that `analyse` gives for the rows that are left, and the root only tested that part if some value's row depended on it. Respelling ranges as choices of their numbers changed neither the tree nor the examples, and no example came twice. Under small limits, each gave `TooMuchWork` or the same answer with the first few examples.
- Time and memory at the default steps, for multiplied choices, huge examples, long rows, and numbers that differ only in their high bits. With 10 examples, all stayed well under 4 GB.
- The large tables from before the ticket, on 68e5e1b and now. Their times are the same, within this machine's noise.
- Outcomes that are unique, optional, functions or tables. An `inspect` that fails or gives a bad reading, and ten tasks that wait inside `inspect` on one table. All were right.
