# Notes

## Rules that must always hold
1. The tree picks the same row as trying each row in order, and picks none only if no row matches.
2. A row is called unreachable exactly when no value would select it, even if several earlier rows only hide it together.
3. Every uncovered example is a real value of my shape that matches no row, and I get at least one if my table has a gap.
4. My function is only asked about parts that my value has, and about each at most once.
5. An ill-formed table, or one that takes too much work, is refused with the reason. I never get a partial answer, a crash or a hang.
6. An alternative of a reachable row is listed exactly when it's unused and isn't inside another unused one. If I delete all those at once, the table is still well formed, and every value selects the same row as before.
7. Naming a part to ask about first never changes the row that a value selects, the unreachable rows, the unused alternatives, or whether I get an example.
8. Whatever the limit on examples, an analysis takes at most 40 bytes for each step allowed, besides memory in proportion to my table.
9. No two nodes of the tree read the same, and no test sends all its branches to one node. The same cases in another order are a different list, so their tests don't read the same.

## Other rules
- Only the definitions that a table's shape leads to are checked.
- Every row and every alternative is checked, even a hidden or unused one, and the first fault as written is the one that's reported.
- The part of a range that's outside its shape is ignored. A row with nothing left is unreachable, and such an alternative is unused.
- Values are finite, so a recursive shape with no way to end has no values. Neither has a variant with no cases, or a tuple or a case that holds a shape without values. All of these are allowed. They leave no gap, and a row that needs one is unreachable.
- A path that I name is checked before the tree is built. It's refused if only a case without values has it, and always if the whole shape has none.
- If no row looks at the part that I name, I get the same tree and examples as if I'd named none. Where the variants around it have to come first, they're only moved up on the way to a case in which some row looks at it, though that row may be unreachable.
- After any part that I name, the tree tests the leftmost undecided part of the first row that can still match. It takes each alternative in turn, as if it were a row, unless the choice is tested as one set of numbers. It needn't be the smallest tree.
- An example has the numbers nearest to 0 and the smallest cases that its gap allows. Neighbouring cases that are all missing share one example.
- An example that's too large or too deep refuses the whole analysis, though it may pass with a lower `max_examples`. A list of unused alternatives that takes too many steps refuses it too.
- A value that I build myself, more than 2,000 levels deep, prints as far as that level and then "…". An example always prints in full.
