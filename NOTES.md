# Notes

## Open questions
- Are two variants with the same cases in a different order "the same list of cases"? For now they aren't, since their tests list their branches in a different order. So those tests stay separate nodes, and a named part that has both orders comes after the variants around it. Cases that have no values are left out of the comparison, and so are the cases' fields.

## Rules that must always hold
1. The tree picks the same row as trying each row in order, and picks none only if no row matches.
2. A row is called unreachable exactly when no value would select it, even if several earlier rows only hide it together.
3. Every uncovered example is a real value of my shape, and matches no row.
4. If my table has a gap, I get at least one example.
5. My function is only asked about parts that my value has, and about each at most once.
6. An ill-formed table, or one that takes too much work, is refused with the reason. I never get a partial answer, a crash or a hang.
7. An alternative of a reachable row is listed exactly when it's unused and isn't inside another unused one.
8. If I delete all the listed alternatives at once, the table is still well formed, and every value selects the same row as before.
9. Naming a part to ask about first never changes the row that a value selects.
10. Nor does it change the unreachable rows, the unused alternatives, or whether I get an example.
11. Whatever the limit on examples, an analysis takes at most 40 bytes for each step allowed, besides memory in proportion to my table.
12. No two nodes of the tree read the same, and no test sends all its branches to one node.

## Other rules
- Only the definitions that a table's shape leads to are checked.
- Every row and every alternative is checked, even a hidden or unused one, and the first fault as written is the one that's reported.
- The part of a range that's outside its shape is ignored. A row with nothing left is unreachable, and such an alternative is unused.
- Values are finite. So a recursive shape with no way to end has no values, and neither has a case that holds one.
- A variant with no cases is allowed, and has no values. A case that has no values needn't be covered, and a row that needs it is unreachable.
- If the whole shape has no values, every row is unreachable, and there's no gap.
- A path that I name is refused if no value has a number or a case there. So it's refused inside a case that has no values, and always if the whole shape has none. It's checked after the shape and the rows, and before the tree is built. The check takes steps, so it can run out of them.
- If no row looks at the part that I name, I get the same tree and examples as if I'd named none. Where the variants around it have to come first, they're only moved up on the way to a case in which some row looks at it, though that row may be unreachable.
- After any part that I name, the tree tests the leftmost undecided part of the first row that can still match, and leaves out a test whose branches are all the same. It needn't be the smallest tree. A range that has all of its shape's numbers counts as a wildcard, and a row that no value matches has no effect on the tree or the examples.
- A choice among numbers, ranges, wildcards and cases whose fields, if any, are all written as wildcards is tested as one set of numbers, however it's nested or ordered, and counts as a wildcard if it has all of its shape's. For any other choice, the tree takes each alternative in turn, as if it were a row.
- An example has the numbers nearest to 0 and the smallest cases that its gap allows. Neighbouring cases that are all missing share one example.
- Cases that share a node of the tree can still each have their own example.
- An example that's too large or too deep refuses the whole analysis, though it may pass with a lower `max_examples`. So does a list of unused alternatives that takes too many steps.
- `select` only checks the parts of a value that it asks about against the shape.
- A value that I build myself, more than 2,000 levels deep, prints as far as that level and then "…". An example always prints in full.
