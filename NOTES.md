# Notes

## Open questions
- Is a range that lies outside its shape's range, such as 200 for an age of 0 to 120, a mistake in the table or just a row that no value selects? For now the part outside is ignored, and a row with nothing left is unreachable.
- Can a value be infinite? For now it can't, so a recursive shape with no way to end has no values, and neither has a case that holds one.
- Should the default `max_steps` be lower? For now it's 100 million, at which 20 rows of 1,999 columns take 800 MB before they're refused. A machine with less would run out of memory first, against rule 6. A tenth of that would refuse 200 overlapping rules on 8 columns.
- Does the package have to be safe in every browser? For now the limits of 2,000 levels and tests suit native programs, and a deep table could overflow a small stack there, against rule 6. Limits of a few hundred should rule that out, but would hold for native programs too.
- Should an example that's too large or too deep be left out, when the table has a smaller one? For now the whole analysis is refused, as rule 6 says, though it may pass with a lower `max_examples`.

## Rules that must always hold
1. The tree picks the same row as trying each row in order, and picks none only if no row matches.
2. A row is called unreachable exactly when no value would select it, even if several earlier rows only hide it together.
3. Every uncovered example is a real value of my shape, and matches no row.
4. If my table has a gap, I get at least one example.
5. My function is only asked about parts that my value has, and about each at most once.
6. An ill-formed table, or one that takes too much work, is refused with the reason. I never get a partial answer, a crash or a hang.

## Other rules
- Only the definitions that a table's shape leads to are checked.
- Every row is checked, even a hidden one, and the first fault is the one that's reported.
- A variant with no cases is allowed, and has no values. A case that has no values needn't be covered, and a row that needs it is unreachable.
- If the whole shape has no values, every row is unreachable, and there's no gap.
- The tree tests the leftmost undecided part of the first row that can still match, and leaves out a test whose branches are all the same. It needn't be the smallest tree. A range that has all of its shape's numbers counts as a wildcard, and a row that no value matches has no effect on the tree or the examples.
- An example has the numbers nearest to 0 and the smallest cases that its gap allows. Neighbouring cases that are all missing share one example.
- `select` only checks the parts of a value that it asks about against the shape.
- A value that I build myself, more than 2,000 levels deep, prints as far as that level and then "…". An example always prints in full.
