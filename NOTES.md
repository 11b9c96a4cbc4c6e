# Notes

## Open questions
- Is a range that lies outside its shape's range, such as 200 for an age of 0 to 120, a mistake in the table or just a row that no value selects? For now the part outside is ignored, and a row with nothing left is unreachable.
- Can a value be infinite? For now it can't, so a recursive shape with no way to end has no values, and neither has a case that holds one.

## Rules that must always hold
1. The tree picks the same row as trying each row in order, and picks none only if no row matches.
2. A row is called unreachable exactly when no value would select it, even if several earlier rows only hide it together.
3. Every uncovered example is a real value of my shape, and matches no row.
4. If my table has a gap, I get at least one example.
5. My function is only asked about parts that my value has, and about each at most once.
6. An ill-formed table, or one that takes too much work, is refused with the reason. I never get a partial answer, a crash or a hang.
