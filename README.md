# patterns
Turns prioritised patterns over variants, tuples and ranges into a decision tree, and reports the rows that can never be chosen and concrete values that no row covers. A compiler can check match expressions with it, and an insurer can audit eligibility rules.

Add it to your project with `stet add PATH/TO/THIS/FOLDER acme/patterns`, where `acme` is any scope that you like.

```stet
import acme/patterns { Case, Row, Shape, analyse }

fn main() {
  smoker = Shape.variant([Case { name: "no" }, Case { name: "yes" }])
  rows: List<Row<Text>> = [
    Row { pattern: :tuple([:range(0, 17), :wildcard]), outcome: "too young" },
    Row { pattern: :tuple([:range(18, 120), :case("no", [])]), outcome: "accept" },
    Row { pattern: :tuple([:range(16, 25), :case("no", [])]), outcome: "student rate" },
  ]

  table = analyse(:tuple([:range(0, 120), smoker]), rows)
  Console.print("{table.unreachable}")  // [2], which rows 0 and 1 hide together
  Console.print("{table.uncovered}")  // [(18, yes), (26, yes)]

  // The table asks about the parts of your value that it needs.
  outcome = table.select(path => if path == [0] { :number(30) } else { :case("no") })
  Console.print(outcome else "no rule applies")  // accept
}
```
demo/main.stet is a longer example, which also prints its tree.

## Shapes and patterns
| Shape | Patterns for it, besides `:wildcard` |
|-|-|
| `:range(low, high)`, which includes both ends | `:number(n)`, `:range(low, high)` |
| `:tuple(fields)` | `:tuple(fields)` |
| `:variant([Case { name, fields }, …])` | `:case(name, fields)` |
| `:named(name)` | Those of its definition |

For "this or that", write a row for each. For a recursive shape, name it, and pass the definitions:

```stet
list = Shape.variant([Case { name: "nil" }, Case { name: "cons", fields: [:range(0, 9), :named("list")] }])
only_empty = Row { pattern: :case("nil", []), outcome: 0 }
lists = analyse(:named("list"), [only_empty], Map.of_pairs([("list", list)]))
Console.print("{lists.uncovered}")  // [cons(0, nil)]
```

## What you get
Rows and fields are numbered from 0. A *path* has the index of each field on the way to a part of a value, so `[]` is the whole value, and `[2, 0]` is the first field of its third.

| On the table | What it is |
|-|-|
| `unreachable` | The rows that no value selects. |
| `uncovered` | Different values that match no row. It's empty only if there's no gap. It's a sample, so analyse again after you fill those. |
| `select(inspect)`, `select_row(inspect)` | The outcome or the number of the first matching row, or none. `inspect` is given a path, and returns `:number(n)` or `:case(name)`. It may fail. It's only asked about parts that the value has, and about each at most once. |
| `root()`, `node(number)`, `node_count()` | The tree, for generating code. Equal subtrees are one node. |
| `outcomes` | Each row's outcome, which can be of any type that holds no borrows. |

## Failures and limits
An analysis gives its whole answer, or fails. Each failure prints as a sentence.

| Failure | When |
|-|-|
| `BadShape` | A name is undefined or only names itself, a range is backward, or a case is repeated. |
| `BadPattern` | A pattern doesn't fit its shape. It has the row, the path and the fault. |
| `TooMuchWork` | The analysis needs more than `max_steps`. |
| `TooManyTests`, `TooDeep` | The rows look at 2,000 or more parts of one value, or a pattern or an example is more than 2,000 levels deep. These protect the stack. |
| `BadReading` | In `select`, `inspect` returned something that the shape doesn't allow. |

Analysis can take exponential time. To change the limits, pass `limits: Limits { max_steps: 1_000_000, max_examples: 3 }`. The defaults are 100 million steps and 10 examples. In our measurements those steps took up to 3 seconds, and usually under 750 MB. But a step can hold up to 40 bytes, which is 4 GB in all, so lower them if strangers write the tables. Checking the shape and the patterns takes no steps, and only time and memory in proportion to their size. 100,000 rows of different numbers took 0.2 seconds, and 200 overlapping rules on 8 columns took 2.

## What's proved
The package reduces each value to a list of numbers, and each row to ranges that those must be in. For any table in that form, if the analysis finishes:
- Running the tree selects the same row as trying each in order, and none only if no row matches.
- A row is listed as unreachable exactly when no value selects it.
- No row matches anything in a gap that's found, and a gap is found whenever some value matches no row.

The claims are on `solve` in core/solve.stet, and in proved.stet.

## What's only tested
- Getting to that form and back, which is everything in shapes/ and patterns.stet: checking shapes and patterns, finding the cases that have no values, reducing patterns and readings to numbers, and turning a gap into an example.
- That `inspect` is only asked about parts that exist, and once each, that the examples differ, and what `node` returns.
- The limits, and that nothing panics.

tests/ compares the whole package with a plain model on thousands of random tables, including recursive and empty shapes. For each, it tries every value down to the depth of the patterns. test/large_tables.stet runs the large tables.
