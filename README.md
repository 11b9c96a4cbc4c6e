# patterns
This package checks and runs tables of rules. You describe the shape of your data as variants, tuples and integer ranges, and give it rows of patterns in priority order. It builds a decision tree that selects the first matching row. It also reports the rows that can never be chosen, the alternatives that do nothing, and concrete values that no row covers. A compiler can check match expressions with it, and an insurer can audit eligibility rules.

Add it to your project with `stet add PATH/TO/THIS/FOLDER acme/patterns`, where `acme` is any scope that you like.

## Analysing a table and selecting a row
Call `analyse` with a shape and its rows, and then call the table's `select` for each of your values.

Your values can be of any type, since `select` takes a function that answers questions about one. Each question is a *path*, which has the index of each field on the way to a part of the value. Rows and fields are numbered from 0, so `[]` is the whole value, `[1]` is its second field, and `[2, 0]` is the first field of its third. Your function replies with the `:number(n)` or the `:case(name)` that's there.

```stet
import acme/patterns { Case, Row, Shape, analyse }

fn main() {
  // An applicant has an age, and either smokes or doesn't.
  smoker = Shape.variant([Case { name: "no" }, Case { name: "yes" }])
  applicant = Shape.tuple([:range(0, 120), smoker])
  rows: List<Row<Text>> = [
    Row { pattern: :tuple([:range(0, 17), :wildcard]), outcome: "too young" },
    Row { pattern: :tuple([:range(18, 120), :case("no", [])]), outcome: "accept" },
    Row { pattern: :tuple([:range(16, 25), :case("no", [])]), outcome: "student rate" },
  ]

  table = analyse(applicant, rows)
  Console.print("unreachable: {table.unreachable}")
  Console.print("uncovered: {table.uncovered}")

  // This applicant is 30, and doesn't smoke.
  outcome = table.select(path => if path == [0] { :number(30) } else { :case("no") })
  Console.print(outcome else "no rule applies")
}
```
Rows 0 and 1 together hide the student rate, and no row covers an adult who smokes, so it prints:
```text
unreachable: [2]
uncovered: [(18, yes), (26, yes)]
accept
```
demo/main.stet is a longer example, which also prints its tree.

## What you get
| On the table | What it gives you |
|-|-|
| `select(inspect)`, `select_row(inspect)` | These return the outcome or the number of the first matching row, or none. Your function `inspect` is only asked about parts that the value has, and about each at most once. It may fail. |
| `unreachable` | This lists the rows that no value selects. |
| `uncovered` | This lists different values that match no row, and is empty only if there's no gap. It's a sample, so analyse again after you cover those. |
| `unused` | This lists the alternatives that do nothing, as Choices explains below. Each prints as a sentence. |
| `root()`, `node(number)`, `node_count()` | These give the tree, for generating code. Subtrees with the same paths, branches and rows are one node, whichever cases they're inside. So a field can be tested with no test of its variant. A branch's label is a `Choice`, which has nothing to do with the pattern `:choice`. |
| `outcomes` | This has each row's outcome, which can be of any type that holds no borrows. |

## Shapes and patterns
Each row's pattern has to fit the table's shape. `:wildcard` fits any shape, and matches every value.

| Shape | Patterns for it, besides `:wildcard` and `:choice` |
|-|-|
| `:range(low, high)`, which includes both ends | `:number(n)`, `:range(low, high)` |
| `:tuple(fields)` | `:tuple(fields)` |
| `:variant([Case { name, fields }, …])` | `:case(name, fields)` |
| `:named(name)` | Those of its definition |

For a recursive shape, name it, and pass the definitions:

```stet
import acme/patterns { Case, Row, Shape, analyse }

fn main() {
  list = Shape.variant([
    Case { name: "nil" },
    Case { name: "cons", fields: [:range(0, 9), :named("list")] },
  ])

  only_empty = Row { pattern: :case("nil", []), outcome: 0 }
  table = analyse(:named("list"), [only_empty], Map.of_pairs([("list", list)]))
  Console.print("{table.uncovered}")
}
```
```text
[cons(0, nil)]
```

## Choices
For "this or that", write `:choice(alternatives)`, which matches when any of them does. It can stand wherever a pattern can, also inside another choice, and needs at least one alternative.

```stet
import acme/patterns { Row, analyse }

fn main() {
  rows: List<Row<Text>> = [
    Row { pattern: :range(0, 17), outcome: "too young" },
    Row { pattern: :choice([:range(18, 25), :number(16), :range(65, 120)]), outcome: "discount" },
  ]

  for alternative in analyse(:range(0, 120), rows).unused { Console.print("{alternative}") }
}
```
```text
in row 1, the alternative at [1] is unused
```

A value that selects a row *takes* the first alternative that matches it at each of the row's outermost choices, and likewise inside each alternative that it takes. An alternative is *unused* if no such value takes it, whether that's because of earlier rows, earlier alternatives or the shape.

`unused` has the `row` and the `place` of each one, by row and then as written. A *place* is like a path into the row's pattern, but has the index of each alternative on the way too. The list leaves out whatever is inside an unreachable row or another unused alternative. You can delete all those that are listed at once, and every value still selects the same row.

## Asking about one part first
Some parts of a value cost more to find out than others. To have the tree start with a cheap one, call `analyse_asking_first` with that part's path. It takes `definitions` and `limits` after the path, and returns the same kind of table as `analyse`.

```stet
import acme/patterns { Case, Row, Shape, analyse_asking_first }

fn main() {
  product = Shape.variant([Case { name: "term" }, Case { name: "whole" }])
  rows: List<Row<Text>> = [
    Row { pattern: :tuple([:range(300, 579), :case("whole", [])]), outcome: "decline" },
    Row { pattern: :wildcard, outcome: "accept" },
  ]

  // The product, at [1], is on the form. The credit score, at [0], has to be bought.
  table = analyse_asking_first(:tuple([:range(300, 850), product]), rows, [1])
  decision = table.select(path => {
    Console.print("asked {path}")
    if path == [1] { :case("term") } else { :number(500) }
  })

  Console.print(decision else "no rule applies")
}
```
A table from `analyse` would ask for the score and then the product, but this one prints:
```text
asked [1]
accept
```

The part is tested first even if the first row doesn't look at it, and then the tree picks its tests as usual. Like any test, it's left out if its branches are all the same. A part inside a variant may have to wait for that variant, as the fine print at the end explains.

Naming a part never changes the row that a value selects, the unreachable rows, the unused alternatives, or whether you get an example. It can change which examples you get, the tree's size and the steps that it takes, so a table may fit the limits one way and not the other.

## Failures and limits
An analysis gives its whole answer, or fails. Each failure prints as a sentence.

| Failure | When |
|-|-|
| `BadShape` | A name is undefined or only names itself, a range is backward, or a case is repeated. |
| `BadPattern` | A pattern doesn't fit its shape, or a choice has no alternatives. It has the row, the path, the place and the fault. |
| `BadPath` | In `analyse_asking_first`, no value of the shape has a number or a case at the `path`. An ill-formed shape or row is reported ahead of it. |
| `TooMuchWork` | The analysis needs more than `max_steps`. |
| `TooManyTests` | The rows look at 2,000 or more parts of one value. This limit and the next two protect the stack. |
| `PatternTooDeep` | A pattern is more than 2,000 levels deep. Each choice is a level. It has the `row`. |
| `ExampleTooDeep` | An uncovered example is more than 2,000 levels deep. |
| `BadReading` | In `select`, `inspect` returned something that the shape doesn't allow. |

Analysis can take exponential time. To change the limits, pass `limits: Limits { max_steps: 1_000_000, max_examples: 3 }`. The defaults are 100 million steps and 10 examples. Allow 40 bytes a step, which is 4 GB in all, whatever `max_examples` is, besides memory in proportion to your table. Lower the steps if strangers write the tables. An example takes about a dozen steps for each of its pieces, and more if its cases have long names or come in many different sizes. Choices take steps too, and so does each index of each place in `unused`. Checking the shape and the patterns takes no steps, and only time and memory roughly in proportion to their size. Checking a named path takes a step for each tuple or case that it could pass through at each level.

In optimised native builds, made by `stet build`, 100,000 rows of different numbers took 0.2 seconds, as did a choice of 50,000, and 200 overlapping rules on 8 columns took 2. This is the most that we've seen the default steps take:

| Build | Time | Memory |
|-|-|-|
| Native | 6 seconds | 1.7 GB |
| Wasm, as a development build by `stet run --wasm` | 9 seconds | 2.3 GB |
| JavaScript, as a development build by `stet run --js` | 20 seconds | 2.5 GB |

We haven't measured it in a browser.

## What's proved
For every shape, set of definitions and list of rows, if `analyse` returns a table, or `analyse_asking_first` does for any path:
- A row is in `unreachable` exactly when no value of the shape selects it.
- An entry is in `unused` exactly when it's an alternative of a reachable row, no value that selects the row takes it, and it isn't inside another such alternative.
- With all of those deleted, every choice still has an alternative, and every value of the shape selects the same row as before.
- Every example in `uncovered` is a value of the shape, and matches no row. There's at least one whenever some value matches no row.

Naming a part never changes the row that a value selects, the unreachable rows, the unused alternatives, or whether you get an example, as long as you get a table both ways.

For ill-formed rows and paths:
- A row that doesn't fit the shape is never accepted, and `BadPattern` always names the first such row.
- A path is only accepted if some value of the shape has a number or a case there. You only get `BadPath` if no value has, and every row fits the shape. It gives the path that you named.

For every value of the shape, as long as `inspect` tells the truth about it:
- `select_row` gives the first row that matches, and `select` its outcome. They give none only if no row matches, and never fail with `BadReading`.
- `inspect` is only asked about a number or a case that the value has, and never twice about the same path.

For every value of the shape, following `node` from `root()` ends at the first row that matches, or at `:no_row` if none does. Each test on the way is about a number or a case that the value has, and has a branch that fits it.

For any input, well formed or not, no call panics, runs forever or recurses past a fixed depth. That leaves out running out of memory, whatever your `inspect` does, and a call of `node` with a number that isn't below `node_count()`, which panics. A native program that imports the package can say `must not panic` and `must terminate`, and its release then checks that the deepest calls fit on its stack.

The claims are on `Table`, `analyse`, `analyse_asking_first`, `select`, `select_row`, `root` and `node` in patterns.stet, and those about several calls are in proved.stet. shapes/meaning.stet defines their words, such as "has this shape", "matches" and "takes", apart from the code.

### Where the proofs stop
- They don't say that a table is ever accepted, or how long that takes. That you only get `BadShape` or a limit's failure for good reason is only tested.
- They don't say which row a value outside the shape selects, so check your values first. `select` only checks the parts that it asks about. If the shape's ages are 18 to 65, a row for 18 to 65 needs no test of the age, and so an age of 12 can select it.
- They're checked for the outcome types that this project uses, such as Int and Text, and for an `inspect` that may give any reply or fail (proved.stet). The code never looks inside an outcome.
- The rules about `inspect` are proved of the one helper that calls it, `ask`. It's only tested that `ask` passes each question on once, unchanged, and that nothing else calls `inspect`.
- They don't show that the deepest calls fit on the stack in JavaScript or Wasm, so `must not panic` is refused there. The deepest tables pass our tests on both, but a browser with less stack could overflow it on a table that's hundreds of levels or tests deep.

`stet add` doesn't run the proofs, so it still counts some panics, guards and loops that they rule out. `stet prove deps` runs them. Your own release proves again the ones that keep the package from panicking, which took about 90 seconds with an empty cache, and 2 after that.

## What's only tested
The tests check these, but no proof covers them:
- That a well-formed table within the limits is accepted, and that a shape is refused exactly when it's ill-formed.
- The details of a failure: the fault, the path, the place and the definition that it names, and the row of a pattern that's too deep. That a reading which the shape doesn't allow is refused.
- That `unreachable` and `unused` are in order, with nothing twice, and how an unused alternative prints. That the examples differ, are simple and are no more than `max_examples`, and how they print.
- That a test has at least two branches and only one that fits, that no test sends all its branches to one node, and that no two nodes read the same.
- That spelling out a wildcard, apart from the spellings that are listed in the fine print, or adding a row that matches nothing, doesn't change the tree or the examples.
- That choices among numbers and cases aren't multiplied out, and that `analyse` accepts a table again once its unused alternatives are deleted.
- That a named part is tested first, or else after only the variants around it, and that the other tests then come in their usual order.
- The limits, the steps that an example takes, and the memory that a step can take. The tests only measure memory in native builds.

tests/ compares the whole package with a plain model on thousands of random tables. They have recursive and empty shapes, definitions of every kind, numbers from all over Int, up to 150 rows, nested choices, variants whose cases are alike, and each kind of fault. For each well-formed one, it tries a value of every sort that the patterns can tell apart, with and without a named part. test/large_tables.stet runs the large tables, test/importer.sh releases a program that imports the package, test/readme.sh runs this page's examples, and test/web_stack.sh runs the deepest tables as JavaScript and Wasm. slow/strict_importer.sh, which is run by hand, releases a program that has `must not panic` and `must terminate`.

## Fine print
Here `a | b` is a choice, and `_` is a wildcard.

### When the spelling of a pattern matters
A choice is tested as one set of numbers, however it's nested or ordered, if it only has numbers, ranges, wildcards, cases without fields, cases whose fields are all `:wildcard`, and other such choices. So a row can have many large ones. The steps of each grow with its separate ranges, times the size of the rows that can still match there. One that covers everything, such as `none | some(_)`, counts as a wildcard, and so does a range that has all of its shape's numbers.

Any other choice copies the rest of its row for each alternative, so several in one row take exponential work. That happens in two cases:
- An alternative is a tuple, as in `(0, _) | (1, _)`, or even `(_, _)`.
- A case has a field that isn't written as `:wildcard`, as in `none | some(0 to 9)` or `none | some(no | yes)`, even if that field matches everything.

Such a choice can change the tree, the examples and the steps even if it matches every value, and the order of its alternatives can too. So can writing any choice as several rows.

### When a named part is inside a variant
The part still comes first if every value has it, always with the same range or the same list of cases. So if a rating is `good(age)` or `poor(age)`, you can be asked for the age without the rating. Two lists of cases are the same if they have the same names in the same order, leaving out any case that has no values. Their fields may differ.

For any other part, the variants around it are tested ahead of it, outermost first. That's so if some case lacks it, since your function is never asked about a part that isn't there, and also if one case's ages go to 120 and another's to 99. A path that several cases have names that part in each of them.
