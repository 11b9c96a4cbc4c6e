// An insurer audits its eligibility rules, prints their decision tree, and decides two
// applications.

import patterns { Case, Reading, Row, Shape, Table, analyse }

type Smoking = never_smoked | quit(Int) | smokes  // `quit` has the years since.
data Applicant { age: Int, smoking: Smoking }

fn applicant_shape() -> Shape {
  :tuple([
    :range(0, 120),
    :variant([
      Case { name: "never_smoked" },
      Case { name: "quit", fields: [:range(0, 100)] },
      Case { name: "smokes" },
    ]),
  ])
}

fn rules() -> List<Row<Text>> {
  [
    Row { pattern: :tuple([:range(0, 17), :wildcard]), outcome: "too young" },
    Row { pattern: :tuple([:range(18, 64), :case("never_smoked", [])]), outcome: "preferred" },
    Row { pattern: :tuple([:range(18, 64), :case("quit", [:range(5, 100)])]), outcome: "standard" },
    Row { pattern: :tuple([:range(65, 120), :wildcard]), outcome: "refer to an underwriter" },
    Row {
      pattern: :tuple([:range(60, 70), :case("never_smoked", [])]),
      outcome: "senior discount",
    },
    Row {
      pattern: :tuple([
        :wildcard,
        :choice([:case("smokes", []), :case("quit", [:range(10, 100)])]),
      ]),
      outcome: "smoker's rate",
    },
  ]
}

// The table only asks about parts that the value has, so this would mean that the shape is wrong.
data NoSuchPart { path: List<Int> }

fn inspect(applicant: Applicant, path: [Int]) -> Reading {
  match (path, applicant.smoking) {
    ([0], _) => :number(applicant.age)
    ([1], :never_smoked) => :case("never_smoked")
    ([1], :quit(_)) => :case("quit")
    ([1], :smokes) => :case("smokes")
    ([1, 0], :quit(years)) => :number(years)
    else => fail NoSuchPart { path }
  }
}

// Prints each node once, since several branches can lead to the same one.
fn print_tree(table: Table<Text>) {
  Console.print("The tree starts at node {table.root()}.")
  for number in reverse 0..table.node_count() {
    description = match table.node(number) {
      :row(row) => table.outcomes[row]
      :no_row => "no rule"
      :test(path, branches) => {
        arms = branches.map(branch => match branch.choice {
          :range(low, high) => "{low}..={high} -> {branch.next}"
          :cases(names) => "{names.join(" or ")} -> {branch.next}"
        })

        "test {path}: {arms.join(", ")}"
      }
    }

    Console.print("  {number}: {description}")
  }
}

fn main() {
  table = analyse(applicant_shape(), rules())
  for row in table.unreachable {
    Console.print("Row {row} is never chosen: {table.outcomes[row]}")
  }

  for alternative in table.unused { Console.print("A choice can be shorter: {alternative}") }
  for value in table.uncovered { Console.print("No row covers {value}") }
  print_tree(table)

  for applicant in [
    Applicant { age: 40, smoking: :quit(12) },
    Applicant { age: 40, smoking: :quit(2) },
  ] {
    outcome = table.select(path => inspect(applicant, path))
    Console.print("{applicant.age}, {applicant.smoking}: {outcome else "no rule applies"}")
  }
}
