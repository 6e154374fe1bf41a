import random

fn entries_of(amounts: [F64]) -> List<Entry> {
  List.filled_by(amounts.size, row => Entry { row, amount: amounts[row] })
}

fn total_cost(program: Simplex) -> F64 {
  var total = 0.0
  for row, column in program.basis { total += program.costs[column] * program.amounts[row] }
  total
}

fn is_near(a: F64, b: F64) -> Bool { (a - b).abs() < 1e-6 }

test "a column that's added later is used if it helps" {
  var program = Simplex.new([3.0, 2.0], [10.0, 10.0])
  program.add_column(1.0, entries_of([2.0, 0.0]))
  program.add_column(1.0, entries_of([0.0, 1.0]))
  while program.improve() {}
  expect is_near(total_cost(program), 3.5)

  program.add_column(1.0, entries_of([1.0, 1.0]))
  while program.improve() {}
  expect is_near(total_cost(program), 2.5)
}

// By duality, a solution is the cheapest if it meets the targets, no column saves anything at its
// prices, and the targets at those prices come to its cost.
test "it ends at a cheapest solution" (seed: u64) {
  var rng = random.new(seed)
  rows = rng.between(1, 6)
  targets = List.filled_by(rows, _ => F64(rng.below(6)))
  var program = Simplex.new(targets, List.filled(rows, 50.0))
  var columns = List.filled_by(rows, row => List.filled_by(rows, i => F64(Int(i == row))))
  for _ in 0..rng.below(15) {
    amounts = List.filled_by(rows, _ => F64(rng.between(-1, 3)))
    program.add_column(F64(rng.between(1, 9)), entries_of(amounts))
    columns.push(amounts)
  }

  while program.improve() {}

  var priced = 0.0
  for row, target in targets {
    var reached = 0.0
    for place, column in program.basis { reached += columns[column][row] * program.amounts[place] }
    expect is_near(reached, target) and program.amounts[row] > -1e-6
    priced += target * program.prices[row]
  }

  expect is_near(priced, total_cost(program))
  for column, amounts in columns {
    expect program.saving(program.costs[column], entries_of(amounts)) < 1e-6
  }
}
