import random
import ./plain_simplex as plain

fn entries_of(amounts: [F64]) -> List<Entry> {
  List.filled_by(amounts.size, row => Entry { row, amount: amounts[row] })
}

fn total_cost(program: Simplex, costs: [F64]) -> F64 {
  var total = 0.0
  for row, column in program.basis { total += costs[column] * program.amounts[row] }
  total
}

fn is_near(a: F64, b: F64) -> Bool { (a - b).abs() < 1e-6 }

test "a column that's added later is used if it helps" {
  var program = Simplex.new([3.0, 2.0], [10.0, 10.0], 0)
  costs = [10.0, 10.0, 1.0, 1.0, 1.0]
  program.add_column(1.0, entries_of([2.0, 0.0]))
  program.add_column(1.0, entries_of([0.0, 1.0]))
  while program.improve() {}
  expect is_near(total_cost(program, costs), 3.5)

  program.add_column(1.0, entries_of([1.0, 1.0]))
  while program.improve() {}
  expect is_near(total_cost(program, costs), 2.5)
}

// By duality, a solution is the cheapest if it meets the targets, no column saves anything at its
// prices, and the targets at those prices come to its cost.
test "it ends at a cheapest solution" (seed: u64) {
  var rng = random.new(seed)
  rows = rng.between(1, 6)
  targets = List.filled_by(rows, _ => F64(rng.below(6)))
  var costs = List.filled(rows, 50.0)
  var program = Simplex.new(targets, costs, 0)
  var columns = List.filled_by(rows, row => List.filled_by(rows, i => F64(Int(i == row))))
  for _ in 0..rng.below(15) {
    amounts = List.filled_by(rows, _ => F64(rng.between(-1, 3)))
    cost = F64(rng.between(1, 9))
    program.add_column(cost, entries_of(amounts))
    costs.push(cost)
    columns.push(amounts)
  }

  while program.improve() {}

  var priced = 0.0
  for row, target in targets {
    var reached = 0.0
    for place, column in program.basis { reached += columns[column][row] * program.amounts[place] }
    expect is_near(reached, target) and program.amounts[row] > -1e-6
    priced += target * program.prices[row]
  }

  expect is_near(priced, total_cost(program, costs))
  for column, amounts in columns {
    expect program.saving(costs[column], entries_of(amounts)) < 1e-6
  }
}

// Small whole numbers make many ties, and dividing by them makes rounding errors.
test "it makes the plain version's pivots, and comes to exactly its numbers" (seed: u64) {
  var rng = random.new(seed)
  rows = rng.between(1, 35)
  spare_rows = rng.between(0, rows)
  targets = List.filled_by(rows, _ => F64(rng.below(9)))
  costs = List.filled_by(rows, row => if row < spare_rows { 1000.0 } else { F64(rng.below(2)) })
  var program = Simplex.new(targets, costs, spare_rows), model = plain.Simplex.new(targets, costs)
  for row in 0..spare_rows { model.add_column(0.0, [plain.Entry { row, amount: -1.0 }]) }

  for _ in 0..rng.below(40) {
    for _ in 0..rng.below(6) {
      used = rng.sample(List.filled_by(rows, row => row), rng.between(1, min(rows, 6)))
      entries = used.map(row => Entry { row, amount: F64(rng.between(-1, 3)) })
      cost = F64(rng.below(4)) / 3.0
      program.add_column(cost, entries)
      model.add_column(cost, entries.map(one => plain.Entry { row: one.row, amount: one.amount }))
    }

    for _ in 0..rng.below(8) {
      expect program.improve() == model.improve() and program.basis == model.basis
      expect program.amounts[..rows] == model.amounts[..]
        and program.prices[..rows] == model.prices[..]
      expect program.size() == model.size()
    }
  }
}
