// A slow model of simplex.stet. The real one has to make the same pivots, and come to the same
// numbers.

// A column is worth bringing in only if it saves more than this for each unit.
pub const least_saving = 1e-9

// Dividing by anything smaller would magnify rounding errors too much.
const least_pivot = 1e-7

pub data Entry { row: Int, amount: F64 }

pub type Simplex {
  rows: Int,
  costs: List<F64>,
  entries: List<Entry>,  // for all the columns, one after another
  starts: List<Int>,     // where each column's entries start, and where the last one's end
  inverse: List<F64>,    // a column at a time
  direction: List<F64>,  // scratch space

  // For each row, a column that's in use, and how much of it.
  pub readonly basis: List<Int>,
  pub readonly amounts: List<F64>,

  // What one more unit of each row's target would cost.
  pub readonly prices: List<F64>,
}

// Column r is made for row r: it has a single 1 there, and costs slack_costs[r]. Those columns are
// the first solution.
pub fn Simplex.new(targets: [F64], slack_costs: [F64]) -> Simplex {
  require targets.size == slack_costs.size

  rows = targets.size
  var inverse = List.filled(rows * rows, 0.0)
  for row in 0..rows { inverse[row * rows + row] = 1.0 }
  Simplex {
    rows,
    costs: copy slack_costs,
    entries: List.filled_by(rows, row => Entry { row, amount: 1.0 }),
    starts: List.filled_by(rows + 1, column => column),
    inverse,
    direction: List.filled(rows, 0.0),
    basis: List.filled_by(rows, row => row),
    amounts: copy targets,
    prices: copy slack_costs,
  }
}

pub fn Simplex.column_count(self) -> Int { @costs.size }

pub fn Simplex.add_column(edit self, cost: F64, entries: [Entry]) {
  @costs.push(cost)
  @entries.extend(entries)
  @starts.push(@entries.size)
}

// How much each unit of such a column would take off the total cost.
pub inline fn Simplex.saving(self, cost: F64, entries: [Entry]) -> F64 {
  var saving = -cost
  for entry in entries { saving += entry.amount * @prices[entry.row] }
  saving
}

// Roughly how many numbers `improve` reads.
pub fn Simplex.size(self) -> Int { @rows * @rows + 4 * @entries.size }

// Brings in the column that saves most. Returns false if none can help.
pub fn Simplex.improve(edit self) -> Bool {
  var entering = 0, most = 0.0
  for column, cost in @costs {
    saving = @saving(cost, @entries[@starts[column]..@starts[column + 1]])
    if saving > most { (entering, most) = (column, saving) }
  }

  if most <= least_saving { return false }

  @direction.fill(0.0)
  for entry in @entries[@starts[entering]..@starts[entering + 1]] {
    add_scaled(edit @direction, @inverse.chunk(entry.row, @rows), entry.amount)
  }

  leaving = @first_to_run_out() else return false
  @pivot(entering, leaving, most)
  true
}

// The row whose amount reaches 0 first, as the new column grows.
fn Simplex.first_to_run_out(self) -> Int? {
  var first: Int? = none, soonest = F64.infinity()
  for row, rate in @direction {
    if rate < least_pivot { continue }

    // The small extra settles ties in favor of the larger pivot.
    when = (max(@amounts[row], 0.0) + 1e-11) / rate
    if when < soonest { (first, soonest) = (row, when) }
  }

  first
}

fn Simplex.pivot(edit self, entering: Int, leaving: Int, saving: F64) {
  rate = @direction[leaving]
  amount = max(@amounts[leaving], 0.0) / rate
  add_scaled(edit @amounts, @direction, -amount)
  @amounts[leaving] = amount
  @basis[leaving] = entering

  for row in 0..@rows {
    edit column = @inverse.chunk(row, @rows)
    if column[leaving] == 0.0 { continue }
    factor = column[leaving] / rate
    add_scaled(edit column, @direction, -factor)
    column[leaving] = factor
    @prices[row] -= saving * factor
  }
}

inline fn add_scaled(edit sums: [F64], terms: [F64], factor: F64) {
  require sums.size == terms.size

  for i in 0..sums.size { sums[i] += terms[i] * factor }
}
