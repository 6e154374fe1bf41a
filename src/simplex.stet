// A small linear program: find amounts of the columns, none negative, that add up to the target in
// every row at the least cost. Columns can be added as it runs.
//
// This is the revised simplex method, with the basis's inverse kept whole. It's in floating point,
// so its answers only steer the search, and no verdict depends on their being right. But they do
// decide which plan is found, so every sum here keeps the order of plain_simplex.tests.
import cpu/simd512
import ./columns { Choice, Columns, Entry, Leaders }

// A column is worth bringing in only if it saves more than this for each unit.
pub const least_saving = 1e-9

// Dividing by anything smaller would magnify rounding errors too much.
const least_pivot = 1e-7

// Rows are worked on in blocks of eight, and the last block is filled out with rows of zeros.
type Block = [F64; 8]

// A column of the inverse that a pivot changes, and the multiple of the direction that it gains.
data Change { column: Size, factor: F64 }

pub type Simplex {
  rows: Size,
  spare_rows: Size,
  slack_costs: List<F64>,
  spare_costs: List<F64>,  // 0 for a row that has a spare column, and otherwise infinite
  added: Columns = Columns.new(),
  entry_count: Int,

  // A strip for each block of rows, which has that block of every column.
  inverse: List<Block>,

  // The column to bring in next. It's kept up to date, so adding a column only prices that one.
  next: Choice = Choice { number: 0, saving: 0.0 },

  // Scratch space.
  direction: List<Block>,
  moving: List<Size>,  // the blocks where the direction isn't all zeros
  changes: List<Change>,
  is_sweeping_up: Bool = true,

  // For each row, a column that's in use, and how much of it.
  pub readonly basis: List<Int>,
  pub readonly amounts: List<F64>,

  // What one more unit of each row's target would cost.
  pub readonly prices: List<F64>,
}

// Column r is made for row r: it has a single 1 there, and costs slack_costs[r]. Those columns are
// the first solution. Next, each of the first `spare_rows` rows has a free column with a single -1,
// which lets it go over its target.
pub fn Simplex.new(targets: [F64], slack_costs: [F64], spare_rows: Size) -> Simplex {
  require targets.size == slack_costs.size, spare_rows <= targets.size

  rows = targets.size
  blocks = rows.ceil_div(8)
  var inverse = List.filled(blocks * rows, [0.0; 8])
  for row in 0..rows { inverse[row / 8 * rows + row][row % 8] = 1.0 }

  var program = Simplex {
    rows,
    spare_rows,
    slack_costs: padded(slack_costs, blocks, 0.0),
    spare_costs: List.filled_by(blocks * 8, row => if row < spare_rows {
      0.0
    } else {
      F64.infinity()
    }),
    entry_count: rows + spare_rows,
    inverse,
    direction: List.filled(blocks, [0.0; 8]),
    moving: List.filled(blocks, 0),
    changes: List.filled(rows, Change { column: 0, factor: 0.0 }),
    basis: List.filled_by(rows, row => row),
    amounts: padded(targets, blocks, 0.0),
    prices: padded(slack_costs, blocks, 0.0),
  }

  program.reprice()
  program
}

fn padded(numbers: [F64], blocks: Int, filler: F64) -> List<F64> {
  List.filled_by(blocks * 8, i => numbers.get(i) else filler)
}

pub fn Simplex.column_count(self) -> Int { @rows + @spare_rows + @added.count() }

pub fn Simplex.add_column(edit self, cost: F64, entries: [Entry]) {
  (number, saving) = (@column_count(), @saving(cost, entries))
  if saving > @next.saving { @next = Choice { number, saving } }
  @added.add(number, cost, entries)
  @entry_count += entries.size
}

// How much each unit of such a column would take off the total cost.
pub inline fn Simplex.saving(self, cost: F64, entries: [Entry]) -> F64 {
  var saving = -cost
  for entry in entries { saving += entry.amount * @prices[entry.row] }
  saving
}

// The measure by which a pivot is charged to the budget.
pub fn Simplex.size(self) -> Int { @rows * @rows + 4 * @entry_count }

pub inline fn Simplex.each_entry(self, column: Int, visit: fn(Entry)) {
  if column < @rows {
    visit(Entry { row: column, amount: 1.0 })
  } else if column < @rows + @spare_rows {
    visit(Entry { row: column - @rows, amount: -1.0 })
  } else {
    @added.each_entry(column - @rows - @spare_rows, visit)
  }
}

// Brings in the column that saves most. Returns false if none can help.
pub fn Simplex.improve(edit self) -> Bool {
  if @next.saving <= least_saving { return false }

  moving = @find_direction()
  leaving = first_to_run_out(@amounts, @direction, @moving[..moving]) else return false
  @pivot(leaving, moving)
  @reprice()
  true
}

simd fn Simplex.reprice(edit self) {
  simd512.enable()

  var leaders = Leaders {}
  @price_own_columns(edit leaders)
  @added.price(@prices, edit leaders)
  @next = leaders.winner()
}

inline fn Simplex.price_own_columns(self, edit leaders: Leaders) {
  (prices, slack_costs, spare_costs) = (@prices[..], @slack_costs[..], @spare_costs[..])
  for block in 0..prices.size / 8 {
    var slacks = [0.0; 8], spares = [0.0; 8], numbers = [0; 8]
    for k in 0..8 {
      slacks[k] = prices[block * 8 + k] - slack_costs[block * 8 + k]
    }

    for k in 0..8 {
      spares[k] = -spare_costs[block * 8 + k] - prices[block * 8 + k]
    }

    for k in 0..8 { numbers[k] = block * 8 + k }
    leaders.challenge(slacks, numbers)
    for k in 0..8 { numbers[k] += @rows }
    leaders.challenge(spares, numbers)
  }
}

// Works out how fast each row's amount falls as the next column grows. Returns how many blocks
// move.
simd fn Simplex.find_direction(edit self) -> Size {
  simd512.enable()

  var direction = replace(edit @direction, [])
  for edit block in direction { block = [0.0; 8] }
  @each_entry(@next.number, entry => {
    for index, edit block in direction {
      add_scaled(edit block, @inverse[index * @rows + entry.row], entry.amount)
    }
  })

  var moving: Size = 0
  for index, block in direction {
    var is_moving: u8 = 0
    for k in 0..8 {
      is_moving |= if block[k] != 0.0 { u8(1) << k } else { 0 }
    }

    @moving[moving] = index
    moving += Int(is_moving != 0)
  }

  @direction = direction
  moving
}

// The row whose amount reaches 0 first, as the new column grows.
simd fn first_to_run_out(amounts: [F64], direction: [Block], moving: [Size]) -> Size? {
  simd512.enable()

  var soonest = [F64.infinity(); 8], blocks = [0; 8]
  for index in moving {
    (rates, left) = (direction[index], amounts[index * 8..][..8])
    for k in 0..8 {
      // The small extra settles ties in favor of the larger pivot.
      when = ((if left[k] < 0.0 { 0.0 } else { left[k] }) + 1e-11) / rates[k]
      is_sooner = (rates[k] >= least_pivot) & (when < soonest[k])
      soonest[k] = if is_sooner { when } else { soonest[k] }
      blocks[k] = if is_sooner { index } else { blocks[k] }
    }
  }

  var least = F64.infinity(), first = Int.max_value()
  for k in 0..8 {
    least = if soonest[k] < least { soonest[k] } else { least }
  }

  for k in 0..8 {
    first = min(first, if soonest[k] == least { blocks[k] * 8 + k } else { Int.max_value() })
  }

  if least < F64.infinity() { first } else { none }
}

simd fn Simplex.pivot(edit self, leaving: Size, moving: Size) {
  simd512.enable()

  (home, lane, rows) = (leaving / 8, leaving % 8, @rows)
  rate = @direction[home][lane]
  amount = max(@amounts[leaving], 0.0) / rate
  for index in @moving[..moving] {
    edit amounts = @amounts[index * 8..][..8]
    for k in 0..8 { amounts[k] += @direction[index][k] * -amount }
  }

  @amounts[leaving] = amount
  @basis[leaving] = @next.number

  var count: Size = 0
  for column, block in @inverse.chunk(home, rows) {
    @changes[count] = Change { column, factor: block[lane] }
    count += Int(block[lane] != 0.0)
  }

  edit changes = @changes[..count]
  for edit change in changes {
    factor = change.factor / rate
    @prices[change.column] -= @next.saving * factor
    change.factor = -factor
  }

  // The inverse is a little too large for the fastest cache, so each sweep starts where the last
  // one ended.
  for i in 0..moving {
    index = @moving[if @is_sweeping_up { i } else { moving - 1 - i }]
    update_strip(edit @inverse.chunk(index, rows), changes, @direction[index])
  }

  @is_sweeping_up = not @is_sweeping_up
  edit strip = @inverse.chunk(home, rows)
  for change in changes { strip[change.column][lane] = -change.factor }
}

inline fn update_strip(edit strip: [Block], changes: [Change], direction: Block) {
  var rates = [0.0; 8]
  for k in 0..8 { rates[k] = direction[k] }
  for change in changes { add_scaled(edit strip[change.column], rates, change.factor) }
}

inline fn add_scaled(edit sums: Block, terms: Block, factor: F64) {
  for k in 0..8 { sums[k] += terms[k] * factor }
}
