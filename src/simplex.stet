// A small linear program: find amounts of the columns, none negative, that add up to the target in
// every row at the least cost. Columns can be added as it runs.
//
// This is the revised simplex method, with the basis's inverse kept whole. It's in floating point,
// so its answers only steer the search, and no verdict depends on their being right. But they do
// decide which plan is found, so every sum here keeps the order of plain_simplex.tests.
import masks
import cpu/simd512
import ./columns { Choice, Columns, Entry, Leaders }

// A column is worth bringing in only if it saves more than this for each unit.
pub const least_saving = 1e-9

// Dividing by anything smaller would magnify rounding errors too much.
const least_pivot = 1e-7

// Rows are worked on in blocks of eight, and the last block is filled out with rows of zeros.
type Block = [F64; 8]

pub type Simplex {
  rows: Size,
  spare_rows: Size,
  slack_costs: List<F64>,
  spare_costs: List<F64>,  // 0 for a row that has a spare column, and otherwise infinite
  added: Columns = Columns.new(),
  entry_count: Int,

  // A strip for each block of rows, which has that block of every column.
  inverse: List<Block>,

  // The column to bring in next. It's kept up to date, so adding a column only prices that one.
  next: Choice = Choice { number: 0, saving: 0.0 },

  // Scratch space.
  direction: List<Block>,
  moving: List<Size>,  // the blocks where the direction isn't all zeros
  factors: List<F64>,
  changed: List<u32>,
  is_sweeping_up: Bool = true,

  // For each row, a column that's in use, and how much of it.
  pub readonly basis: List<Int>,
  pub readonly amounts: List<F64>,

  // What one more unit of each row's target would cost.
  pub readonly prices: List<F64>,
}

// Column r is made for row r: it has a single 1 there, and costs slack_costs[r]. Those columns are
// the first solution. Next, each of the first `spare_rows` rows has a free column with a single -1,
// which lets it go over its target.
pub fn Simplex.new(targets: [F64], slack_costs: [F64], spare_rows: Size) -> Simplex {
  require targets.size == slack_costs.size, spare_rows <= targets.size

  rows = targets.size
  blocks = rows.ceil_div(8)
  var inverse = List.filled(blocks * rows, [0.0; 8])
  for row in 0..rows { inverse[row / 8 * rows + row][row % 8] = 1.0 }

  var program = Simplex {
    rows,
    spare_rows,
    slack_costs: zero_padded(slack_costs, blocks),
    spare_costs: List.filled_by(blocks * 8, row => if row < spare_rows {
      0.0
    } else {
      F64.infinity()
    }),
    entry_count: rows + spare_rows,
    inverse,
    direction: List.filled(blocks, [0.0; 8]),
    moving: List.filled(blocks, 0),
    factors: List.filled(blocks * 8, 0.0),
    changed: List.filled(rows, u32(0)),
    basis: List.filled_by(rows, row => row),
    amounts: zero_padded(targets, blocks),
    prices: zero_padded(slack_costs, blocks),
  }

  program.reprice()
  program
}

fn zero_padded(numbers: [F64], blocks: Int) -> List<F64> {
  List.filled_by(blocks * 8, i => numbers.get(i) else 0.0)
}

pub fn Simplex.column_count(self) -> Int { @rows + @spare_rows + @added.count() }

pub fn Simplex.add_column(edit self, cost: F64, entries: [Entry]) {
  (number, saving) = (@column_count(), @saving(cost, entries))
  if saving > @next.saving { @next = Choice { number, saving } }
  @added.add(number, cost, entries)
  @entry_count += entries.size
}

// How much each unit of such a column would take off the total cost.
pub inline fn Simplex.saving(self, cost: F64, entries: [Entry]) -> F64 {
  var saving = -cost
  for entry in entries { saving += entry.amount * @prices[entry.row] }
  saving
}

// The measure by which a pivot is charged to the budget.
pub fn Simplex.size(self) -> Int { @rows * @rows + 4 * @entry_count }

pub inline fn Simplex.each_entry(self, column: Int, visit: fn(Entry)) {
  if column < @rows {
    visit(Entry { row: column, amount: 1.0 })
  } else if column < @rows + @spare_rows {
    visit(Entry { row: column - @rows, amount: -1.0 })
  } else {
    @added.each_entry(column - @rows - @spare_rows, visit)
  }
}

// Brings in the column that saves most. Returns false if none can help.
pub fn Simplex.improve(edit self) -> Bool {
  if @next.saving <= least_saving { return false }

  moving = @find_direction()
  leaving = first_to_run_out(@amounts, @direction, @moving[..moving]) else return false
  @pivot(leaving, moving)
  @reprice()
  true
}

simd fn Simplex.reprice(edit self) {
  simd512.enable()

  var leaders = Leaders {}
  @price_own_columns(edit leaders)
  @added.price(@prices, edit leaders)
  @next = leaders.winner()
}

inline fn Simplex.price_own_columns(self, edit leaders: Leaders) {
  (prices, slack_costs, spare_costs) = (@prices[..], @slack_costs[..], @spare_costs[..])
  for block in 0..prices.size / 8 {
    var slacks = [0.0; 8], spares = [0.0; 8], numbers = [0; 8]
    for k in 0..8 {
      slacks[k] = prices[block * 8 + k] - slack_costs[block * 8 + k]
    }

    for k in 0..8 {
      spares[k] = -spare_costs[block * 8 + k] - prices[block * 8 + k]
    }

    for k in 0..8 { numbers[k] = block * 8 + k }
    leaders.challenge(slacks, numbers)
    for k in 0..8 { numbers[k] += @rows }
    leaders.challenge(spares, numbers)
  }
}

// Works out how fast each row's amount falls as the next column grows. Returns how many blocks
// move.
simd fn Simplex.find_direction(edit self) -> Size {
  simd512.enable()

  var direction = replace(edit @direction, [])
  for edit block in direction { block = [0.0; 8] }
  @each_entry(@next.number, entry => {
    for index, edit block in direction {
      add_scaled(edit block, @inverse[index * @rows + entry.row], entry.amount)
    }
  })

  var moving: Size = 0
  for index, block in direction {
    @moving[moving] = index
    moving += Int(nonzero_lanes(k => block[k]) != 0)
  }

  @direction = direction
  moving
}

// The row whose amount reaches 0 first, as the new column grows.
simd fn first_to_run_out(amounts: [F64], direction: [Block], moving: [Size]) -> Size? {
  simd512.enable()

  var soonest = [F64.infinity(); 8], blocks = [0; 8]
  for index in moving {
    (rates, left) = (direction[index], amounts[index * 8..][..8])
    for k in 0..8 {
      // The small extra settles ties in favor of the larger pivot.
      when = ((if left[k] < 0.0 { 0.0 } else { left[k] }) + 1e-11) / rates[k]
      is_sooner = (rates[k] >= least_pivot) & (when < soonest[k])
      soonest[k] = if is_sooner { when } else { soonest[k] }
      blocks[k] = if is_sooner { index } else { blocks[k] }
    }
  }

  var least = F64.infinity(), first = Int.max_value()
  for k in 0..8 {
    least = if soonest[k] < least { soonest[k] } else { least }
  }

  for k in 0..8 {
    first = min(first, if soonest[k] == least { blocks[k] * 8 + k } else { Int.max_value() })
  }

  if least < F64.infinity() { first } else { none }
}

simd fn Simplex.pivot(edit self, leaving: Size, moving: Size) {
  simd512.enable()

  (home, lane, rows) = (leaving / 8, leaving % 8, @rows)
  rate = @direction[home][lane]
  amount = max(@amounts[leaving], 0.0) / rate
  for index in @moving[..moving] {
    edit amounts = @amounts[index * 8..][..8]
    for k in 0..8 { amounts[k] += @direction[index][k] * -amount }
  }

  @amounts[leaving] = amount
  @basis[leaving] = @next.number

  count = find_changes(@inverse.chunk(home, rows), lane, rate, edit @factors, edit @changed)
  add_all_scaled(edit @prices, @factors, -@next.saving)

  // The inverse is a little too large for the fastest cache, so each sweep starts where the last
  // one ended.
  changed = @changed[..count]
  for i in 0..moving / 2 {
    pair = if @is_sweeping_up { i } else { moving / 2 - 1 - i }
    (low, high) = (@moving[2 * pair], @moving[2 * pair + 1])
    middle = high * rows
    update_strips(
      edit @inverse[..middle][low * rows..][..rows],
      edit @inverse[middle..][..rows],
      @direction[low],
      @direction[high],
      changed,
      @factors[..rows],
    )
  }

  if moving % 2 == 1 {
    last = @moving[moving - 1]
    update_strip(edit @inverse.chunk(last, rows), @direction[last], changed, @factors[..rows])
  }

  @is_sweeping_up = not @is_sweeping_up
  edit strip = @inverse.chunk(home, rows)
  for column in changed { strip[column][lane] = @factors[column] }
}

// Divides one row of the inverse by the rate, to make `factors`. Lists the columns where that row
// isn't 0, which are the only ones that change, and returns how many there are.
inline fn find_changes(
  strip: [Block],
  lane: Int,
  rate: F64,
  edit factors: [F64],
  edit changed: [u32],
) -> Size {
  require 0 <= lane < 8, strip.size <= factors.size

  for column, block in strip { factors[column] = block[lane] }

  var count: Size = 0
  for start in 0..factors.size by 64 {
    var found: u64 = 0
    for at in start..min(start + 64, factors.size) by 8 {
      edit block = factors[at..][..8]
      found |= u64(nonzero_lanes(k => block[k])) << (at - start)
      for k in 0..8 { block[k] /= rate }
    }

    while found != 0 {
      changed[count] = u32(start + found.trailing_zeros())
      count += 1
      found = masks.clear_first_set_bit(found)
    }
  }

  count
}

inline fn nonzero_lanes(number: fn(Int) -> F64) -> u8 {
  var lanes: u8 = 0
  for k in 0..8 {
    lanes |= if number(k) != 0.0 { u8(1) << k } else { 0 }
  }

  lanes
}

inline fn update_strip(edit strip: [Block], rates: Block, changed: [u32], factors: [F64]) {
  require factors.size == strip.size

  falls = negated(rates)
  for column in changed { add_scaled(edit strip[column], falls, factors[column]) }
}

// Two at a time share the work of reading the changes.
inline fn update_strips(
  edit low: [Block],
  edit high: [Block],
  low_rates: Block,
  high_rates: Block,
  changed: [u32],
  factors: [F64],
) {
  require factors.size == low.size, factors.size == high.size

  (low_falls, high_falls) = (negated(low_rates), negated(high_rates))
  for column in changed {
    factor = factors[column]
    add_scaled(edit low[column], low_falls, factor)
    add_scaled(edit high[column], high_falls, factor)
  }
}

inline fn negated(block: Block) -> Block {
  var opposite = [0.0; 8]
  for k in 0..8 { opposite[k] = -block[k] }
  opposite
}

inline fn add_all_scaled(edit sums: [F64], terms: [F64], factor: F64) {
  require sums.size == terms.size

  for block in 0..sums.size / 8 {
    for k in 0..8 { sums[block * 8 + k] += terms[block * 8 + k] * factor }
  }
}

inline fn add_scaled(edit sums: Block, terms: Block, factor: F64) {
  for k in 0..8 { sums[k] += terms[k] * factor }
}
