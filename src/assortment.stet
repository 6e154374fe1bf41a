// The pieces that a knapsack chooses from. Their values change all the time, but their sizes don't,
// so whatever follows from the sizes is worked out once, here.
import ./grid_table { Grid }
import ./problem { Part }

// Values are scaled so that no bar can hold more than this, which lets a cell be 32 bits.
pub const max_value = 1 << 30

// Beyond these, a table's columns are made coarser than the sizes.
const max_columns = 1 << 15
const max_cells = 1 << 23

// Up to `limit` pieces of an item may go on a bar.
pub data Need { item: Int, size: Int, limit: Int }

pub data Good {
  item: Int,
  size: Int,
  step: Int,           // its size in whole grains
  most: Int,           // how many can go on the longest bar
  is_unlimited: Bool,  // whether that's as many as would fit
  passes: Int,         // over a full table's row
  top_value: Int,
  value: Int = 0,
}

// The parts are in the order of the goods.
//
// Of the fillings that are worth most, the "first best" has the fewest of the first good, then the
// fewest of the second, and so on. Every exact table finds that one, so they all agree.
pub data Filling { parts: List<Part>, value: Int }

pub type Assortment {
  pub readonly goods: List<Good>,

  // The room on each bar that's to be filled, and the most that a table has to cover.
  pub readonly rooms: List<Int>,
  pub readonly room: Int,

  // A table has a column for each grain of room. It's exact if every size is whole grains.
  pub readonly grain: Int,
  pub readonly columns: Int,
  pub readonly is_exact: Bool,

  pub readonly grid: Grid?,
}

// The needs go from longest to shortest.
pub fn Assortment.new(needs: [Need], take rooms: List<Int>, room: Int) -> Assortment {
  require needs.is_sorted_by(need => -need.size), rooms.all(one => one <= room)

  var exact_grain = 0
  for need in needs {
    if exact_grain != 1 { exact_grain = exact_grain.gcd(need.size) }
  }

  exact_grain = max(exact_grain, 1)
  most_columns = min(max_columns, max_cells.ceil_div(needs.size + 1))
  grain = exact_grain * (room / exact_grain + 1).ceil_div(most_columns)
  goods = needs.map(need => good_for(need, room, grain))
  is_exact = grain == exact_grain

  // A coarse table's answers aren't the first best, so no other table can stand in for it.
  grid = if is_exact { Grid.of(goods, room) } else { none }
  Assortment { goods, rooms, room, grain, columns: room / grain + 1, is_exact, grid }
}

fn good_for(need: Need, room: Int, grain: Int) -> Good {
  Need { item, size, limit } = need
  (fit, step) = (room / size, size / grain)
  (most, is_unlimited) = (min(limit, fit), limit >= fit)
  passes = if most == 0 or (is_unlimited and step > 0) { 1 } else { most.bit_width() }
  Good { item, size, step, most, is_unlimited, passes, top_value: size * max_value / room }
}

// `value_of` is given each good's place, and the most that it may be worth.
pub inline fn Assortment.set_values(edit self, value_of: fn(Int, Int) -> Int) {
  for row, edit good in @goods {
    value = value_of(row, good.top_value)
    if not (0 <= value <= good.top_value) { panic("a bar could hold more than max_value") }
    good.value = value
  }
}

// How many cells it takes to fill a full table. That's the work that a step is charged, whichever
// table is used, so that a budget buys the same search.
pub fn Assortment.cells_to_fill(self) -> Int {
  (1 + @goods.sum(good => if good.value == 0 { 1 } else { good.passes })) * @columns
}
