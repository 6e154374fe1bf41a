// The pieces that a knapsack chooses from. Their values change all the time, but their sizes don't,
// so whatever follows from the sizes is worked out once, here.
import ./grid_table { Grid }
import ./problem { Part }

// Values are scaled so that no bar can hold more than this, which lets a cell be 32 bits.
pub const max_value = 1 << 30

// Beyond these, a table's columns are made coarser than the sizes.
pub const max_columns = 1 << 15
const max_cells = 1 << 23

// Up to `limit` pieces of an item may go on a bar.
pub data Need { item: Size, size: Size where it > 0, limit: Size }

pub data Good {
  item: Int,
  size: Int,
  step: Int,           // its size in whole grains
  most: Int,           // how many can go on the longest bar
  is_unlimited: Bool,  // whether that's as many as would fit
  passes: Int,         // over a full table's row
  top_value: Int,
  value: Int = 0,
}

// The parts are in the order of the goods.
//
// Of the fillings that are worth most, the "first best" has the fewest of the first good, then the
// fewest of the second, and so on. Every exact table finds that one, so they all agree.
pub data Filling { parts: List<Part>, value: Int }

pub type Assortment {
  pub readonly goods: List<Good>,

  // The room on each bar that's to be filled, and the most that a table has to cover.
  pub readonly rooms: List<Int>,
  pub readonly room: Int,

  // A table has a column for each grain of room. It's exact if every size is whole grains.
  pub readonly grain: Int,
  pub readonly columns: Int,
  pub readonly is_exact: Bool,

  pub readonly grid: Grid?,
}
  claim @room > 0 and @grain > 0 and @columns == @room / @grain + 1
  claim every good in @goods { is_in_scale(good, @room, @grain) }

// No bar can hold more than max_value of such goods.
pub spec fn is_in_scale(good: Good, room: Int, grain: Int) -> Bool {
  good.size > 0
    and grain > 0
    and good.step == good.size / grain
    and good.most >= 0
    and good.most * good.size <= room
    and 0 <= good.value <= good.top_value
    and good.top_value * room <= good.size * max_value
}

// Any choice of pieces, with a count for each item.
pub spec data Load { counts: List<Int> }

pub spec fn Load.of(self, item: Int) -> Int { @counts.get(item) else 0 }

pub spec fn Load.size(self, goods: [Good]) -> Int { goods.sum(good => @of(good.item) * good.size) }

pub spec fn Load.worth(self, goods: [Good]) -> Int {
  goods.sum(good => @of(good.item) * good.value)
}

pub spec fn Load.is_within(self, goods: [Good]) -> Bool {
  every good in goods { 0 <= @of(good.item) <= good.most }
}

// No way to fill the room with these goods is worth more than `most`.
pub spec fn hold_at_most(goods: [Good], room: Int, most: Int) -> Bool {
  every load: Load {
    if load.is_within(goods) and load.size(goods) <= room { load.worth(goods) <= most }
  }
}

// The needs go from longest to shortest.
pub fn Assortment.new(
  needs: [Need],
  take rooms: List<Int>,
  room: Int,
  wanted_columns: Int = max_columns,
) -> Assortment {
  require needs.is_sorted_by(need => -need.size), rooms.all(one => one <= room), room > 0
  claim result.room == room and result.goods.size == needs.size
  claim every row, good in result.goods { is_for(good, needs[row], room) }

  var exact_grain = 0
  for need in needs {
    if exact_grain != 1 { exact_grain = exact_grain.gcd(need.size) }
  }

  exact_grain = max(exact_grain, 1)
  most_columns = min(wanted_columns, max_cells.ceil_div(needs.size + 1))
  grain = exact_grain * (room / exact_grain + 1).ceil_div(most_columns)
  goods = needs.map(need => good_for(need, room, grain))
  is_exact = grain == exact_grain

  // A coarse table's answers aren't the first best, so no other table can stand in for it.
  grid = if is_exact { Grid.of(goods, room) } else { none }
  Assortment { goods, rooms, room, grain, columns: room / grain + 1, is_exact, grid }
}

pub spec fn is_for(good: Good, need: Need, room: Int) -> Bool {
  good.item == need.item
    and good.size == need.size
    and good.most == min(need.limit, room / need.size)
}

fn good_for(need: Need, room: Int, grain: Int) -> Good {
  claim if room > 0 and grain > 0 {
    is_in_scale(result, room, grain) and is_for(result, need, room)
  }

  Need { item, size, limit } = need
  (fit, step) = (room / size, size / grain)
  (most, is_unlimited) = (min(limit, fit), limit >= fit)
  passes = if most == 0 or (is_unlimited and step > 0) { 1 } else { most.bit_width() }
  Good { item, size, step, most, is_unlimited, passes, top_value: size * max_value / room }
}

// `value_of` is given each good's place, and the most that it may be worth.
pub inline fn Assortment.set_values(edit self, value_of: fn(Int, Int) -> Int) {
  proved require every row, good in @goods { 0 <= value_of(row, good.top_value) <= good.top_value }
  claim @room == old @room and @goods.size == old @goods.size
  claim every row, good in @goods { good == Good { ..old @goods[row], value: good.value } }

  for row, edit good in @goods { good.value = value_of(row, good.top_value) }
}

// How many cells it takes to fill a full table. That's the work that a step is charged, whichever
// table is used, so that a budget buys the same search.
pub fn Assortment.cells_to_fill(self) -> Int {
  (1 + @goods.sum(good => if good.value == 0 { 1 } else { good.passes })) * @columns
}
