// The knapsack's table in full, with a cell for every good and every length. It suits any goods and
// answers any question, but it's slow to fill.
part proofs/full_table

import ./assortment { Assortment, Filling, Good, Load, hold_at_most, is_in_scale, max_value }
import ./problem { Part }

// The cell at row r and column c is the most that goods[r..] can be worth in c grains of room.
// Sizes are rounded down to whole grains, so a cell may be too high but is never too low.
pub type FullTable {
  rows: Int = 0,
  grain: Int where it > 0 = 1,
  columns: Int = 1,
  cells: List<u32> = [],
}

pub fn FullTable.new() -> FullTable { FullTable {} }

// The table's ceilings are true of these goods, in any room up to `room`.
pub spec fn FullTable.is_for(self, goods: [Good], room: Int) -> Bool {
  every from in 0..goods.size + 1 {
    every left in 0..room + 1 { hold_at_most(goods[from..], left, @cell(from, left)) }
  }
}

pub spec fn FullTable.cell(self, from: Int, room: Int) -> Int {
  @cells.get(from * @columns + room / @grain) else 0
}

pub fn FullTable.load(edit self, assortment: Assortment) {
  claim @is_for(assortment.goods, assortment.room)

  (@rows, @grain, @columns) = (assortment.goods.size, assortment.grain, assortment.columns)

  columns = @columns
  end = (@rows + 1) * columns
  if @cells.size < end { @cells.grow_to(end, 0) }
  @cells[end - columns..end].fill(0)

  spec goods = assortment.goods
  for row, good in reverse assortment.goods {
    invariant every done in row..goods.size + 1 {
      is_row_for(row_of(@cells, columns, done), goods[done..])
    }

    spec before = @cells
    proof all_of_a_good_is_in_range(good, assortment.room, assortment.grain)
    (start, below) = (row * columns, (row + 1) * columns)
    fill_row(edit @cells[..below][start..], @cells[below..][..columns], good)

    proof one_more_row(row_of(@cells, columns, row), row_of(before, columns, row + 1), goods[row..])
  }

  prove every from in 0..goods.size + 1 {
    every left in 0..assortment.room + 1 { hold_at_most(goods[from..], left, @cell(from, left)) }
  } by {
    row_is_a_ceiling(row_of(@cells, columns, from), goods[from..], assortment.room, @grain, left)
  }
}

// Just the table's first row, which is much quicker to make, since it stays in the processor's
// cache.
pub fn first_row(assortment: Assortment) -> List<u32> {
  claim result.size == assortment.columns
  claim every room in 0..assortment.room + 1 {
    hold_at_most(assortment.goods, room, result.get(room / assortment.grain) else 0)
  }

  var row = List.filled(assortment.columns, u32(0)), below = copy row
  spec goods = assortment.goods
  for at, good in reverse assortment.goods {
    // The one row stands for the full table's row of the goods that are done.
    invariant is_row_for(row, goods[at..])

    spec before = row
    if good.value > 0 {
      swap(edit row, edit below)
      fill_row(edit row, below, good)
    }

    proof one_more_row(row, before, goods[at..])
  }

  prove every room in 0..assortment.room + 1 {
    hold_at_most(goods, room, row.get(room / assortment.grain) else 0)
  } by {
    row_is_a_ceiling(row, goods, assortment.room, assortment.grain, room)
  }

  row
}

// Makes a row from the one below and one more good.
simd fn fill_row(edit row: [u32], below: [u32], good: Good) {
  require row.size == below.size
  proved require is_capped(below) and is_in_range(good)
  claim is_capped(row)
  claim (good.value == 0 and row == below) or offers_up_to(row, below, good, good.most)

  if good.value == 0 or good.most == 0 {
    row.copy_from(below)
    return
  }

  (gain, step) = (u32(good.value), good.step)
  row[..step].copy_from(below[..step])

  // If the limit doesn't matter, each cell can build on an earlier one that has the good already.
  if good.is_unlimited and step > 0 {
    for start in step..row.size by step {
      end = min(start + step, row.size)
      take_better(
        edit row[start..end],
        below[start..end],
        row[..start][start - step..end - step],
        gain,
      )
    }

    proof any_count_is_offered(row, below, good, good.most)
    return
  }

  // Otherwise, offer bundles of 1, 2, 4 and so on, each once, which can make any count.
  take_better(edit row[step..], below[step..], below[..row.size - step], gain)
  var left = good.most - 1, bundle = 2
  while left > 0 {
    // The bundles so far can make every count up to their total.
    invariant is_capped(row) and offers_up_to(row, below, good, good.most - left)

    count = min(bundle, left)
    spec before = row[..]
    add_bundle(edit row, count * step, u32(count * good.value))
    proof bundle_is_offered(row, before, below, good, good.most - left, count)
    left -= count
    bundle *= 2
  }
}

inline fn add_bundle(edit row: [u32], shift: Int, gain: u32) {
  proved require is_capped(row) and gain <= max_value and shift >= 0
  claim every at in 0..row.size { builds_on(row, old row, old row, shift, gain, at) }

  if shift == 0 {
    for edit cell in row { cell = plus(cell, gain) }
    return
  }

  var end = row.size
  while end > shift {
    start = max(end - shift, shift)
    raise(edit row[start..end], row[..start][start - shift..end - shift], gain)
    end = start
  }
}

inline fn take_better(edit cells: [u32], without: [u32], shorter: [u32], gain: u32) {
  require cells.size == without.size, cells.size == shorter.size
  claim every i in 0..cells.size { cells[i] == max(without[i], plus(shorter[i], gain)) }

  for i in 0..cells.size { cells[i] = max(without[i], plus(shorter[i], gain)) }
}

inline fn raise(edit cells: [u32], shorter: [u32], gain: u32) {
  require cells.size == shorter.size
  claim every i in 0..cells.size { cells[i] == max(old cells[i], plus(shorter[i], gain)) }

  for i in 0..cells.size { cells[i] = max(cells[i], plus(shorter[i], gain)) }
}

// Both terms are at most max_value, so the sum can't wrap. A coarse table could overstate a cell
// past max_value, which no real bar holds, so cutting it off there keeps it an upper bound.
inline fn plus(cell: u32, gain: u32) -> u32 { min(cell +% gain, max_value) }

// The most that goods[from..] can add in this much room.
pub fn FullTable.ceiling(self, from: Int, room: Int) -> Int {
  claim if room >= 0 { result == @cell(from, room) }

  @cells[from * @columns + room / @grain]
}

// Follows the table to a good filling. If the table is exact, that's the first best one.
pub fn FullTable.follow(self, goods: [Good], room: Int) -> Filling {
  var parts = List<Part>(), value = 0, left = room, row = @next_needed(0, room)
  while row < goods.size {
    good = goods[row]
    var count = 0, most = -1
    for trial in 1..=min(good.most, left / good.size) {
      worth = trial * good.value + @ceiling(row + 1, left - trial * good.size)
      if worth > most { (count, most) = (trial, worth) }
    }

    if count > 0 { parts.push(Part { item: good.item, count }) }
    value += count * good.value
    left -= count * good.size
    row = @next_needed(row + 1, left)
  }

  Filling { parts, value }
}

// Skips the goods that the table can do as well without. A column never rises from row to row.
fn FullTable.next_needed(self, from: Int, room: Int) -> Int {
  wanted = @ceiling(from, room)
  var low = from, high = @rows
  while low < high {
    middle = (low + high + 1) / 2
    if @ceiling(middle, room) == wanted { low = middle } else { high = middle - 1 }
  }

  low
}
