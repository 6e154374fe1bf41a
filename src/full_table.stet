// The knapsack's table in full, with a cell for every good and every length. It suits any goods and
// answers any question, but it's slow to fill.
import ./assortment { Assortment, Filling, Good, max_value }
import ./problem { Part }

// The cell at row r and column c is the most that goods[r..] can be worth in c grains of room.
// Sizes are rounded down to whole grains, so a cell may be too high but is never too low.
pub type FullTable { rows: Int = 0, grain: Int = 1, columns: Int = 1, cells: List<u32> = [] }

pub fn FullTable.new() -> FullTable { FullTable {} }

pub fn FullTable.load(edit self, assortment: Assortment) {
  (@rows, @grain, @columns) = (assortment.goods.size, assortment.grain, assortment.columns)

  columns = @columns
  end = (@rows + 1) * columns
  if @cells.size < end { @cells.grow_to(end, 0) }
  @cells[end - columns..end].fill(0)

  for row, good in reverse assortment.goods {
    (start, below) = (row * columns, (row + 1) * columns)
    fill_row(edit @cells[..below][start..], @cells[below..][..columns], good)
  }
}

// Just the table's first row, which is much quicker to make, since it stays in the processor's
// cache.
pub fn first_row(assortment: Assortment) -> List<u32> {
  var row = List.filled(assortment.columns, u32(0)), below = List.filled(assortment.columns, u32(0))
  for good in reverse assortment.goods {
    if good.value == 0 { continue }
    swap(edit row, edit below)
    fill_row(edit row, below, good)
  }

  row
}

// Makes a row from the one below and one more good.
simd fn fill_row(edit row: [u32], below: [u32], good: Good) {
  require row.size == below.size

  if good.value == 0 or good.most == 0 {
    row.copy_from(below)
    return
  }

  (gain, step) = (u32(good.value), good.step)
  row[..step].copy_from(below[..step])

  // If the limit doesn't matter, each cell can build on an earlier one that has the good already.
  if good.is_unlimited and step > 0 {
    for start in step..row.size by step {
      end = min(start + step, row.size)
      take_better(
        edit row[start..end],
        below[start..end],
        row[..start][start - step..end - step],
        gain,
      )
    }

    return
  }

  // Otherwise, offer bundles of 1, 2, 4 and so on, each once, which can make any count.
  take_better(edit row[step..], below[step..], below[..row.size - step], gain)
  var left = good.most - 1, bundle = 2
  while left > 0 {
    count = min(bundle, left)
    add_bundle(edit row, count * step, u32(count * good.value))
    left -= count
    bundle *= 2
  }
}

inline fn add_bundle(edit row: [u32], shift: Int, gain: u32) {
  if shift == 0 {
    for edit cell in row { cell = plus(cell, gain) }
    return
  }

  var end = row.size
  while end > shift {
    start = max(end - shift, shift)
    raise(edit row[start..end], row[..start][start - shift..end - shift], gain)
    end = start
  }
}

inline fn take_better(edit cells: [u32], without: [u32], shorter: [u32], gain: u32) {
  require cells.size == without.size, cells.size == shorter.size

  for i in 0..cells.size { cells[i] = max(without[i], plus(shorter[i], gain)) }
}

inline fn raise(edit cells: [u32], shorter: [u32], gain: u32) {
  require cells.size == shorter.size

  for i in 0..cells.size { cells[i] = max(cells[i], plus(shorter[i], gain)) }
}

// Both terms are at most max_value, so the sum can't wrap. A coarse table could overstate a cell
// past max_value, which no real bar holds, so cutting it off there keeps it an upper bound.
inline fn plus(cell: u32, gain: u32) -> u32 { min(cell +% gain, max_value) }

// The most that goods[from..] can add in this much room.
pub fn FullTable.ceiling(self, from: Int, room: Int) -> Int {
  @cells[from * @columns + room / @grain]
}

// Follows the table to a good filling. If the table is exact, that's the first best one.
pub fn FullTable.follow(self, goods: [Good], room: Int) -> Filling {
  var parts = List<Part>(), value = 0, left = room, row = @next_needed(0, room)
  while row < goods.size {
    good = goods[row]
    var count = 0, most = -1
    for trial in 1..=min(good.most, left / good.size) {
      worth = trial * good.value + @ceiling(row + 1, left - trial * good.size)
      if worth > most { (count, most) = (trial, worth) }
    }

    if count > 0 { parts.push(Part { item: good.item, count }) }
    value += count * good.value
    left -= count * good.size
    row = @next_needed(row + 1, left)
  }

  Filling { parts, value }
}

// Skips the goods that the table can do as well without. A column never rises from row to row.
fn FullTable.next_needed(self, from: Int, room: Int) -> Int {
  wanted = @ceiling(from, room)
  var low = from, high = @rows
  while low < high {
    middle = (low + high + 1) / 2
    if @ceiling(middle, room) == wanted { low = middle } else { high = middle - 1 }
  }

  low
}
