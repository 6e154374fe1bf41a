// A slow model of knapsack.stet, with one table of every good and every length. The real one has to
// give the same fillings, and count the same cells, visits and checks.
import ./problem { Part }

// Values are scaled so that no bar can hold more than this, which lets a cell be 32 bits.
pub const max_value = 1 << 30

const max_columns = 1 << 15
const max_cells = 1 << 23

// Up to `limit` pieces of an item may go on a bar.
pub data Good { item: Int, size: Int, limit: Int, value: Int }

pub data Filling { parts: List<Part>, value: Int }

// No allowed filling is worth more than `ceiling`. That's the best one's value, unless the search
// ran out of visits.
pub data Outcome { best: Filling?, ceiling: Int, visits: Int, checks: Int }

// The cell at row r and column c is the most that goods[r..] can be worth in c grains of room.
// Sizes are rounded down to whole grains, so a cell may be too high but is never too low.
pub type Knapsack {
  goods: List<Good> = [],
  grain: Int = 1,
  columns: Int = 1,
  cells: List<u32> = [],
}

pub fn Knapsack.new() -> Knapsack { Knapsack {} }

// Fills the table for bars of up to `room`, and returns how many cells it wrote.
pub fn Knapsack.load(edit self, take goods: List<Good>, room: Int) -> Int {
  require goods.all(good => 0 <= good.value * room <= good.size * max_value)

  var exact_grain = 0
  for good in goods { exact_grain = exact_grain.gcd(good.size) }
  exact_grain = max(exact_grain, 1)

  most_columns = min(max_columns, max_cells.ceil_div(goods.size + 1))
  @grain = exact_grain * (room / exact_grain + 1).ceil_div(most_columns)
  @columns = room / @grain + 1
  @goods = goods

  columns = @columns
  end = (@goods.size + 1) * columns
  if @cells.size < end { @cells.grow_to(end, 0) }
  @cells[end - columns..end].fill(0)

  var passes = 1
  for row, good in reverse @goods {
    (start, below) = (row * columns, (row + 1) * columns)
    (fit, step) = (room / good.size, good.size / @grain)
    passes += fill_row(edit @cells[..below][start..], @cells[below..][..columns], good, fit, step)
  }

  passes * columns
}

// Makes a row from the one below and one more good, of which `fit` pieces of `step` columns would
// fill the bar. Returns the number of passes over the row.
simd fn fill_row(edit row: [u32], below: [u32], good: Good, fit: Int, step: Int) -> Int {
  require row.size == below.size

  if good.value == 0 or fit == 0 {
    row.copy_from(below)
    return 1
  }

  gain = u32(good.value)
  row[..step].copy_from(below[..step])

  // If the limit doesn't matter, each cell can build on an earlier one that has the good already.
  if good.limit >= fit and step > 0 {
    for start in step..row.size by step {
      end = min(start + step, row.size)
      take_better(
        edit row[start..end],
        below[start..end],
        row[..start][start - step..end - step],
        gain,
      )
    }

    return 1
  }

  // Otherwise, offer bundles of 1, 2, 4 and so on, each once, which can make any count.
  take_better(edit row[step..], below[step..], below[..row.size - step], gain)
  var left = min(good.limit, fit) - 1, bundle = 2, passes = 1
  while left > 0 {
    count = min(bundle, left)
    add_bundle(edit row, count * step, u32(count * good.value))
    left -= count
    bundle *= 2
    passes += 1
  }

  passes
}

inline fn add_bundle(edit row: [u32], shift: Int, gain: u32) {
  if shift == 0 {
    for edit cell in row { cell = plus(cell, gain) }
    return
  }

  var end = row.size
  while end > shift {
    start = max(end - shift, shift)
    raise(edit row[start..end], row[..start][start - shift..end - shift], gain)
    end = start
  }
}

inline fn take_better(edit cells: [u32], without: [u32], shorter: [u32], gain: u32) {
  require cells.size == without.size, cells.size == shorter.size

  for i in 0..cells.size { cells[i] = max(without[i], plus(shorter[i], gain)) }
}

inline fn raise(edit cells: [u32], shorter: [u32], gain: u32) {
  require cells.size == shorter.size

  for i in 0..cells.size { cells[i] = max(cells[i], plus(shorter[i], gain)) }
}

// Both terms are at most max_value, so the sum can't wrap. A coarse table could overstate a cell
// past max_value, which no real bar holds, so cutting it off there keeps it an upper bound.
inline fn plus(cell: u32, gain: u32) -> u32 { min(cell +% gain, max_value) }

// The most that goods[from..] can add in this much room.
fn Knapsack.ceiling(self, from: Int, room: Int) -> Int { @cells[from * @columns + room / @grain] }

// Follows the table to a good filling that has goods[first] and no earlier good. It may be banned.
pub fn Knapsack.filling_from(self, first: Int, room: Int) -> Filling {
  var parts = List<Part>(), value = 0, left = room, row = first
  while row < @goods.size {
    good = @goods[row]
    var count = 0, most = -1
    for trial in 1..=min(good.limit, left / good.size) {
      worth = trial * good.value + @ceiling(row + 1, left - trial * good.size)
      if worth > most { (count, most) = (trial, worth) }
    }

    if count > 0 { parts.push(Part { item: good.item, count }) }
    value += count * good.value
    left -= count * good.size
    row = @next_needed(row + 1, left)
  }

  Filling { parts, value }
}

// Skips the goods that the table can do as well without. A column never rises from row to row.
fn Knapsack.next_needed(self, from: Int, room: Int) -> Int {
  wanted = @ceiling(from, room)
  var low = from, high = @goods.size
  while low < high {
    middle = (low + high + 1) / 2
    if @ceiling(middle, room) == wanted { low = middle } else { high = middle - 1 }
  }

  low
}

// A filling is allowed if it has a piece, and isn't all part of one banned filling.
pub fn is_allowed(parts: [Part], banned: [[Part]]) -> Bool {
  not parts.is_empty() and not banned.any(ban => {
    parts.all(part => ban.any(other => other.item == part.item and other.count >= part.count))
  })
}

// Finds the most valuable allowed filling.
pub fn Knapsack.best(self, room: Int, banned: [[Part]], max_visits: Int) -> Outcome {
  var hunt = Hunt { visits_left: max_visits }
  guess = @filling_from(@next_needed(0, room), room)
  if is_allowed(guess.parts, banned) { hunt.best = guess }

  is_finished = hunt.extend(self, banned, 0, room, 0)
  ceiling = if is_finished { hunt.best?.value else 0 } else { @ceiling(0, room) }
  Outcome { best: hunt.best, ceiling, visits: max_visits - hunt.visits_left, checks: hunt.checks }
}

type Hunt { best: Filling? = none, parts: List<Part> = [], visits_left: Int, checks: Int = 0 }

fn Hunt.is_beaten_by(self, value: Int) -> Bool { value > (@best?.value else -1) }

// Tries each way to add goods[from..] to the parts. Returns false if it ran out of visits.
fn Hunt.extend(
  edit self,
  sack: Knapsack,
  banned: [[Part]],
  from: Int,
  room: Int,
  value: Int,
) -> Bool {
  @checks += Int(@is_beaten_by(value) and not @parts.is_empty())
  if @is_beaten_by(value) and is_allowed(@parts, banned) {
    @best = Filling { parts: @parts, value }
  }

  for row in from..sack.goods.size {
    good = sack.goods[row]
    if good.size > room { continue }
    if not @is_beaten_by(value + sack.ceiling(row, room)) { break }
    for count in reverse 1..min(good.limit, room / good.size) + 1 {
      if @visits_left == 0 { return false }
      @visits_left -= 1

      (left, worth) = (room - count * good.size, value + count * good.value)
      if not @is_beaten_by(worth + sack.ceiling(row + 1, left)) { continue }
      @parts.push(Part { item: good.item, count })
      is_finished = @extend(sack, banned, row + 1, left, worth)
      _ = @parts.pop()
      if not is_finished { return false }
    }
  }

  true
}
