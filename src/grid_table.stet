// A small table for sizes that lie on a grid, as when lengths are in steps of 25 mm and each has a
// kerf added. It has a column for each step of the grid, and not for each millimetre.
//
// It leaves out the kerfs, so it can't say exactly what a bar holds. But allowing for one kerf
// gives a ceiling, and allowing for as many as there could be gives a floor. Those are usually the
// same, and a short search settles the rest.
import masks
import cpu/simd512
import ./assortment { Filling, Good }
import ./cells { Gain, block_at, block_of, block_size, place_of, plus, store_better }
import ./problem { Part }

// If a bar's kerfs could add up to more steps than this, the ceilings would be too loose to help.
const max_drift = 2

// With more steps than this, the table is too large for the processor's cache.
const max_steps = 1500

// A search that needs more tries than this is slower than a full table.
const max_tries = 20_000

// Every size is a whole number of steps, and at least one, plus the offset.
pub type Grid { step: Int, offset: Int, shortest: Int }

// Returns none if the goods, which go from longest to shortest, aren't on a grid that would help.
pub fn Grid.of(goods: [Good], room: Int) -> Grid? {
  shortest = (try goods.last()).size
  var step = 0
  for good in goods { step = step.gcd(good.size - shortest) }
  if step == 0 { step = shortest }
  if step > shortest { return none }

  offset = shortest % step
  if room / step > max_steps or offset * (room / shortest) > max_drift * step { return none }
  Grid { step, offset, shortest }
}

pub fn Grid.columns(self, room: Int) -> Int { room / @step + 1 }

// No filling that fits the room takes more steps than this.
inline fn Grid.most_steps(self, room: Int) -> Int { max(room - @offset, 0) / @step }

// Any filling of this many steps fits the room.
inline fn Grid.safe_steps(self, room: Int) -> Int {
  most_pieces = (room + @offset) / @shortest
  max(room - @offset * most_pieces, 0) / @step
}

// A search gave up, because the ceilings were too far above what fits.
pub data TooLoose {}

// A layer's cell for c steps is the most that some last part of the goods can be worth in them. The
// first layer is for no goods, and a good only adds a layer if it raises a cell.
pub type GridTable {
  grid: Grid = Grid { step: 1, offset: 0, shortest: 1 },
  width: Int = 0,
  cells: List<i32> = [],
  layer_of: List<Int> = [],  // for goods[r..]
  maker_of: List<Int> = [],  // the good that added each layer
}

pub fn GridTable.new() -> GridTable { GridTable {} }

pub simd fn GridTable.load(edit self, goods: [Good], grid: Grid, room: Int) {
  simd512.enable()

  width = cells.row_size(grid.columns(room))
  (@grid, @width) = (grid, width)
  @cells.grow_to(2 * width, 0)
  cells.clear(edit @cells[..width])
  @layer_of.grow_to(goods.size + 1, 0)
  @layer_of[goods.size] = 0
  @maker_of.clear()
  @maker_of.push(goods.size)

  for row, good in reverse goods {
    start = @maker_of.size * width
    if good.value > 0 and good.most > 0 {
      @cells.grow_to(start + width, 0)
      (below, step) = (start - width, good.size / grid.step)
      if add_good(edit @cells[start..][..width], @cells[..start][below..], good, step) {
        @maker_of.push(row)
      }
    }

    @layer_of[row] = @maker_of.size - 1
  }
}

// Offers bundles of 1, 2, 4 and so on, each once, which can make any count. Returns false, with the
// layer unfinished, if the good raises no cell.
inline fn add_good(edit layer: [i32], below: [i32], good: Good, step: Int) -> Bool {
  require layer.size == below.size

  (first, gain) = (block_of(step), Gain(good.value))
  var raised: u16 = 0
  for block in first..layer.size / block_size {
    at = block * block_size
    (had, offered) = (block_at(below, at), plus(block_at(below, at - step), gain))
    raised |= masks.bitmask_x16(k => offered[k] > had[k])
    store_better(edit layer, at, had, offered)
  }

  if raised == 0 { return false }
  layer[..first * block_size].copy_from(below[..first * block_size])

  var left = good.most - 1, bundle = 2
  while left > 0 {
    count = min(bundle, left)
    add_bundle(edit layer, count * step, Gain(count * good.value))
    left -= count
    bundle *= 2
  }

  true
}

inline fn add_bundle(edit layer: [i32], shift: Int, gain: Gain) {
  for block in reverse block_of(shift)..layer.size / block_size {
    at = block * block_size
    (had, offered) = (block_at(layer, at), plus(block_at(layer, at - shift), gain))
    store_better(edit layer, at, had, offered)
  }
}

inline fn GridTable.cell(self, layer: Int, steps: Int) -> Int {
  @cells[layer * @width + place_of(steps)]
}

// What goods[from..] can add in this room is no more than this.
pub inline fn GridTable.ceiling(self, from: Int, room: Int) -> Int {
  @cell(@layer_of[from], @grid.most_steps(room))
}

inline fn GridTable.floor(self, from: Int, room: Int) -> Int {
  @cell(@layer_of[from], @grid.safe_steps(room))
}

// Whether goods[from..] can add as much as `wanted` in this room.
pub fn GridTable.can_add(self, goods: [Good], from: Int, room: Int, wanted: Int) -> Bool {
  if @ceiling(from, room) < wanted { return false }
  if @floor(from, room) >= wanted { return true }

  var search = Search { wanted, enough: wanted }
  search.extend(self, goods, from, room, @grid.most_steps(room), 0)
}

pub fn GridTable.first_best(self, goods: [Good], room: Int) -> Filling {
  // A bar's last step is often one that only a single piece could use, since two need another kerf.
  var steps = @grid.most_steps(room)
  single = steps * @grid.step + @grid.offset
  if steps > 0 and single + @grid.offset > room {
    place = goods.partition_point(good => good.size > single)
    if goods.get(place)?.size != single { steps -= 1 }
  }

  ceiling = @cell(@layer_of[0], steps)
  var search = Search { wanted: ceiling, enough: ceiling }
  if not search.extend(self, goods, 0, room, steps, 0) {
    search.wanted = @floor(0, room)
    _ = search.extend(self, goods, 0, room, steps, 0)
  }

  take search.best
}

// The last good from which on the goods might be worth `wanted` in so many steps, or -1 if there's
// none. No layer is lower than the one before.
inline fn GridTable.last_start(self, steps: Int, wanted: Int) -> Int {
  var low = 0, left = @maker_of.size
  while left > 1 {
    half = left / 2
    low += half * Int(@cell(low + half - 1, steps) < wanted)
    left -= half
  }

  if @cell(low, steps) < wanted { -1 } else { @maker_of[low] }
}

// Looks for fillings that are worth at least `wanted`, and wants more after each that it finds.
type Search {
  wanted: Int,
  enough: Int,
  best: Filling = Filling { parts: [], value: 0 },
  parts: List<Part> = [],
  tries_left: Int = max_tries,
}

// Tries each way to add goods[from..], in the order that makes the best one the first best. Returns
// true as soon as a filling is worth enough.
fn Search.extend(
  edit self,
  table: GridTable,
  goods: [Good],
  from: Int,
  room: Int,
  steps: Int,
  value: Int,
) -> Bool {
  if value >= @enough {
    @best = Filling { parts: replace(edit @parts, []), value }
    return true
  }

  if value >= @wanted {
    (@best, @wanted) = (Filling { parts: @parts, value }, value + 1)
  }

  for row in reverse from..table.last_start(steps, @wanted - value) + 1 {
    good = goods[row]
    if good.size > room { break }
    if good.value == 0 { continue }
    for count in 1..=good.most {
      (left, worth) = (room - count * good.size, value + count * good.value)
      if left < 0 { break }
      if @tries_left == 0 { fail TooLoose {} }
      @tries_left -= 1

      steps_left = table.grid.most_steps(left)
      if worth + table.cell(table.layer_of[row + 1], steps_left) < @wanted { continue }
      @parts.push(Part { item: good.item, count })
      if @extend(table, goods, row + 1, left, steps_left, worth) { return true }
      _ = @parts.pop()
    }
  }

  false
}
