// Finds the first best filling for each of a few bars, whatever the sizes are.
//
// It keeps just one row, which stays in the processor's cache, and a bit for each cell that a pass
// raised. The goods go in from shortest to longest. A pass can stop one piece short of the longest
// bar, since any later good takes at least as much room, so long goods cost little or nothing.
import masks
import cpu/simd512
import ./assortment { Assortment, Filling, Good }
import ./cells { Gain, block_at, block_of, block_size, place_of, plus, store_better }
import ./problem { Part }

// A pass offers `count` pieces of goods[row], which take `shift` columns. One that repeats may add
// them any number of times. It has marks for the blocks from `first` on, starting at `start`.
data Pass { row: Size, count: Int, shift: Int, repeats: Bool, first: Int, start: Int }

// A bar's best value so far, and the last pass that raised it.
data Bar { column: Int, value: Int = 0, pass: Int = -1 }

pub type ChoiceTable {
  row: List<i32> = [],
  passes: List<Pass> = [],
  marks: List<u16> = [],
  marks_used: Int = 0,
  bars: List<Bar> = [],
}

pub fn ChoiceTable.new() -> ChoiceTable { ChoiceTable {} }

pub simd fn ChoiceTable.load(edit self, assortment: Assortment) {
  require assortment.is_exact

  simd512.enable()

  size = cells.row_size(assortment.columns)
  @row.grow_to(size, 0)
  cells.clear(edit @row[..size])
  @passes.clear()
  @marks_used = 0
  @bars.clear()
  for room in assortment.rooms { @bars.push(Bar { column: room / assortment.grain }) }

  for row, good in reverse assortment.goods {
    if good.value == 0 { continue }
    last = assortment.columns - 1 - good.step
    from = if good.step <= last { @first_useful_column(assortment.goods, good) } else { 0 }
    if from >= assortment.columns { continue }

    // A repeating pass builds on its own cells, so they have to be in an earlier block. Otherwise,
    // bundles of 1, 2, 4 and so on can make any count. If one raises nothing, nor will the rest.
    repeats = good.is_unlimited and good.step >= block_size
    var left = if repeats { min(good.most, 1) } else { good.most }, bundle = 1
    while left > 0 {
      count = min(bundle, left)
      shift = count * good.step
      pass = Pass {
        row,
        count,
        shift,
        repeats,
        first: block_of(max(shift, from)),
        start: @marks_used,
      }

      @offer(pass, Gain(count * good.value), block_of(last) + 1)
      left -= count
      bundle *= 2
      if left > 0 and @marks[pass.start..@marks_used].all(marks => marks == 0) { break }
    }
  }
}

// If shorter pieces are worth as much as this good in its room, then it only helps on a bar that
// has so many of one of them that it can't have those as well.
fn ChoiceTable.first_useful_column(self, goods: [Good], good: Good) -> Int {
  if @row[place_of(good.step)] < good.value { return 0 }

  var least = Int.max_value()
  @follow(@passes.size, good.step, 0, (row, count) => {
    least = min(least, good.step + (goods[row].most - count + 1) * goods[row].step)
  })

  least
}

inline fn ChoiceTable.offer(edit self, pass: Pass, gain: Gain, end: Int) {
  Pass { shift, repeats, first, start, .. } = pass
  @marks_used += max(end - first, 0)
  @marks.grow_to(@marks_used, 0)
  edit marks = @marks[start..@marks_used]

  if repeats and first < end { add_repeatedly(edit @row, edit marks, first, shift, gain) }
  for edit bar in @bars {
    if bar.column < shift { continue }
    value = Int(@row[place_of(bar.column - shift)]) + gain
    if value > bar.value { (bar.value, bar.pass) = (value, @passes.size) }
  }

  if not repeats and first < end { add_once(edit @row, edit marks, first, shift, gain) }
  @passes.push(pass)
}

inline fn add_once(edit row: [i32], edit marks: [u16], first: Size, shift: Size, gain: Gain) {
  require shift <= first * block_size, (first + marks.size) * block_size <= row.size

  for i in reverse 0..marks.size {
    marks[i] = raise(edit row, (first + i) * block_size, shift, gain)
  }
}

inline fn add_repeatedly(edit row: [i32], edit marks: [u16], first: Size, shift: Size, gain: Gain) {
  require shift <= first * block_size, (first + marks.size) * block_size <= row.size

  for i in 0..marks.size {
    marks[i] = raise(edit row, (first + i) * block_size, shift, gain)
  }
}

// Returns a bit for each cell of the block that was raised.
inline fn raise(edit row: [i32], at: Int, shift: Int, gain: Gain) -> u16 {
  (had, offered) = (block_at(row, at), plus(block_at(row, at - shift), gain))
  store_better(edit row, at, had, offered)
  masks.bitmask_x16(k => offered[k] > had[k])
}

inline fn ChoiceTable.was_raised(self, pass: Pass, column: Size) -> Bool {
  block = block_of(column) - pass.first
  block >= 0 and (@marks[pass.start + block] >> (column % block_size)) & 1 == 1
}

// Visits each good that makes up a cell after `passes` passes, with its count. The last of those
// passes has been `taken` so many times already. A pass only marks a cell that it strictly raised,
// so the marks lead to the first best filling.
inline fn ChoiceTable.follow(self, passes: Int, column: Size, taken: Int, visit: fn(Int, Int)) {
  var left = column, row = 0, count = 0
  for index, pass in reverse @passes[..passes] {
    var times = if index == passes - 1 { taken } else { 0 }
    while (times == 0 or pass.repeats) and @was_raised(pass, left) {
      times += 1
      left -= pass.shift
    }

    if times == 0 { continue }
    if count > 0 and pass.row != row { visit(row, replace(edit count, 0)) }
    row = pass.row
    count += times * pass.count
  }

  if count > 0 { visit(row, count) }
}

// `bar` is a place in the assortment's rooms.
pub fn ChoiceTable.first_best(self, goods: [Good], bar: Int) -> Filling {
  Bar { column, value, pass } = @bars[bar]
  var parts = List<Part>()
  if pass >= 0 {
    @follow(pass + 1, column - @passes[pass].shift, 1, (row, count) => {
      parts.push(Part { item: goods[row].item, count })
    })
  }

  Filling { parts, value }
}
