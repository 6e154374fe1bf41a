// Finds the first best filling for each of a few bars, whatever the sizes are.
//
// It keeps just one row, which stays in the processor's cache, and a bit for each cell that a pass
// raised. The goods go in from shortest to longest. A pass can stop one piece short of the longest
// bar, since any later good takes at least as much room, so long goods cost little or nothing.
import masks
import cpu/simd512
import ./assortment { Assortment, Filling, Good }
import ./cells { Gain, block_at, block_of, block_size, place_of, plus, store_better }
import ./problem { Part }

// A pass offers `count` pieces of an item, which take `shift` columns. One that repeats may add
// them any number of times. It has marks for the blocks from `first` on, starting at `start`.
data Pass { item: Int, count: Int, shift: Int, repeats: Bool, first: Int, start: Int }

// A bar's best value so far, and the last pass that raised it.
data Bar { column: Int, value: Int = 0, pass: Int = -1 }

pub type ChoiceTable {
  row: List<i32> = [],
  passes: List<Pass> = [],
  marks: List<u16> = [],
  marks_used: Int = 0,
  bars: List<Bar> = [],
}

pub fn ChoiceTable.new() -> ChoiceTable { ChoiceTable {} }

pub simd fn ChoiceTable.load(edit self, assortment: Assortment) {
  require assortment.is_exact

  simd512.enable()

  size = cells.row_size(assortment.columns)
  @row.grow_to(size, 0)
  cells.clear(edit @row[..size])
  @passes.clear()
  @marks_used = 0
  @bars.clear()
  for room in assortment.rooms { @bars.push(Bar { column: room / assortment.grain }) }

  for good in reverse assortment.goods {
    if good.value == 0 { continue }
    end = block_of(assortment.columns - 1 - good.step) + 1

    // A repeating pass builds on its own cells, so they have to be in an earlier block. Otherwise,
    // bundles of 1, 2, 4 and so on can make any count.
    repeats = good.is_unlimited and good.step >= block_size
    var left = if repeats { min(good.most, 1) } else { good.most }, bundle = 1
    while left > 0 {
      count = min(bundle, left)
      @offer(good, count, repeats, end)
      left -= count
      bundle *= 2
    }
  }
}

inline fn ChoiceTable.offer(edit self, good: Good, count: Int, repeats: Bool, end: Int) {
  (shift, gain) = (count * good.step, Gain(count * good.value))
  (first, start) = (block_of(shift), @marks_used)
  @marks_used += max(end - first, 0)
  @marks.grow_to(@marks_used, 0)
  edit marks = @marks[start..@marks_used]

  if repeats and first < end { add_repeatedly(edit @row, edit marks, first, shift, gain) }
  for edit bar in @bars {
    if bar.column < shift { continue }
    value = Int(@row[place_of(bar.column - shift)]) + gain
    if value > bar.value { (bar.value, bar.pass) = (value, @passes.size) }
  }

  if not repeats and first < end { add_once(edit @row, edit marks, first, shift, gain) }
  @passes.push(Pass { item: good.item, count, shift, repeats, first, start })
}

inline fn add_once(edit row: [i32], edit marks: [u16], first: Size, shift: Size, gain: Gain) {
  require shift <= first * block_size, (first + marks.size) * block_size <= row.size

  for i in reverse 0..marks.size {
    marks[i] = raise(edit row, (first + i) * block_size, shift, gain)
  }
}

inline fn add_repeatedly(edit row: [i32], edit marks: [u16], first: Size, shift: Size, gain: Gain) {
  require shift <= first * block_size, (first + marks.size) * block_size <= row.size

  for i in 0..marks.size {
    marks[i] = raise(edit row, (first + i) * block_size, shift, gain)
  }
}

// Returns a bit for each cell of the block that was raised.
inline fn raise(edit row: [i32], at: Int, shift: Int, gain: Gain) -> u16 {
  (had, offered) = (block_at(row, at), plus(block_at(row, at - shift), gain))
  store_better(edit row, at, had, offered)
  masks.bitmask_x16(k => offered[k] > had[k])
}

inline fn ChoiceTable.was_raised(self, pass: Pass, column: Int) -> Bool {
  column >= pass.shift
    and (@marks[pass.start + block_of(column) - pass.first] >> (column % block_size)) & 1 == 1
}

// `bar` is a place in the assortment's rooms. A pass only marks a cell that it strictly raised, so
// the marks lead to the first best filling.
pub fn ChoiceTable.first_best(self, bar: Int) -> Filling {
  Bar { column, value, pass: last } = @bars[bar]
  var parts = List<Part>(), left = column
  for index, pass in reverse @passes[..last + 1] {
    if index < last and not @was_raised(pass, left) { continue }

    var count = pass.count
    left -= pass.shift
    while pass.repeats and @was_raised(pass, left) {
      count += pass.count
      left -= pass.shift
    }

    if edit parts.last() is some(part) and part.item == pass.item {
      part.count += count
    } else {
      parts.push(Part { item: pass.item, count })
    }
  }

  Filling { parts, value }
}
