part of full_table

spec fn row_of(cells: [u32], columns: Int, row: Int) -> [u32] {
  start = row * columns
  if 0 <= start and 0 <= columns and start + columns <= cells.size {
    cells[start..start + columns]
  } else {
    []
  }
}

spec fn is_capped(row: [u32]) -> Bool {
  every cell in row { cell <= max_value }
}

spec fn is_in_range(good: Good) -> Bool {
  good.step >= 0 and good.value >= 0 and good.most >= 0 and good.most * good.value <= max_value
}

spec fn steps_of(load: Load, goods: [Good]) -> Int {
  goods.sum(good => load.of(good.item) * good.step)
}

spec fn is_row_for(row: [u32], goods: [Good]) -> Bool {
  is_capped(row) and every load: Load {
    every at in 0..row.size {
      if load.is_within(goods) and steps_of(load, goods) <= at {
        min(load.worth(goods), max_value) <= row[at]
      }
    }
  }
}

// The cell is as good as the one in `without`, and as an earlier one in `shorter` with the gain.
spec fn builds_on(
  row: [u32],
  without: [u32],
  shorter: [u32],
  shift: Int,
  gain: Int,
  at: Int,
) -> Bool {
  0 <= at < row.size
    and row.size == without.size
    and row.size == shorter.size
    and shift >= 0
    and without[at] <= row[at] <= max_value
    and (at < shift or min(shorter[at - shift] + gain, max_value) <= row[at])
}

// The cell is as good as `count` of the good, with the best that's below in the rest of the room.
spec fn offers(row: [u32], below: [u32], good: Good, count: Int, at: Int) -> Bool {
  rest = below.get(at - count * good.step) else return true
  min(rest + count * good.value, max_value) <= (row.get(at) else 0)
}

spec fn offers_up_to(row: [u32], below: [u32], good: Good, most: Int) -> Bool {
  every at in 0..row.size {
    every count in 0..most + 1 { offers(row, below, good, count, at) }
  }
}

proof fn all_of_a_good_is_in_range(good: Good, room: Int, grain: Int) {
  require room > 0, is_in_scale(good, room, grain)
  claim is_in_range(good)

  mul_monotonic(good.value * room, good.size * max_value, good.most)
}

proof fn one_more_row(row: [u32], below: [u32], goods: [Good]) {
  require goods.size > 0,
    row.size == below.size,
    every good in goods { good.step >= 0 and good.value >= 0 }
  require is_row_for(below, goods[1..]), is_capped(row)
  require (goods[0].value == 0 and row == below)
    or offers_up_to(row, below, goods[0], goods[0].most)
  claim is_row_for(row, goods)

  good = goods[0]
  prove every load: Load {
    every at in 0..row.size {
      if load.is_within(goods) and steps_of(load, goods) <= at {
        min(load.worth(goods), max_value) <= row[at]
      }
    }
  } by {
    count = load.of(good.item)
    prove min(load.worth(goods[1..]), max_value) <= below[at - count * good.step]
  }
}

proof fn any_count_is_offered(row: [u32], below: [u32], good: Good, most: Int) {
  require good.value >= 0, most >= 0
  require every at in 0..row.size { builds_on(row, below, row, good.step, good.value, at) }
  claim is_capped(row) and offers_up_to(row, below, good, most)

  if most > 0 { any_count_is_offered(row, below, good, most - 1) }
}

proof fn bundle_is_offered(
  row: [u32],
  before: [u32],
  below: [u32],
  good: Good,
  most: Int,
  bundle: Int,
) {
  require good.value >= 0, good.step >= 0, 0 <= bundle <= most + 1, before.size == row.size
  require offers_up_to(before, below, good, most)
  require every at in 0..row.size {
    builds_on(row, before, before, bundle * good.step, bundle * good.value, at)
  }

  claim is_capped(row) and offers_up_to(row, below, good, most + bundle)
}

proof fn row_is_a_ceiling(row: [u32], goods: [Good], room: Int, grain: Int, left: Int) {
  require 0 <= left <= room, room > 0, grain > 0, row.size == room / grain + 1
  require is_row_for(row, goods), every good in goods { is_in_scale(good, room, grain) }
  claim left / grain < row.size and hold_at_most(goods, left, row[left / grain])

  prove left / grain < row.size
  prove every load: Load {
    if load.is_within(goods) and load.size(goods) <= left { load.worth(goods) <= row[left / grain] }
  } by {
    load_is_in_scale(load, goods, room, grain)
  }
}

proof fn load_is_in_scale(load: Load, goods: [Good], room: Int, grain: Int) {
  require room > 0, load.is_within(goods), every good in goods { is_in_scale(good, room, grain) }
  claim steps_of(load, goods) * grain <= load.size(goods)
  claim load.worth(goods) * room <= load.size(goods) * max_value

  if goods.first() is some(good) {
    load_is_in_scale(load, goods[1..], room, grain)
    count = load.of(good.item)
    mul_monotonic(good.value * room, good.size * max_value, count)
  }
}
