// Checks that no bar can hold more value than the search said. It uses only the full table, so the
// bound doesn't rest on the two faster ones.
import ./assortment { Good, Load, hold_at_most }
import ./full_table { FullTable }

// Each way to fill the room that's worth `wanted` is part of a banned filling.
pub spec fn are_all_banned(goods: [Good], banned: [[Int]], room: Int, wanted: Int) -> Bool {
  every load: Load {
    if is_enough(load, goods, room, wanted) { is_banned(load, goods, banned) }
  }
}

pub spec fn is_enough(load: Load, goods: [Good], room: Int, wanted: Int) -> Bool {
  load.is_within(goods) and load.size(goods) <= room and load.worth(goods) >= wanted
}

pub spec fn is_banned(load: Load, goods: [Good], banned: [[Int]]) -> Bool {
  any ban in banned { is_part_of(load, goods, ban) }
}

pub spec fn is_part_of(load: Load, goods: [Good], ban: [Int]) -> Bool {
  every good in goods { load.of(good.item) <= max(ban.get(good.item) else 0, 0) }
}

// Looks for a way to fill the room from goods[from..] that's worth `wanted`, and isn't part of a
// banned filling. A ban has a count for each item. If it runs out of visits, it says that there may
// be one.
pub fn can_hold(
  table: FullTable,
  goods: [Good],
  banned: [[Int]],
  from: Size,
  room: Size,
  wanted: Int,
  edit visits_left: Int,
) -> Bool {
  proved require from <= goods.size and table.is_for(goods, room)
  proved require every good in goods { good.size > 0 }
  claim result or are_all_banned(goods[from..], banned, room, wanted)

  if wanted <= 0 and banned.is_empty() { return true }

  for row in from..goods.size {
    invariant if are_all_banned(goods[row..], banned, room, wanted) {
      are_all_banned(goods[from..], banned, room, wanted)
    }

    if table.ceiling(row, room) < wanted { return false }
    good = goods[row]
    for count in 1..min(good.most, room / good.size) + 1 {
      invariant are_banned_below(goods[row..], banned, room, wanted, count)

      if visits_left == 0 { return true }
      visits_left -= 1

      (left, more) = (room - count * good.size, wanted - count * good.value)
      if table.ceiling(row + 1, left) >= more {
        still_banned = banned.filter(ban => ban[good.item] >= count)
        if can_hold(table, goods, still_banned, row + 1, left, more, edit visits_left) {
          return true
        }

        proof count_is_banned(goods[row..], banned, still_banned, room, wanted, count)
      } else {
        proof count_is_banned(goods[row..], banned, [], room, wanted, count)
      }
    }

    proof good_is_banned(goods[row..], banned, room, wanted)
  }

  false
}

// The same, of the ways that have some of the first good, but fewer than `count`.
spec fn are_banned_below(
  goods: [Good],
  banned: [[Int]],
  room: Int,
  wanted: Int,
  count: Int,
) -> Bool {
  first = goods.first() else return false
  every load: Load {
    if is_enough(load, goods, room, wanted) and 1 <= load.of(first.item) < count {
      is_banned(load, goods, banned)
    }
  }
}

proof fn count_is_banned(
  goods: [Good],
  banned: [[Int]],
  still_banned: [[Int]],
  room: Int,
  wanted: Int,
  count: Int,
) {
  require goods.size > 0, are_banned_below(goods, banned, room, wanted, count)
  require every ban in still_banned { banned.has(ban) and (ban.get(goods[0].item) else 0) >= count }
  require are_all_banned(
    goods[1..],
    still_banned,
    room - count * goods[0].size,
    wanted - count * goods[0].value,
  )
  claim are_banned_below(goods, banned, room, wanted, count + 1)
}

proof fn good_is_banned(goods: [Good], banned: [[Int]], room: Int, wanted: Int) {
  require goods.size > 0, room >= 0, every good in goods { good.size > 0 }
  require are_banned_below(
    goods,
    banned,
    room,
    wanted,
    max(min(goods[0].most, room / goods[0].size) + 1, 1),
  )
  claim if are_all_banned(goods[1..], banned, room, wanted) {
    are_all_banned(goods, banned, room, wanted)
  }
}
