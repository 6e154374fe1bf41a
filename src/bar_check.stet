// Checks that no bar can hold more value than the search said. It uses only the full table, so the
// bound doesn't rest on the two faster ones.
import ./assortment { Good }
import ./full_table { FullTable }

// Looks for a way to fill the room from goods[from..] that's worth `wanted`, and isn't part of a
// banned filling. A ban has a count for each item.
pub fn can_hold(
  table: FullTable,
  goods: [Good],
  banned: [[Int]],
  from: Size,
  room: Size,
  wanted: Int,
) -> Bool {
  if wanted <= 0 and banned.is_empty() { return true }

  for row in from..goods.size {
    if table.ceiling(row, room) < wanted { return false }
    good = goods[row]
    for count in 1..min(good.most, room / good.size) + 1 {
      (left, more) = (room - count * good.size, wanted - count * good.value)
      if table.ceiling(row + 1, left) < more { continue }
      still_banned = banned.filter(ban => ban[good.item] >= count)
      if can_hold(table, goods, still_banned, row + 1, left, more) { return true }
    }
  }

  false
}
