import ./assortment { Assortment, Need }

test "a room that's a kerf short of three pieces holds only two" {
  needs = [Need { item: 0, size: 21, limit: 1 }, Need { item: 1, size: 11, limit: 5 }]
  var pieces = Assortment.new(needs, [32], 32), table = GridTable.new()
  pieces.set_values((_, _) => 10)
  table.load(pieces.goods, pieces.grid else panic("these are on a grid of 10"), 32)

  expect table.can_add(pieces.goods, 0, 32, 20) and not table.can_add(pieces.goods, 0, 32, 21)
  expect table.first_best(pieces.goods, 32).parts == [Part { item: 1, count: 2 }]
}
