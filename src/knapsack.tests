import random

// The plain version lists every filling, as a count for each good.
fn all_counts(goods: [Good], room: Int) -> List<List<Int>> {
  [good, ..] = goods else return [[]]
  var found = List<List<Int>>()
  for count in 0..=good.limit {
    if count * good.size > room { break }
    for rest in all_counts(goods[1..], room - count * good.size) {
      var counts: List<Int> = [count]
      counts.extend(rest)
      found.push(counts)
    }
  }

  found
}

fn indexes(size: Int) -> List<Int> { List.filled_by(size, i => i) }

fn worth(goods: [Good], counts: [Int]) -> Int { goods.sum(good => counts[good.item] * good.value) }

fn parts_of(counts: [Int]) -> List<Part> {
  indexes(counts.size).filter(i => counts[i] > 0).map(item => Part { item, count: counts[item] })
}

fn random_goods(edit rng: random.Rng, room: Int) -> List<Good> {
  var goods = List<Good>()
  for item in 0..rng.between(0, 5) {
    size = if rng.chance(0.2) { rng.between(1, 9) } else { rng.between(room / 9, room * 2 / 3) }
    most = size * max_value / room
    value = match rng.below(4) {
      0 => 0
      1 => most
      else => rng.between(0, most)
    }

    goods.push(Good { item, size, limit: rng.between(1, 4), value })
  }

  goods
}

// The longer room is too long for the table, which is then coarse.
test "it finds the best allowed filling, as the plain version does" (seed: u64, is_long: Bool) {
  var rng = random.new(seed), sack = Knapsack.new()
  longest = if is_long { 33_000 * rng.between(1, 60) } else { 40 }
  goods = random_goods(edit rng, longest)
  _ = sack.load(goods, longest)

  room = rng.between(longest / 3, longest)
  fillings = all_counts(goods, room).sorted_by(counts => -worth(goods, counts))
  bans = fillings.first_items(4).filter(_ => rng.chance(0.5))
  allowed = fillings.filter(counts => {
    counts.sum() > 0 and not bans.any(ban => goods.all(good => counts[good.item] <= ban[good.item]))
  })

  most = allowed.map(counts => worth(goods, counts)).max()

  banned_parts = bans.map(ban => parts_of(ban))
  banned = banned_parts.map(parts => parts[..])
  outcome = sack.best(room, banned, 1_000_000)
  expect outcome.best?.value == most and outcome.ceiling == (most else 0)
  if outcome.best is some(best) {
    expect allowed.any(counts => parts_of(counts) == best.parts and worth(goods, counts) == most)
  }

  // A search that's cut short still gives a true ceiling.
  expect sack.best(room, banned, rng.below(3)).ceiling >= (most else 0)
}

test "a piece that's worth nothing can make a banned filling into an allowed one" {
  var sack = Knapsack.new()
  _ = sack.load(
    [Good { item: 0, size: 6, limit: 1, value: 9 }, Good { item: 1, size: 3, limit: 1, value: 0 }],
    10,
  )
  alone = parts_of([1, 0])
  expect sack.best(10, [alone[..]], 100).best == Filling { parts: parts_of([1, 1]), value: 9 }
}

test "a table that's loaded again keeps nothing of the last one" {
  var sack = Knapsack.new()
  _ = sack.load([Good { item: 0, size: 1, limit: 50, value: 99 }], 50)
  _ = sack.load([Good { item: 0, size: 3, limit: 2, value: 5 }], 10)
  expect sack.best(10, [], 0).ceiling == 10
}
