import random
import ./assortment { Need, max_value }
import ./plain_knapsack as plain

// The plain version lists every filling, as a count for each good.
fn all_counts(goods: [plain.Good], room: Int) -> List<List<Int>> {
  [good, ..] = goods else return [[]]
  var found = List<List<Int>>()
  for count in 0..=good.limit {
    if count * good.size > room { break }
    for rest in all_counts(goods[1..], room - count * good.size) {
      var counts: List<Int> = [count]
      counts.extend(rest)
      found.push(counts)
    }
  }

  found
}

fn indexes(size: Int) -> List<Int> { List.filled_by(size, i => i) }

fn worth(goods: [plain.Good], counts: [Int]) -> Int {
  goods.sum(good => counts[good.item] * good.value)
}

fn parts_of(counts: [Int]) -> List<Part> {
  indexes(counts.size).filter(i => counts[i] > 0).map(item => Part { item, count: counts[item] })
}

fn random_goods(edit rng: random.Rng, room: Int) -> List<plain.Good> {
  var goods = List<plain.Good>()
  for item in 0..rng.between(0, 5) {
    size = if rng.chance(0.2) { rng.between(1, 9) } else { rng.between(room / 9, room * 2 / 3) }
    most = size * max_value / room
    value = match rng.below(4) {
      0 => 0
      1 => most
      else => rng.between(0, most)
    }

    goods.push(plain.Good { item, size, limit: rng.between(1, 4), value })
  }

  longest_first(goods)
}

fn longest_first(goods: [plain.Good]) -> List<plain.Good> {
  var sorted = goods.sorted_by(good => -good.size)
  for item, edit good in sorted { good.item = item }
  sorted
}

fn load(edit sack: Knapsack, goods: [plain.Good], rooms: [Int]) -> Assortment {
  needs = goods.map(good => Need { item: good.item, size: good.size, limit: good.limit })
  var loaded = Assortment.new(needs, rooms, rooms[0])
  loaded.set_values((row, _) => goods[row].value)
  sack.load(loaded)
  loaded
}

// The longer room is too long for the table, which is then coarse.
test "it finds the best allowed filling, as the plain version does" (seed: u64, is_long: Bool) {
  var rng = random.new(seed), sack = Knapsack.new()
  longest = if is_long { 33_000 * rng.between(1, 60) } else { 40 }
  goods = random_goods(edit rng, longest)
  room = rng.between(longest / 3, longest)
  loaded = load(edit sack, goods, [longest, room])

  fillings = all_counts(goods, room).sorted_by(counts => -worth(goods, counts))
  bans = fillings.first_items(4).filter(_ => rng.chance(0.5))
  allowed = fillings.filter(counts => {
    counts.sum() > 0 and not bans.any(ban => goods.all(good => counts[good.item] <= ban[good.item]))
  })

  most = allowed.map(counts => worth(goods, counts)).max()

  banned_parts = bans.map(ban => parts_of(ban))
  banned = banned_parts.map(parts => parts[..])
  outcome = sack.best(loaded, 1, banned, 1_000_000)
  expect outcome.best?.value == most and outcome.ceiling == (most else 0)
  if outcome.best is some(best) {
    expect allowed.any(counts => parts_of(counts) == best.parts and worth(goods, counts) == most)
  }

  // A search that's cut short still gives a true ceiling.
  expect sack.best(loaded, 1, banned, rng.below(3)).ceiling >= (most else 0)
}

test "a piece that's worth nothing can make a banned filling into an allowed one" {
  var sack = Knapsack.new()
  loaded = load(
    edit sack,
    [
      plain.Good { item: 0, size: 6, limit: 1, value: 9 },
      plain.Good { item: 1, size: 3, limit: 1, value: 0 },
    ],
    [10],
  )
  alone = parts_of([1, 0])
  expect sack.best(loaded, 0, [alone[..]], 100).best
    == Filling { parts: parts_of([1, 1]), value: 9 }
}

test "a table that's loaded again keeps nothing of the last one" {
  var sack = Knapsack.new()
  _ = load(edit sack, [plain.Good { item: 0, size: 1, limit: 50, value: 99 }], [50])
  loaded = load(edit sack, [plain.Good { item: 0, size: 3, limit: 2, value: 5 }], [10])
  expect sack.best(loaded, 0, [], 0).ceiling == 10
}

// Sizes are on a grid, plus a kerf. Values that are nearly in proportion to them, or nearly all the
// same, make the ties and near ties that a search's prices do.
fn goods_on_grid(edit rng: random.Rng, room: Int, spacing: Int, kerf: Int) -> List<plain.Good> {
  (shortest, style, noise) = (rng.between(1, 8), rng.below(4), 1 << rng.below(28))
  var goods = List<plain.Good>()
  for item in 0..rng.between(1, 14) {
    size = rng.between(shortest, max(room / spacing / rng.between(1, 4), shortest)) * spacing + kerf
    most = size * max_value / room
    value = match style {
      0 => most - rng.below(noise)
      1 => most / noise * noise
      2 => max_value / room * (shortest * spacing + kerf) * rng.below(3)
      else => rng.between(-most / 4, most)
    }

    limit = if rng.chance(0.3) { 1000 } else { rng.between(1, 6) }
    goods.push(plain.Good { item, size, limit, value: value.clamp(0, most) })
  }

  longest_first(goods)
}

// Bans each answer in turn, so that the search has more and more to get round.
fn expect_same_as_plain(edit sack: Knapsack, goods: [plain.Good], rooms: [Int], visits: Int) {
  var model = plain.Knapsack.new()
  loaded = load(edit sack, goods, rooms)
  expect loaded.cells_to_fill() == model.load(goods, rooms[0])
  for bar, room in rooms {
    var bans = List<List<Part>>()
    for _ in 0..3 {
      banned = bans.map(parts => parts[..])
      (found, expected) = (sack.best(loaded, bar, banned, visits), model.best(room, banned, visits))
      expect (found.ceiling, found.visits) == (expected.ceiling, expected.visits)
      expect found.checks == expected.checks
      expect found.best?.value == expected.best?.value and found.best?.parts == expected.best?.parts
      bans.push((found.best else break).parts)
    }
  }
}

test "every table gives the plain one's fillings, cells and visits" (seed: u64) {
  var rng = random.new(seed), sack = Knapsack.new()
  for _ in 0..2 {
    (spacing, kerf) = (rng.between(1, 6).pow(rng.between(1, 2)), rng.below(5))
    longest = rng.between(4, if rng.chance(0.1) { 2000 } else { 70 }) * spacing + kerf
    goods = goods_on_grid(edit rng, longest, spacing, kerf)
    rooms = [longest, rng.between(1, longest), longest - rng.below(4) * spacing]
    expect_same_as_plain(edit sack, goods, rooms, if rng.chance(0.2) { rng.below(9) } else { 300 })
  }
}

test "a grid whose ceilings are too loose gives way to the full table" {
  // The kerfs of eight pieces take a whole step, and the grid's search can't see that coming.
  goods = List.filled_by(24, item => {
    plain.Good { item, size: (33 - item) * 8 + 1, limit: 9, value: (33 - item) * 1000 }
  })

  var sack = Knapsack.new()
  expect_same_as_plain(edit sack, goods, [300 * 8 + 2], 100)
  expect sack.is_full_loaded
}

// No bar has this many lengths on it. But it makes the difference a moment against minutes, so the
// test doesn't depend on the machine's speed.
test "checking a ban takes time in proportion to the lengths on the bar" {
  parts = List.filled_by(1_000_000, item => Part { item, count: 1 })
  expect not is_allowed(parts[1..], [parts[..]])
  expect is_allowed(parts, [parts[..parts.size - 1]])
}
