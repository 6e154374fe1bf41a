// Finds the most valuable way to fill a bar, given a value for each piece. This is the search's
// inner loop, and it's exact, or the verifier would refuse the bounds that follow from it.
//
// One table answers for every length of bar. A depth-first search, pruned by that table, takes over
// when the table's own answer is banned, or when the table had to be coarse to fit in memory.
import ./assortment { Assortment, Filling, Good }
import ./choice_table { ChoiceTable }
import ./full_table { FullTable }
import ./grid_table { GridTable }
import ./problem { Part }

// No allowed filling is worth more than `ceiling`. That's the best one's value, unless the search
// ran out of visits. `checks` counts the fillings that the search compared with the bans.
pub data Outcome { best: Filling?, ceiling: Int, visits: Int, checks: Int = 0 }

// The full table is only filled if a smaller one can't answer.
pub type Knapsack {
  grid: GridTable = GridTable.new(),
  choices: ChoiceTable = ChoiceTable.new(),
  full: FullTable = FullTable.new(),
  is_full_loaded: Bool = false,
}

pub fn Knapsack.new() -> Knapsack { Knapsack {} }

// Gets ready to answer for these goods, at their present values.
pub fn Knapsack.load(edit self, assortment: Assortment) {
  @is_full_loaded = false
  if assortment.grid is some(grid) {
    @grid.load(assortment.goods, grid, assortment.room)
  } else if assortment.is_exact {
    @choices.load(assortment)
  }
}

// Finds the most valuable allowed filling of rooms[bar], in the assortment that was loaded.
pub fn Knapsack.best(
  edit self,
  assortment: Assortment,
  bar: Int,
  banned: [[Part]],
  max_visits: Int,
) -> Outcome {
  (goods, room) = (assortment.goods, assortment.rooms[bar])
  if (goods.last()?.size else room + 1) > room {
    return Outcome { best: none, ceiling: 0, visits: 0 }
  }

  if assortment.grid is not none {
    if (best_by_grid(@grid, goods, room, banned, max_visits) catch _ { none }) is some(outcome) {
      return outcome
    }
  } else if assortment.is_exact {
    guess = @choices.first_best(goods, bar)
    ceiling = guess.value
    if is_allowed(guess.parts, banned) { return Outcome { best: guess, ceiling, visits: 0 } }
  }

  if not @is_full_loaded { @full.load(assortment) }
  @is_full_loaded = true
  best_by_full(@full, goods, room, banned, max_visits)
}

fn best_by_grid(
  table: GridTable,
  goods: [Good],
  room: Int,
  banned: [[Part]],
  max_visits: Int,
) -> Outcome? {
  guess = table.first_best(goods, room)
  ceiling = guess.value
  if is_allowed(guess.parts, banned) { return Outcome { best: guess, ceiling, visits: 0 } }

  var hunt = Hunt { visits_left: max_visits }
  is_finished = hunt.extend(goods, banned, 0, room, 0, (from, left, wanted) => {
    table.can_add(goods, from, left, wanted)
  })

  hunt.outcome(is_finished, ceiling, max_visits)
}

fn best_by_full(
  table: FullTable,
  goods: [Good],
  room: Int,
  banned: [[Part]],
  max_visits: Int,
) -> Outcome {
  var hunt = Hunt { visits_left: max_visits }
  guess = table.follow(goods, room)
  if is_allowed(guess.parts, banned) { hunt.best = guess }

  is_finished = hunt.extend(goods, banned, 0, room, 0, (from, left, wanted) => {
    table.ceiling(from, left) >= wanted
  })

  hunt.outcome(is_finished, table.ceiling(0, room), max_visits)
}

// A filling is allowed if it has a piece, and isn't all part of one banned filling.
pub fn is_allowed(parts: [Part], banned: [[Part]]) -> Bool {
  not parts.is_empty() and not banned.any(ban => is_part_of(parts, ban))
}

// Both are in the order of their items, so one pass will do. That matters, since a hunt asks this
// of each ban at many visits, and the budget pays the same however many parts they have.
pub fn is_part_of(parts: [Part], whole: [Part]) -> Bool {
  claim if is_in_order(parts) and is_in_order(whole) {
    result == every part in parts { is_among(part, whole) }
  }

  var found = 0
  for other in whole {
    part = parts.get(found) else break
    if other.item < part.item { continue }
    if other.item > part.item or other.count < part.count { return false }
    found += 1
  }

  found == parts.size
}

spec fn is_among(part: Part, whole: [Part]) -> Bool {
  any other in whole { other.item == part.item and other.count >= part.count }
}

spec fn is_in_order(parts: [Part]) -> Bool {
  every j in 0..parts.size {
    every i in 0..j { parts[i].item < parts[j].item }
  }
}

type Hunt { best: Filling? = none, parts: List<Part> = [], visits_left: Int, checks: Int = 0 }

// What a filling has to be worth to beat the best so far.
fn Hunt.wanted(self) -> Int { (@best?.value else -1) + 1 }

fn Hunt.outcome(take self, is_finished: Bool, table_ceiling: Int, max_visits: Int) -> Outcome {
  ceiling = if is_finished { @best?.value else 0 } else { table_ceiling }
  Outcome { visits: max_visits - @visits_left, checks: @checks, best: take @best, ceiling }
}

// Tries each way to add goods[from..] to the parts. Returns false if it ran out of visits.
// `may_add(row, room, wanted)` is false only if goods[row..] can't add that much in the room.
fn Hunt.extend<E>(
  edit self,
  goods: [Good],
  banned: [[Part]],
  from: Int,
  room: Int,
  value: Int,
  may_add: fn(Int, Int, Int) -> Bool fails E,
) -> Bool fails E {
  if value >= @wanted() and not @parts.is_empty() {
    @checks += 1
    if is_allowed(@parts, banned) { @best = Filling { parts: @parts, value } }
  }

  for row in from..goods.size {
    good = goods[row]
    if good.size > room { continue }
    if not may_add(row, room, @wanted() - value) { break }
    for count in reverse 1..min(good.most, room / good.size) + 1 {
      if @visits_left == 0 { return false }
      @visits_left -= 1

      (left, worth) = (room - count * good.size, value + count * good.value)
      if not may_add(row + 1, left, @wanted() - worth) { continue }
      @parts.push(Part { item: good.item, count })
      is_finished = @extend(goods, banned, row + 1, left, worth, may_add)
      _ = @parts.pop()
      if not is_finished { return false }
    }
  }

  true
}
