// The verifier's own account of a valuation: whether it's true, and whether it closes a goal.
part proofs/worth

import ./assortment { Assortment, Good, Load, Need }
import ./bar_check
import ./cutting { Bar, Cutting, made, price_of, size_of, used }
import ./full_table { FullTable }
import ./goal { Cut, Goal, State }
import ./lemmas
import ./lower_bound { Offer, Order }
import ./problem { Problem }
import ./valuation { Effort }

// How many columns a table may have, and how far to search where the table leaves a doubt.
data Check { columns: Int, visits: Int }

// A coarse table and a short search usually settle it, in far less time than an exact table takes.
const rough_columns = 256
const rough_visits_per_item = 200

// Counting at most limits[i] pieces of item i, no bar of kind k is worth more than holds[k].
pub data Worth { limits: List<Int>, values: List<Size>, holds: List<Size> }

// What so many pieces of the item are worth.
pub spec fn Worth.of_pieces(self, item: Int, count: Int) -> Int {
  max(min(count, @limits.get(item) else 0), 0) * (@values.get(item) else 0)
}

pub spec fn Worth.of_bar(self, bar: Bar) -> Int {
  range_list(0, bar.counts.size).sum(item => @of_pieces(item, bar.of(item)))
}

pub spec fn Worth.of_kind(self, kind: Int) -> Int { @holds.get(kind) else 0 }

// It only has to be true of the bars that a plan for less than the target could use.
pub spec fn Worth.is_true(self, problem: Problem, target: Int, state: State) -> Bool {
  every bar: Bar {
    if state.can_use(problem, target, bar) { @of_bar(bar) <= @of_kind(bar.kind) }
  }
}

// Whether the total length of steel is enough to rule the state out.
pub fn is_too_long(problem: Problem, target: Int, state: State) -> Bool {
  claim if result { not state.has_plan(problem, target) }

  by_length = Worth {
    limits: problem.items.map(item => item.count),
    values: problem.items.map(item => item.size),
    holds: problem.kinds.map(kind => kind.room),
  }

  proof length_is_true(by_length, problem, target, state)
  by_length.rules_out(problem, target, state)
}

// Whether it takes at least `target` to buy bars that hold the value of the pieces.
pub fn Worth.rules_out(self, problem: Problem, target: Int, state: State) -> Bool {
  claim if result and @is_true(problem, target, state) { not state.has_plan(problem, target) }

  var wanted = 0, spent = 0, offers = List<Offer>()
  for item, count in state.needed {
    invariant wanted == value_needed(self, state, item)

    wanted += max(min(count, @limits[item]), 0) * @values[item]
  }

  for kind, quota in state.quotas {
    invariant wanted
      <= max(value_needed(self, state, state.needed.size) - value_in_hand(self, state, kind), 0)
    invariant spent == spent_on(problem, state, kind)
    invariant offers.size == kind
      and every at, offer in offers { is_offer_for(offer, self, problem, state, at) }

    (paid, price, holds) = (max(quota.paid, quota.cut), problem.kinds[kind].price, @holds[kind])
    wanted = max(wanted - (paid - quota.cut) * holds, 0)
    spent += paid * price
    offers.push(Offer { kind, price, holds, limit: max(quota.most - paid, 0) })
  }

  // With a cutoff that's no higher than the search's was, this takes no more visits than it did.
  least = lower_bound.least_cost(offers, wanted, target - spent, Effort {}.bound_visits).cost
  proof if least >= target - spent and @is_true(problem, target, state) {
    no_plan_can_pay(self, problem, target, state, offers, wanted)
  }

  least >= target - spent
}

// Whether no bar that the goal allows is worth more than it says.
pub fn Worth.is_sound(
  self,
  problem: Problem,
  target: Int,
  goal: Goal,
  edit table: FullTable,
) -> Bool {
  claim if result and goal.is_open(problem, target) { @is_true(problem, target, goal.state) }

  rough = Check { columns: rough_columns, visits: rough_visits_per_item * problem.items.size }
  exact = Check { columns: assortment.max_columns, visits: Int.max_value() }
  @passes(rough, problem, target, goal, edit table)
    or @passes(exact, problem, target, goal, edit table)
}

// A valuation that passes any check is true. A true one can only fail for lack of visits.
fn Worth.passes(
  self,
  check: Check,
  problem: Problem,
  target: Int,
  goal: Goal,
  edit table: FullTable,
) -> Bool {
  claim if result and goal.is_open(problem, target) { @is_true(problem, target, goal.state) }

  goods = @goods_for(problem, goal.state, check.columns) else return false
  ceilings = full_table.first_row(goods)
  var is_loaded = false, visits_left = check.visits
  for kind, quota in goal.state.quotas {
    invariant if is_loaded { table.is_for(goods.goods, goods.room) }
    invariant if goal.is_open(problem, target) {
      is_true_below(self, problem, target, goal.state, kind)
    }

    if quota.cut >= quota.most { continue }
    room = problem.kinds[kind].room
    if ceilings[room / goods.grain] <= @holds[kind] {
      proof kind_is_true(self, problem, target, goal, goods.goods, goods.room, [], kind)
    } else {
      if not is_loaded { table.load(goods) }
      is_loaded = true
      banned = bans_on(kind, goal.bans)
      if bar_check.can_hold(
        table,
        goods.goods,
        banned,
        0,
        room,
        @holds[kind] + 1,
        edit visits_left,
      ) {
        return false
      }

      proof kind_is_true(self, problem, target, goal, goods.goods, goods.room, banned, kind)
    }
  }

  true
}

fn bans_on(kind: Size, bans: [Frozen<Cut>]) -> List<[Int]> {
  claim every counts in result {
    any ban in bans { ban.kind == kind and ban.counts == counts }
  }

  bans.filter_map(ban => if ban.kind == kind { ban.counts[..] } else { none })
}

// The pieces that are needed, at these values. Returns none if they're too high for a table.
fn Worth.goods_for(self, problem: Problem, state: State, columns: Int) -> Assortment? {
  claim if result is some(goods) {
    are_goods_for(goods.goods, goods.room, self, problem, state)
      and covers_kinds(goods.room, problem, state, state.quotas.size)
  }

  if @limits != state.needed { return none }

  var longest: Int = problem.items[0].size, needs = List<Need>()
  for kind, quota in state.quotas {
    invariant covers_kinds(longest, problem, state, kind)

    if quota.cut < quota.most { longest = max(longest, problem.kinds[kind].room) }
  }

  for item, limit in state.needed {
    invariant needs.map(need => Int(need.item)) == needed_items(state, item)
    invariant every need in needs {
      need.item < item
        and need.size == size_of(problem, need.item)
        and need.limit == state.needed[need.item]
    }

    if limit > 0 {
      needs.push(Need { item, size: problem.items[item].size, limit })
    }
  }

  var goods = Assortment.new(needs, [], longest, columns)
  values = needs.map(need => Int(@values[need.item]))
  goods.set_values((row, top_value) => max(min(values[row], top_value), 0))
  if goods.goods.any(good => good.value != @values[good.item]) { return none }
  goods
}
