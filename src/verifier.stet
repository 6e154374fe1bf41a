// Checks a lower bound against the search's notes, before anyone is told of it.
//
// It starts with one goal, which is to show that no plan costs less than the target. A note either
// closes a goal with a valuation, or divides it into narrower ones. The notes only make
// suggestions, so the search is free to be clever, or wrong.
import ./assortment { Assortment, Need }
import ./bar_check
import ./certificate { Address, Evidence, Note, Split }
import ./full_table { FullTable }
import ./problem { Batch, Pattern, Problem }
import ./search { Threads }
import ./shopping { Offer }
import ./valuation { Effort }

// Of one kind of bar, `cut` have been cut, `paid` are paid for anyway, and `most` may be cut.
data Quota { cut: Int, paid: Int, most: Int }

// What's left to do. It has a count for each item, and a quota for each kind.
data State { needed: List<Int>, quotas: List<Quota> }

// One bar, with a count for each item.
data Cut { kind: Size, counts: List<Int> }

// Other goals cover the plans that cut a banned bar.
data Goal { address: Address, state: State, bans: List<Frozen<Cut>> }

// Counting at most limits[i] pieces of item i, no bar of kind k is worth more than holds[k].
data Worth { limits: List<Int>, values: List<Size>, holds: List<Size> }

// A valuation that's been relied on for a goal, and has yet to be checked.
data Promise { goal: Goal, worth: Worth, is_kept: Bool = false }

// Checking the promises is most of the work, so they're saved up and shared among threads.
const promises_at_once = 256

// Returns true if the notes show that no plan costs less than `target`.
pub fn confirms(problem: Problem, target: Int, notes: [Note], threads: Threads?) -> Bool
    uses nothing {
  start = State.new(problem)
  if is_too_dear(problem, target, start, Worth.by_length(problem)) { return true }

  var by_address = Map<Address, Int>(), promises = List<Promise>()
  for index, note in notes { by_address[note.address] = index }

  var goals: List<Goal> = [Goal { address: certificate.root, state: start, bans: [] }]
  while goals.pop() is some(goal) {
    note = by_address.get(goal.address).map(index => notes[index])
    worth = suggested_worth(goal, target, note)
    goals.append(follow(problem, target, goal, worth, note) else return false)
    if worth is some(used) { promises.push(Promise { goal, worth: used }) }
    if promises.size >= promises_at_once
        and not are_kept(problem, replace(edit promises, []), threads) {
      return false
    }
  }

  are_kept(problem, promises, threads)
}

fn are_kept(problem: Problem, take promises: List<Promise>, threads: Threads?) -> Bool {
  if promises.is_empty() { return true }

  promises.parallel_chunks(
    promises.size.ceil_div(threads else search.max_lanes),
    (_, edit group) => {
      var table = FullTable.new()
      for edit promise in group {
        promise.is_kept = is_sound(problem, promise.goal, promise.worth, edit table)
      }
    },
  )

  promises.all(promise => promise.is_kept)
}

// The note's valuation, if the search got as far as the target with it.
fn suggested_worth(goal: Goal, target: Int, note: Note?) -> Worth? {
  known = try note
  evidence = if known.evidence is some(own) and own.bound >= target {
    own
  } else {
    try (try known.split).evidence
  }

  if evidence.bound < target { return none }

  Worth {
    limits: goal.state.needed,
    values: evidence.values.map(value => Size(value)),
    holds: evidence.holds.map(value => Size(value)),
  }
}

fn State.new(problem: Problem) -> State {
  needed = problem.items.map(item => item.count)
  pieces = needed.sum()
  quotas = problem.kinds.map(kind => {
    Quota {
      cut: 0,
      paid: kind.on_hand,
      most: if kind.is_on_sale() { pieces } else { kind.on_hand },
    }
  })

  State { needed, quotas }
}

// Returns the goals that can take this one's place, or none if the note doesn't help.
fn follow(problem: Problem, target: Int, goal: Goal, worth: Worth?, note: Note?) -> List<Goal>? {
  if is_ruled_out(problem, target, goal.state, worth) { return [] }

  // The search doesn't visit a branch that has cut every piece.
  split = note?.split else {
    is_dear = is_too_dear(problem, target, goal.state, Worth.by_length(problem))
    return if is_dear { [] } else { none }
  }

  match split.question {
    :purchase(kind, bars) => by_purchase(problem, target, goal, worth, split, kind, bars)
    :batches(batches) => by_batches(problem, target, goal, worth, split, batches.list())
  }
}

fn by_purchase(
  problem: Problem,
  target: Int,
  goal: Goal,
  worth: Worth?,
  split: Split,
  kind: u32,
  bars: u32,
) -> List<Goal>? {
  quota = try goal.state.quotas.get(kind)
  limit = max(quota.paid, quota.cut) + bars
  if limit >= quota.most { return none }

  var more = copy goal, fewer = copy goal
  more.address = Address { fork: split.fork, way: :buy(kind, bars + 1) }
  more.state.quotas[kind].paid = limit + 1
  fewer.address = Address { fork: split.fork, way: :buy_at_most(kind, bars) }
  fewer.state.quotas[kind].most = limit

  var goals = List<Goal>()
  if not is_ruled_out(problem, target, more.state, worth) { goals.push(more) }
  if not is_ruled_out(problem, target, fewer.state, worth) { goals.push(fewer) }
  goals
}

// A plan either cuts one more bar to a batch's pattern, or it doesn't, and then that's banned.
fn by_batches(
  problem: Problem,
  target: Int,
  goal: Goal,
  worth: Worth?,
  split: Split,
  batches: [Batch],
) -> List<Goal>? {
  var goals = List<Goal>(), state = goal.state
  for place, batch in batches {
    if is_ruled_out(problem, target, state, worth) { return goals }

    cut = Frozen.of(try Cut.of(problem, batch.pattern))
    for bars in 0..batch.bars {
      address = Address { fork: split.fork, way: :cut_exactly(u32(place), u32(bars)) }
      goals.push(Goal { address, state, bans: goal.bans + [cut] })
      state.make(cut)
    }
  }

  if not is_ruled_out(problem, target, state, worth) {
    goals.push(Goal {
      address: Address { fork: split.fork, way: :cut_all },
      state,
      bans: goal.bans,
    })
  }

  goals
}

// Returns none if the pattern doesn't fit its bar.
fn Cut.of(problem: Problem, pattern: Pattern) -> Cut? {
  kind = try problem.kinds.get(pattern.kind)
  var counts = List.filled(problem.items.size, 0), size = 0
  for part in pattern.parts { counts[part.item] = part.count }
  for index, item in problem.items {
    if counts[index] < 0 { return none }
    size += counts[index] * item.size
  }

  if size > kind.room { none } else { Cut { kind: pattern.kind, counts } }
}

fn State.make(edit self, cut: Cut) {
  @quotas[cut.kind].cut += 1
  for item, edit count in @needed { count -= cut.counts[item] }
}

fn Worth.by_length(problem: Problem) -> Worth {
  Worth {
    limits: problem.items.map(item => item.count),
    values: problem.items.map(item => Size(item.size)),
    holds: problem.kinds.map(kind => Size(kind.room)),
  }
}

// Whether no bar that the goal allows is worth more than it says.
fn is_sound(problem: Problem, goal: Goal, worth: Worth, edit table: FullTable) -> Bool {
  State { needed, quotas } = goal.state
  Worth { values, holds, .. } = worth
  if values.size != needed.size or holds.size != quotas.size { return false }

  var longest = problem.items[0].size, needs = List<Need>()
  for kind, quota in quotas {
    invariant every k in 0..kind {
      quotas[k].cut >= quotas[k].most
        or (k < problem.kinds.size and problem.kinds[k].room <= longest)
    }

    if quota.cut < quota.most { longest = max(longest, problem.kinds[kind].room) }
  }

  for item, limit in needed {
    if limit > 0 {
      needs.push(Need { item, size: problem.items[item].size, limit })
    }
  }

  var goods = Assortment.new(needs, [], longest)
  goods.set_values((row, top_value) => min(Int(values[needs[row].item]), top_value))
  if goods.goods.any(good => good.value != values[good.item]) { return false }

  ceilings = full_table.first_row(goods)
  var is_loaded = false
  for kind, quota in quotas {
    invariant if is_loaded { table.is_for(goods.goods, longest) }

    if quota.cut >= quota.most { continue }
    banned = goal.bans.filter_map(ban => if ban.kind == kind { ban.counts[..] } else { none })
    room = problem.kinds[kind].room
    if ceilings[room / goods.grain] <= holds[kind] { continue }
    if not is_loaded { table.load(goods) }
    is_loaded = true
    if bar_check.can_hold(table, goods.goods, banned, 0, room, Int(holds[kind]) + 1) {
      return false
    }
  }

  true
}

fn is_ruled_out(problem: Problem, target: Int, state: State, worth: Worth?) -> Bool {
  worth is some(known) and is_too_dear(problem, target, state, known)
}

// Whether it takes at least `target` to buy bars that hold the value of the pieces.
fn is_too_dear(problem: Problem, target: Int, state: State, worth: Worth) -> Bool {
  var wanted = 0, spent = 0, offers = List<Offer>()
  for item, count in state.needed {
    wanted += max(min(count, worth.limits[item]), 0) * worth.values[item]
  }

  for kind, quota in state.quotas {
    if quota.cut > quota.most { return true }
    (paid, price, holds) =
      (max(quota.paid, quota.cut), problem.kinds[kind].price, worth.holds[kind])
    wanted = max(wanted - (paid - quota.cut) * holds, 0)
    spent += paid * price
    offers.push(Offer { kind, price, holds, limit: max(quota.most - paid, 0) })
  }

  shopping.least_cost(offers, wanted, target - spent, Effort {}.shopping_visits).cost
    >= target - spent
}
