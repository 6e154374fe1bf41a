// The verifier's own account of a branch, and of how one divides.
part proofs/goal

import ./certificate { Address }
import ./cutting { Bar, Cutting, made, price_of, size_of, used }
import ./problem { Pattern, Problem }

// Of one kind of bar, `cut` have been cut, `paid` are paid for anyway, and `most` may be cut.
pub data Quota { cut: Int, paid: Int, most: Int }

// What's left to do. It has a count for each item, and a quota for each kind.
pub data State { needed: List<Int>, quotas: List<Quota> }

// One bar, with a count for each item.
pub data Cut { kind: Size, counts: List<Int> }

// To show that the state can't be finished for less than the target. Other goals cover the plans
// that cut a banned bar.
pub data Goal { address: Address, state: State, bans: List<Frozen<Cut>> }

pub spec fn Cut.bar(self) -> Bar { Bar { kind: @kind, counts: @counts } }

// The bars finish the state, for less than the target in all. Spare pieces do no harm.
pub spec fn State.is_finished_by(self, problem: Problem, target: Int, bars: [Bar]) -> Bool {
  @needed.size == problem.items.size
    and @quotas.size == problem.kinds.size
    and (every bar in bars { bar.fits(problem) })
    and (every item, count in @needed { made(bars, item) >= count })
    and (every kind, quota in @quotas { quota.cut + used(bars, kind) <= quota.most })
    and range_list(0, @quotas.size).sum(kind => @bill(problem, bars, kind)) < target
}

pub spec fn State.bill(self, problem: Problem, bars: [Bar], kind: Int) -> Int {
  quota = @quotas.get(kind) else return 0
  max(quota.paid, quota.cut + used(bars, kind)) * price_of(problem, kind)
}

pub spec fn State.has_plan(self, problem: Problem, target: Int) -> Bool {
  any cutting: Cutting { @is_finished_by(problem, target, cutting.bars) }
}

// Some plan for less than the target cuts this bar.
pub spec fn State.can_use(self, problem: Problem, target: Int, bar: Bar) -> Bool {
  any cutting: Cutting {
    @is_finished_by(problem, target, cutting.bars) and cutting.bars.has(bar)
  }
}

pub spec fn State.narrows(self, wider: State, problem: Problem, target: Int) -> Bool {
  every bar: Bar {
    if @can_use(problem, target, bar) { wider.can_use(problem, target, bar) }
  }
}

// There's a plan for less than the target, and no other goal covers it.
pub spec fn State.is_open(self, problem: Problem, target: Int, bans: [Frozen<Cut>]) -> Bool {
  @has_plan(problem, target) and every ban in bans {
    ban.bar().fits(problem) and not @can_use(problem, target, ban.bar())
  }
}

pub spec fn Goal.is_open(self, problem: Problem, target: Int) -> Bool {
  @state.is_open(problem, target, @bans)
}

pub fn State.new(problem: Problem) -> State {
  claim is_start(result, problem)

  needed = problem.items.map(item => item.count)
  pieces = problem.items.sum(item => item.count)
  quotas = problem.kinds.map(kind => {
    Quota {
      cut: 0,
      paid: kind.on_hand,
      most: if kind.is_on_sale() { pieces } else { kind.on_hand },
    }
  })

  State { needed, quotas }
}

pub spec fn is_start(state: State, problem: Problem) -> Bool {
  pieces = problem.items.sum(item => item.count)
  state.needed.size == problem.items.size
    and state.quotas.size == problem.kinds.size
    and (every index, item in problem.items { state.needed[index] == item.count })
    and every index, kind in problem.kinds {
      quota = state.quotas[index]
      quota.cut == 0
        and quota.paid == kind.on_hand
        and quota.most == if kind.on_hand == 0 { pieces } else { kind.on_hand }
    }
}

// Returns the states that cut more than `limit` bars of the kind in all, and no more than that.
pub fn State.divided(self, kind: Size, limit: Int) -> (State, State) {
  require kind < @quotas.size, @quotas[kind].paid <= limit <= @quotas[kind].most
  claim are_halves(self, kind, limit, result.0, result.1)

  var more = copy self, fewer = copy self
  more.quotas[kind].paid = limit + 1
  fewer.quotas[kind].most = limit
  (more, fewer)
}

pub spec fn are_halves(state: State, kind: Int, limit: Int, more: State, fewer: State) -> Bool {
  0 <= kind < state.quotas.size
    and state.quotas[kind].paid <= limit <= state.quotas[kind].most
    and more.needed == state.needed
    and fewer.needed == state.needed
    and more.quotas.size == state.quotas.size
    and fewer.quotas.size == state.quotas.size
    and every index, quota in state.quotas {
      more.quotas[index].cut == quota.cut
        and fewer.quotas[index].cut == quota.cut
        and more.quotas[index].most == quota.most
        and fewer.quotas[index].paid == quota.paid
        and more.quotas[index].paid == (if index == kind { limit + 1 } else { quota.paid })
        and fewer.quotas[index].most == (if index == kind { limit } else { quota.most })
    }
}

// Returns none if the pattern doesn't fit its bar.
pub fn Cut.of(problem: Problem, pattern: Pattern) -> Cut? {
  claim if result is some(cut) { cut.bar().fits(problem) }

  kind = try problem.kinds.get(pattern.kind)
  var counts = List.filled(problem.items.size, 0), size = 0
  for part in pattern.parts { counts[part.item] = part.count }

  spec bar = Bar { kind: pattern.kind, counts }
  for index, item in problem.items {
    invariant size == range_list(0, index).sum(at => bar.of(at) * size_of(problem, at))

    if counts[index] < 0 { return none }
    size += counts[index] * item.size
  }

  if size > kind.room { none } else { Cut { kind: pattern.kind, counts } }
}

pub fn State.make(edit self, cut: Cut) {
  claim is_after(self, old self, cut.bar())

  @quotas[cut.kind].cut += 1
  for item, edit count in @needed { count -= cut.counts[item] }
}

pub spec fn is_after(after: State, before: State, bar: Bar) -> Bool {
  after.needed.size == before.needed.size
    and after.quotas.size == before.quotas.size
    and (every item, count in before.needed { after.needed[item] == count - bar.of(item) })
    and every kind, quota in before.quotas {
      after.quotas[kind].cut == quota.cut + Int(kind == bar.kind)
        and after.quotas[kind].paid == quota.paid
        and after.quotas[kind].most == quota.most
    }
}
