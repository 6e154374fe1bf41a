part of goal

pub proof fn start_covers_all(state: State, problem: Problem, target: Int) {
  require is_start(state, problem),
    every kind in problem.kinds { kind.on_hand == 0 or kind.price == 0 }
  claim state.has_plan(problem, target) or cutting.none_is_under(problem, target)

  prove every plan: Cutting {
    if cutting.solves(problem, plan.bars) and cutting.cost(problem, plan.bars) < target {
      state.is_finished_by(problem, target, plan.bars)
    }
  } by {
    cutting.sum_by_kinds(plan.bars, problem.kinds.size, kind => price_of(problem, kind))
    sum_same(
      range_list(0, problem.kinds.size),
      kind => state.bill(problem, plan.bars, kind),
      kind => used(plan.bars, kind) * price_of(problem, kind),
    )
  }
}

pub proof fn halves_cover_all(
  state: State,
  kind: Int,
  limit: Int,
  more: State,
  fewer: State,
  problem: Problem,
  target: Int,
) {
  require are_halves(state, kind, limit, more, fewer)
  claim more.narrows(state, problem, target) and fewer.narrows(state, problem, target)
  claim if state.has_plan(problem, target) {
    more.has_plan(problem, target) or fewer.has_plan(problem, target)
  }

  kinds = range_list(0, state.quotas.size)
  prove every plan: Cutting {
    state.is_finished_by(problem, target, plan.bars)
      == (more.is_finished_by(problem, target, plan.bars)
        or fewer.is_finished_by(problem, target, plan.bars))
  } by {
    bars = plan.bars
    sum_same(kinds, k => state.bill(problem, bars, k), k => fewer.bill(problem, bars, k))
    sum_le(kinds, k => state.bill(problem, bars, k), k => more.bill(problem, bars, k))
  }
}

// It makes no difference whether a bar is cut before the rest or among them.
proof fn bar_can_go_first(
  after: State,
  before: State,
  problem: Problem,
  target: Int,
  bars: [Bar],
  at: Int,
) {
  require 0 <= at < bars.size, is_after(after, before, bars[at]), bars[at].fits(problem)
  claim before.is_finished_by(problem, target, bars)
    == after.is_finished_by(problem, target, bars.without(at))

  rest = bars.without(at)

  sum_same(
    range_list(0, before.quotas.size),
    k => before.bill(problem, bars, k),
    k => after.bill(problem, rest, k),
  )
}

pub proof fn cut_covers_its_uses(
  after: State,
  before: State,
  problem: Problem,
  target: Int,
  bar: Bar,
) {
  require is_after(after, before, bar), bar.fits(problem)
  claim after.narrows(before, problem, target)
  claim if before.can_use(problem, target, bar) { after.has_plan(problem, target) }

  prove every other: Bar {
    every plan: Cutting {
      if after.is_finished_by(problem, target, plan.bars) and plan.bars.has(other) {
        before.can_use(problem, target, other)
      }
    }
  } by {
    whole = plan.bars + [bar]
    bar_can_go_first(after, before, problem, target, whole, plan.bars.size)
  }

  prove every plan: Cutting {
    if before.is_finished_by(problem, target, plan.bars) and plan.bars.has(bar) {
      after.has_plan(problem, target)
    }
  } by {
    if plan.bars.find(bar) is some(at) {
      bar_can_go_first(after, before, problem, target, plan.bars, at)
    }
  }
}

// This is why a ban rules out the parts of its bar too: a plan could cut the whole in their place.
pub proof fn whole_can_stand_in(
  state: State,
  problem: Problem,
  target: Int,
  part: Bar,
  whole: Bar,
) {
  require state.can_use(problem, target, part), whole.fits(problem), whole.kind == part.kind
  require every item, count in state.needed { min(part.of(item), count) <= whole.of(item) }
  claim state.can_use(problem, target, whole)

  prove every plan: Cutting {
    if state.is_finished_by(problem, target, plan.bars) and plan.bars.has(part) {
      state.can_use(problem, target, whole)
    }
  } by {
    if plan.bars.find(part) is some(at) {
      bars = plan.bars.with_item_at(at, whole)
      prove every item, count in state.needed { made(bars, item) >= count }

      prove every kind in 0..state.quotas.size { used(bars, kind) == used(plan.bars, kind) }
    }
  }
}
