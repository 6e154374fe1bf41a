part of worth

proof fn length_is_true(worth: Worth, problem: Problem, target: Int, state: State) {
  require worth.values.size == problem.items.size, worth.holds.size == problem.kinds.size
  require every index, item in problem.items { worth.values[index] == item.size }
  require every index, kind in problem.kinds { worth.holds[index] == kind.room }
  claim worth.is_true(problem, target, state)

  prove every bar: Bar {
    if state.can_use(problem, target, bar) { worth.of_bar(bar) <= worth.of_kind(bar.kind) }
  } by {
    sum_le(
      range_list(0, bar.counts.size),
      item => worth.of_pieces(item, bar.of(item)),
      item => bar.of(item) * size_of(problem, item),
    )
  }
}

// These three add up the first so many items or kinds.
spec fn value_needed(worth: Worth, state: State, items: Int) -> Int {
  range_list(0, items).sum(item => worth.of_pieces(item, state.needed.get(item) else 0))
}

spec fn value_in_hand(worth: Worth, state: State, kinds: Int) -> Int {
  range_list(0, kinds).sum(kind => in_hand(state, kind) * worth.of_kind(kind))
}

spec fn spent_on(problem: Problem, state: State, kinds: Int) -> Int {
  range_list(0, kinds).sum(kind => paid_for(state, kind) * price_of(problem, kind))
}

spec fn paid_for(state: State, kind: Int) -> Int {
  quota = state.quotas.get(kind) else return 0
  max(quota.paid, quota.cut)
}

spec fn in_hand(state: State, kind: Int) -> Int {
  paid_for(state, kind) - (state.quotas.get(kind)?.cut else 0)
}

spec fn is_offer_for(
  offer: Offer,
  worth: Worth,
  problem: Problem,
  state: State,
  kind: Int,
) -> Bool {
  quota = state.quotas.get(kind) else return false
  offer.kind == kind
    and offer.price == price_of(problem, kind)
    and offer.holds == worth.of_kind(kind)
    and offer.limit == max(quota.most - paid_for(state, kind), 0)
}

// Leaving out each bar's spare pieces leaves enough.
proof fn item_is_held(worth: Worth, bars: [Bar], item: Int) {
  require every bar in bars { bar.of(item) >= 0 }
  claim made(bars, item) >= 0
  claim worth.of_pieces(item, made(bars, item))
    <= bars.sum(bar => worth.of_pieces(item, bar.of(item)))

  if bars.last() is some(last) {
    rest = bars[..bars.size - 1]
    item_is_held(worth, rest, item)
    (limit, before) = (worth.limits.get(item) else 0, made(rest, item))
    mul_monotonic(
      max(min(before + last.of(item), limit), 0),
      max(min(before, limit), 0) + max(min(last.of(item), limit), 0),
      worth.values.get(item) else 0,
    )
  }
}

proof fn value_is_held(worth: Worth, problem: Problem, target: Int, state: State, plan: Cutting) {
  require worth.is_true(problem, target, state), state.is_finished_by(problem, target, plan.bars)
  claim value_needed(worth, state, state.needed.size)
    <= range_list(0, state.quotas.size).sum(kind => used(plan.bars, kind) * worth.of_kind(kind))

  (bars, items) = (plan.bars, range_list(0, state.needed.size))
  prove every item in items {
    worth.of_pieces(item, state.needed.get(item) else 0)
      <= bars.sum(bar => worth.of_pieces(item, bar.of(item)))
  } by {
    item_is_held(worth, bars, item)
  }

  sum_by_rows_or_columns(
    bars,
    items,
    (bar, item) => worth.of_pieces(item, bar.of(item)),
    bar => worth.of_bar(bar),
    item => bars.sum(bar => worth.of_pieces(item, bar.of(item))),
  )
  sum_le(bars, bar => worth.of_bar(bar), bar => worth.of_kind(bar.kind))
  cutting.sum_by_kinds(bars, state.quotas.size, kind => worth.of_kind(kind))
}

// A plan's new bars make an order that holds the value, so it can't be under the target.
proof fn no_plan_can_pay(
  worth: Worth,
  problem: Problem,
  target: Int,
  state: State,
  offers: [Offer],
  wanted: Int,
) {
  require worth.is_true(problem, target, state), offers.size == state.quotas.size
  require every kind, offer in offers { is_offer_for(offer, worth, problem, state, kind) }
  require wanted <= max(
    value_needed(worth, state, state.needed.size) - value_in_hand(worth, state, offers.size),
    0,
  )
  require lower_bound.costs_at_least(offers, wanted, target - spent_on(problem, state, offers.size))
  claim not state.has_plan(problem, target)

  kinds = range_list(0, offers.size)
  prove every plan: Cutting { not state.is_finished_by(problem, target, plan.bars) } by {
    if state.is_finished_by(problem, target, plan.bars) {
      order = Order {
        bars: kinds.map(kind => max(used(plan.bars, kind) - in_hand(state, kind), 0)),
      }

      prove order.is_on_offer(offers)

      value_is_held(worth, problem, target, state, plan)
      sum_le(
        kinds,
        kind => used(plan.bars, kind) * worth.of_kind(kind),
        kind => order.of(kind) * worth.of_kind(kind) + in_hand(state, kind) * worth.of_kind(kind),
      )
      prove order.holds(offers) >= wanted

      lemmas.sum_by_index(
        offers,
        offer => order.of(offer.kind) * offer.price,
        kind => order.of(kind) * price_of(problem, kind),
      )
      sum_same(
        kinds,
        kind => state.bill(problem, plan.bars, kind),
        kind => order.of(kind) * price_of(problem, kind)
          + paid_for(state, kind) * price_of(problem, kind),
      )
    }
  }
}

spec fn needed_items(state: State, items: Int) -> [Int] {
  range_list(0, items).filter(item => (state.needed.get(item) else 0) > 0)
}

spec fn covers_kinds(room: Int, problem: Problem, state: State, kinds: Int) -> Bool {
  every kind, quota in state.quotas {
    kind >= kinds or quota.cut >= quota.most or (problem.kinds.get(kind)?.room else 0) <= room
  }
}

spec fn are_goods_for(
  goods: [Good],
  room: Int,
  worth: Worth,
  problem: Problem,
  state: State,
) -> Bool {
  worth.limits == state.needed
    and goods.map(good => good.item) == needed_items(state, state.needed.size)
    and every good in goods {
      0 <= good.item < state.needed.size
        and good.size > 0
        and good.size == size_of(problem, good.item)
        and good.value == (worth.values.get(good.item) else 0)
        and good.most == min(state.needed[good.item], room / good.size)
    }
}

spec fn is_true_below(
  worth: Worth,
  problem: Problem,
  target: Int,
  state: State,
  kinds: Int,
) -> Bool {
  every bar: Bar {
    if state.can_use(problem, target, bar) and 0 <= bar.kind < kinds {
      worth.of_bar(bar) <= worth.of_kind(bar.kind)
    }
  }
}

// The bar without its spare pieces.
spec fn trimmed(bar: Bar, state: State) -> Load {
  Load {
    counts: range_list(0, state.needed.size)
      .map(item => max(min(bar.of(item), state.needed.get(item) else 0), 0)),
  }
}

proof fn sum_over_goods(goods: [Good], state: State, f: fn(Good) -> Int, g: fn(Int) -> Int) {
  require goods.map(good => good.item) == needed_items(state, state.needed.size)
  require every good in goods { f(good) == g(good.item) }
  require every item, count in state.needed { count > 0 or g(item) == 0 }
  claim goods.sum(f) == range_list(0, state.needed.size).sum(g)

  items = range_list(0, state.needed.size)
  prove goods.sum(f) == goods.map(good => good.item).sum(g)
  filter_sum(items, item => (state.needed.get(item) else 0) > 0, g)
}

proof fn trimmed_bar_is_a_load(
  worth: Worth,
  problem: Problem,
  state: State,
  goods: [Good],
  room: Int,
  bar: Bar,
) {
  require are_goods_for(goods, room, worth, problem, state), state.needed.size == problem.items.size
  require bar.fits(problem), problem.kinds[bar.kind].room <= room
  claim bar_check.is_enough(
    trimmed(bar, state),
    goods,
    problem.kinds[bar.kind].room,
    worth.of_bar(bar),
  )

  (load, items) = (trimmed(bar, state), range_list(0, state.needed.size))
  prove every item in items {
    load.of(item) == max(min(bar.of(item), state.needed[item]), 0)
  }

  sum_over_goods(
    goods,
    state,
    good => load.of(good.item) * good.value,
    item => worth.of_pieces(item, bar.of(item)),
  )
  sum_over_goods(
    goods,
    state,
    good => load.of(good.item) * good.size,
    item => load.of(item) * size_of(problem, item),
  )
  sum_le(
    items,
    item => load.of(item) * size_of(problem, item),
    item => bar.of(item) * size_of(problem, item),
  )
  prove load.size(goods) <= room
  prove every good in goods { load.of(good.item) * good.size >= 0 }
  prove every good in goods { 0 <= load.of(good.item) <= good.most } by {
    prove load.of(good.item) * good.size <= load.size(goods)
    prove goods.map(one => one.item).has(good.item)
    prove state.needed[good.item] > 0
  }
}

proof fn kind_is_true(
  worth: Worth,
  problem: Problem,
  target: Int,
  at: Goal,
  goods: [Good],
  room: Int,
  banned: [[Int]],
  kind: Int,
) {
  require are_goods_for(goods, room, worth, problem, at.state)
  require 0 <= kind < problem.kinds.size, problem.kinds[kind].room <= room
  require every counts in banned {
    any ban in at.bans { ban.kind == kind and ban.counts == counts }
  }

  require bar_check.are_all_banned(goods, banned, problem.kinds[kind].room, worth.of_kind(kind) + 1)
  claim if at.is_open(problem, target) and is_true_below(worth, problem, target, at.state, kind) {
    is_true_below(worth, problem, target, at.state, kind + 1)
  }

  state = at.state
  prove every bar: Bar {
    if at.is_open(problem, target) and state.can_use(problem, target, bar) and bar.kind == kind {
      worth.of_bar(bar) <= worth.of_kind(kind)
    }
  } by {
    trimmed_bar_is_a_load(worth, problem, state, goods, room, bar)
    load = trimmed(bar, state)
    prove every ban in at.bans {
      not (ban.kind == kind and bar_check.is_part_of(load, goods, ban.counts))
    } by {
      if ban.kind == kind and bar_check.is_part_of(load, goods, ban.counts) {
        prove every item, count in state.needed {
          min(bar.of(item), count) <= ban.bar().of(item)
        } by {
          if count > 0 {
            prove needed_items(state, state.needed.size).has(item)
            prove any good in goods { good.item == item }
          }
        }

        goal.whole_can_stand_in(state, problem, target, bar, ban.bar())
      }
    }
  }
}
