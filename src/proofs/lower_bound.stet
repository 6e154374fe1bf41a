part of lower_bound

spec data Cents { count: Int }

spec fn is_as_good(price: Int, holds: Int, offers: [Offer]) -> Bool {
  every offer in offers { price * offer.holds <= offer.price * holds }
}

spec fn is_in_order(offers: [Offer]) -> Bool {
  (every offer in offers { offer.holds > 0 }) and every j in 0..offers.size {
    every i in 0..j {
      offers[i].price * offers[j].holds <= offers[j].price * offers[i].holds
    }
  }
}

spec fn is_priced_in_steps(offers: [Offer], step: Int) -> Bool {
  step > 0 and every offer in offers { offer.price % step == 0 }
}

// Whether the money buys enough, if the offers are taken in turn and a bar may be bought in part.
spec fn can_afford(offers: [Offer], wanted: Int, money: Int) -> Bool {
  claim if result { money >= 0 }

  if money < 0 { return false }
  if wanted <= 0 { return true }
  offer = offers.first() else return false
  if wanted <= offer.limit * offer.holds { return wanted * offer.price <= money * offer.holds }
  can_afford(offers[1..], wanted - offer.limit * offer.holds, money - offer.limit * offer.price)
}

// No multiple of `step` that's less than `sum` buys enough.
spec fn is_out_of_reach(offers: [Offer], step: Int, wanted: Int, sum: Int) -> Bool {
  step > 0 and every money: Cents {
    if money.count % step == 0 and money.count < sum { not can_afford(offers, wanted, money.count) }
  }
}

// No order with at least `count` of the first offer is under `sum`. More than `most` count as that.
spec fn are_tried(offers: [Offer], wanted: Int, sum: Int, most: Int, count: Int) -> Bool {
  first = offers.first() else return false
  every order: Order {
    if order.is_on_offer(offers)
        and order.holds(offers) >= wanted
        and min(order.of(first.kind), most) >= count {
      order.cost(offers) >= sum
    }
  }
}

proof fn value_is_an_order(offers: [Offer]) {
  require every offer in offers { offer.holds > 0 }
  claim is_strict_weak_order(offers, (a, b) => is_better_value(a, b))
}

proof fn more_money_is_enough(offers: [Offer], wanted: Int, money: Int, more: Int) {
  require can_afford(offers, wanted, money), money <= more
  claim can_afford(offers, wanted, more)

  if wanted > 0 and offers.first() is some(offer) and wanted > offer.limit * offer.holds {
    paid = offer.limit * offer.price
    more_money_is_enough(offers[1..], wanted - offer.limit * offer.holds, money - paid, more - paid)
  }
}

proof fn most_to_spend(offers: [Offer], step: Int, wanted: Int, sum: Int, most: Int) {
  require step > 0, most % step == 0, sum <= most + step
  claim can_afford(offers, wanted, most) or is_out_of_reach(offers, step, wanted, sum)

  prove every money: Cents {
    if money.count % step == 0 and money.count < sum and can_afford(offers, wanted, money.count) {
      can_afford(offers, wanted, most)
    }
  } by {
    more_money_is_enough(offers, wanted, money.count, most)
  }
}

// Nothing can be had at a better rate than the best offer's.
proof fn no_better_rate(offers: [Offer], wanted: Int, money: Int, price: Int, holds: Int) {
  require price >= 0, holds > 0, is_as_good(price, holds, offers), can_afford(offers, wanted, money)
  require every offer in offers { offer.holds > 0 }
  claim wanted * price <= money * holds

  if wanted > 0 and offers.first() is some(offer) {
    if wanted > offer.limit * offer.holds {
      no_better_rate(
        offers[1..],
        wanted - offer.limit * offer.holds,
        money - offer.limit * offer.price,
        price,
        holds,
      )
    }
  }
}

// Doing without some value saves at least what it would cost from a better offer.
proof fn trade(offers: [Offer], wanted: Int, money: Int, price: Int, holds: Int) {
  require is_in_order(offers), is_as_good(price, holds, offers), wanted > 0, holds >= 0
  require can_afford(offers, wanted + holds, money + price)
  claim can_afford(offers, wanted, money)

  offer = offers[0]
  (held, paid) = (offer.limit * offer.holds, offer.limit * offer.price)
  if wanted > held {
    trade(offers[1..], wanted - held, money - paid, price, holds)
  } else {
    no_better_rate(offers, wanted + holds, money + price, offer.price, offer.holds)
  }
}

proof fn trade_bars(offers: [Offer], wanted: Int, money: Int, bars: Int) {
  require is_in_order(offers), offers.size > 0, wanted > 0, bars >= 0
  require can_afford(offers[1..], wanted + bars * offers[0].holds, money + bars * offers[0].price)
  claim can_afford(offers[1..], wanted, money)

  first = offers[0]

  trade(offers[1..], wanted, money, bars * first.price, bars * first.holds)
}

// What whole bars can do, so can parts of bars.
proof fn can_afford_order(offers: [Offer], wanted: Int, order: Order) {
  require is_in_order(offers), order.is_on_offer(offers), order.holds(offers) >= wanted
  claim can_afford(offers, wanted, order.cost(offers))

  if wanted > 0 and offers.first() is some(offer) {
    bars = order.of(offer.kind)
    (left, rest) = (wanted - bars * offer.holds, order.cost(offers[1..]))
    can_afford_order(offers[1..], left, order)
    if wanted <= offer.limit * offer.holds {
      no_better_rate(offers[1..], left, rest, offer.price, offer.holds)
    } else {
      trade_bars(
        offers,
        wanted - offer.limit * offer.holds,
        order.cost(offers) - offer.limit * offer.price,
        offer.limit - bars,
      )
    }
  }
}

proof fn cost_is_in_steps(offers: [Offer], step: Int, order: Order) {
  require is_priced_in_steps(offers, step), order.is_on_offer(offers)
  claim order.cost(offers) % step == 0

  if offers.first() is some(offer) { cost_is_in_steps(offers[1..], step, order) }
}

proof fn rough_is_a_bound(offers: [Offer], step: Int, wanted: Int, sum: Int) {
  require is_in_order(offers), is_priced_in_steps(offers, step)
  claim if is_out_of_reach(offers, step, wanted, sum) { costs_at_least(offers, wanted, sum) }

  if is_out_of_reach(offers, step, wanted, sum) {
    prove every order: Order {
      if order.is_on_offer(offers) and order.holds(offers) >= wanted { order.cost(offers) >= sum }
    } by {
      can_afford_order(offers, wanted, order)
      cost_is_in_steps(offers, step, order)
    }
  }
}

proof fn fewer_are_no_better(
  offers: [Offer],
  step: Int,
  wanted: Int,
  sum: Int,
  most: Int,
  count: Int,
) {
  require offers.size > 0, is_in_order(offers), is_priced_in_steps(offers, step), 0 <= count <= most
  require most == offers[0].limit or most * offers[0].holds >= wanted
  require are_tried(offers, wanted, sum, most, count + 1), wanted > count * offers[0].holds
  require is_out_of_reach(
    offers[1..],
    step,
    wanted - count * offers[0].holds,
    sum - count * offers[0].price,
  )
  claim costs_at_least(offers, wanted, sum)

  first = offers[0]
  left = wanted - count * first.holds
  prove every order: Order {
    if order.is_on_offer(offers)
        and order.holds(offers) >= wanted
        and min(order.of(first.kind), most) <= count {
      order.cost(offers) >= sum
    }
  } by {
    bars = order.of(first.kind)
    can_afford_order(offers[1..], wanted - bars * first.holds, order)
    money = order.cost(offers) - count * first.price
    trade_bars(offers, left, money, count - bars)
    cost_is_in_steps(offers, step, order)
  }
}
