// The lower bound on what a plan costs.
//
// Give each piece any value at all, and work out the most value that one bar of each kind can hold.
// The bars of a real plan hold every piece, so between them they can hold the pieces' total value.
// No plan is therefore cheaper than the cheapest order of bars that can. Good values make the bound
// tight, but no values can make it wrong, and it's all in whole numbers.
part proofs/lower_bound

// Up to `limit` bars of a kind are on sale, which each hold at most `holds` of value.
pub data Offer { kind: Size, price: Size, holds: Size, limit: Size }

// How many bars to buy of each kind.
pub spec data Order { bars: List<Int> }

pub spec fn Order.of(self, kind: Int) -> Int { @bars.get(kind) else 0 }

pub spec fn Order.is_on_offer(self, offers: [Offer]) -> Bool {
  every offer in offers { 0 <= @of(offer.kind) <= offer.limit }
}

pub spec fn Order.holds(self, offers: [Offer]) -> Int {
  offers.sum(offer => @of(offer.kind) * offer.holds)
}

pub spec fn Order.cost(self, offers: [Offer]) -> Int {
  offers.sum(offer => @of(offer.kind) * offer.price)
}

// No order that holds `wanted` costs less than `sum`.
pub spec fn costs_at_least(offers: [Offer], wanted: Int, sum: Int) -> Bool {
  every order: Order {
    if order.is_on_offer(offers) and order.holds(offers) >= wanted { order.cost(offers) >= sum }
  }
}

pub data Bound { cost: Int, visits: Int }

// Returns the least that bars which hold `wanted` can cost, or `cutoff` if that's less. If it runs
// out of visits, it settles for the cost when bars may be bought in fractions.
pub fn least_cost(offers: [Offer], wanted: Int, cutoff: Int, max_visits: Int) -> Bound {
  claim costs_at_least(offers, wanted, result.cost)

  var useful = offers.filter(offer => offer.holds > 0 and offer.limit > 0), price_step = 0
  proof value_is_an_order(useful)
  useful.sort_with(is_better_value)
  for at, offer in useful {
    invariant every earlier in useful[..at] {
      earlier.price == 0 or (price_step > 0 and earlier.price % price_step == 0)
    }

    price_step = price_step.gcd(offer.price)
  }

  prove is_in_order(useful)

  var hunt = Hunt {
    offers: useful,
    price_step: max(price_step, 1),
    best_cost: cutoff,
    visits_left: max_visits,
  }

  is_finished = not hunt.is_roughly_under(0, wanted, cutoff) or hunt.extend(0, wanted, 0)
  cost = if is_finished { hunt.best_cost } else { Int(hunt.rough_cost(wanted)) }
  proof rough_is_a_bound(useful, hunt.price_step, wanted, cost)
  Bound { cost, visits: max_visits - hunt.visits_left }
}

fn is_better_value(a: Offer, b: Offer) -> Bool { i128(a.price) * b.holds < i128(b.price) * a.holds }

// The offers are in order, best value first. Every order costs a multiple of `price_step`.
type Hunt { offers: [Offer], price_step: Int, best_cost: Int, visits_left: Int }
  claim is_in_order(@offers) and is_priced_in_steps(@offers, @price_step)

// The least that the offers can cost, if the last bar may be bought in part.
fn Hunt.rough_cost(self, wanted: Int) -> i128 {
  claim is_out_of_reach(@offers, @price_step, wanted, result)

  var cost: i128 = 0, left = wanted
  for at, offer in @offers {
    invariant every money: Cents {
      if can_afford(@offers, wanted, money.count) {
        can_afford(@offers[at..], left, money.count - cost)
      }
    }

    if left <= 0 { break }
    held = min(left, offer.limit * offer.holds)
    cost += divide_up(i128(held) * offer.price, offer.holds)
    left -= held
  }

  if left > 0 { Int.max_value() } else { divide_up(cost, @price_step) * @price_step }
}

// Whether the rough cost of offers[from..] is less than `sum`. This is the inner loop, so it
// multiplies and doesn't divide.
inline fn Hunt.is_roughly_under(self, from: Int, wanted: Int, sum: Int) -> Bool {
  proved require 0 <= from <= @offers.size
  claim if result { sum > 0 } else { is_out_of_reach(@offers[from..], @price_step, wanted, sum) }

  if sum <= 0 { return false }

  var to_spend = if @price_step == 1 { sum - 1 } else { (sum - 1).round_down(@price_step) }
  spec most = to_spend
  proof most_to_spend(@offers[from..], @price_step, wanted, sum, most)
  var left = wanted
  for at, offer in @offers[from..] {
    invariant if can_afford(@offers[from..], wanted, most) {
      can_afford(@offers[from + at..], left, to_spend)
    }

    if left <= offer.limit * offer.holds {
      return i128(left) * offer.price <= i128(to_spend) * offer.holds
    }

    left -= offer.limit * offer.holds
    to_spend -= offer.limit * offer.price
    if to_spend < 0 { return false }
  }

  left <= 0
}

fn divide_up(amount: i128, divisor: Int) -> i128 {
  claim if amount >= 0 and divisor > 0 { (result - 1) * divisor < amount <= result * divisor }

  (amount + divisor - 1) / divisor
}

// Tries each way to finish the order from offers[from..]. Returns false if it ran out of visits.
fn Hunt.extend(edit self, from: Int, wanted: Int, spent: Int) -> Bool {
  proved require 0 <= from <= @offers.size and spent < @best_cost
  claim @offers == old @offers and @price_step == old @price_step and @best_cost <= old @best_cost
  claim if result { costs_at_least(@offers[from..], wanted, @best_cost - spent) }

  if wanted <= 0 {
    @best_cost = spent
    return true
  }

  offer = @offers[from]
  most = min(offer.limit, wanted.ceil_div(offer.holds))
  spec offers = @offers[from..]
  for count in reverse 0..most + 1 {
    // No order with one of the counts that are done can beat the best so far.
    invariant are_tried(offers, wanted, @best_cost - spent, most, count)

    if @visits_left == 0 { return false }
    @visits_left -= 1

    (left, cost) = (wanted - count * offer.holds, spent + count * offer.price)
    if @is_roughly_under(from + 1, left, @best_cost - cost) {
      if not @extend(from + 1, left, cost) { return false }
    } else if left > 0 {
      // Any fewer would only be made up for with bars of worse value.
      proof fewer_are_no_better(offers, @price_step, wanted, @best_cost - spent, most, count)
      return true
    } else {
      proof rough_is_a_bound(offers[1..], @price_step, left, @best_cost - cost)
    }
  }

  true
}
