// A slow model of lower_bound.stet. The real one has to find the same cost, in as many visits.

// Up to `limit` bars are on sale, which each hold at most `holds` of value.
pub data Offer { price: Int, holds: Int, limit: Int }

pub data Bound { cost: Int, visits: Int }

// Returns the least that bars which hold `wanted` can cost, or `cutoff` if that's less. If it runs
// out of visits, it settles for the cost when bars may be bought in fractions.
pub fn least_cost(offers: [Offer], wanted: Int, cutoff: Int, max_visits: Int) -> Bound {
  var useful = offers.filter(offer => offer.holds > 0 and offer.limit > 0), price_step = 0
  useful.sort_with(is_better_value)
  for offer in useful { price_step = price_step.gcd(offer.price) }

  var hunt = Hunt {
    offers: useful,
    price_step: max(price_step, 1),
    best_cost: cutoff,
    visits_left: max_visits,
  }

  rough = hunt.rough_cost(0, wanted)
  is_finished = rough >= cutoff or hunt.extend(0, wanted, 0)
  Bound {
    cost: if is_finished { hunt.best_cost } else { Int(rough) },
    visits: max_visits - hunt.visits_left,
  }
}

fn is_better_value(a: Offer, b: Offer) -> Bool { i128(a.price) * b.holds < i128(b.price) * a.holds }

// The offers are in order, best value first. Every list costs a multiple of `price_step`.
type Hunt { offers: [Offer], price_step: Int, best_cost: Int, visits_left: Int }

// The least that offers[from..] can cost, if the last bar may be bought in part.
fn Hunt.rough_cost(self, from: Int, wanted: Int) -> i128 {
  var cost: i128 = 0, left = wanted
  for offer in @offers[from..] {
    if left <= 0 { break }
    held = min(left, offer.limit * offer.holds)
    cost += divide_up(i128(held) * offer.price, offer.holds)
    left -= held
  }

  if left > 0 { Int.max_value() } else { divide_up(cost, @price_step) * @price_step }
}

fn divide_up(amount: i128, divisor: Int) -> i128 { (amount + divisor - 1) / divisor }

// Tries each way to finish the list from offers[from..]. Returns false if it ran out of visits.
fn Hunt.extend(edit self, from: Int, wanted: Int, spent: Int) -> Bool {
  if wanted <= 0 {
    @best_cost = spent
    return true
  }

  offer = @offers[from]
  for count in reverse 0..min(offer.limit, wanted.ceil_div(offer.holds)) + 1 {
    if @visits_left == 0 { return false }
    @visits_left -= 1

    (left, cost) = (wanted - count * offer.holds, spent + count * offer.price)
    if @rough_cost(from + 1, left) + cost < @best_cost {
      if not @extend(from + 1, left, cost) { return false }
    } else if left > 0 {
      break  // Any fewer would only be made up for with bars of worse value.
    }
  }

  true
}
