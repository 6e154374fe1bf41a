import random
import ./plain_lower_bound as plain

// The plain version tries every order.
fn plain_cost(offers: [Offer], wanted: Int) -> Int? {
  [offer, ..] = offers else return if wanted <= 0 { 0 } else { none }
  var costs = List<Int>()
  for count in 0..=offer.limit {
    rest = plain_cost(offers[1..], wanted - count * offer.holds) else continue
    costs.push(rest + count * offer.price)
  }

  costs.min()
}

test "it finds the cheapest order, as the plain version does" (seed: u64) {
  var rng = random.new(seed), offers = List<Offer>()
  price_step = rng.between(1, 5)
  for kind in 0..rng.between(0, 4) {
    holds = rng.between(0, 12)
    price = max(holds + rng.between(-2, 2), 0) * price_step
    offers.push(Offer { kind, price, holds, limit: rng.between(0, 6) })
  }

  (wanted, cutoff) = (rng.between(-2, 60), rng.between(0, 400))
  expected = min(plain_cost(offers, wanted) else cutoff, cutoff)

  expect least_cost(offers, wanted, cutoff, 1_000_000).cost == expected

  // A search that's cut short still gives a true bound.
  expect least_cost(offers, wanted, cutoff, rng.below(4)).cost <= expected

  visits = rng.below(30)
  found = least_cost(offers, wanted, cutoff, visits)
  same = offers.map(one => plain.Offer { price: one.price, holds: one.holds, limit: one.limit })
  expect plain.least_cost(same, wanted, cutoff, visits)
    == plain.Bound { cost: found.cost, visits: found.visits }
}

test "the largest prices, values and counts don't overflow" {
  offer = Offer { kind: 0, price: 100_000_000_000, holds: 1 << 30, limit: 1_000_000 }
  bound = least_cost(List.filled(200, offer), 1_000_000 << 30, Int.max_value(), 1000)
  expect bound.cost == 100_000_000_000_000_000
}
