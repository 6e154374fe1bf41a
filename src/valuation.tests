import random
import ./model
import ./problem { Part }
import ./samples { problem_of, small_job }

const no_cutoff = 1 << 60

fn bound_at(problem: Problem, bans: [Frozen<Pattern>], prices: [F64], effort: Effort) -> Int {
  var sack = Knapsack.new(), work = 0
  start = Draft.new(problem)
  var goods = assortment_for(problem, start)
  appraisal = appraise(problem, start, bans, prices, effort, edit goods, edit sack)
  appraisal.valuation.bound(problem, start, no_cutoff, effort, edit work)
}

test "five pieces that go two to a bar need three bars, and a ban on two also bans one" {
  fives = problem_of("bar 8 6000 3\npiece 8 2500 5")
  expect bound_at(fives, [], [1.0], Effort {}) == 900

  pair = Pattern { kind: 0, parts: [Part { item: 0, count: 2 }] }
  expect bound_at(fives, [Frozen.of(pair)], [1.0], Effort {}) == no_cutoff
}

test "whatever the prices, no plan is cheaper than the bound" (seed: u64, odd: F64, is_lazy: Bool) {
  job = small_job(seed)
  whole = problem.split(job)[0]
  var rng = random.new(seed)
  prices = whole.items.map(item => if rng.chance(0.1) { odd } else { F64(item.size) + rng.float() })
  effort = if is_lazy { Effort { filling_visits: 0, bound_visits: 0 } } else { Effort {} }
  expect bound_at(whole, [], prices, effort) <= (model.cheapest(job) else no_cutoff)
}
