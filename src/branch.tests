import random
import ./knapsack
import ./model
import ./problem { Part }
import ./samples { small_job }
import ./valuation

// Every allowed pattern of the kind that extends `parts` with items from `from` on.
fn patterns(problem: Problem, at: Scope, start: Pattern, from: Int) -> List<Pattern> {
  if problem.size_of(start) > problem.kinds[start.kind].room { return [] }
  var found = List<Pattern>()
  if knapsack.is_allowed(start.parts, valuation.banned_on(start.kind, at.bans)) {
    found.push(start)
  }

  for item in from..problem.items.size {
    for count in 1..=at.draft.needed[item] {
      var longer = copy start
      longer.parts.push(Part { item, count })
      found.append(patterns(problem, at, longer, item + 1))
    }
  }

  found
}

// Walks the whole tree, with no bounds, and with random choices in place of the relaxation's.
fn cheapest_leaf(problem: Problem, branch: Branch, edit rng: random.Rng) -> Int? {
  children = branch.spend_ration() else {
    at = branch.scope(problem)
    if at.draft.is_complete() { return at.draft.spent }
    branch.children(
      certificate.root.fork,
      problem,
      at,
      Batches.new(),
      try any_division(problem, at, edit rng),
      _ => 0,
    )
  }

  var costs = List<Int>()
  for child in children {
    if cheapest_leaf(problem, child, edit rng) is some(cost) { costs.push(cost) }
  }

  costs.min()
}

fn any_division(problem: Problem, at: Scope, edit rng: random.Rng) -> Division? {
  var choices = List<Pattern>()
  for kind, supply in at.draft.supplies {
    if supply.total() > 0 {
      choices.append(patterns(problem, at, Pattern { kind, parts: [] }, 0))
    }
  }

  pattern = try rng.choice(choices)
  to_buy = at.draft.supplies[pattern.kind].to_buy
  if to_buy > 0 and rng.chance(0.1) { return :purchase(pattern.kind, rng.below(min(to_buy, 3))) }

  others = rng.sample(choices, min(rng.below(3), choices.size))
  :batches(([pattern] + others).map(one => Batch { pattern: one, bars: rng.between(1, 3) }))
}

test "however branches are divided, one of them has a cheapest plan" (seed: u64) {
  job = small_job(seed, most_pieces: 6)
  whole = problem.split(job)[0]
  var rng = random.new(seed)
  expect cheapest_leaf(whole, Branch.root(whole), edit rng) == model.cheapest(job)
}
