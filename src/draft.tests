import random
import ./model
import ./plan { Plan }
import ./samples { problem_of, small_job }

fn greedy_cost(text: Str) -> Int? {
  problem = problem_of(text)
  Draft.new(problem).finish_greedily(problem)?.cost
}

test greedy_cost {
  "bar 8 6000 3\npiece 8 2000 3"                => 600
  "kerf 0\nbar 8 6000 3\npiece 8 2000 3"        => 300
  "bar 8 6000 3\noffcut 8 2000\npiece 8 2000 3" => 300
  "bar 8 6000 3\nbar 8 12000 5\npiece 8 5000 3" => 800
  "bar 8 6000 3\npiece 8 6001 1"                => none
  "bar 8 6000 3\noffcut 8 7000\npiece 8 6001 2" => none
}

test "a pattern is topped up with the longest pieces that are needed and fit" {
  problem = problem_of("kerf 0\nbar 8 130 1\npiece 8 50 1\npiece 8 30 1\npiece 8 20 9")
  start = Pattern { kind: 0, parts: [Part { item: 2, count: 1 }] }
  expect Draft.new(problem).topped_up(problem, start).parts
    == [Part { item: 0, count: 1 }, Part { item: 1, count: 1 }, Part { item: 2, count: 2 }]
}

test "a greedy solution is a valid plan, at the cost that it states" (seed: u64) {
  job = small_job(seed)
  whole = problem.split(job)[0]
  solution = Draft.new(whole).finish_greedily(whole) else return
  plan = Plan.checked(job, whole.layouts(job, solution.batches.list()))
  expect plan?.cost.units == solution.cost
}

// Every plan that the search finds is a draft that was finished this way.
test "whatever a draft has bought or cut, its solution has no needlessly dear bar" (seed: u64) {
  job = small_job(seed)
  whole = problem.split(job)[0]
  var rng = random.new(seed), draft = Draft.new(whole)
  for _ in 0..rng.below(4) {
    (kind, item) = (rng.below(whole.kinds.size), rng.below(whole.items.size))
    pattern = Pattern { kind, parts: [Part { item, count: 1 }] }
    if rng.chance(0.5) and whole.size_of(pattern) <= whole.kinds[kind].room {
      draft.cut(whole, pattern, min(draft.most_bars(pattern), 2))
    } else {
      draft.buy(whole, kind, min(draft.supplies[kind].to_buy, 2))
    }
  }

  solution = draft.finish_greedily(whole) else return
  found =
    Plan.checked(job, whole.layouts(job, solution.batches.list())) else panic("it isn't valid")
  expect found.cost.units == solution.cost and not model.saves_by_a_swap(found)
}
