import random
import ./draft { Draft }
import ./model
import ./plain_rounds
import ./samples { Scale, branchy_job, medium_job, small_job }
import ./valuation
import ./verifier

// Steps this short spread even a small job over many rounds and lanes.
const short_steps = Effort { work_per_step: 400 }

test "with enough steps, it finds the model's cheapest plan and proves it" (seed: u64) {
  job = small_job(seed)
  finding = search(problem.split(job), 100_000_000, none, short_steps).findings[0]
  match model.cheapest(job) {
    some(cost) => expect finding is :solved(best, bound) and best.cost == cost and bound == cost
    none => expect finding is :impossible
  }
}

test "whenever the budget runs out, what it says is true" (seed: u64, budget: u16, visits: u8) {
  job = small_job(seed)
  effort = Effort { ..short_steps, filling_visits: visits, bound_visits: visits }
  outcome = search(problem.split(job), budget % 3000, none, effort)
  expect outcome.steps <= budget % 3000

  cheapest = model.cheapest(job)
  match outcome.findings[0] {
    :solved(best, bound) => expect cheapest is some(cost) and bound <= cost <= best.cost
    :impossible => expect cheapest is none
    :unknown => {}
  }
}

// Short rounds and weak bounds bring in more lanes.
fn medium_effort(edit rng: random.Rng) -> Effort {
  Effort { work_per_step: 2000, bound_visits: if rng.chance(0.7) { 0 } else { 5000 } }
}

test "what it says of dozens of pieces at real lengths is true" (seed: u64, scale: Scale) {
  set_time_limit(120s)
  var rng = random.new(seed)
  job = medium_job(edit rng, scale)
  (problems, effort) = (problem.split(job), medium_effort(edit rng))
  cheapest = model.cheapest_by_counts(job) else panic("every piece fits a bar on sale")
  for budget in [rng.below(300), 100_000_000] {
    outcome = search(problems, budget, none, effort)
    :solved(best, bound) = outcome.findings[0] else panic("the greedy plan is always there")
    expect bound <= cheapest <= best.cost
    expect budget < 300 or bound == best.cost
    expect verifier.confirms(problems[0], bound, outcome.notes[0], none)
    expect not verifier.confirms(problems[0], cheapest + 1, outcome.notes[0], none)
  }
}

test "such jobs reach each of the knapsack's tables, and several lanes at once" {
  scale = each(Scale.all)
  var with_its_table = 0, with_lanes = 0
  for seed in 0..20 {
    var rng = random.new(u64(seed))
    problems = problem.split(medium_job(edit rng, scale))
    goods = valuation.assortment_for(problems[0], Draft.new(problems[0]))
    with_its_table += Int(match scale {
      :on_grid => goods.grid is not none
      :off_grid => goods.grid is none and goods.is_exact
      :coarse => not goods.is_exact
    })

    var trees: List<Tree> = [Tree.new(problems[0])]
    effort = medium_effort(edit rng)
    while not trees[0].is_finished() {
      if plain_rounds.round(problems, edit trees, 800, effort).0 > 2 * steps_per_round {
        with_lanes += 1
        break
      }
    }
  }

  expect with_its_table >= 15 and with_lanes >= 3
}

fn problems_from(seeds: [u64]) -> List<Problem> {
  seeds.map(seed => problem.split(small_job(seed))[0])
}

// Tests run on one thread, so this only tries the grouping. test/threads.sh tries real threads.
test "the thread count changes nothing" (seeds: [u64; 3], budget: u16, threads: u8) {
  problems = problems_from(seeds)
  expect search(problems, budget, Int(threads) + 1, short_steps)
    == search(problems, budget, 1, short_steps)
}

test "a larger budget never gives a dearer plan" (seeds: [u64; 3], budget: u8, extra: u8) {
  problems = problems_from(seeds)
  longer = search(problems, 4 * Int(budget) + extra, none, short_steps).findings
  for index, finding in search(problems, 4 * Int(budget), none, short_steps).findings {
    if finding is :solved(best, _) {
      expect longer[index] is :solved(later, _) and later.cost <= best.cost
    }
  }
}

test "more problems than lanes are all finished" {
  problems = problems_from(List.filled_by(2 * max_lanes + 1, seed => u64(seed)))
  expect search(problems, 100_000_000, none, short_steps).findings.all(finding => {
    finding is :impossible or (finding is :solved(best, bound) and best.cost == bound)
  })
}

test "running ahead changes nothing, wherever the budget ends" (seed: u64) {
  var rng = random.new(seed)
  count = if rng.chance(0.1) { max_lanes + 2 } else { rng.between(1, 5) }
  problems = List.filled_by(count, _ => problem.split(branchy_job(edit rng))[0])
  (budget, effort) = (rng.below(5000), Effort { work_per_step: rng.between(500, 6000) })

  var trees = problems.map(one => Tree.new(one)), steps = 0, goes_on = true
  while goes_on and steps < budget {
    (taken, is_full) = plain_rounds.round(problems, edit trees, budget - steps, effort)
    (steps, goes_on) = (steps + taken, is_full)
  }

  expect search(problems, budget, none, effort) == Outcome.of(trees, steps)
}
