import ./model
import ./plan { Plan }
import ./samples { awkward_problem, problem_of, small_job }

fn lane_for(problem: Problem) -> Lane {
  var lane = Lane.new(0, problem.cost_ceiling())
  lane.give(Branch.root(problem))
  lane
}

test "a lane that runs to the end finds the model's cheapest plan" (seed: u64) {
  job = small_job(seed)
  whole = problem.split(job)[0]
  var lane = lane_for(whole)
  _ = lane.run(whole, 1_000_000, Effort {})

  cheapest = model.cheapest(job)
  expect lane.is_idle() and lane.found?.cost == cheapest and lane.bound() == lane.cutoff
  if lane.found is some(solution) {
    expect Plan.checked(job, whole.layouts(job, solution.batches.list()))?.cost.units == cheapest
  }
}

// With so few visits, bounds are weak and some branches can't be divided.
test "after every move, no plan is cheaper than the lane's bound" (seed: u64, visits: u8) {
  job = small_job(seed)
  whole = problem.split(job)[0]
  cheapest = model.cheapest(job) else whole.cost_ceiling()
  effort = Effort { filling_visits: visits % 4, bound_visits: visits / 4 % 4 }
  var lane = lane_for(whole)
  for _ in 0..2000 {
    if lane.is_idle() { break }
    lane.advance(whole, effort)
    expect lane.bound() <= cheapest <= lane.cutoff
  }
}

test "it beats the greedy plan, which takes a third bar" {
  tight = problem_of("kerf 0\nbar 8 100 1\npiece 8 40 2\npiece 8 30 4")
  var lane = lane_for(tight)
  expect lane.run(tight, 1000, Effort {}) < 1000
  expect lane.found?.cost == 200
}

test "it proves a plan cheapest where no bound at the root can" {
  awkward = awkward_problem()
  var lane = lane_for(awkward)
  while lane.found is none { lane.advance(awkward, Effort {}) }
  expect lane.bound() == 300

  _ = lane.run(awkward, 1000, Effort {})
  expect lane.found?.cost == 400 and lane.bound() == 400
}

test "a branch that's too large for memory is skipped, and keeps the bound down" {
  pieces = List.filled_by(10_001, index => "piece 8 {20_000 + index} 1\n").join("")
  huge = problem_of("bar 8 39000 1\n{pieces}")
  var lane = lane_for(huge)
  _ = lane.run(huge, 10, Effort {})
  expect lane.is_idle() and lane.bound() == Branch.root(huge).bound and lane.bound() < 10_001_00
}
