import random
import ./certificate { Evidence, Split }
import ./model
import ./samples { awkward_problem, branchy_job, problem_of, small_job }
import ./search { Outcome }
import ./valuation { Effort }

// What the search says that no plan is cheaper than, if it says anything.
fn bound_in(outcome: Outcome, whole: Problem) -> Int? {
  match outcome.findings[0] {
    :solved(_, bound) => bound
    :impossible => whole.cost_ceiling()
    :unknown => none
  }
}

// A true bound that wasn't confirmed would stop the program.
test "the search's notes bear out its bound, wherever it stops" (seed: u64) {
  var rng = random.new(seed)
  whole = problem.split(if rng.chance(0.5) { small_job(seed) } else { branchy_job(edit rng) })[0]
  effort = Effort {
    work_per_step: rng.between(400, 20_000),
    filling_visits: if rng.chance(0.3) { rng.below(5) } else { 20_000 },
    bound_visits: if rng.chance(0.3) { rng.below(5) } else { 5000 },
  }

  outcome = search.search([whole], rng.below(1 << rng.below(13)), none, effort)
  if bound_in(outcome, whole) is some(bound) {
    expect confirms(whole, bound, outcome.notes[0], rng.between(1, 5))
  }
}

// Makes the evidence look good enough for any target, and sometimes understates what a bar holds.
fn exaggerate(edit evidence: Evidence?, edit rng: random.Rng) {
  edit told = evidence else return
  told.bound = Int.max_value()
  for edit holds in told.holds {
    if rng.chance(0.5) { holds = u32(Int(holds) * rng.between(50, 100) / 100) }
  }
}

test "no notes can make it confirm a bound that's a cent too high" (seed: u64) {
  var rng = random.new(seed)
  job = small_job(seed, most_pieces: 9)
  whole = problem.split(job)[0]
  cheapest = model.cheapest(job) else return
  var notes = copy search.search([whole], 1000, none).notes[0]
  for _ in 0..3 {
    expect not confirms(whole, cheapest + 1, notes, none)
    for edit note in notes {
      exaggerate(edit note.evidence, edit rng)
      if edit note.split is some(split) { exaggerate(edit split.evidence, edit rng) }
    }
  }
}

test "a proof that leaves out a branch is refused" {
  awkward = awkward_problem()
  notes = search.search([awkward], 1000, none).notes[0]
  expect confirms(awkward, 400, notes, none)
  expect confirms(awkward, 300, [], none) and not confirms(awkward, 400, [], none)

  only_divisions = notes.filter(note => note.split is not none)
  expect not confirms(awkward, 400, only_divisions, none)
}

test "what a bar holds is checked to the last unit" {
  fives = problem_of("bar 8 6000 3\npiece 8 2100 5")
  holds = each(u32(19), 20)
  evidence = Evidence { bound: 900, values: [10], holds: [holds] }
  note = Note { address: certificate.root, evidence, split: none }
  expect confirms(fives, 900, [note], none) == (holds == 20)
}

test "a bound that the length of steel gives needs no notes, whatever the search went on to do" {
  fives = problem_of("bar 8 6000 3\npiece 8 2500 5")
  split = Split { fork: certificate.root.fork, question: :purchase(9, 9), evidence: none }
  expect confirms(fives, 900, [Note { address: certificate.root, evidence: none, split }], none)
}
