import ./model
import ./samples { problem_of, small_job }

const no_cutoff = 1 << 60

fn solved(problem: Problem, bans: [Frozen<Pattern>], hints: [Pattern]) -> Relaxation {
  var sack = Knapsack.new(), work = 0
  var packed = Batches.new()
  for hint in hints { packed.push(hint, 0) }
  var relaxation = Relaxation.new(problem, Draft.new(problem), bans, packed, no_cutoff, edit work)
  while not relaxation.is_solved {
    relaxation.advance(problem, no_cutoff, Effort {}, edit sack, edit work)
  }

  relaxation
}

// Gilmore and Gomory's method on the example in Chvatal's "Linear Programming" gives 452.25 bars.
test "it finds the known bound of a textbook problem" {
  textbook =
    problem_of("kerf 0\nbar 8 100 1\npiece 8 45 97\npiece 8 36 610\npiece 8 31 395\npiece 8 14 211")
  relaxation = solved(textbook, [], [])
  var bars = 0.0
  for share in relaxation.shares() { bars += share.bars }
  expect (bars - 452.25).abs() < 1e-6
  expect relaxation.bound == 453_00
}

test "too few offcuts raise the bound to the cutoff" {
  others = each("", "piece 8 50 100000")
  short = problem_of("kerf 0\nbar 8 50 1\noffcut 8 100 2\npiece 8 60 3\n{others}")
  expect solved(short, [], []).bound == no_cutoff
}

test "a hint is trimmed to what's needed, and isn't used if it's banned" {
  pairs = problem_of("kerf 0\nbar 8 100 1\nbar 8 120 5\npiece 8 50 2")
  pair = Pattern { kind: 0, parts: [Part { item: 0, count: 2 }] }
  too_many = Pattern { kind: 0, parts: [Part { item: 0, count: 3 }] }
  expect solved(pairs, [], [too_many]).shares().filter(share => share.bars > 0.0)
    == [Share { pattern: pair, bars: 1.0 }]
  expect solved(pairs, [Frozen.of(pair)], [too_many]).bound == 500
}

test "no plan is cheaper than the bound" (seed: u64) {
  job = small_job(seed)
  expect solved(problem.split(job)[0], [], []).bound <= (model.cheapest(job) else no_cutoff)
}
