import random
import ./job { Piece, Stock }
import ./job_file
import ./model { Bar }
import ./plan { Plan }
import ./samples { layout }
import ./sparing_check

// A valid plan of two diameters that's far more wasteful than the search's, so that one move often
// allows or rules out another. Its lengths are short, so that ties and exact fits are common.
fn wasteful_plan(seed: u64) -> Plan {
  var rng = random.new(seed), layouts = List<Layout>()
  var job = Job { kerf: rng.between(0, 2), stock: [], pieces: [] }
  for at in 0..rng.between(1, 4) {
    diameter: Diameter = if rng.chance(0.85) { 10 } else { 16 }
    bars = rng.between(1, if at == 0 { 3 } else { 2 })
    (count, length) = (rng.between(1, 2), rng.between(1, 4))
    job.pieces.push(Piece { diameter, length, count: bars * count, name: "" })
    job.stock.push(Stock {
      diameter,
      length: count * (length + job.kerf) - job.kerf + rng.below(12),
      source: if rng.chance(0.7) { :offcuts(bars) } else { :shop(1) },
    })

    layouts.push(layout(at, bars, [(at, count)]))
  }

  Plan.checked(job, layouts) else panic("each layout has stock and pieces of its own")
}

// Whether the bars can become `goal` by sparing one offcut at a time.
fn leads_to(job: Job, bars: [Bar], goal: [Bar]) -> Bool {
  if bars.size <= goal.size { return bars == goal }
  model.ways_to_spare(job, bars).any(way => leads_to(job, way, goal))
}

test "pieces move only as the rule says, and until it allows no more" (seed: u64) {
  before = wasteful_plan(seed)
  job = before.job
  after = Plan.checked(job, spare_offcuts(job, before.layouts)) else panic("it isn't valid")
  bars = model.bars_of(job, after.layouts)
  expect leads_to(job, model.bars_of(job, before.layouts), bars)
  expect model.ways_to_spare(job, bars).is_empty()
  expect sparing_check.passes(after)
  expect sparing_check.passes(before) == (after.layouts == before.layouts)
}

test "a leftover that's shortened by one offcut's pieces can then spare a shorter offcut" {
  job = job_file.parse(
    "kerf 0\nbar 8 60 1\noffcut 8 20\noffcut 8 50\npiece 8 30 1\npiece 8 15 2"
  ).job
  layouts = [layout(0, 1, [(0, 1)]), layout(1, 1, [(1, 1)]), layout(2, 1, [(1, 1)])]
  expect spare_offcuts(job, layouts) == [layout(0, 1, [(0, 1), (1, 1), (1, 1)])]
}

test "a great many offcuts are spared quickly, one after another" {
  many = 50_000
  job = job_file.parse(
    "kerf 0\nbar 8 1000000 1\npiece 8 {1_000_000 - 2 * many} 1\npiece 8 2 {many}\n"
      + "offcut 8 1000000\n".repeat(many)
  ).job

  layouts = List.filled_by(many + 1, stock => layout(stock, 1, [(min(stock, 1), 1)]))
  expect spare_offcuts(job, layouts).map(one => one.stock) == [0]
}
