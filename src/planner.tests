import random
import ./job { Stock }
import ./job_file
import ./model
import ./samples { branchy_job, small_job }

// Two small jobs in one, of different diameters.
fn mixed_job(first: u64, second: u64) -> Job {
  (thin, thick) = (small_job(first, most_pieces: 5), small_job(second, most_pieces: 5))
  Job {
    kerf: thin.kerf,
    stock: thick.stock.map(stock => Stock { ..stock, diameter: 16 }) + thin.stock,
    pieces: thin.pieces + thick.pieces.map(piece => Piece { ..piece, diameter: 16 }),
  }
}

test "a job of two diameters gets the model's cheapest plan" (first: u64, second: u64) {
  mixed = mixed_job(first, second)
  answer = find_plan(mixed, 100_000, none) catch reason {
    expect reason is not :not_found(_) and model.cheapest(mixed) is none
    return
  }

  expect answer.is_cheapest() and answer.plan.cost.units == model.cheapest(mixed)
}

test "with almost no budget, a dearer plan is never called cheapest" (first: u64, second: u64) {
  mixed = mixed_job(first, second)
  cheapest = model.cheapest(mixed)
  answer = find_plan(mixed, each(0, 1), none) catch reason {
    expect reason is :not_found(_) or cheapest is none
    return
  }

  expect cheapest is some(cents) and answer.bound.units <= cents
  if answer.is_cheapest() { expect answer.plan.cost.units == cheapest }
}

test "no two layouts of a plan cut their bars alike" (seed: u64) {
  var rng = random.new(seed), seen = Set<(Size, List<Int>)>()
  asked = branchy_job(edit rng)
  for layout in find_plan(asked, rng.below(20), none).plan.layouts {
    var counts = List.filled(asked.pieces.size, 0)
    for run in layout.runs { counts[run.piece] += run.count }
    expect seen.add((layout.stock, counts))
  }
}

test "at any budget, no offcut is cut that a shorter leftover could spare" (
  first: u64,
  second: u64,
) {
  mixed = mixed_job(first, second)
  answer = find_plan(mixed, each(0, 1, 100_000), none) catch _ { return }
  expect model.ways_to_spare(mixed, model.bars_of(mixed, answer.plan.layouts)).is_empty()
}

// Its long pieces leave gaps, and its two longest bars are close in price.
fn gappy_job(seed: u64) -> Job {
  var rng = random.new(seed), text = "kerf 1\n"
  price = rng.between(1400, 1500)
  text.add("bar 12 14000 {price}\nbar 12 12000 {price - rng.between(1, 150)}\n")
  text.add("bar 12 6000 {rng.between(600, 750)}\n")
  for _ in 0..4 {
    text.add("piece 12 {rng.between(61, 90) * 100} {rng.between(1, 3)}\n")
  }

  for _ in 0..2 {
    text.add("piece 12 {rng.between(20, 40) * 100} {rng.between(1, 30)}\n")
  }

  job_file.parse(text).job
}

// search.tests tries larger budgets too, but wouldn't notice a bar that's swapped after the search.
test "a larger budget never gives a dearer plan, and none buys a needlessly dear bar" (seed: u64) {
  asked = gappy_job(seed)
  plans = [9, 7, 5, 4, 3, 0].map(budget => find_plan(asked, budget, none).plan)
  expect plans.is_sorted_by(found => found.cost)
  expect not plans.any(found => model.saves_by_a_swap(found))
}
