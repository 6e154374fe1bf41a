import random
import ./job { Stock }
import ./model
import ./samples { branchy_job, small_job }

// Two small jobs in one, of different diameters.
fn mixed_job(first: u64, second: u64) -> Job {
  (thin, thick) = (small_job(first, most_pieces: 5), small_job(second, most_pieces: 5))
  Job {
    kerf: thin.kerf,
    stock: thick.stock.map(stock => Stock { ..stock, diameter: 16 }) + thin.stock,
    pieces: thin.pieces + thick.pieces.map(piece => Piece { ..piece, diameter: 16 }),
  }
}

test "a job of two diameters gets the model's cheapest plan" (first: u64, second: u64) {
  mixed = mixed_job(first, second)
  answer = find_plan(mixed, 100_000, none) catch reason {
    expect reason is not :not_found(_) and model.cheapest(mixed) is none
    return
  }

  expect answer.is_cheapest() and answer.plan.cost.units == model.cheapest(mixed)
}

test "with almost no budget, a dearer plan is never called cheapest" (first: u64, second: u64) {
  mixed = mixed_job(first, second)
  cheapest = model.cheapest(mixed)
  answer = find_plan(mixed, each(0, 1), none) catch reason {
    expect reason is :not_found(_) or cheapest is none
    return
  }

  expect cheapest is some(cents) and answer.bound.units <= cents
  if answer.is_cheapest() { expect answer.plan.cost.units == cheapest }
}

test "no two layouts of a plan cut their bars alike" (seed: u64) {
  var rng = random.new(seed), seen = Set<(Size, List<Int>)>()
  asked = branchy_job(edit rng)
  for layout in find_plan(asked, rng.below(20), none).plan.layouts {
    var counts = List.filled(asked.pieces.size, 0)
    for run in layout.runs { counts[run.piece] += run.count }
    expect seen.add((layout.stock, counts))
  }
}

test "at any budget, no offcut is cut that a shorter leftover could spare" (
  first: u64,
  second: u64,
) {
  mixed = mixed_job(first, second)
  answer = find_plan(mixed, each(0, 1, 100_000), none) catch _ { return }
  expect model.ways_to_spare(mixed, model.bars_of(mixed, answer.plan.layouts)).is_empty()
}
