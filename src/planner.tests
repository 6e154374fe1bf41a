import random
import ./job { Price, Stock }
import ./job_file
import ./model
import ./samples { branchy_job, small_job }

// Two small jobs in one, of different diameters.
fn mixed_job(first: u64, second: u64) -> Job {
  (thin, thick) = (small_job(first, most_pieces: 5), small_job(second, most_pieces: 5))
  Job {
    kerf: thin.kerf,
    stock: thick.stock.map(stock => Stock { ..stock, diameter: 16 }) + thin.stock,
    pieces: thin.pieces + thick.pieces.map(piece => Piece { ..piece, diameter: 16 }),
  }
}

// The job gets a plan that's proved cheapest, or else has none, just as the model says.
fn expect_cheapest(asked: Job) {
  answer = find_plan(asked, 100_000, none) catch reason {
    expect reason is not :not_found(_) and model.cheapest(asked) is none
    return
  }

  expect answer.is_cheapest() and answer.plan.cost.units == model.cheapest(asked)
}

test "a job of two diameters gets the model's cheapest plan" (first: u64, second: u64) {
  expect_cheapest(mixed_job(first, second))
}

test "with almost no budget, a dearer plan is never called cheapest" (first: u64, second: u64) {
  mixed = mixed_job(first, second)
  cheapest = model.cheapest(mixed)
  answer = find_plan(mixed, each(0, 1), none) catch reason {
    expect reason is :not_found(_) or cheapest is none
    return
  }

  expect cheapest is some(cents) and answer.bound.units <= cents
  if answer.is_cheapest() { expect answer.plan.cost.units == cheapest }
}

test "no two layouts of a plan cut their bars alike" (seed: u64) {
  var rng = random.new(seed), seen = Set<(Size, List<Int>)>()
  asked = branchy_job(edit rng)
  for layout in find_plan(asked, rng.below(20), none).plan.layouts {
    var counts = List.filled(asked.pieces.size, 0)
    for run in layout.runs { counts[run.piece] += run.count }
    expect seen.add((layout.stock, counts))
  }
}

test "at any budget, no offcut is cut that a shorter leftover could spare" (
  first: u64,
  second: u64,
) {
  mixed = mixed_job(first, second)
  answer = find_plan(mixed, each(0, 1, 100_000), none) catch _ { return }
  expect model.ways_to_spare(mixed, model.bars_of(mixed, answer.plan.layouts)).is_empty()
}

// Its long pieces leave gaps, and its two longest bars are close in price.
fn gappy_job(seed: u64) -> Job {
  var rng = random.new(seed), text = "kerf 1\n"
  price = rng.between(1400, 1500)
  text.add("bar 12 14000 {price}\nbar 12 12000 {price - rng.between(1, 150)}\n")
  text.add("bar 12 6000 {rng.between(600, 750)}\n")
  for _ in 0..4 {
    text.add("piece 12 {rng.between(61, 90) * 100} {rng.between(1, 3)}\n")
  }

  for _ in 0..2 {
    text.add("piece 12 {rng.between(20, 40) * 100} {rng.between(1, 30)}\n")
  }

  job_file.parse(text).job
}

// search.tests tries larger budgets too, but wouldn't notice a bar that's swapped after the search.
test "a larger budget never gives a dearer plan, and none buys a needlessly dear bar" (seed: u64) {
  asked = gappy_job(seed)
  plans = [9, 7, 5, 4, 3, 0].map(budget => find_plan(asked, budget, none).plan)
  expect plans.is_sorted_by(found => found.cost)
  expect not plans.any(found => model.saves_by_a_swap(found))
}

fn with_stock(job: Job, stock: Stock) -> Job { Job { ..job, stock: job.stock + [stock] } }

// It's more than the job's greedy plan costs, by anything from a cent to nearly the highest price.
fn dear_price_for(job: Job, edit rng: random.Rng) -> Price {
  Money.units(find_plan(job, 0, none).plan.cost.units + (1 << rng.below(37)))
}

test "a bar that costs more than the greedy plan changes nothing, at any budget" (seed: u64) {
  var rng = random.new(seed)
  plain = branchy_job(edit rng)
  var offered = copy plain
  for _ in 0..rng.between(1, 3) {
    (length, price) = (rng.between(100, 1000), dear_price_for(plain, edit rng))
    offered.stock.push(Stock { diameter: 10, length, source: :shop(price) })
  }

  // A bar that's long enough can be cheap by the metre, so the greedy plan may start from it.
  if find_plan(offered, 0, none).plan.bars_used[plain.stock.size..].sum() > 0 {
    expect find_plan(offered, 100_000, none).plan.cost == find_plan(plain, 100_000, none).plan.cost
    return
  }

  budget = rng.below(1 << rng.below(8))
  (found, wanted) = (find_plan(offered, budget, none), find_plan(plain, budget, none))
  expect found.plan.layouts == wanted.plan.layouts
  expect (found.bound, found.steps) == (wanted.bound, wanted.steps)
}

test "dear bars that have to be bought are planned as well as if they were on hand" (seed: u64) {
  var rng = random.new(seed)
  var asked = branchy_job(edit rng)
  (price, count, length) =
    (dear_price_for(asked, edit rng), rng.between(1, 3), rng.between(130, 200))
  asked.pieces.push(Piece { diameter: 10, length: 130, count, name: "" })

  found =
    find_plan(with_stock(asked, Stock { diameter: 10, length, source: :shop(price) }), 3000, none)
  on_hand =
    find_plan(with_stock(asked, Stock { diameter: 10, length, source: :offcuts(count) }), 100, none)
  if on_hand.is_cheapest() {
    expect found.is_cheapest()
    expect found.plan.cost.units == on_hand.plan.cost.units + count * price.units
  }
}

test "whatever its bars cost, a job gets the model's cheapest plan" (seed: u64) {
  var rng = random.new(seed), asked = small_job(seed, most_pieces: 9)
  for edit stock in asked.stock {
    if stock.source is :shop(_) {
      stock.source = :shop(Money.units(rng.below(1 << rng.below(37))))
    }
  }

  expect_cheapest(asked)
}
