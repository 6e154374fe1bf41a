// A slow and obvious solver, written from the spec. It calls nothing of the search.
import ./job { Job }
import ./samples

// The cost in cents of the cheapest plan, or none if there's no plan. It's for a dozen pieces or
// so.
pub fn cheapest(job: Job) -> Int? {
  var pieces = List<Int>()
  for index, piece in job.pieces { pieces.grow_by(piece.count, index) }

  // costs[set] is the least cost of cutting that set of pieces from the stock so far.
  var costs = List<Int?>.filled(1 << pieces.size, none)
  costs[0] = 0
  for index, stock in job.stock {
    fitting = List.filled_by(costs.size, set => set).filter(set => fits(job, index, pieces, set))
    match stock.source {
      :shop(price) => while add_bar(edit costs, fitting, price.units) {}
      :offcuts(count) => for _ in 0..count { _ = add_bar(edit costs, fitting, 0) }
    }
  }

  costs[costs.size - 1]
}

// Lays the set's pieces along the bar, with a saw cut after each.
fn fits(job: Job, stock: Int, pieces: [Int], set: Int) -> Bool {
  var start = 0
  for bit, index in pieces {
    if (set >> bit) & 1 == 0 { continue }
    piece = job.pieces[index]
    if piece.diameter != job.stock[stock].diameter { return false }
    if start + piece.length > job.stock[stock].length { return false }
    start += piece.length + job.kerf
  }

  true
}

// Allows one more bar, and returns whether that helped any set.
fn add_bar(edit costs: List<Int?>, fitting: [Int], price: Int) -> Bool {
  before = copy costs
  for set, known in before {
    cost = known else continue
    for more in fitting {
      if set & more != 0 { continue }
      if cost + price < (costs[set | more] else Int.max_value()) {
        costs[set | more] = cost + price
      }
    }
  }

  costs != before
}

// The same as `cheapest`, for a job of one diameter that has dozens of pieces but few lengths. A
// set of pieces is a count of each, and is numbered as if those counts were its digits.
pub fn cheapest_by_counts(job: Job) -> Int? {
  var sets: List<List<Int>> = [[]]
  for piece in job.pieces {
    sets = sets.flat_map(set => List.filled_by(piece.count + 1, count => set + [count]))
  }

  var costs = List<Int?>.filled(sets.size, none)
  costs[0] = 0
  for stock in job.stock {
    fitting =
      List.filled_by(sets.size, set => set).filter(set => length_of(job, sets[set]) <= stock.length)
    match stock.source {
      // Going up, a set can build on one that has this bar already. Going down, it can't.
      :shop(price) => for set in 0..sets.size {
        cut_last(edit costs, sets, fitting, set, price.units)
      }
      :offcuts(count) => for _ in 0..count {
        for set in reverse 0..sets.size { cut_last(edit costs, sets, fitting, set, 0) }
      }
    }
  }

  costs[costs.size - 1]
}

// With a saw cut between each two pieces.
fn length_of(job: Job, counts: [Int]) -> Int {
  var length = -job.kerf
  for index, count in counts { length += count * (job.pieces[index].length + job.kerf) }
  length
}

// Tries each part of the set on one more bar.
fn cut_last(edit costs: List<Int?>, sets: [List<Int>], fitting: [Int], set: Int, price: Int) {
  for part in fitting {
    if part > set { break }
    rest = costs[set - part] else continue
    if rest + price >= (costs[set] else Int.max_value()) { continue }
    if is_within(sets[part], sets[set]) { costs[set] = rest + price }
  }
}

fn is_within(part: [Int], whole: [Int]) -> Bool {
  for index, count in part {
    if count > whole[index] { return false }
  }

  true
}

test "the two models agree" (seed: u64) {
  job = samples.small_job(seed, most_pieces: 8)
  expect cheapest_by_counts(job) == cheapest(job)
}
