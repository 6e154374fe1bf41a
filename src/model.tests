// A slow and obvious solver, written from the spec. It calls nothing of the search.
import ./job { Job }

// The cost in cents of the cheapest plan, or none if there's no plan. It's for a dozen pieces or
// so.
pub fn cheapest(job: Job) -> Int? {
  var pieces = List<Int>()
  for index, piece in job.pieces { pieces.grow_by(piece.count, index) }

  // costs[set] is the least cost of cutting that set of pieces from the stock so far.
  var costs = List<Int?>.filled(1 << pieces.size, none)
  costs[0] = 0
  for index, stock in job.stock {
    fitting = List.filled_by(costs.size, set => set).filter(set => fits(job, index, pieces, set))
    match stock.source {
      :shop(price) => while add_bar(edit costs, fitting, price.units) {}
      :offcuts(count) => for _ in 0..count { _ = add_bar(edit costs, fitting, 0) }
    }
  }

  costs[costs.size - 1]
}

// Lays the set's pieces along the bar, with a saw cut after each.
fn fits(job: Job, stock: Int, pieces: [Int], set: Int) -> Bool {
  var start = 0
  for bit, index in pieces {
    if (set >> bit) & 1 == 0 { continue }
    piece = job.pieces[index]
    if piece.diameter != job.stock[stock].diameter { return false }
    if start + piece.length > job.stock[stock].length { return false }
    start += piece.length + job.kerf
  }

  true
}

// Allows one more bar, and returns whether that helped any set.
fn add_bar(edit costs: List<Int?>, fitting: [Int], price: Int) -> Bool {
  before = copy costs
  for set, known in before {
    cost = known else continue
    for more in fitting {
      if set & more != 0 { continue }
      if cost + price < (costs[set | more] else Int.max_value()) {
        costs[set | more] = cost + price
      }
    }
  }

  costs != before
}
