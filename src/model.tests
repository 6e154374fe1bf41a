// A slow and obvious solver, written from the spec. It calls nothing of the search.
import ./job { Job }
import ./plan { Layout, Plan }
import ./samples

// The cost in cents of the cheapest plan, or none if there's no plan. It's for a dozen pieces or
// so.
pub fn cheapest(job: Job) -> Int? {
  var pieces = List<Int>()
  for index, piece in job.pieces { pieces.grow_by(piece.count, index) }

  // costs[set] is the least cost of cutting that set of pieces from the stock so far.
  var costs = List<Int?>.filled(1 << pieces.size, none)
  costs[0] = 0
  for index, stock in job.stock {
    fitting = List.filled_by(costs.size, set => set).filter(set => fits(job, index, pieces, set))
    match stock.source {
      :shop(price) => while add_bar(edit costs, fitting, price.units) {}
      :offcuts(count) => for _ in 0..count { _ = add_bar(edit costs, fitting, 0) }
    }
  }

  costs[costs.size - 1]
}

// Lays the set's pieces along the bar, with a saw cut after each.
fn fits(job: Job, stock: Int, pieces: [Int], set: Int) -> Bool {
  var start = 0
  for bit, index in pieces {
    if (set >> bit) & 1 == 0 { continue }
    piece = job.pieces[index]
    if piece.diameter != job.stock[stock].diameter { return false }
    if start + piece.length > job.stock[stock].length { return false }
    start += piece.length + job.kerf
  }

  true
}

// Allows one more bar, and returns whether that helped any set.
fn add_bar(edit costs: List<Int?>, fitting: [Int], price: Int) -> Bool {
  before = copy costs
  for set, known in before {
    cost = known else continue
    for more in fitting {
      if set & more != 0 { continue }
      if cost + price < (costs[set | more] else Int.max_value()) {
        costs[set | more] = cost + price
      }
    }
  }

  costs != before
}

// The same as `cheapest`, for a job of one diameter that has dozens of pieces but few lengths. A
// set of pieces is a count of each, and is numbered as if those counts were its digits.
pub fn cheapest_by_counts(job: Job) -> Int? {
  var sets: List<List<Int>> = [[]]
  for piece in job.pieces {
    sets = sets.flat_map(set => List.filled_by(piece.count + 1, count => set + [count]))
  }

  var costs = List<Int?>.filled(sets.size, none)
  costs[0] = 0
  for stock in job.stock {
    fitting =
      List.filled_by(sets.size, set => set).filter(set => length_of(job, sets[set]) <= stock.length)
    match stock.source {
      // Going up, a set can build on one that has this bar already. Going down, it can't.
      :shop(price) => for set in 0..sets.size {
        cut_last(edit costs, sets, fitting, set, price.units)
      }
      :offcuts(count) => for _ in 0..count {
        for set in reverse 0..sets.size { cut_last(edit costs, sets, fitting, set, 0) }
      }
    }
  }

  costs[costs.size - 1]
}

// With a saw cut between each two pieces.
fn length_of(job: Job, counts: [Int]) -> Int {
  var length = -job.kerf
  for index, count in counts { length += count * (job.pieces[index].length + job.kerf) }
  length
}

// Tries each part of the set on one more bar.
fn cut_last(edit costs: List<Int?>, sets: [List<Int>], fitting: [Int], set: Int, price: Int) {
  for part in fitting {
    if part > set { break }
    rest = costs[set - part] else continue
    if rest + price >= (costs[set] else Int.max_value()) { continue }
    if is_within(sets[part], sets[set]) { costs[set] = rest + price }
  }
}

fn is_within(part: [Int], whole: [Int]) -> Bool {
  for index, count in part {
    if count > whole[index] { return false }
  }

  true
}

// One bar of a plan, with a count for each of the job's pieces.
pub data Bar { stock: Int, counts: List<Int> }

pub fn bars_of(job: Job, layouts: [Layout]) -> List<Bar> {
  var bars = List<Bar>()
  for layout in layouts {
    var counts = List.filled(job.pieces.size, 0)
    for run in layout.runs { counts[run.piece] += run.count }
    bars.grow_by(layout.bars, Bar { stock: layout.stock, counts })
  }

  in_order(bars)
}

fn in_order(bars: [Bar]) -> List<Bar> { bars.sorted_by(bar => (bar.stock, bar.counts)) }

// What the bars could become by sparing one offcut.
pub fn ways_to_spare(job: Job, bars: [Bar]) -> List<List<Bar>> {
  var ways = List<List<Bar>>()
  for from, bar in bars {
    offcut = job.stock[bar.stock]
    if offcut.source is :shop(_) { continue }
    for to, other in bars {
      if to == from or job.stock[other.stock].diameter != offcut.diameter { continue }
      leftover = job.stock[other.stock].length - length_of(job, other.counts) - job.kerf
      if length_of(job, bar.counts) > leftover or leftover >= offcut.length { continue }

      var way = copy bars
      for piece, count in bar.counts { way[to].counts[piece] += count }
      _ = way.remove(from)
      ways.push(in_order(way))
    }
  }

  ways
}

// Whether cutting some layout from another bar on sale would still be a plan, and a cheaper one.
pub fn saves_by_a_swap(found: Plan) -> Bool {
  for at in 0..found.layouts.size {
    for index, stock in found.job.stock {
      if stock.source is :offcuts(_) { continue }
      var swapped = copy found.layouts
      swapped[at].stock = index
      if Plan.checked(found.job, swapped) is some(other) and other.cost < found.cost { return true }
    }
  }

  false
}

test "the two models agree" (seed: u64) {
  job = samples.small_job(seed, most_pieces: 8)
  expect cheapest_by_counts(job) == cheapest(job)
}
