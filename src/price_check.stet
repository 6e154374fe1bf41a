// Checks that a plan buys no bar whose pieces would all fit on a cheaper one.
import ./job { Job, Price, Stock }
import ./plan { Layout, Plan }

pub fn passes(cut: Plan) -> Bool {
  claim result == plan.never_overpays(cut.job, cut.layouts)

  shop = Shop.of(cut.job)
  for layout in cut.layouts {
    if shop.has_better_buy(cut.job, layout) { return false }
  }

  true
}

// The bars on sale, thinnest first and then shortest. For each, `cheapest` has the place of the
// cheapest bar of that diameter from there on.
type Shop { bars: List<Stock>, cheapest: List<Size> }
  claim are_in_order(@bars) and @cheapest.size == @bars.size
  claim every at, place in @cheapest { is_cheapest_from(@bars, at, place) }

spec fn are_in_order(bars: [Stock]) -> Bool {
  every j, later in bars {
    every bar in bars[..j] { (bar.diameter, bar.length) <= (later.diameter, later.length) }
  }
}

spec fn is_cheapest_from(bars: [Stock], at: Int, place: Int) -> Bool {
  0 <= at <= place < bars.size
    and bars[place].diameter == bars[at].diameter
    and every later in at..bars.size {
      if bars[later].diameter == bars[at].diameter { bars[place].price() <= bars[later].price() }
    }
}

spec fn Shop.is_for(self, job: Job) -> Bool {
  (every bar in @bars { bar.source is :shop(_) and job.stock.has(bar) })
    and every stock in job.stock { stock.source is :offcuts(_) or @bars.has(stock) }
}

fn Shop.of(job: Job) -> Shop {
  claim result.is_for(job)

  bars =
    job.stock.filter(stock => stock.source is :shop(_)).sorted_by(bar => (bar.diameter, bar.length))
  var cheapest = List<Size>.filled(bars.size, 0)
  for at, bar in reverse bars {
    invariant every done in at..bars.size { is_cheapest_from(bars, done, cheapest[done]) }

    next = cheapest.get(at + 1) else at
    is_undercut = bars[next].diameter == bar.diameter and bars[next].price() < bar.price()
    cheapest[at] = if is_undercut { next } else { at }
  }

  Shop { bars, cheapest }
}

fn Shop.has_better_buy(self, job: Job, layout: Layout) -> Bool {
  proved require @is_for(job)
  claim result == any other in job.stock { plan.is_better_buy(job, layout, other) }

  bought = job.stock[layout.stock]
  needed = layout.length_sawn(job) - job.kerf
  first = @bars.partition_point(bar => (bar.diameter, Int(bar.length)) < (bought.diameter, needed))
  best = @bars[@cheapest.get(first) else return false]
  best.diameter == bought.diameter and best.price() < bought.price()
}
