// A cutting plan, and the check that it has to pass before anyone sees it.
//
// The search is free to be clever, because only `Plan.checked` can make a Plan.
import ./job { Count, Job, Length, Money, Stock }

// `count` pieces in a row, of the job's piece at index `piece`.
pub data Run { piece: Size, count: Count }

// `bars` bars of the job's stock at index `stock`, which are all cut the same way.
pub data Layout { stock: Size, bars: Count, runs: List<Run> }

pub fn Layout.length_sawn(self, job: Job) -> Int {
  claim result == sawn(job, @runs)

  @runs.sum(run => run.count * (job.pieces[run.piece].length + job.kerf))
}

pub fn Layout.leftover(self, job: Job) -> Int {
  claim result == left_over(job, self)

  max(job.stock[@stock].length - @length_sawn(job), 0)
}

// How many of the bars leave an end that's shorter than the scrap length, which is all or none.
pub fn Layout.short_ends(self, job: Job, scrap: Length?) -> Int {
  claim result == if is_too_short(left_over(job, self), scrap) { @bars } else { 0 }

  if scrap is some(limit) and 0 < @leftover(job) < limit { @bars } else { 0 }
}

pub type Plan {
  pub readonly job: Job,
  pub readonly layouts: List<Layout>,
  pub readonly bars_used: List<Int>,  // for each of the job's stock
  pub readonly cost: Money,
}
  claim is_valid(@job, @layouts)
  claim @bars_used.size == @job.stock.size
  claim every stock, used in @bars_used { used == times_used(@layouts, stock) }
  claim @cost.units == cents_spent(@job, @layouts)

// Returns none if the layouts break any rule of the job.
pub fn Plan.checked(take job: Job, take layouts: List<Layout>) -> Plan? {
  claim (result is not none) == is_valid(old job, old layouts)
  claim if result is some(plan) { plan.job == old job and plan.layouts == old layouts }

  if not layouts.all(layout => can_saw(job, layout)) { return none }

  made = count_pieces(layouts, job.pieces.size)
  for index, piece in job.pieces {
    if made[index] != piece.count { return none }
  }

  bars_used = count_bars(layouts, job.stock.size)
  for index, stock in job.stock {
    if stock.source is :offcuts(on_hand) and bars_used[index] > on_hand { return none }
  }

  cents = layouts.sum(layout => layout.bars * job.stock[layout.stock].price().units)
  Plan { job, layouts, bars_used, cost: Money.units(cents) }
}

fn can_saw(job: Job, layout: Layout) -> Bool {
  claim result == is_possible(job, layout)

  stock = job.stock.get(layout.stock) else return false
  is_right_steel = layout.runs.all(run => {
    job.pieces.get(run.piece) is some(piece) and piece.diameter == stock.diameter
  })

  if not is_right_steel { return false }
  steel = layout.runs.sum(run => run.count * job.pieces[run.piece].length)
  cuts = layout.runs.sum(run => run.count) - 1
  cuts >= 0 and steel + cuts * job.kerf <= stock.length
}

fn count_pieces(layouts: [Layout], size: Size) -> List<Int> {
  claim result.size == size
  claim every piece, count in result { count == times_cut(layouts, piece) }

  var made = List.filled(size, 0)
  for at, layout in layouts {
    for done, run in layout.runs {
      invariant every piece, count in made {
        count
          == times_cut(layouts[..at], piece) + copies_in(layout.runs[..done], layout.bars, piece)
      }

      made[run.piece] += layout.bars * run.count
    }
  }

  made
}

fn count_bars(layouts: [Layout], size: Size) -> List<Int> {
  claim result.size == size
  claim every stock, count in result { count == times_used(layouts, stock) }

  var used = List.filled(size, 0)
  for layout in layouts { used[layout.stock] += layout.bars }

  used
}

// The rules of a plan, as the spec words them. They share no code with the check above.
pub spec fn is_valid(job: Job, layouts: [Layout]) -> Bool {
  (every layout in layouts { is_possible(job, layout) })
    and (every index, piece in job.pieces { times_cut(layouts, index) == piece.count })
    and (every index, stock in job.stock {
      if stock.source is :offcuts(on_hand) { times_used(layouts, index) <= on_hand }
    })
}

// The bar has at least one piece, they're all of its diameter, and they fit with a kerf between
// each two.
pub spec fn is_possible(job: Job, layout: Layout) -> Bool {
  stock = job.stock.get(layout.stock) else return false
  pieces = layout.runs.sum(run => run.count)
  steel = layout.runs.sum(run => run.count * (job.pieces.get(run.piece)?.length else 0))
  (every run in layout.runs {
    run.piece < job.pieces.size and job.pieces[run.piece].diameter == stock.diameter
  })
    and pieces >= 1
    and steel + (pieces - 1) * job.kerf <= stock.length
}

pub spec fn times_cut(layouts: [Layout], piece: Int) -> Int {
  layouts.sum(layout => copies_in(layout.runs, layout.bars, piece))
}

pub spec fn copies_in(runs: [Run], bars: Int, piece: Int) -> Int {
  runs.sum(run => if run.piece == piece { bars * run.count } else { 0 })
}

pub spec fn times_used(layouts: [Layout], stock: Int) -> Int {
  layouts.sum(layout => if layout.stock == stock { layout.bars } else { 0 })
}

pub spec fn cents_spent(job: Job, layouts: [Layout]) -> Int {
  layouts.sum(layout => {
    if job.stock.get(layout.stock) is some(Stock { source: :shop(price), .. }) {
      layout.bars * price.units
    } else {
      0
    }
  })
}

// No bar is bought if all of its pieces could be cut from a cheaper one that's on sale.
pub spec fn never_overpays(job: Job, layouts: [Layout]) -> Bool {
  every layout in layouts {
    every other in job.stock { not is_better_buy(job, layout, other) }
  }
}

pub spec fn is_better_buy(job: Job, layout: Layout, other: Stock) -> Bool {
  bought = job.stock.get(layout.stock) else return false
  bought.source is :shop(paid)
    and other.source is :shop(price)
    and price < paid
    and other.diameter == bought.diameter
    and sawn(job, layout.runs) - job.kerf <= other.length
}

// No offcut is cut when a shorter leftover on another bar would hold all of its pieces. That bar
// may be one of the same layout.
pub spec fn spares_offcuts(job: Job, layouts: [Layout]) -> Bool {
  every i, layout in layouts {
    every j, other in layouts {
      if i != j or layout.bars > 1 { not is_cut_for_nothing(job, layout, other) }
    }
  }
}

pub spec fn is_cut_for_nothing(job: Job, layout: Layout, other: Layout) -> Bool {
  offcut = job.stock.get(layout.stock) else return false
  offcut.source is :offcuts(_)
    and job.stock.get(other.stock)?.diameter == offcut.diameter
    and sawn(job, layout.runs) - job.kerf <= left_over(job, other) < offcut.length
}

// The last cut may run off the end of the bar.
pub spec fn left_over(job: Job, layout: Layout) -> Int {
  max((job.stock.get(layout.stock)?.length else 0) - sawn(job, layout.runs), 0)
}

pub spec fn is_too_short(length: Int, scrap: Length?) -> Bool {
  scrap is some(limit) and 1 <= length <= limit - 1
}

// The pieces, with a saw cut after each.
pub spec fn sawn(job: Job, runs: [Run]) -> Int {
  runs.sum(run => run.count * ((job.pieces.get(run.piece)?.length else 0) + job.kerf))
}

// Each way of cutting a bar is in one layout.
pub spec fn has_no_repeats(layouts: [Layout]) -> Bool {
  every j in 0..layouts.size {
    every i in 0..j { not are_alike(layouts[i], layouts[j]) }
  }
}

pub spec fn are_alike(one: Layout, other: Layout) -> Bool {
  one.stock == other.stock and every piece: Int {
    copies_in(one.runs, 1, piece) == copies_in(other.runs, 1, piece)
  }
}

// Any way at all to cut bars, whether or not the search could have found it.
pub spec data Rival { layouts: List<Layout> }

pub spec fn none_is_cheaper(job: Job, cents: Int) -> Bool {
  every rival: Rival {
    if is_valid(job, rival.layouts) { cents_spent(job, rival.layouts) >= cents }
  }
}

pub spec fn is_impossible(job: Job) -> Bool {
  every rival: Rival { not is_valid(job, rival.layouts) }
}
