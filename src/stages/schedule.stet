// The plans of a house's stages, and the checks that they have to pass before anyone sees them.
import ../job { Diameter, House, Job, Length, Stock }
import ../plan { Layout, Plan }
import ./stage_plan { StagePlan }
import ./staging

pub fn of(house: House, whole: Plan) -> List<StagePlan> {
  claim result.size == house.stage_count()
  claim every at, stage in result { staging.is_for(stage.plan, house, at) }
  claim cuts_only_what_i_have(house, result) and add_up(result, whole)
  claim holds_no_scrap(house, result)

  stages = staging.split(house, whole.layouts)
  if steel_after(house, stages) is none { panic("a stage cuts steel that isn't there by then") }
  if not lists_agree(stages, whole) { panic("the stages' lists don't add up to the whole job's") }
  if not are_short_ends_cut(stages, house.scrap) { panic("a short end is kept, but never cut") }
  prove every done in 0..=stages.size {
    every size: (Diameter, Int) {
      if plan.is_too_short(size.1, house.scrap) {
        on_hand(house, stages[..done], size)
          <= uncut(house.job, stages[..done], size)
            + stages[done..].sum(stage => cut_again(stage, size))
      }
    }
  } by {
    if plan.is_too_short(size.1, house.scrap) { later_stages_cut_them(house, stages, done, size) }
  }

  stages
}

// How many lengths there are of each diameter and length.
pub type Rack = Map<(Diameter, Int), Int>

// Returns none if a stage cuts steel that isn't there when it begins.
pub fn steel_after(house: House, stages: [StagePlan]) -> Rack? {
  claim if result is some(rack) {
    cuts_only_what_i_have(house, stages)
      and every size: (Diameter, Int) { (rack.get(size) else 0) == on_hand(house, stages, size) }
  }

  var rack = Rack()
  for at, stock in house.job.stock {
    invariant every size: (Diameter, Int) {
      (rack.get(size) else 0) == offcuts_in(house.job.stock[..at], size)
    }

    if stock.source is :offcuts(count) {
      rack.get_or_insert((stock.diameter, stock.length), 0) += count
    }
  }

  for at, stage in stages {
    invariant cuts_only_what_i_have(house, stages[..at])
    invariant every size: (Diameter, Int) {
      0 <= (rack.get(size) else 0) == on_hand(house, stages[..at], size)
    }

    if not take_steel(edit rack, stage.plan) { return none }
    put_back_leftovers(edit rack, stage, house.scrap)
  }

  rack
}

fn take_steel(edit rack: Rack, cut: Plan) -> Bool {
  claim if result {
    every size: (Diameter, Int) {
      (rack.get(size) else 0) == ((old rack).get(size) else 0) - taken(cut, size)
        and (rack.get(size) else 0) >= min((old rack).get(size) else 0, 0)
    }
  }

  for layout in cut.layouts {
    stock = cut.job.stock[layout.stock]
    if stock.source is :shop(_) { continue }
    edit count = rack.get_or_insert((stock.diameter, stock.length), 0)
    if count < layout.bars { return false }
    count -= layout.bars
  }

  true
}

fn put_back_leftovers(edit rack: Rack, stage: StagePlan, scrap: Length?) {
  claim every size: (Diameter, Int) {
    (rack.get(size) else 0) == ((old rack).get(size) else 0) + left(stage, scrap, size)
  }

  job = stage.plan.job
  for at, layout in stage.plan.layouts {
    invariant every size: (Diameter, Int) {
      (rack.get(size) else 0)
        == ((old rack).get(size) else 0) + left_by_first(stage, at, scrap, size)
    }

    length = layout.leftover(job)
    ends = layout.bars - stage.scrap_ends(at, scrap)
    if length > 0 {
      rack.get_or_insert((job.stock[layout.stock].diameter, length), 0) += ends
    }
  }
}

// Whether the stages cut just as many short kept lengths as they keep short ends.
fn are_short_ends_cut(stages: [StagePlan], scrap: Length?) -> Bool {
  claim if result {
    every size: (Diameter, Int) {
      if plan.is_too_short(size.1, scrap) { ends_waiting(stages, scrap, size) == 0 }
    }
  }

  limit = scrap else return true
  var ends = Rack()
  for at, stage in stages {
    invariant every size: (Diameter, Int) {
      (ends.get(size) else 0) == ends_waiting(stages[..at], scrap, size)
    }

    put_back_leftovers(edit ends, stage, scrap)
    take_kept_lengths(edit ends, stage)
  }

  ends.all((size, count) => size.1 >= limit or count == 0)
}

// The leftovers that these stages keep, less those that they cut again.
spec fn ends_waiting(stages: [StagePlan], scrap: Length?, size: (Diameter, Int)) -> Int {
  stages.sum(stage => left(stage, scrap, size) - cut_again(stage, size))
}

// Each short end that's on hand is waiting for a later stage, since none is waiting after the last.
proof fn later_stages_cut_them(
  house: House,
  stages: [StagePlan],
  done: Int,
  size: (Diameter, Int),
) {
  require 0 <= done <= stages.size, ends_waiting(stages, house.scrap, size) == 0
  claim on_hand(house, stages[..done], size)
    <= uncut(house.job, stages[..done], size) + stages[done..].sum(stage => cut_again(stage, size))

  (earlier, later) = (stages[..done], stages[done..])
  prove on_hand(house, earlier, size)
    == uncut(house.job, earlier, size) + ends_waiting(earlier, house.scrap, size)
  prove every stage in later { left(stage, house.scrap, size) >= 0 }
}

fn take_kept_lengths(edit rack: Rack, stage: StagePlan) {
  claim every size: (Diameter, Int) {
    (rack.get(size) else 0) == ((old rack).get(size) else 0) - cut_again(stage, size)
  }

  for at, layout in stage.plan.layouts {
    invariant every size: (Diameter, Int) {
      (rack.get(size) else 0)
        == ((old rack).get(size) else 0) - cut_again_by(stage, stage.plan.layouts[..at], size)
    }

    stock = stage.plan.job.stock[layout.stock]
    if layout.stock >= stage.listed_lines {
      rack.get_or_insert((stock.diameter, stock.length), 0) -= layout.bars
    }
  }
}

fn lists_agree(stages: [StagePlan], whole: Plan) -> Bool {
  claim if result { add_up(stages, whole) }

  var difference = Map<Stock, Int>()
  count_rows(edit difference, whole.job.stock, whole.layouts, 1)
  for at, stage in stages {
    invariant every stock: Stock {
      (difference.get(stock) else 0)
        == bars_of(whole.job.stock, whole.layouts, stock) - bars_listed(stages[..at], stock)
    }

    count_rows(edit difference, stage.listed_stock(), stage.plan.layouts, -1)
  }

  difference.all((_, bars) => bars == 0)
    and stages.sum(stage => stage.plan.cost.units) == whole.cost.units
}

// Counts just the bars that come from these lines.
fn count_rows(edit counts: Map<Stock, Int>, lines: [Stock], layouts: [Layout], sign: Int) {
  claim every stock: Stock {
    (counts.get(stock) else 0)
      == ((old counts).get(stock) else 0) + sign * bars_of(lines, layouts, stock)
  }

  for at, layout in layouts {
    invariant every stock: Stock {
      (counts.get(stock) else 0)
        == ((old counts).get(stock) else 0) + sign * bars_of(lines, layouts[..at], stock)
    }

    line = lines.get(layout.stock) else continue
    counts.get_or_insert(line, 0) += sign * layout.bars
  }
}

// The rules of stages, as the ticket words them. They share no code with the checks above.
pub spec fn cuts_only_what_i_have(house: House, stages: [StagePlan]) -> Bool {
  every at, stage in stages {
    every size: (Diameter, Int) {
      taken(stage.plan, size) <= on_hand(house, stages[..at], size)
    }
  }
}

// What I have once these stages are cut. New bars are bought by the stage that cuts them.
pub spec fn on_hand(house: House, stages: [StagePlan], size: (Diameter, Int)) -> Int {
  offcuts_in(house.job.stock, size)
    + stages.sum(stage => left(stage, house.scrap, size) - taken(stage.plan, size))
}

// After any stage, I have no more short lengths than the offcuts that I listed and haven't cut, and
// the kept lengths that later stages cut.
pub spec fn holds_no_scrap(house: House, stages: [StagePlan]) -> Bool {
  every done in 0..=stages.size {
    every size: (Diameter, Int) {
      if plan.is_too_short(size.1, house.scrap) {
        on_hand(house, stages[..done], size)
          <= uncut(house.job, stages[..done], size)
            + stages[done..].sum(stage => cut_again(stage, size))
      }
    }
  }
}

pub spec fn uncut(job: Job, stages: [StagePlan], size: (Diameter, Int)) -> Int {
  offcuts_in(job.stock, size)
    - stages.sum(stage => taken(stage.plan, size) - cut_again(stage, size))
}

pub spec fn offcuts_in(lines: [Stock], size: (Diameter, Int)) -> Int {
  lines.sum(stock => {
    if stock.source is :offcuts(count) and stock.diameter == size.0 and stock.length == size.1 {
      count
    } else {
      0
    }
  })
}

// The offcuts and kept lengths that a plan cuts.
pub spec fn taken(cut: Plan, size: (Diameter, Int)) -> Int {
  cut.layouts.sum(layout => if takes(cut.job, layout, size) { layout.bars } else { 0 })
}

// Just the kept lengths.
pub spec fn cut_again(stage: StagePlan, size: (Diameter, Int)) -> Int {
  cut_again_by(stage, stage.plan.layouts, size)
}

pub spec fn cut_again_by(stage: StagePlan, layouts: [Layout], size: (Diameter, Int)) -> Int {
  layouts.sum(layout => {
    is_kept_length = layout.stock >= stage.listed_lines
    if is_kept_length and takes(stage.plan.job, layout, size) { layout.bars } else { 0 }
  })
}

pub spec fn takes(job: Job, layout: Layout, size: (Diameter, Int)) -> Bool {
  stock = job.stock.get(layout.stock) else return false
  stock.source is :offcuts(_) and stock.diameter == size.0 and stock.length == size.1
}

// The leftovers that aren't thrown out.
pub spec fn left(stage: StagePlan, scrap: Length?, size: (Diameter, Int)) -> Int {
  left_by_first(stage, stage.plan.layouts.size, scrap, size)
}

// The same, for just so many of the stage's layouts.
pub spec fn left_by_first(
  stage: StagePlan,
  layouts: Int,
  scrap: Length?,
  size: (Diameter, Int),
) -> Int {
  range_list(0, layouts).sum(at => {
    if stage.plan.layouts.get(at) is some(layout) and leaves(stage.plan.job, layout, size) {
      layout.bars - stage_plan.thrown_out(stage, at, scrap)
    } else {
      0
    }
  })
}

pub spec fn leaves(job: Job, layout: Layout, size: (Diameter, Int)) -> Bool {
  job.stock.get(layout.stock)?.diameter == size.0 and 0 < plan.left_over(job, layout) == size.1
}

// Between them, the stages buy the same bars and begin the same offcuts as the whole job's plan.
pub spec fn add_up(stages: [StagePlan], whole: Plan) -> Bool {
  stages.sum(stage => stage.plan.cost.units) == whole.cost.units and every stock: Stock {
    bars_listed(stages, stock) == bars_of(whole.job.stock, whole.layouts, stock)
  }
}

// The bars of this line in the stages' lists. A kept length is in no list.
pub spec fn bars_listed(stages: [StagePlan], stock: Stock) -> Int {
  stages.sum(stage => {
    bars_of(stage.plan.job.stock[..stage.listed_lines], stage.plan.layouts, stock)
  })
}

pub spec fn bars_of(lines: [Stock], layouts: [Layout], stock: Stock) -> Int {
  layouts.sum(layout => if lines.get(layout.stock) == stock { layout.bars } else { 0 })
}
