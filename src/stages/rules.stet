// The rules that a house's stages have to keep. They share no code with the checks of them.
import ../job { Diameter, House, Job, Length, Stock }
import ../plan { Layout, Plan }
import ./stage_plan { StagePlan }

// No stage cuts an offcut or a kept length that isn't on hand when it begins.
pub spec fn cuts_only_what_i_have(house: House, stages: [StagePlan]) -> Bool {
  every at, stage in stages {
    every size: (Diameter, Int) {
      taken(stage.plan, size) <= on_hand(house, stages[..at], size)
    }
  }
}

// What I have once these stages are cut. New bars are bought by the stage that cuts them.
pub spec fn on_hand(house: House, stages: [StagePlan], size: (Diameter, Int)) -> Int {
  offcuts_in(house.job.stock, size)
    + stages.sum(stage => left(stage, house.scrap, size) - taken(stage.plan, size))
}

pub spec fn holds_no_scrap(house: House, stages: [StagePlan]) -> Bool {
  every done in 0..=stages.size { holds_no_scrap_after(house, stages, done) }
}

// Once so many stages are cut, I have no more short lengths than the offcuts that I listed and
// haven't cut, and the kept lengths that later stages cut.
pub spec fn holds_no_scrap_after(house: House, stages: [StagePlan], done: Int) -> Bool {
  0 <= done <= stages.size and every size: (Diameter, Int) {
    if plan.is_too_short(size.1, house.scrap) {
      on_hand(house, stages[..done], size)
        <= uncut(house.job, stages[..done], size)
          + stages[done..].sum(stage => cut_again(stage, size))
    }
  }
}

pub spec fn uncut(job: Job, stages: [StagePlan], size: (Diameter, Int)) -> Int {
  offcuts_in(job.stock, size)
    - stages.sum(stage => taken(stage.plan, size) - cut_again(stage, size))
}

pub spec fn offcuts_in(lines: [Stock], size: (Diameter, Int)) -> Int {
  lines.sum(stock => {
    if stock.source is :offcuts(count) and stock.diameter == size.0 and stock.length == size.1 {
      count
    } else {
      0
    }
  })
}

// The offcuts and kept lengths that a plan cuts.
pub spec fn taken(cut: Plan, size: (Diameter, Int)) -> Int {
  cut.layouts.sum(layout => if takes(cut.job, layout, size) { layout.bars } else { 0 })
}

// Just the kept lengths.
pub spec fn cut_again(stage: StagePlan, size: (Diameter, Int)) -> Int {
  cut_again_by(stage, stage.plan.layouts, size)
}

pub spec fn cut_again_by(stage: StagePlan, layouts: [Layout], size: (Diameter, Int)) -> Int {
  layouts.sum(layout => {
    is_kept_length = layout.stock >= stage.listed_lines
    if is_kept_length and takes(stage.plan.job, layout, size) { layout.bars } else { 0 }
  })
}

pub spec fn takes(job: Job, layout: Layout, size: (Diameter, Int)) -> Bool {
  stock = job.stock.get(layout.stock) else return false
  stock.source is :offcuts(_) and stock.diameter == size.0 and stock.length == size.1
}

// The leftovers that aren't thrown out.
pub spec fn left(stage: StagePlan, scrap: Length?, size: (Diameter, Int)) -> Int {
  left_by_first(stage, stage.plan.layouts.size, scrap, size)
}

// The same, for just so many of the stage's layouts.
pub spec fn left_by_first(
  stage: StagePlan,
  layouts: Int,
  scrap: Length?,
  size: (Diameter, Int),
) -> Int {
  range_list(0, layouts).sum(at => {
    if stage.plan.layouts.get(at) is some(layout) and leaves(stage.plan.job, layout, size) {
      layout.bars - stage_plan.thrown_out(stage, at, scrap)
    } else {
      0
    }
  })
}

pub spec fn leaves(job: Job, layout: Layout, size: (Diameter, Int)) -> Bool {
  job.stock.get(layout.stock)?.diameter == size.0 and 0 < plan.left_over(job, layout) == size.1
}

// Between them, the stages buy the same bars and begin the same offcuts as the whole job's plan.
pub spec fn add_up(stages: [StagePlan], whole: Plan) -> Bool {
  stages.sum(stage => stage.plan.cost.units) == whole.cost.units and every stock: Stock {
    bars_listed(stages, stock) == bars_of(whole.job.stock, whole.layouts, stock)
  }
}

// The bars of this line in the stages' lists. A kept length is in no list.
pub spec fn bars_listed(stages: [StagePlan], stock: Stock) -> Int {
  stages.sum(stage => {
    bars_of(stage.plan.job.stock[..stage.listed_lines], stage.plan.layouts, stock)
  })
}

pub spec fn bars_of(lines: [Stock], layouts: [Layout], stock: Stock) -> Int {
  layouts.sum(layout => if lines.get(layout.stock) == stock { layout.bars } else { 0 })
}
