// The plans of a house's stages, and the checks that they have to pass before anyone sees them.
import ../job { Diameter, House, Length, Stock }
import ../plan { Layout, Plan }
import ./rules
import ./stage_plan { StagePlan }
import ./staging

pub fn of(house: House, whole: Plan) -> List<StagePlan> {
  claim result.size == house.stage_count()
  claim every at, stage in result { staging.is_for(stage.plan, house, at) }
  claim rules.cuts_only_what_i_have(house, result) and rules.add_up(result, whole)
  claim rules.holds_no_scrap(house, result)

  stages = staging.split(house, whole.layouts)
  if steel_after(house, stages) is none { panic("a stage cuts steel that isn't there by then") }
  if not lists_agree(stages, whole) { panic("the stages' lists don't add up to the whole job's") }
  if not are_short_ends_cut(stages, house.scrap) { panic("a short end is kept, but never cut") }
  prove every done in 0..=stages.size {
    every size: (Diameter, Int) {
      if plan.is_too_short(size.1, house.scrap) {
        rules.on_hand(house, stages[..done], size)
          <= rules.uncut(house.job, stages[..done], size)
            + stages[done..].sum(stage => rules.cut_again(stage, size))
      }
    }
  } by {
    if plan.is_too_short(size.1, house.scrap) { later_stages_cut_them(house, stages, done, size) }
  }

  stages
}

// How many lengths there are of each diameter and length.
pub type Rack = Map<(Diameter, Int), Int>

// Returns none if a stage cuts steel that isn't there when it begins.
pub fn steel_after(house: House, stages: [StagePlan]) -> Rack? {
  claim if result is some(rack) {
    rules.cuts_only_what_i_have(house, stages) and every size: (Diameter, Int) {
      (rack.get(size) else 0) == rules.on_hand(house, stages, size)
    }
  }

  var rack = Rack()
  for at, stock in house.job.stock {
    invariant every size: (Diameter, Int) {
      (rack.get(size) else 0) == rules.offcuts_in(house.job.stock[..at], size)
    }

    if stock.source is :offcuts(count) {
      rack.get_or_insert((stock.diameter, stock.length), 0) += count
    }
  }

  for at, stage in stages {
    invariant rules.cuts_only_what_i_have(house, stages[..at])
    invariant every size: (Diameter, Int) {
      0 <= (rack.get(size) else 0) == rules.on_hand(house, stages[..at], size)
    }

    if not take_steel(edit rack, stage.plan) { return none }
    put_back_leftovers(edit rack, stage, house.scrap)
  }

  rack
}

fn take_steel(edit rack: Rack, cut: Plan) -> Bool {
  claim if result {
    every size: (Diameter, Int) {
      (rack.get(size) else 0) == ((old rack).get(size) else 0) - rules.taken(cut, size)
        and (rack.get(size) else 0) >= min((old rack).get(size) else 0, 0)
    }
  }

  for layout in cut.layouts {
    stock = cut.job.stock[layout.stock]
    if stock.source is :shop(_) { continue }
    edit count = rack.get_or_insert((stock.diameter, stock.length), 0)
    if count < layout.bars { return false }
    count -= layout.bars
  }

  true
}

fn put_back_leftovers(edit rack: Rack, stage: StagePlan, scrap: Length?) {
  claim every size: (Diameter, Int) {
    (rack.get(size) else 0) == ((old rack).get(size) else 0) + rules.left(stage, scrap, size)
  }

  job = stage.plan.job
  for at, layout in stage.plan.layouts {
    invariant every size: (Diameter, Int) {
      (rack.get(size) else 0)
        == ((old rack).get(size) else 0) + rules.left_by_first(stage, at, scrap, size)
    }

    length = layout.leftover(job)
    ends = layout.bars - stage.scrap_ends(at, scrap)
    if length > 0 {
      rack.get_or_insert((job.stock[layout.stock].diameter, length), 0) += ends
    }
  }
}

// Whether the stages cut just as many short kept lengths as they keep short ends.
fn are_short_ends_cut(stages: [StagePlan], scrap: Length?) -> Bool {
  claim if result {
    every size: (Diameter, Int) {
      if plan.is_too_short(size.1, scrap) { ends_waiting(stages, scrap, size) == 0 }
    }
  }

  limit = scrap else return true
  var ends = Rack()
  for at, stage in stages {
    invariant every size: (Diameter, Int) {
      (ends.get(size) else 0) == ends_waiting(stages[..at], scrap, size)
    }

    put_back_leftovers(edit ends, stage, scrap)
    take_kept_lengths(edit ends, stage)
  }

  ends.all((size, count) => size.1 >= limit or count == 0)
}

// The leftovers that these stages keep, less those that they cut again.
spec fn ends_waiting(stages: [StagePlan], scrap: Length?, size: (Diameter, Int)) -> Int {
  stages.sum(stage => rules.left(stage, scrap, size) - rules.cut_again(stage, size))
}

// Each short end that's on hand is waiting for a later stage, since none is waiting after the last.
proof fn later_stages_cut_them(
  house: House,
  stages: [StagePlan],
  done: Int,
  size: (Diameter, Int),
) {
  require 0 <= done <= stages.size, ends_waiting(stages, house.scrap, size) == 0
  claim rules.on_hand(house, stages[..done], size)
    <= rules.uncut(house.job, stages[..done], size)
      + stages[done..].sum(stage => rules.cut_again(stage, size))

  (earlier, later) = (stages[..done], stages[done..])
  prove rules.on_hand(house, earlier, size)
    == rules.uncut(house.job, earlier, size) + ends_waiting(earlier, house.scrap, size)
  prove every stage in later { rules.left(stage, house.scrap, size) >= 0 }
}

fn take_kept_lengths(edit rack: Rack, stage: StagePlan) {
  claim every size: (Diameter, Int) {
    (rack.get(size) else 0) == ((old rack).get(size) else 0) - rules.cut_again(stage, size)
  }

  for at, layout in stage.plan.layouts {
    invariant every size: (Diameter, Int) {
      (rack.get(size) else 0)
        == ((old rack).get(size) else 0) - rules.cut_again_by(stage, stage.plan.layouts[..at], size)
    }

    stock = stage.plan.job.stock[layout.stock]
    if layout.stock >= stage.listed_lines {
      rack.get_or_insert((stock.diameter, stock.length), 0) -= layout.bars
    }
  }
}

fn lists_agree(stages: [StagePlan], whole: Plan) -> Bool {
  claim if result { rules.add_up(stages, whole) }

  var difference = Map<Stock, Int>()
  count_rows(edit difference, whole.job.stock, whole.layouts, 1)
  for at, stage in stages {
    invariant every stock: Stock {
      (difference.get(stock) else 0)
        == rules.bars_of(whole.job.stock, whole.layouts, stock)
          - rules.bars_listed(stages[..at], stock)
    }

    count_rows(edit difference, stage.listed_stock(), stage.plan.layouts, -1)
  }

  difference.all((_, bars) => bars == 0)
    and stages.sum(stage => stage.plan.cost.units) == whole.cost.units
}

// Counts just the bars that come from these lines.
fn count_rows(edit counts: Map<Stock, Int>, lines: [Stock], layouts: [Layout], sign: Int) {
  claim every stock: Stock {
    (counts.get(stock) else 0)
      == ((old counts).get(stock) else 0) + sign * rules.bars_of(lines, layouts, stock)
  }

  for at, layout in layouts {
    invariant every stock: Stock {
      (counts.get(stock) else 0)
        == ((old counts).get(stock) else 0) + sign * rules.bars_of(lines, layouts[..at], stock)
    }

    line = lines.get(layout.stock) else continue
    counts.get_or_insert(line, 0) += sign * layout.bars
  }
}
