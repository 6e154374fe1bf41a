// Checks that the only short ends that a stage keeps are those that a later one cuts.
import ../job { Diameter, House, Length }
import ../plan
import ./rules
import ./stage_plan { StagePlan }
import ./steel_check { Rack }

pub fn passes(house: House, stages: [StagePlan]) -> Bool {
  claim if result { rules.holds_no_scrap(house, stages) }

  if not are_short_ends_cut(stages, house.scrap) { return false }
  prove every done in 0..=stages.size { rules.holds_no_scrap_after(house, stages, done) } by {
    later_stages_cut_them(house, stages, done)
  }

  true
}

// Whether the stages cut just as many short kept lengths as they keep short ends.
fn are_short_ends_cut(stages: [StagePlan], scrap: Length?) -> Bool {
  claim if result { no_short_end_waits(stages, scrap) }

  limit = scrap else return true
  var ends = Rack()
  for at, stage in stages {
    invariant every size: (Diameter, Int) {
      (ends.get(size) else 0) == ends_waiting(stages[..at], scrap, size)
    }

    steel_check.put_back_leftovers(edit ends, stage, scrap)
    take_kept_lengths(edit ends, stage)
  }

  ends.all((size, count) => size.1 >= limit or count == 0)
}

fn take_kept_lengths(edit rack: Rack, stage: StagePlan) {
  claim every size: (Diameter, Int) {
    (rack.get(size) else 0) == ((old rack).get(size) else 0) - rules.cut_again(stage, size)
  }

  for at, layout in stage.plan.layouts {
    invariant every size: (Diameter, Int) {
      (rack.get(size) else 0)
        == ((old rack).get(size) else 0) - rules.cut_again_by(stage, stage.plan.layouts[..at], size)
    }

    stock = stage.plan.job.stock[layout.stock]
    if layout.stock >= stage.listed_lines {
      rack.get_or_insert((stock.diameter, stock.length), 0) -= layout.bars
    }
  }
}

spec fn no_short_end_waits(stages: [StagePlan], scrap: Length?) -> Bool {
  every size: (Diameter, Int) {
    if plan.is_too_short(size.1, scrap) { ends_waiting(stages, scrap, size) == 0 }
  }
}

// The leftovers that these stages keep, less those that they cut again.
spec fn ends_waiting(stages: [StagePlan], scrap: Length?, size: (Diameter, Int)) -> Int {
  stages.sum(stage => rules.left(stage, scrap, size) - rules.cut_again(stage, size))
}

// Each short end that's on hand is waiting for a later stage, since none is waiting after the last.
proof fn later_stages_cut_them(house: House, stages: [StagePlan], done: Int) {
  require 0 <= done <= stages.size, no_short_end_waits(stages, house.scrap)
  claim rules.holds_no_scrap_after(house, stages, done)

  (earlier, later) = (stages[..done], stages[done..])
  prove every size: (Diameter, Int) {
    rules.on_hand(house, earlier, size)
      == rules.uncut(house.job, earlier, size) + ends_waiting(earlier, house.scrap, size)
  }

  prove every size: (Diameter, Int) {
    every stage in later { rules.left(stage, house.scrap, size) >= 0 }
  }
}
