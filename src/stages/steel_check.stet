// Follows the steel on hand through the stages, and checks that each cuts only what's there.
import ../job { Diameter, House, Length }
import ../plan { Plan }
import ./rules
import ./stage_plan { StagePlan }

pub fn passes(house: House, stages: [StagePlan]) -> Bool {
  claim if result { rules.cuts_only_what_i_have(house, stages) }

  steel_after(house, stages) is not none
}

// How many lengths there are of each diameter and length.
pub type Rack = Map<(Diameter, Int), Int>

// Returns none if a stage cuts steel that isn't there when it begins.
pub fn steel_after(house: House, stages: [StagePlan]) -> Rack? {
  claim if result is some(rack) {
    rules.cuts_only_what_i_have(house, stages) and every size: (Diameter, Int) {
      (rack.get(size) else 0) == rules.on_hand(house, stages, size)
    }
  }

  var rack = Rack()
  for at, stock in house.job.stock {
    invariant every size: (Diameter, Int) {
      (rack.get(size) else 0) == rules.offcuts_in(house.job.stock[..at], size)
    }

    if stock.source is :offcuts(count) {
      rack.get_or_insert((stock.diameter, stock.length), 0) += count
    }
  }

  for at, stage in stages {
    invariant rules.cuts_only_what_i_have(house, stages[..at])
    invariant every size: (Diameter, Int) {
      0 <= (rack.get(size) else 0) == rules.on_hand(house, stages[..at], size)
    }

    if not take_steel(edit rack, stage.plan) { return none }
    put_back_leftovers(edit rack, stage, house.scrap)
  }

  rack
}

fn take_steel(edit rack: Rack, cut: Plan) -> Bool {
  claim if result {
    every size: (Diameter, Int) {
      (rack.get(size) else 0) == ((old rack).get(size) else 0) - rules.taken(cut, size)
        and (rack.get(size) else 0) >= min((old rack).get(size) else 0, 0)
    }
  }

  for layout in cut.layouts {
    stock = cut.job.stock[layout.stock]
    if stock.source is :shop(_) { continue }
    edit count = rack.get_or_insert((stock.diameter, stock.length), 0)
    if count < layout.bars { return false }
    count -= layout.bars
  }

  true
}

pub fn put_back_leftovers(edit rack: Rack, stage: StagePlan, scrap: Length?) {
  claim every size: (Diameter, Int) {
    (rack.get(size) else 0) == ((old rack).get(size) else 0) + rules.left(stage, scrap, size)
  }

  job = stage.plan.job
  for at, layout in stage.plan.layouts {
    invariant every size: (Diameter, Int) {
      (rack.get(size) else 0)
        == ((old rack).get(size) else 0) + rules.left_by_first(stage, at, scrap, size)
    }

    length = layout.leftover(job)
    ends = layout.bars - stage.scrap_ends(at, scrap)
    if length > 0 {
      rack.get_or_insert((job.stock[layout.stock].diameter, length), 0) += ends
    }
  }
}
