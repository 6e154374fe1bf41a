// Checks that the stages' lists of bars and offcuts add up to the whole job's.
import ../job { Stock }
import ../plan { Layout, Plan }
import ./rules
import ./stage_plan { StagePlan }

pub fn passes(stages: [StagePlan], whole: Plan) -> Bool {
  claim if result { rules.add_up(stages, whole) }

  var difference = Map<Stock, Int>()
  count_rows(edit difference, whole.job.stock, whole.layouts, 1)
  for at, stage in stages {
    invariant every stock: Stock {
      (difference.get(stock) else 0)
        == rules.bars_of(whole.job.stock, whole.layouts, stock)
          - rules.bars_listed(stages[..at], stock)
    }

    count_rows(edit difference, stage.listed_stock(), stage.plan.layouts, -1)
  }

  difference.all((_, bars) => bars == 0)
    and stages.sum(stage => stage.plan.cost.units) == whole.cost.units
}

// Counts just the bars that come from these lines.
fn count_rows(edit counts: Map<Stock, Int>, lines: [Stock], layouts: [Layout], sign: Int) {
  claim every stock: Stock {
    (counts.get(stock) else 0)
      == ((old counts).get(stock) else 0) + sign * rules.bars_of(lines, layouts, stock)
  }

  for layout in layouts {
    line = lines.get(layout.stock) else continue
    counts.get_or_insert(line, 0) += sign * layout.bars
  }
}
