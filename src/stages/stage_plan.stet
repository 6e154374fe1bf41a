// The plan of one stage. A Plan knows nothing of stages, so what passes from one stage to another
// is noted here, beside it.
import ../job { Count, Diameter, Length, Stock }
import ../plan { Plan }
import ../sheet { Origin, Sheet }

// `bars` lengths to put aside for the stage at index `stage`.
pub data Kept { diameter: Diameter, length: Length, stage: Size, bars: Count }

pub data StagePlan {
  plan: Plan,

  // The plan's stock begins with so many of the whole job's lines. The rest are kept lengths.
  listed_lines: Size,

  // For each layout, how many of its bars leave an end that a later stage cuts.
  kept_ends: List<Size>,

  // The same ends, by their length and the stage that next cuts them.
  to_keep: List<Kept>,
}
  where listed_lines <= plan.job.stock.size
    and (every stock in plan.job.stock[listed_lines..] { stock.source is :offcuts(_) })
    and kept_ends.size == plan.layouts.size
    and every at, layout in plan.layouts { kept_ends[at] <= layout.bars }

// The lines of the whole job that this stage takes new bars and uncut offcuts from.
pub fn StagePlan.listed_stock(self) -> [Stock] { @plan.job.stock[..@listed_lines] }

// How many of a layout's ends are thrown out. An end that a later stage cuts is kept, however
// short.
pub fn StagePlan.scrap_ends(self, at: Size, scrap: Length?) -> Int {
  claim result == thrown_out(self, at, scrap)

  max(@plan.layouts[at].short_ends(@plan.job, scrap) - @kept_ends[at], 0)
}

pub fn StagePlan.sheet(self, scrap: Length?) -> Sheet {
  claim identical(result.plan, @plan)
  claim every index, stock in @plan.job.stock {
    result.origins[index]
      == if index >= @listed_lines {
        :kept_length
      } else if stock.source is :shop(_) {
        :new_bar
      } else {
        :offcut
      }
  }

  claim every at, ends in result.scrap_ends { ends == thrown_out(self, at, scrap) }

  var origins = @listed_stock().map(stock => Origin.of(stock))
  origins.grow_to(@plan.job.stock.size, :kept_length)
  Sheet {
    plan: @plan,
    origins,
    scrap_ends: List.filled_by(@plan.layouts.size, at => @scrap_ends(at, scrap)),
  }
}

pub spec fn thrown_out(stage: StagePlan, at: Int, scrap: Length?) -> Int {
  layout = stage.plan.layouts.get(at) else return 0
  is_short = plan.is_too_short(plan.left_over(stage.plan.job, layout), scrap)
  if is_short { layout.bars - stage.kept_ends[at] } else { 0 }
}
