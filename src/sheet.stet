// A plan as it's printed. Beyond the cuts, that takes where each bar comes from, and how many of
// the ends are thrown out. The whole job and each stage make a sheet, and are then printed alike.
import ./job { Length, Stock }
import ./plan { Plan }

// The diagrams of one diameter come in this order.
pub table Origin | singular: Str | plural: Str {
  new_bar        | "new bar"     | "new bars"
  offcut         | "offcut"      | "offcuts"
  kept_length    | "kept length" | "kept lengths"
}

// It has an origin for each of the plan's stock lines, and a count of scrap ends for each layout.
pub data Sheet { plan: read Plan, origins: List<Origin>, scrap_ends: List<Int> }
  where origins.size == plan.job.stock.size and scrap_ends.size == plan.layouts.size

// The sheet of a whole job. Nothing is cut after it, so every short end is scrap.
pub fn Sheet.of(whole: Plan, scrap: Length?) -> Sheet {
  claim identical(result.plan, whole)
  claim every index, stock in whole.job.stock {
    result.origins[index] == if stock.source is :shop(_) { :new_bar } else { :offcut }
  }

  claim every at, layout in whole.layouts {
    result.scrap_ends[at]
      == if plan.is_too_short(plan.left_over(whole.job, layout), scrap) { layout.bars } else { 0 }
  }

  Sheet {
    plan: whole,
    origins: whole.job.stock.map(stock => Origin.of(stock)),
    scrap_ends: whole.layouts.map(layout => layout.short_ends(whole.job, scrap)),
  }
}

// The origin of one of a job's own stock lines.
pub fn Origin.of(stock: Stock) -> Origin {
  match stock.source {
    :shop(_) => :new_bar
    :offcuts(_) => :offcut
  }
}
