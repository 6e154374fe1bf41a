// The shopping list and the cutting diagrams.
part proofs/report

import printf
import unicode
import ./job { Diameter, Job, Length, Money, Stage, Stock }
import ./lemmas
import ./plan { Layout, Plan }
import ./planner { Answer }
import ./staging { Kept, StagePlan }

// The longest bar of each diameter is drawn this many columns wide, and the others to scale.
const diagram_width = 76

pub fn full(answer: Answer, scrap: Length?) -> Text {
  claim result
    == shopping_list(answer.plan)
      + "\n"
      + verdict(answer)
      + "\n"
      + cutting_diagrams(answer.plan, scrap)

  "{shopping_list(answer.plan)}\n{verdict(answer)}\n{cutting_diagrams(answer.plan, scrap)}"
}

// The stages take the place of the whole job's diagrams.
pub fn in_stages(answer: Answer, stages: [Stage], plans: [StagePlan], scrap: Length?) -> Text {
  claim result
    == shopping_list(answer.plan) + "\n" + verdict(answer) + sections(stages, plans, scrap)

  var text = "{shopping_list(answer.plan)}\n{verdict(answer)}"
  for at, stage in plans { text.add(section(at + 1, stages[at].name, stage, scrap)) }

  text
}

spec fn sections(stages: [Stage], plans: [StagePlan], scrap: Length?) -> [u8] {
  last = plans.last() else return []
  stage = stages.get(plans.size - 1) else return []
  sections(stages, plans[..plans.size - 1], scrap)
    + section(plans.size, stage.name, last, scrap).bytes
}

fn section(number: Int, name: Str, stage: StagePlan, scrap: Length?) -> Text {
  claim result
    == "\nStage {number}: {printf.replace_control_chars(name)}\n\n"
      + shopping_list(stage.plan)
      + "\n"
      + cutting_diagrams(stage.plan, scrap)
      + table_to_keep(stage.to_keep)

  "\nStage {number}: {printf.replace_control_chars(name)}\n\n"
    + "{shopping_list(stage.plan)}\n{cutting_diagrams(stage.plan, scrap)}"
    + table_to_keep(stage.to_keep)
}

// The two ways to end the sentence about a plan that isn't proved cheapest.
const try_more = ", and a larger --budget may improve it.\n"
const no_further = ". The job is too large to search any further.\n"

fn verdict(answer: Answer) -> Text {
  // Either it says that no plan is cheaper, and none is, or it gives a bound that's true.
  claim if answer.bound == answer.plan.cost {
    result.starts_with("This is the cheapest plan,")
      and plan.none_is_cheaper(answer.plan.job, answer.plan.cost.units)
  } else {
    result
      == "This is the best plan found in {steps_of(answer)}"
        + (if answer.is_final { no_further } else { try_more })
        + "No plan costs less than {answer.bound}, so at most {answer.plan.cost - answer.bound} could be saved.\n"
  }

  steps = steps_of(answer)
  if answer.is_cheapest() {
    return "This is the cheapest plan, as the search proved in {steps}.\n"
  }

  saving = answer.plan.cost - answer.bound
  advice = if answer.is_final { no_further } else { try_more }
  "This is the best plan found in {steps}{advice}"
    + "No plan costs less than {answer.bound}, so at most {saving} could be saved.\n"
}

fn steps_of(answer: Answer) -> Text { answer.steps.with_noun("step", "steps") }

// The stock that the plan cuts, by its index in the job. It's in the order of `place_of`.
fn stock_used(cut: Plan) -> List<Int> {
  claim every index in result { 0 <= index < cut.job.stock.size }
  claim every index in 0..cut.job.stock.size {
    result.count_of(index) == Int(plan.times_used(cut.layouts, index) > 0)
  }

  // The rows of the list add up to its total.
  claim result.sum(index => cost_of(cut, index)) == cut.cost.units

  indexes = List.filled_by(cut.job.stock.size, index => index)
  prove indexes == range_list(0, cut.job.stock.size)
  proof costs_add_up(cut)
  used = indexes.filter(index => cut.bars_used[index] > 0)
  prove every index in indexes { used.count_of(index) == Int(cut.bars_used[index] > 0) } by {
    counted_once(cut.bars_used, cut.job.stock.size, index)
  }

  prove every index in indexes { cut.bars_used[index] > 0 or cost_of(cut, index) == 0 }

  used.sorted_by(index => place_of(cut.job, index))
}

spec fn price_of(job: Job, stock: Int) -> Int {
  if job.stock.get(stock)?.source is some(:shop(price)) { price.units } else { 0 }
}

spec fn cost_of(cut: Plan, stock: Int) -> Int {
  plan.times_used(cut.layouts, stock) * price_of(cut.job, stock)
}

// By diameter, with new bars, then offcuts, then kept lengths, and long before short.
fn place_of(job: Job, index: Int) -> (Diameter, Bool, Bool, Int, Int) {
  stock = job.stock[index]
  (stock.diameter, stock.source is :offcuts(_), stock.is_kept, -stock.length, index)
}

// The rows for the new bars, or else for the offcuts. Kept lengths are in neither.
fn rows_for(cut: Plan, is_new: Bool) -> List<List<Text>> {
  claim result.size == listed(cut.job, stock_used(cut), is_new).size
  claim every at, index in listed(cut.job, stock_used(cut), is_new) {
    result[at] == row(cut.job.stock[index], plan.times_used(cut.layouts, index))
  }

  wanted = stock_used(cut).filter(index => {
    stock = cut.job.stock[index]
    not stock.is_kept and (stock.source is :shop(_)) == is_new
  })

  wanted.map(index => row(cut.job.stock[index], cut.bars_used[index]))
}

spec fn listed(job: Job, indexes: [Int], is_new: Bool) -> [Int] {
  indexes.filter(index => {
    job.stock.get(index) is some(stock)
      and not stock.is_kept
      and (stock.source is :shop(_)) == is_new
  })
}

fn row(stock: Stock, bars: Int) -> List<Text> {
  claim result.size >= 3
    and result[0] == "{bars}"
    and result[1] == millimetres(stock.diameter)
    and result[2] == "{stock.length} mm"
  claim if stock.source is :shop(price) {
    result.size == 5 and result[3] == "{price}" and result[4] == "{Money.units(bars * price.units)}"
  }

  cells: List<Text> = ["{bars}", millimetres(stock.diameter), "{stock.length} mm"]
  match stock.source {
    :shop(price) => cells + ["{price}", "{price * bars}"]
    :offcuts(_) => cells
  }
}

fn shopping_list(cut: Plan) -> Text {
  claim result
    == "Shopping list\n"
      + table_to_buy(rows_for(cut, true), cut.cost)
      + table_of_offcuts(rows_for(cut, false))

  "Shopping list\n{table_to_buy(rows_for(cut, true), cut.cost)}{table_of_offcuts(rows_for(cut, false))}"
}

const buying_header: List<Text> = ["Bars", "Diameter", "Length", "Price", "Cost"]
const offcut_header: List<Text> = ["Bars", "Diameter", "Length"]
const keeping_header: List<Text> = ["Bars", "Diameter", "Length", "For stage"]

fn table_to_buy(rows: [List<Text>], total: Money) -> Text {
  claim rows.is_empty() or result == indented_table(with_total(rows, total))

  if rows.is_empty() { return "  Nothing to buy.\n" }
  indented_table(with_total(rows, total))
}

fn with_total(rows: [List<Text>], total: Money) -> List<List<Text>> {
  claim result.size == rows.size + 2 and result[1..rows.size + 1] == rows
  claim result[rows.size + 1] == ["", "", "", "Total", "{total}"]

  var lines: List<List<Text>> = [buying_header]
  lines.extend(rows)
  lines.push(["", "", "", "Total", "{total}"])
  lines
}

fn table_of_offcuts(rows: [List<Text>]) -> Text {
  if rows.is_empty() { return "" }

  var lines: List<List<Text>> = [offcut_header]
  lines.extend(rows)
  "\nOffcuts to use\n{indented_table(lines)}"
}

fn table_to_keep(rows: [Kept]) -> Text {
  if rows.is_empty() { return "" }

  var lines: List<List<Text>> = [keeping_header]
  for kept in rows {
    lines.push(["{kept.bars}", millimetres(kept.diameter), "{kept.length} mm", "{kept.stage + 1}"])
  }

  "\nLengths to keep\n{indented_table(lines)}"
}

fn cutting_diagrams(cut: Plan, scrap: Length?) -> Text {
  claim cut.layouts.is_empty()
    or result
      == "Cutting diagrams, allowing {cut.job.kerf} mm for each saw cut\n"
        + diagrams(cut, scrap).join("")

  if cut.layouts.is_empty() { return "Nothing to cut.\n" }
  "Cutting diagrams, allowing {cut.job.kerf} mm for each saw cut\n" + diagrams(cut, scrap).join("")
}

fn layouts_in_order(cut: Plan) -> List<Layout> {
  claim is_permutation(result, cut.layouts)

  cut.layouts.sorted_by(layout => (place_of(cut.job, layout.stock), -layout.bars))
}

// Each layout has one diagram, which begins with its heading and ends with its list of cuts.
fn diagrams(cut: Plan, scrap: Length?) -> List<Text> {
  claim result.size == cut.layouts.size
  claim every at, layout in layouts_in_order(cut) {
    result[at].starts_with("\n{heading(cut.job, layout)}\n")
      and result[at].ends_with("\n{cut_list(cut.job, layout, scrap)}")
  }

  job = cut.job
  var longest = Map<Diameter, Int>()
  for layout in cut.layouts {
    stock = job.stock[layout.stock]
    edit length = longest.get_or_insert(stock.diameter, 0)
    length = max(length, stock.length)
  }

  layouts_in_order(cut).map(layout => {
    scale = longest.get(job.stock[layout.stock].diameter) else panic("every layout was measured")
    "\n{heading(job, layout)}\n  {drawing(job, layout, scale)}\n{cut_list(job, layout, scrap)}"
  })
}

pub fn millimetres(diameter: Diameter) -> Text { "{diameter.text().without_trailing_zeros()} mm" }

fn indented_table(rows: [List<Text>]) -> Text {
  text = unicode.format_table(rows, [unicode.Align.right; 5])
  text.lines().map(line => "  {line}\n").join("")
}

fn heading(job: Job, layout: Layout) -> Text {
  claim if job.stock.get(layout.stock) is some(used) {
    noun = if used.source is :shop(_) {
      " new bar"
    } else if used.is_kept {
      " kept length"
    } else {
      " offcut"
    }

    result
      == millimetres(used.diameter)
        + " steel: "
        + decimal_with_commas(layout.bars)
        + noun
        + (if layout.bars == 1 { "" } else { "s" })
        + " of {used.length} mm"
  }

  stock = job.stock[layout.stock]
  bars = match stock.source {
    :shop(_) => layout.bars.with_noun("new bar", "new bars")
    :offcuts(_) if stock.is_kept => layout.bars.with_noun("kept length", "kept lengths")
    :offcuts(_) => layout.bars.with_noun("offcut", "offcuts")
  }

  "{millimetres(stock.diameter)} steel: {bars} of {stock.length} mm"
}

// Draws a bar as [==2450==|=900=|...], with dots for what's left over.
fn drawing(job: Job, layout: Layout, longest: Int) -> Text {
  length = job.stock[layout.stock].length
  width = (length * diagram_width).ceil_div(longest)
  var cells = List.filled(width + 1, u8('.')), reached = 0, start = 0
  for run in layout.runs {
    piece_length = job.pieces[run.piece].length
    digits = "{piece_length}"
    for _ in 0..run.count {
      reached = min(reached + piece_length + job.kerf, length)
      end = reached * width / length
      if end == start { continue }  // This piece is too short to show.
      edit inside = cells[start + 1..end]
      inside.fill('=')
      if digits.size <= inside.size {
        margin = (inside.size - digits.size) / 2
        inside[margin..margin + digits.size].copy_from(digits.bytes)
      }

      cells[end] = '|'
      start = end
    }
  }

  cells[0] = '['
  cells[width] = ']'
  cells.utf8_lossy()
}

fn cut_list(job: Job, layout: Layout, scrap: Length?) -> Text {
  claim result == run_lines(job, layout).join("") + leftover_line(job, layout, scrap)

  run_lines(job, layout).join("") + leftover_line(job, layout, scrap)
}

fn run_lines(job: Job, layout: Layout) -> List<Text> {
  claim result.size == layout.runs.size
  claim every at, run in layout.runs {
    run.piece < job.pieces.size
      and result[at]
        == "  {run.count} x {job.pieces[run.piece].length} mm{label(job.pieces[run.piece].name)}\n"
  }

  layout.runs.map(run => {
    piece = job.pieces[run.piece]
    "  {run.count} x {piece.length} mm{label(piece.name)}\n"
  })
}

fn label(name: Str) -> Text {
  // A name can't forge a line of the list.
  claim not result.has('\n')

  if name.is_empty() { "" } else { "  {printf.replace_control_chars(name)}" }
}

fn leftover_line(job: Job, layout: Layout, scrap: Length?) -> Text {
  spec length = plan.left_over(job, layout)
  claim result
    == if length == 0 {
      "  nothing left over\n"
    } else if not plan.is_too_short(length, scrap) or layout.kept == layout.bars {
      "  {length} mm left over\n"
    } else if layout.kept == 0 {
      "  {length} mm scrap\n"
    } else {
      "  {length} mm left over: keep {layout.kept}, scrap {layout.bars - layout.kept}\n"
    }

  (left, ends) = (layout.leftover(job), layout.scrap_ends(job, scrap))
  if left == 0 { return "  nothing left over\n" }
  if ends == 0 { return "  {left} mm left over\n" }
  if ends == layout.bars { return "  {left} mm scrap\n" }
  "  {left} mm left over: keep {layout.kept}, scrap {ends}\n"
}
