// The shopping list and the cutting diagrams.
part proofs/report

import printf
import unicode
import ./job { Diameter, Job, Length, Money, Stage, Stock }
import ./lemmas
import ./plan { Layout, Plan }
import ./planner { Answer }
import ./sheet { Origin, Sheet }
import ./stages/stage_plan { Kept, StagePlan }

// The longest bar of each diameter is drawn this many columns wide, and the others to scale.
const diagram_width = 76

pub fn full(answer: Answer, scrap: Length?) -> Text {
  claim result
    == shopping_list(Sheet.of(answer.plan, scrap))
      + "\n"
      + verdict(answer)
      + "\n"
      + cutting_diagrams(Sheet.of(answer.plan, scrap))

  whole = Sheet.of(answer.plan, scrap)
  "{shopping_list(whole)}\n{verdict(answer)}\n{cutting_diagrams(whole)}"
}

// The stages take the place of the whole job's diagrams.
pub fn in_stages(answer: Answer, stages: [Stage], plans: [StagePlan], scrap: Length?) -> Text {
  claim result
    == shopping_list(Sheet.of(answer.plan, scrap))
      + "\n"
      + verdict(answer)
      + sections(stages, plans, scrap)

  var text = "{shopping_list(Sheet.of(answer.plan, scrap))}\n{verdict(answer)}"
  for at, stage in plans { text.add(section(at + 1, stages[at].name, stage, scrap)) }

  text
}

spec fn sections(stages: [Stage], plans: [StagePlan], scrap: Length?) -> [u8] {
  last = plans.last() else return []
  stage = stages.get(plans.size - 1) else return []
  sections(stages, plans[..plans.size - 1], scrap)
    + section(plans.size, stage.name, last, scrap).bytes
}

fn section(number: Int, name: Str, stage: StagePlan, scrap: Length?) -> Text {
  claim result
    == "\nStage {number}: {printf.replace_control_chars(name)}\n\n"
      + shopping_list(stage.sheet(scrap))
      + "\n"
      + cutting_diagrams(stage.sheet(scrap))
      + table_to_keep(stage.to_keep)

  sheet = stage.sheet(scrap)
  "\nStage {number}: {printf.replace_control_chars(name)}\n\n"
    + "{shopping_list(sheet)}\n{cutting_diagrams(sheet)}"
    + table_to_keep(stage.to_keep)
}

// The two ways to end the sentence about a plan that isn't proved cheapest.
const try_more = ", and a larger --budget may improve it.\n"
const no_further = ". The job is too large to search any further.\n"

fn verdict(answer: Answer) -> Text {
  // Either it says that no plan is cheaper, and none is, or it gives a bound that's true.
  claim if answer.bound == answer.plan.cost {
    result.starts_with("This is the cheapest plan,")
      and plan.none_is_cheaper(answer.plan.job, answer.plan.cost.units)
  } else {
    result
      == "This is the best plan found in {steps_of(answer)}"
        + (if answer.is_final { no_further } else { try_more })
        + "No plan costs less than {answer.bound}, so at most {answer.plan.cost - answer.bound} could be saved.\n"
  }

  steps = steps_of(answer)
  if answer.is_cheapest() {
    return "This is the cheapest plan, as the search proved in {steps}.\n"
  }

  saving = answer.plan.cost - answer.bound
  advice = if answer.is_final { no_further } else { try_more }
  "This is the best plan found in {steps}{advice}"
    + "No plan costs less than {answer.bound}, so at most {saving} could be saved.\n"
}

fn steps_of(answer: Answer) -> Text { answer.steps.with_noun("step", "steps") }

// The stock that the plan cuts, by its index in the job. It's in the order of `place_of`.
fn stock_used(sheet: Sheet) -> List<Int> {
  claim every index in result { 0 <= index < sheet.plan.job.stock.size }
  claim every index in 0..sheet.plan.job.stock.size {
    result.count_of(index) == Int(plan.times_used(sheet.plan.layouts, index) > 0)
  }

  // The rows of the list add up to its total.
  claim result.sum(index => cost_of(sheet.plan, index)) == sheet.plan.cost.units

  cut = sheet.plan
  indexes = List.filled_by(cut.job.stock.size, index => index)
  prove indexes == range_list(0, cut.job.stock.size)
  proof costs_add_up(cut)
  used = indexes.filter(index => cut.bars_used[index] > 0)
  prove every index in indexes { used.count_of(index) == Int(cut.bars_used[index] > 0) } by {
    counted_once(cut.bars_used, cut.job.stock.size, index)
  }

  prove every index in indexes { cut.bars_used[index] > 0 or cost_of(cut, index) == 0 }

  used.sorted_by(index => place_of(sheet, index))
}

spec fn price_of(job: Job, stock: Int) -> Int {
  if job.stock.get(stock)?.source is some(:shop(price)) { price.units } else { 0 }
}

spec fn cost_of(cut: Plan, stock: Int) -> Int {
  plan.times_used(cut.layouts, stock) * price_of(cut.job, stock)
}

// By diameter, then by origin, and long before short.
fn place_of(sheet: Sheet, index: Int) -> (Diameter, Int, Int, Int) {
  stock = sheet.plan.job.stock[index]
  (stock.diameter, Int(sheet.origins[index]), -stock.length, index)
}

// A row for each of these stock lines that has the origin.
fn rows_for(sheet: Sheet, used: [Int], origin: Origin) -> List<List<Text>> {
  claim result.size == listed(sheet, used, origin).size
  claim every at, index in listed(sheet, used, origin) {
    result[at] == row(sheet.plan.job.stock[index], plan.times_used(sheet.plan.layouts, index))
  }

  wanted = used.filter(index => sheet.origins[index] == origin)
  wanted.map(index => row(sheet.plan.job.stock[index], sheet.plan.bars_used[index]))
}

spec fn listed(sheet: Sheet, indexes: [Int], origin: Origin) -> [Int] {
  indexes.filter(index => sheet.origins.get(index) == origin)
}

fn row(stock: Stock, bars: Int) -> List<Text> {
  claim result.size >= 3
    and result[0] == "{bars}"
    and result[1] == millimetres(stock.diameter)
    and result[2] == "{stock.length} mm"
  claim if stock.source is :shop(price) {
    result.size == 5 and result[3] == "{price}" and result[4] == "{Money.units(bars * price.units)}"
  }

  cells: List<Text> = ["{bars}", millimetres(stock.diameter), "{stock.length} mm"]
  match stock.source {
    :shop(price) => cells + ["{price}", "{price * bars}"]
    :offcuts(_) => cells
  }
}

fn shopping_list(sheet: Sheet) -> Text {
  claim result
    == "Shopping list\n"
      + table_to_buy(rows_for(sheet, stock_used(sheet), :new_bar), sheet.plan.cost)
      + table_of_offcuts(rows_for(sheet, stock_used(sheet), :offcut))

  used = stock_used(sheet)
  to_buy = table_to_buy(rows_for(sheet, used, :new_bar), sheet.plan.cost)
  "Shopping list\n{to_buy}{table_of_offcuts(rows_for(sheet, used, :offcut))}"
}

const buying_header: List<Text> = ["Bars", "Diameter", "Length", "Price", "Cost"]
const offcut_header: List<Text> = ["Bars", "Diameter", "Length"]
const keeping_header: List<Text> = ["Bars", "Diameter", "Length", "For stage"]

fn table_to_buy(rows: [List<Text>], total: Money) -> Text {
  claim rows.is_empty() or result == indented_table(with_total(rows, total))

  if rows.is_empty() { return "  Nothing to buy.\n" }
  indented_table(with_total(rows, total))
}

fn with_total(rows: [List<Text>], total: Money) -> List<List<Text>> {
  claim result.size == rows.size + 2 and result[1..rows.size + 1] == rows
  claim result[rows.size + 1] == ["", "", "", "Total", "{total}"]

  var lines: List<List<Text>> = [buying_header]
  lines.extend(rows)
  lines.push(["", "", "", "Total", "{total}"])
  lines
}

fn table_of_offcuts(rows: [List<Text>]) -> Text {
  if rows.is_empty() { return "" }

  var lines: List<List<Text>> = [offcut_header]
  lines.extend(rows)
  "\nOffcuts to use\n{indented_table(lines)}"
}

fn table_to_keep(rows: [Kept]) -> Text {
  if rows.is_empty() { return "" }

  var lines: List<List<Text>> = [keeping_header]
  for kept in rows {
    lines.push(["{kept.bars}", millimetres(kept.diameter), "{kept.length} mm", "{kept.stage + 1}"])
  }

  "\nLengths to keep\n{indented_table(lines)}"
}

fn cutting_diagrams(sheet: Sheet) -> Text {
  claim sheet.plan.layouts.is_empty()
    or result
      == "Cutting diagrams, allowing {sheet.plan.job.kerf} mm for each saw cut\n"
        + diagrams(sheet).join("")

  if sheet.plan.layouts.is_empty() { return "Nothing to cut.\n" }
  "Cutting diagrams, allowing {sheet.plan.job.kerf} mm for each saw cut\n"
    + diagrams(sheet).join("")
}

// The layouts' indexes, in the order of their stock, and then with the most bars first.
fn diagram_order(sheet: Sheet) -> List<Int> {
  claim is_permutation(result, range_list(0, sheet.plan.layouts.size))

  layouts = sheet.plan.layouts
  var order = List.filled_by(layouts.size, index => index)
  order.sort_by(index => (place_of(sheet, layouts[index].stock), -layouts[index].bars))
  order
}

// Each layout has one diagram, which begins with its heading and ends with its list of cuts.
fn diagrams(sheet: Sheet) -> List<Text> {
  claim result.size == sheet.plan.layouts.size
  claim every at, index in diagram_order(sheet) {
    (job, layout) = (sheet.plan.job, sheet.plan.layouts[index])
    result[at].starts_with("\n{heading(job, layout, sheet.origins[layout.stock])}\n")
      and result[at].ends_with("\n{cut_list(job, layout, sheet.scrap_ends[index])}")
  }

  (job, layouts) = (sheet.plan.job, sheet.plan.layouts)
  var longest = Map<Diameter, Int>()
  for layout in layouts {
    stock = job.stock[layout.stock]
    edit length = longest.get_or_insert(stock.diameter, 0)
    length = max(length, stock.length)
  }

  diagram_order(sheet).map(index => {
    layout = layouts[index]
    scale = longest.get(job.stock[layout.stock].diameter) else panic("every layout was measured")
    title = heading(job, layout, sheet.origins[layout.stock])
    cuts = cut_list(job, layout, sheet.scrap_ends[index])
    "\n{title}\n  {drawing(job, layout, scale)}\n{cuts}"
  })
}

pub fn millimetres(diameter: Diameter) -> Text { "{diameter.text().without_trailing_zeros()} mm" }

fn indented_table(rows: [List<Text>]) -> Text {
  text = unicode.format_table(rows, [unicode.Align.right; 5])
  text.lines().map(line => "  {line}\n").join("")
}

fn heading(job: Job, layout: Layout, origin: Origin) -> Text {
  claim if job.stock.get(layout.stock) is some(used) {
    noun = match origin {
      :new_bar => " new bar"
      :offcut => " offcut"
      :kept_length => " kept length"
    }

    result
      == millimetres(used.diameter)
        + " steel: "
        + decimal_with_commas(layout.bars)
        + noun
        + (if layout.bars == 1 { "" } else { "s" })
        + " of {used.length} mm"
  }

  stock = job.stock[layout.stock]
  bars = layout.bars.with_noun(origin.singular, origin.plural)
  "{millimetres(stock.diameter)} steel: {bars} of {stock.length} mm"
}

// Draws a bar as [==2450==|=900=|...], with dots for what's left over.
fn drawing(job: Job, layout: Layout, longest: Int) -> Text {
  length = job.stock[layout.stock].length
  width = (length * diagram_width).ceil_div(longest)
  var cells = List.filled(width + 1, u8('.')), reached = 0, start = 0
  for run in layout.runs {
    piece_length = job.pieces[run.piece].length
    digits = "{piece_length}"
    for _ in 0..run.count {
      reached = min(reached + piece_length + job.kerf, length)
      end = reached * width / length
      if end == start { continue }  // This piece is too short to show.
      edit inside = cells[start + 1..end]
      inside.fill('=')
      if digits.size <= inside.size {
        margin = (inside.size - digits.size) / 2
        inside[margin..margin + digits.size].copy_from(digits.bytes)
      }

      cells[end] = '|'
      start = end
    }
  }

  cells[0] = '['
  cells[width] = ']'
  cells.utf8_lossy()
}

fn cut_list(job: Job, layout: Layout, scrap_ends: Int) -> Text {
  claim result == run_lines(job, layout).join("") + leftover_line(job, layout, scrap_ends)

  run_lines(job, layout).join("") + leftover_line(job, layout, scrap_ends)
}

fn run_lines(job: Job, layout: Layout) -> List<Text> {
  claim result.size == layout.runs.size
  claim every at, run in layout.runs {
    run.piece < job.pieces.size
      and result[at]
        == "  {run.count} x {job.pieces[run.piece].length} mm{label(job.pieces[run.piece].name)}\n"
  }

  layout.runs.map(run => {
    piece = job.pieces[run.piece]
    "  {run.count} x {piece.length} mm{label(piece.name)}\n"
  })
}

fn label(name: Str) -> Text {
  // A name can't forge a line of the list.
  claim not result.has('\n')

  if name.is_empty() { "" } else { "  {printf.replace_control_chars(name)}" }
}

fn leftover_line(job: Job, layout: Layout, scrap_ends: Int) -> Text {
  spec length = plan.left_over(job, layout)
  claim result
    == if length == 0 {
      "  nothing left over\n"
    } else if scrap_ends == 0 {
      "  {length} mm left over\n"
    } else if scrap_ends == layout.bars {
      "  {length} mm scrap\n"
    } else {
      "  {length} mm left over: keep {layout.bars - scrap_ends}, scrap {scrap_ends}\n"
    }

  left = layout.leftover(job)
  if left == 0 { return "  nothing left over\n" }
  if scrap_ends == 0 { return "  {left} mm left over\n" }
  if scrap_ends == layout.bars { return "  {left} mm scrap\n" }
  "  {left} mm left over: keep {layout.bars - scrap_ends}, scrap {scrap_ends}\n"
}
