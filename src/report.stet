// The shopping list and the cutting diagrams.
import printf
import unicode
import ./job { Diameter, Job }
import ./plan { Layout, Plan }
import ./planner { Answer }

// The longest bar of each diameter is drawn this many columns wide, and the others to scale.
const diagram_width = 76

pub fn full(answer: Answer) -> Text {
  "{shopping_list(answer.plan)}\n{verdict(answer)}\n{cutting_diagrams(answer.plan)}"
}

fn verdict(answer: Answer) -> Text {
  steps = answer.steps.with_noun("step", "steps")
  if answer.is_cheapest() {
    return "This is the cheapest plan, as the search proved in {steps}.\n"
  }

  saving = answer.plan.cost - answer.bound
  "This is the best plan found in {steps}, and a larger --budget may improve it.\n"
    + "No plan costs less than {answer.bound}, so at most {saving} could be saved.\n"
}

fn shopping_list(plan: Plan) -> Text {
  var to_buy: List<List<Text>> = [["Bars", "Diameter", "Length", "Price", "Cost"]]
  var offcuts: List<List<Text>> = [["Bars", "Diameter", "Length"]]
  for index in stock_in_order(plan.job) {
    stock = plan.job.stock[index]
    bars = plan.bars_used[index]
    if bars == 0 { continue }
    row: List<Text> = ["{bars}", millimetres(stock.diameter), "{stock.length} mm"]
    match stock.source {
      :shop(price) => to_buy.push(row + ["{price}", "{price * bars}"])
      :offcuts(_) => offcuts.push(row)
    }
  }

  var text = "Shopping list\n"
  if to_buy.size == 1 {
    text.add("  Nothing to buy.\n")
  } else {
    to_buy.push(["", "", "", "Total", "{plan.cost}"])
    text.add(indented_table(to_buy))
  }

  if offcuts.size > 1 { text.add("\nOffcuts to use\n{indented_table(offcuts)}") }
  text
}

fn cutting_diagrams(plan: Plan) -> Text {
  if plan.layouts.is_empty() { return "Nothing to cut.\n" }

  job = plan.job
  var by_stock = List.filled(job.stock.size, List<Layout>()), longest = Map<Diameter, Int>()
  for layout in plan.layouts {
    by_stock[layout.stock].push(layout)
    stock = job.stock[layout.stock]
    edit length = longest.get_or_insert(stock.diameter, 0)
    length = max(length, stock.length)
  }

  var text = "Cutting diagrams, allowing {job.kerf} mm for each saw cut\n"
  for index in stock_in_order(job) {
    for layout in by_stock[index].sorted_by(layout => -layout.bars) {
      scale = longest.get(job.stock[index].diameter) else panic("every layout was measured")
      text.add("\n{heading(job, layout)}\n  {drawing(job, layout, scale)}\n{cut_list(job, layout)}")
    }
  }

  text
}

pub fn millimetres(diameter: Diameter) -> Text { "{diameter.text().without_trailing_zeros()} mm" }

// By diameter, with new bars before offcuts, and long before short.
fn stock_in_order(job: Job) -> List<Int> {
  List.filled_by(job.stock.size, index => index).sorted_by(index => {
    stock = job.stock[index]
    (stock.diameter, stock.source is :offcuts(_), -stock.length)
  })
}

fn indented_table(rows: [List<Text>]) -> Text {
  text = unicode.format_table(rows, [unicode.Align.right; 5])
  text.lines().map(line => "  {line}\n").join("")
}

fn heading(job: Job, layout: Layout) -> Text {
  stock = job.stock[layout.stock]
  bars = match stock.source {
    :shop(_) => layout.bars.with_noun("new bar", "new bars")
    :offcuts(_) => layout.bars.with_noun("offcut", "offcuts")
  }

  "{millimetres(stock.diameter)} steel: {bars} of {stock.length} mm"
}

// Draws a bar as [==2450==|=900=|...], with dots for what's left over.
fn drawing(job: Job, layout: Layout, longest: Int) -> Text {
  length = job.stock[layout.stock].length
  width = (length * diagram_width).ceil_div(longest)
  var cells = List.filled(width + 1, u8('.')), reached = 0, start = 0
  for run in layout.runs {
    piece_length = job.pieces[run.piece].length
    label = "{piece_length}"
    for _ in 0..run.count {
      reached = min(reached + piece_length + job.kerf, length)
      end = reached * width / length
      if end == start { continue }  // This piece is too short to show.
      edit inside = cells[start + 1..end]
      inside.fill('=')
      if label.size <= inside.size {
        margin = (inside.size - label.size) / 2
        inside[margin..margin + label.size].copy_from(label.bytes)
      }

      cells[end] = '|'
      start = end
    }
  }

  cells[0] = '['
  cells[width] = ']'
  cells.utf8_lossy()
}

fn cut_list(job: Job, layout: Layout) -> Text {
  var text = "", left = job.stock[layout.stock].length
  for run in layout.runs {
    piece = job.pieces[run.piece]
    name = if piece.name.is_empty() { "" } else { "  {printf.replace_control_chars(piece.name)}" }
    text.add("  {run.count} x {piece.length} mm{name}\n")
    left -= run.count * (piece.length + job.kerf)
  }

  // The last cut may run off the end of the bar.
  text.add(if left > 0 { "  {left} mm left over\n" } else { "  nothing left over\n" })
  text
}
