// Solves a draft as if bars could be cut in fractions, which finds the prices that give a tight
// bound, and shows which patterns are worth trying.
//
// There are too many patterns to list, so this is column generation: solve with the patterns that
// are known, ask the knapsack for better ones at the resulting prices, and repeat. The work is done
// a little at a time, so that a round can end at any point.
import ./assortment { Assortment }
import ./batches { Batches }
import ./certificate { Evidence }
import ./columns { Entry }
import ./dear_bars { DearBars }
import ./draft { Draft }
import ./knapsack { Knapsack }
import ./problem { Part, Pattern, Problem }
import ./simplex { Simplex }
import ./valuation { Appraisal, Effort, Valuation }

// Costs are in units of a bar's price. Leaving a piece uncut is the solution to start from.
const uncut_cost = 1000.0

// No bar costs more than 1, so a piece is only priced this high if there are too few bars for it.
const shortage_price = 2.0

// An amount that's this close to a whole number is taken as one.
pub const tolerance = 1e-6

// Even a bar that's in hand has a tiny cost, so that solutions keep as much spare steel as they
// can.
const steel_cost = 1e-4

// Rounding errors could keep the simplex method going round in circles.
const max_pivots_per_row = 500

// The program's memory grows with the square of its rows, and is 800 MB at this many.
const max_rows = 10_000

const work_per_simplex_number = 2
const work_per_pattern = 600

// `bars` bars are cut to the pattern, where that may be a fraction.
pub data Share { pattern: Pattern, bars: F64 }

// The price and the room that the program counts as 1.
data Units { price: Int = 1, room: Int = 1 }

// They're the largest of any kind, except for the dear ones that are settled.
fn Units.of(problem: Problem, draft: Draft, cutoff: Int) -> Units {
  dear = DearBars.of(problem, cutoff)
  var units = Units {}
  for index, kind in problem.kinds {
    if dear.is_settled(kind, draft.supplies[index]) { continue }
    units = Units { price: max(units.price, kind.price), room: max(units.room, kind.room) }
  }

  units
}

// The program has a row for each item that's needed. Each kind that's available has one row that
// balances the bars cut against those in hand and bought, and if it's on sale, one that limits
// buying.
pub type Relaxation {
  pub readonly draft: Draft,
  pub readonly bans: List<Frozen<Pattern>>,

  // The best bound so far, the valuation that gave it, and the latest valuation.
  pub readonly bound: Int = 0,
  pub readonly evidence: Evidence? = none,
  pub readonly valuation: Valuation? = none,
  pub readonly is_solved: Bool = false,

  goods: Assortment,
  program: Simplex,
  item_rows: List<Int?>,
  kind_rows: List<Int?>,
  units: Units,
  first_pattern: Int,         // The program's columns from here on are patterns.
  entries: List<Entry> = [],  // scratch space
  pivots_left: Int,
  has_new_prices: Bool = true,
}

pub fn fits_in_memory(draft: Draft) -> Bool {
  items = draft.needed.count(count => count > 0)
  items + draft.supplies.sum(supply => Int(supply.total() > 0) + Int(supply.to_buy > 0)) <= max_rows
}

// `hints` are patterns to start with, which may be for more pieces than are still needed.
pub fn Relaxation.new(
  problem: Problem,
  take draft: Draft,
  take bans: List<Frozen<Pattern>>,
  hints: Batches,
  cutoff: Int,
  edit work: Int,
) -> Relaxation {
  var targets = List<F64>(), slack_costs = List<F64>()
  var item_rows = List<Int?>(), kind_rows = List<Int?>()
  var columns = List<(F64, List<Entry>)>()
  for count in draft.needed {
    row = targets.size
    item_rows.push(if count > 0 { row } else { none })
    if count == 0 { continue }
    targets.push(F64(count))
    slack_costs.push(uncut_cost)
  }

  items = targets.size

  units = Units.of(problem, draft, cutoff)
  for kind, supply in draft.supplies {
    row = targets.size
    kind_rows.push(if supply.total() > 0 { row } else { none })
    if supply.total() == 0 { continue }
    targets.push(F64(supply.in_hand))
    if supply.to_buy == 0 { continue }
    targets.push(F64(supply.to_buy))
    price = F64(problem.kinds[kind].price) / F64(units.price)
    columns.push((price, [Entry { row, amount: -1.0 }, Entry { row: row + 1, amount: 1.0 }]))
  }

  slack_costs.grow_to(targets.size, 0.0)

  // The items' rows may go over their targets, since cutting a spare piece costs nothing.
  var program = Simplex.new(targets, slack_costs, items)
  for (cost, entries) in columns { program.add_column(cost, entries) }

  first_pattern = program.column_count()
  pivots_left = max_pivots_per_row * targets.size
  goods = valuation.assortment_for(problem, draft)
  var relaxation = Relaxation {
    draft,
    bans,
    goods,
    program,
    item_rows,
    kind_rows,
    units,
    first_pattern,
    pivots_left,
  }

  relaxation.add_hints(problem, hints)

  work += relaxation.program.size() + (hints.count + items + columns.size) * work_per_pattern
  work += hints.count * valuation.work_for_bans(relaxation.bans.size)
  relaxation
}

// Does the first of three jobs that's due: it takes one pivot, it looks for better patterns at new
// prices, or it finishes, with a last bound if bars are short. It gives up once the bound reaches
// `cutoff`.
pub fn Relaxation.advance(
  edit self,
  problem: Problem,
  cutoff: Int,
  effort: Effort,
  edit sack: Knapsack,
  edit work: Int,
) {
  work += @program.size() * work_per_simplex_number
  if @pivots_left > 0 and @program.improve() {
    @pivots_left -= 1
    @has_new_prices = true
  } else if @has_new_prices {
    @has_new_prices = false
    appraisal = @raise_bound(problem, :every_piece, cutoff, effort, edit sack, edit work)
    @valuation = appraisal.valuation
    @is_solved = @bound >= cutoff
    for pattern in appraisal.best { @consider(problem, pattern, edit work) }
  } else {
    @is_solved = true
    if @leaves_pieces_uncut() {
      _ = @raise_bound(problem, :pieces_short_of_bars, cutoff, effort, edit sack, edit work)
    }
  }
}

type Valued = every_piece | pieces_short_of_bars

// Appraises the goods at the program's prices, and keeps their bound if it's the best so far.
fn Relaxation.raise_bound(
  edit self,
  problem: Problem,
  valued: Valued,
  cutoff: Int,
  effort: Effort,
  edit sack: Knapsack,
  edit work: Int,
) -> Appraisal {
  all = @program.prices[..@goods.goods.size]
  prices: [F64] = match valued {
    :every_piece => all
    :pieces_short_of_bars => only_shortages(all)
  }

  appraisal = valuation.appraise(problem, @draft, @bans, prices, effort, edit @goods, edit sack)
  work += appraisal.work
  bound = appraisal.valuation.bound(problem, @draft, cutoff, effort, edit work)
  if bound > @bound {
    (@bound, @evidence) = (bound, Evidence.of(appraisal.valuation, bound))
  }

  appraisal
}

// Valuing only the pieces that lack bars shows that no number of other bars would do.
fn only_shortages(prices: [F64]) -> List<F64> {
  prices.map(price => if price < shortage_price { 0.0 } else { price })
}

// The program's first columns are for the goods that aren't cut.
fn Relaxation.leaves_pieces_uncut(self) -> Bool {
  for row, column in @program.basis {
    if column < @goods.goods.size and @program.amounts[row] > tolerance { return true }
  }

  false
}

// The patterns of the solution. Some may have a share of 0.
pub fn Relaxation.shares(self) -> List<Share> {
  var shares = List<Share>()
  shares.reserve(@program.basis.size)
  for row, column in @program.basis {
    if column < @first_pattern { continue }
    shares.push(Share { pattern: @pattern_of(column), bars: @program.amounts[row] })
  }

  shares
}

// Some allowed pattern, if one is known.
pub fn Relaxation.any_pattern(self) -> Pattern? {
  if @has_patterns() { @pattern_of(@program.column_count() - 1) } else { none }
}

fn Relaxation.has_patterns(self) -> Bool { @program.column_count() > @first_pattern }

// Adds those that are allowed, once they're trimmed to what's needed.
fn Relaxation.add_hints(edit self, problem: Problem, hints: Batches) {
  var trimmed = Pattern { kind: 0, parts: [] }
  hints.each(hint => {
    trimmed.kind = hint.pattern.kind
    trimmed.parts.clear()
    for part in hint.pattern.parts {
      count = min(part.count, @draft.needed[part.item])
      if count > 0 { trimmed.parts.push(Part { item: part.item, count }) }
    }

    if @allows(trimmed) {
      @set_entries(trimmed)
      @program.add_column(@cost_of(problem, trimmed), @entries)
    }
  })
}

fn Relaxation.allows(self, pattern: Pattern) -> Bool {
  @kind_rows[pattern.kind] is not none
    and not pattern.parts.is_empty()
    and not @bans.any(
      ban => ban.kind == pattern.kind and knapsack.is_part_of(pattern.parts, ban.parts)
    )
}

// Adds the pattern if it would lower the cost, or if it's the first, which a branch can fall back
// on.
fn Relaxation.consider(edit self, problem: Problem, pattern: Pattern, edit work: Int) {
  work += work_per_pattern
  cost = @cost_of(problem, pattern)
  @set_entries(pattern)
  if @program.saving(cost, @entries) > simplex.least_saving or not @has_patterns() {
    @program.add_column(cost, @entries)
  }
}

fn Relaxation.cost_of(self, problem: Problem, pattern: Pattern) -> F64 {
  steel_cost * F64(problem.kinds[pattern.kind].room) / F64(@units.room)
}

// Puts the pattern's column in `entries`.
fn Relaxation.set_entries(edit self, pattern: Pattern) {
  @entries.clear()
  for part in pattern.parts {
    row = @item_rows[part.item] else panic("a pattern has only pieces that are needed")
    @entries.push(Entry { row, amount: F64(part.count) })
  }

  row = @kind_rows[pattern.kind] else panic("a pattern is for a kind that's available")
  @entries.push(Entry { row, amount: 1.0 })
}

// Reads a pattern back from its column. The goods have the first rows, in order.
fn Relaxation.pattern_of(self, column: Int) -> Pattern {
  var pattern = Pattern { kind: 0, parts: [] }
  @program.each_entry(column, entry => {
    if @goods.goods.get(entry.row) is some(good) {
      count = entry.amount.to_int() else panic("a pattern has whole pieces")
      pattern.parts.push(Part { item: good.item, count })
    } else {
      pattern.kind = @kind_rows.find(entry.row) else panic("a pattern's last row is its kind's")
    }
  })

  pattern
}
