// Values for the pieces, and the lower bound that follows from them. lower_bound.stet says why it
// holds.
import ./assortment { Assortment, Need }
import ./dear_bars
import ./draft { Draft }
import ./knapsack { Knapsack }
import ./lower_bound { Offer }
import ./problem { Part, Pattern, Problem }

// Work is counted in units of about one cell of a full table. The counts decide where each round
// ends, so changing one changes the plans.
const work_per_filling_visit = 100
const work_per_bound_visit = 200
const work_per_ban = 20

// The other counts allow for this many bans, which is more than a house's branches have.
const usual_bans = 16

// The work of going through so many bans once. A long search can pile up thousands on one branch.
pub fn work_for_bans(bans: Size) -> Int { max(bans - usual_bans, 0) * work_per_ban }

// How much work makes a step, and how far the searches for a bound may go before they settle for a
// weaker one. Only tests change these.
pub data Effort {
  work_per_step: Int = 500_000,
  filling_visits: Int = 20_000,
  bound_visits: Int = 5000,
}

// `values` has one for each item. No allowed pattern of kind k is worth more than holds[k]. That
// stays true as more is cut or banned, so a valuation also bounds the branches below its own.
pub data Valuation { values: List<Int>, holds: List<Int> }

// Values each piece by its length, which takes no search.
pub fn Valuation.by_length(problem: Problem) -> Valuation {
  Valuation {
    values: problem.items.map(item => item.size),
    holds: problem.kinds.map(kind => kind.room),
  }
}

// `best` has the most valuable allowed pattern of each kind that has one.
pub data Appraisal { valuation: Valuation, best: List<Pattern>, work: Int }

// The pieces that a draft still needs, and a bar of each kind that it may use.
pub fn assortment_for(problem: Problem, draft: Draft) -> Assortment {
  var rooms = List<Int>()
  for kind, supply in draft.supplies {
    if supply.total() > 0 { rooms.push(problem.kinds[kind].room) }
  }

  longest = max(rooms.max() else 0, problem.items[0].size)
  var needs = List<Need>()
  needs.reserve(draft.needed.size)
  for item, limit in draft.needed {
    if limit > 0 {
      needs.push(Need { item, size: problem.items[item].size, limit })
    }
  }

  Assortment.new(needs, rooms, longest)
}

// Values the goods in proportion to `prices`, which has one for each and may be anything.
pub fn appraise(
  problem: Problem,
  draft: Draft,
  bans: [Frozen<Pattern>],
  prices: [F64],
  effort: Effort,
  edit goods: Assortment,
  edit sack: Knapsack,
) -> Appraisal {
  set_values(edit goods, prices)
  var values = List.filled(problem.items.size, 0)
  for good in goods.goods { values[good.item] = good.value }

  sack.load(goods)
  var work = goods.cells_to_fill()
  var holds = List.filled(problem.kinds.size, 0), best = List<Pattern>(), bar = 0
  for kind, supply in draft.supplies {
    if supply.total() == 0 { continue }
    banned = banned_on(kind, bans)
    outcome = sack.best(goods, bar, banned, effort.filling_visits)
    bar += 1
    holds[kind] = outcome.ceiling
    work += (outcome.visits + 10) * work_per_filling_visit
    work += work_for_bans(bans.size) + outcome.checks * work_for_bans(banned.size)
    if take outcome.best is some(filling) { best.push(Pattern { kind, parts: take filling.parts }) }
  }

  Appraisal { valuation: Valuation { values, holds }, best, work }
}

pub fn banned_on(kind: Int, bans: [Frozen<Pattern>]) -> List<[Part]> {
  bans.filter_map(ban => if ban.kind == kind { ban.parts } else { none })
}

// Scales the prices up as far as the knapsack's cells allow, and rounds them down.
fn set_values(edit goods: Assortment, prices: [F64]) {
  var steepest = F64.epsilon()
  for row, good in goods.goods { steepest = max(steepest, prices[row] / F64(good.size)) }

  scale = F64(assortment.max_value) / F64(goods.room) / steepest
  goods.set_values((row, top_value) => (prices[row] * scale).to_int_clamped(0, top_value))
}

// Returns the least that finishing the draft can cost in all, or `cutoff` if that's less.
pub fn Valuation.bound(
  self,
  problem: Problem,
  draft: Draft,
  cutoff: Int,
  effort: Effort,
  edit work: Int,
) -> Int {
  var wanted = 0, offers = List<Offer>()
  for item, count in draft.needed { wanted += count * @values[item] }
  for kind, supply in draft.supplies {
    wanted = max(wanted - supply.in_hand * @holds[kind], 0)
    offers.push(Offer {
      kind,
      price: problem.kinds[kind].price,
      holds: @holds[kind],
      limit: supply.to_buy,
    })
  }

  to_spend = lower_bound.least_cost(offers, wanted, cutoff - draft.spent, effort.bound_visits)
  visits = to_spend.visits + dear_bars.kinds_to_charge_for(problem, cutoff)
  work += visits * work_per_bound_visit
  draft.spent + to_spend.cost
}
