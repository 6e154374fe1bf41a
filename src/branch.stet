// The search tree: what a branch is, and how it divides.
//
// A branch divides first on how many bars of a kind are bought, and once those are whole numbers,
// on how many bars are cut to some patterns. The relaxation only chooses the kind or the patterns.
// Whichever it chooses, a cheapest plan is always in one of the branches.
import ./batches { Batches }
import ./draft { Draft, Solution }
import ./problem { Batch, Pattern, Problem }
import ./relaxation { Relaxation, Share }
import ./valuation { Effort, Valuation }

// A share that's this close to a whole number of bars is taken as one.
const tolerance = 1e-6

// A branch is all the ways to finish its draft without a banned pattern, or any part of one.
pub data Branch {
  draft: Draft,
  bans: List<Frozen<Pattern>> = [],

  // This pattern can be cut at most so many more times.
  ration: Batch? = none,

  // None of the branch's plans costs less.
  bound: Int = 0,

  // How often the way here went against the relaxation's advice, and how long that way is.
  detours: Int = 0,
  depth: Int = 0,

  hints: Frozen<Batches>,
}

// The branch that has every plan. Its bound comes from the total length of steel.
pub fn Branch.root(problem: Problem) -> Branch {
  draft = Draft.new(problem)
  var work = 0
  bound =
    Valuation.by_length(problem).bound(problem, draft, problem.cost_ceiling(), Effort {}, edit work)
  Branch { draft, bound, hints: Frozen.of(Batches.new()) }
}

pub fn is_more_promising(a: Branch, b: Branch) -> Bool {
  (a.bound, a.detours, -a.depth) < (b.bound, b.detours, -b.depth)
}

// Divides a branch that has a ration into one that uses all of it, and one with a smaller ration.
//
// The first bans the pattern, and that rules out its parts too. Nothing is lost by that: a plan
// that cuts a part of it on some bar can move the missing pieces to that bar from others, at no
// cost, and then it cuts the pattern once more, which a sibling branch covers.
pub fn Branch.spend_ration(self, problem: Problem, ration: Batch) -> List<Branch> {
  var exact = Branch { ..self, ration: none }
  exact.draft.cut(problem, ration.pattern, ration.bars)
  exact.bans.push(Frozen.of(ration.pattern))
  if ration.bars == 0 { return [exact] }
  [
    exact,
    Branch { ..self, ration: Batch { ..ration, bars: ration.bars - 1 }, detours: @detours + 1 },
  ]
}

// Divides a branch by its solved relaxation, with the likelier child first. Returns none if no
// allowed pattern is known, which takes a knapsack search that ran out of visits.
pub fn Branch.divide(
  self,
  problem: Problem,
  solved: Relaxation,
  shares: [Share],
  cutoff: Int,
  effort: Effort,
  edit work: Int,
) -> List<Branch>? {
  var hints = Batches.new()
  for share in shares { hints.push(share.pattern, 0) }
  child = Branch {
    ..self,
    bound: max(@bound, solved.bound),
    depth: @depth + 1,
    hints: Frozen.of(hints),
  }

  var children = if fractional_purchase(problem, @draft, shares) is some((kind, bars)) {
    child.divide_on_purchase(problem, kind, bars)
  } else {
    child.divide_on_batches(problem, try next_batches(problem, solved, shares))
  }

  if solved.valuation is some(valuation) {
    for edit one in children {
      one.bound = max(one.bound, valuation.bound(problem, one.draft, cutoff, effort, edit work))
    }
  }

  children.sort_by(one => one.bound)
  for edit other in children[1..] { other.detours += 1 }
  children
}

// The longest kind of which a fraction of a bar is bought, with the whole bars bought of it.
fn fractional_purchase(problem: Problem, draft: Draft, shares: [Share]) -> (Int, Int)? {
  var cut = List.filled(problem.kinds.size, 0.0)
  for share in shares { cut[share.pattern.kind] += share.bars }
  for kind, supply in reverse draft.supplies {
    bought = cut[kind] - F64(supply.in_hand)
    whole = whole_bars(bought, supply.to_buy)
    if whole < supply.to_buy and bought > F64(whole) + tolerance { return (kind, whole) }
  }

  none
}

fn whole_bars(bars: F64, most: Int) -> Int { (bars + tolerance).to_int_clamped(0, most) }

// Either more than `bars` further bars of the kind are bought, or no more than that.
fn Branch.divide_on_purchase(self, problem: Problem, kind: Int, bars: Int) -> List<Branch> {
  var more = copy self, fewer = copy self
  more.draft.buy(problem, kind, bars + 1)
  fewer.draft.supplies[kind].to_buy = bars
  [more, fewer]
}

// The whole bars of the relaxation's solution, or if it has none, one bar of its largest share.
fn next_batches(problem: Problem, solved: Relaxation, shares: [Share]) -> List<Batch>? {
  whole = shares.filter_map(share => {
    bars = whole_bars(share.bars, solved.draft.most_bars(share.pattern))
    if bars > 0 { Batch { pattern: share.pattern, bars } } else { none }
  })

  if not whole.is_empty() { return whole.sorted_by(batch => -batch.bars) }

  largest = if shares.max_by(share => share.bars) is some(share) {
    copy share.pattern
  } else {
    try solved.any_pattern()
  }

  [Batch { pattern: solved.draft.topped_up(problem, largest), bars: 1 }]
}

// The first child cuts all the batches. Each of the others cuts those before some batch, and
// rations that one's pattern to fewer bars.
fn Branch.divide_on_batches(self, problem: Problem, batches: [Batch]) -> List<Branch> {
  var all = copy self, children = List<Branch>()
  for batch in batches {
    // The earlier batches may have taken some of this one's pieces.
    bars = min(batch.bars, all.draft.most_bars(batch.pattern))
    if bars == 0 { continue }
    children.push(Branch { ..all, ration: Batch { ..batch, bars: bars - 1 } })
    all.draft.cut(problem, batch.pattern, bars)
    all.depth += 1
  }

  children.insert(0, all)
  children
}

// Cuts the whole bars of the relaxation's solution, and the rest greedily.
pub fn round_off(problem: Problem, take draft: Draft, shares: [Share]) -> Solution? {
  for share in shares {
    draft.cut(problem, share.pattern, whole_bars(share.bars, draft.most_bars(share.pattern)))
  }

  draft.finish_greedily(problem)
}
