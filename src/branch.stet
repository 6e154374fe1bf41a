// The search tree: what a branch is, and how it divides.
//
// A branch divides first on how many bars of a kind are bought, and once those are whole numbers,
// on how many bars are cut to one pattern. The relaxation only chooses the kind or the pattern.
// Whichever it chooses, a cheapest plan is always in one of the branches.
import ./draft { Draft, Solution }
import ./problem { Batch, Pattern, Problem }
import ./relaxation { Relaxation, Share }
import ./valuation { Effort }

// A share that's this close to a whole number of bars is taken as one.
const tolerance = 1e-6

// A branch is all the ways to finish its draft without a banned pattern, or any part of one.
pub data Branch {
  draft: Draft,
  bans: List<Frozen<Pattern>> = [],

  // This pattern can be cut at most so many more times.
  ration: Batch? = none,

  // None of the branch's plans costs less.
  bound: Int = 0,

  // How often the way here went against the relaxation's advice, and how long that way is.
  detours: Int = 0,
  depth: Int = 0,

  hints: Frozen<List<Pattern>>,
}

pub fn Branch.root(problem: Problem) -> Branch {
  Branch { draft: Draft.new(problem), hints: Frozen.of(List<Pattern>()) }
}

pub fn is_more_promising(a: Branch, b: Branch) -> Bool {
  (a.bound, a.detours, -a.depth) < (b.bound, b.detours, -b.depth)
}

// Divides a branch that has a ration into one that uses all of it, and one with a smaller ration.
//
// The first bans the pattern, and that rules out its parts too. Nothing is lost by that: a plan
// that cuts a part of it on some bar can move the missing pieces to that bar from others, at no
// cost, and then it cuts the pattern once more, which a sibling branch covers.
pub fn Branch.spend_ration(self, problem: Problem, ration: Batch) -> List<Branch> {
  var exact = Branch { ..self, ration: none }
  exact.draft.cut(problem, ration.pattern, ration.bars)
  exact.bans.push(Frozen.of(ration.pattern))
  if ration.bars == 0 { return [exact] }
  [
    exact,
    Branch { ..self, ration: Batch { ..ration, bars: ration.bars - 1 }, detours: @detours + 1 },
  ]
}

// Divides a branch by its solved relaxation, with the likelier child first. Returns none if no
// allowed pattern is known, which takes a knapsack search that ran out of visits.
pub fn Branch.divide(
  self,
  problem: Problem,
  solved: Relaxation,
  cutoff: Int,
  effort: Effort,
  edit work: Int,
) -> List<Branch>? {
  shares = solved.shares()
  child = Branch {
    ..self,
    bound: max(@bound, solved.bound),
    depth: @depth + 1,
    hints: Frozen.of(shares.map(share => share.pattern)),
  }

  var children = if fractional_purchase(problem, @draft, shares) is some((kind, bars)) {
    child.divide_on_purchase(problem, kind, bars)
  } else {
    largest = shares.max_by(share => share.bars)
      else Share { pattern: try solved.any_pattern(), bars: 1.0 }
    child.divide_on_pattern(problem, largest)
  }

  if solved.valuation is some(valuation) {
    for edit one in children {
      one.bound = max(one.bound, valuation.bound(problem, one.draft, cutoff, effort, edit work))
    }
  }

  children.sort_by(one => one.bound)
  children[1].detours += 1
  children
}

// The longest kind of which a fraction of a bar is bought, with the whole bars bought of it.
fn fractional_purchase(problem: Problem, draft: Draft, shares: [Share]) -> (Int, Int)? {
  var cut = List.filled(problem.kinds.size, 0.0)
  for share in shares { cut[share.pattern.kind] += share.bars }
  for kind, supply in reverse draft.supplies {
    bought = cut[kind] - F64(supply.in_hand)
    whole = whole_bars(bought, supply.to_buy)
    if whole < supply.to_buy and bought > F64(whole) + tolerance { return (kind, whole) }
  }

  none
}

fn whole_bars(bars: F64, most: Int) -> Int { (bars + tolerance).to_int_clamped(0, most) }

// Either more than `bars` further bars of the kind are bought, or no more than that.
fn Branch.divide_on_purchase(self, problem: Problem, kind: Int, bars: Int) -> List<Branch> {
  var more = copy self, fewer = copy self
  more.draft.buy(problem, kind, bars + 1)
  fewer.draft.supplies[kind].to_buy = bars
  [more, fewer]
}

// Either the pattern is cut at least as often as its share says, or it's rationed to less.
fn Branch.divide_on_pattern(self, problem: Problem, share: Share) -> List<Branch> {
  bars = max(whole_bars(share.bars, @draft.most_bars(share.pattern)), 1)
  pattern = @draft.topped_up(problem, share.pattern, bars)
  var often = copy self
  often.draft.cut(problem, pattern, bars)
  [often, Branch { ..self, ration: Batch { pattern, bars: bars - 1 } }]
}

// Cuts the whole bars of the relaxation's solution, and the rest greedily.
pub fn round_off(problem: Problem, solved: Relaxation) -> Solution? {
  var draft = solved.draft
  for share in solved.shares() {
    draft.cut(problem, share.pattern, whole_bars(share.bars, draft.most_bars(share.pattern)))
  }

  draft.finish_greedily(problem)
}
