// The search tree: what a branch is, and how it divides.
//
// A branch divides first on how many bars of a kind are bought, and once those are whole numbers,
// on how many bars are cut to some patterns. The relaxation only chooses the kind or the patterns.
// Whichever it chooses, a cheapest plan is always in one of the branches.
import ./batches { Batches }
import ./certificate { Address, Evidence, ForkId, Note, Question, Split, Way }
import ./dear_bars { DearBars }
import ./draft { Draft, Shelved, Solution }
import ./problem { Batch, Pattern, Problem }
import ./relaxation { Relaxation, Share, tolerance }
import ./valuation { Effort, Valuation }

// All the ways to finish a draft without a banned pattern, or any part of one.
pub data Scope { draft: Draft, bans: List<Frozen<Pattern>> = [] }

// A place where the search divided. Most branches are never visited, so they share their fork, and
// only say which way they went from it.
type Fork {
  id: ForkId,
  draft: Shelved,
  bans: List<Frozen<Pattern>>,
  hints: Batches,
  batches: Batches,  // the ones that it divided on, if any
}

pub type Branch {
  fork: Frozen<Fork>,
  way: Way,

  // None of the branch's plans costs less.
  pub readonly bound: Int,

  // How often the way here went against the relaxation's advice, and how long that way is.
  detours: Int = 0,
  depth: Int = 0,
}

// The branch that has every plan. Its bound comes from the total length of steel.
pub fn Branch.root(problem: Problem) -> Branch {
  draft = Draft.new(problem)
  var work = 0
  bound =
    Valuation.by_length(problem).bound(problem, draft, problem.cost_ceiling(), Effort {}, edit work)
  fork = fork_at(certificate.root.fork, Scope { draft }, Batches.new(), Batches.new())
  Branch { fork, way: certificate.root.way, bound }
}

fn fork_at(id: ForkId, scope: Scope, hints: Batches, batches: Batches) -> Frozen<Fork> {
  Frozen.of(Fork { id, draft: scope.draft.shelved(), bans: scope.bans, hints, batches })
}

pub fn is_more_promising(a: Branch, b: Branch) -> Bool {
  (a.bound, a.detours, -a.depth) < (b.bound, b.detours, -b.depth)
}

pub fn Branch.address(self) -> Address { Address { fork: @fork.id, way: @way } }

// The patterns that solved the relaxation before this one.
pub fn Branch.hints(self) -> read Batches { @fork.hints }

// Divides a branch that has a ration into one that uses all of it, and one with a smaller ration.
// Returns none for any other branch.
//
// The first bans the pattern, and that rules out its parts too. Nothing is lost by that: a plan
// that cuts a part of it on some bar can move the missing pieces to that bar from others, at no
// cost, and then it cuts the pattern once more, which a sibling branch covers.
pub fn Branch.spend_ration(self) -> List<Branch>? {
  :ration(place, bars) = @way else return none
  var children: List<Branch> = [Branch { ..self, way: :cut_exactly(place, bars) }]
  if bars > 0 {
    children.push(Branch { ..self, way: :ration(place, bars - 1), detours: @detours + 1 })
  }

  children
}

// Works out what the branch has decided. One that has a ration has to spend it first.
pub fn Branch.scope(self, problem: Problem) -> Scope {
  var scope = Scope { draft: @fork.draft.resumed(problem), bans: @fork.bans }
  match @way {
    :buy(kind, bars) => scope.draft.buy(problem, kind, bars)
    :buy_at_most(kind, bars) => scope.draft.supplies[kind].to_buy = bars
    :cut_all => @fork.batches.each(batch => scope.draft.cut(problem, batch.pattern, batch.bars))
    :ration(_, _) => panic("a ration is spent before its branch is visited")
    :cut_exactly(place, bars) => {
      var index = 0
      @fork.batches.each(batch => {
        if index < place { scope.draft.cut(problem, batch.pattern, batch.bars) }
        if index == place {
          scope.draft.cut(problem, batch.pattern, bars)
          scope.bans.push(Frozen.of(batch.pattern))
        }

        index += 1
      })
    }
  }

  scope
}

// Divides the branch on whether any more bars of the kind are bought, and becomes the child that
// buys none. The other child is dropped, so one more bar has to be enough to reach the cutoff.
pub fn Branch.buy_no_more(edit self, id: ForkId, edit scope: Scope, kind: Int) -> Note {
  split = Split { fork: id, question: :purchase(u32(kind), 0), evidence: none }
  note = Note { address: @address(), evidence: none, split }
  @fork = fork_at(id, scope, @fork.hints, Batches.new())
  @way = :buy_at_most(u32(kind), 0)
  scope.draft.supplies[kind].to_buy = 0
  note
}

// Divides a branch by its solved relaxation, with the likelier child first. Returns none if no
// allowed pattern is known, which takes a knapsack search that ran out of visits.
pub fn Branch.divide(
  self,
  id: ForkId,
  problem: Problem,
  solved: Relaxation,
  shares: [Share],
  cutoff: Int,
  effort: Effort,
  edit work: Int,
) -> List<Branch>? {
  var hints = Batches.new()
  for share in shares { hints.push(share.pattern, 0) }

  scope = Scope { draft: solved.draft, bans: solved.bans }
  division = if next_purchase(problem, scope.draft, shares, cutoff) is some((kind, bars)) {
    Division.purchase(kind, bars)
  } else {
    Division.batches(try next_batches(problem, solved, shares))
  }

  least = max(@bound, solved.bound)
  var children = @children(id, problem, scope, hints, division, draft => {
    valuation = solved.valuation else return least
    max(least, valuation.bound(problem, draft, cutoff, effort, edit work))
  })

  children.sort_by(one => one.bound)
  for edit other in children[1..] { other.detours += 1 }
  children
}

// Says how `divide` made these children. Their parent's bound was `least`.
pub fn split_into(children: [Branch], solved: Relaxation, least: Int) -> Split {
  first = children[0]
  question: Question = match first.way {
    :buy(kind, bars) => :purchase(kind, bars - 1)
    :buy_at_most(kind, bars) => :purchase(kind, bars)
    :cut_all | :ration(_, _) | :cut_exactly(_, _) => :batches(first.fork.batches)
  }

  highest = children[children.size - 1].bound
  evidence = if highest > least {
    solved.valuation.map(latest => Evidence.of(latest, highest))
  } else {
    none
  }

  Split { fork: first.fork.id, question, evidence }
}

type Division =
  | purchase(kind: Int, bars: Int)  // Either more than so many are bought, or no more than that.
  | batches(List<Batch>)

// For batches, the first child cuts them all. Each of the others cuts those before some batch, and
// rations that one's pattern to fewer bars.
fn Branch.children(
  self,
  id: ForkId,
  problem: Problem,
  scope: Scope,
  hints: Batches,
  division: Division,
  bound_of: fn(Draft) -> Int,
) -> List<Branch> {
  var draft = copy scope.draft, cut = Batches.new(), ways = List<(Way, Int, Int)>()
  match division {
    :purchase(kind, bars) => {
      draft.buy(problem, kind, bars + 1)
      ways.push((:buy(u32(kind), u32(bars + 1)), bound_of(draft), 0))
      draft = scope.draft
      draft.supplies[kind].to_buy = bars
      ways.push((:buy_at_most(u32(kind), u32(bars)), bound_of(draft), 0))
    }
    :batches(batches) => {
      for batch in batches {
        // The earlier batches may have taken some of this one's pieces.
        bars = min(batch.bars, draft.most_bars(batch.pattern))
        if bars == 0 { continue }
        ways.push((:ration(u32(cut.count), u32(bars - 1)), bound_of(draft), cut.count))
        draft.cut(problem, batch.pattern, bars)
        cut.push(batch.pattern, bars)
      }

      ways.insert(0, (:cut_all, bound_of(draft), cut.count))
    }
  }

  fork = fork_at(id, scope, hints, cut)
  ways.map(((way, bound, cuts)) => {
    Branch { fork, way, bound, detours: @detours, depth: @depth + 1 + cuts }
  })
}

// The longest kind that's dear or bought in a fraction, with the number of bars to divide at.
fn next_purchase(problem: Problem, draft: Draft, shares: [Share], cutoff: Int) -> (Int, Int)? {
  dear = DearBars.of(problem, cutoff)
  var cut = List.filled(problem.kinds.size, 0.0)
  for share in shares { cut[share.pattern.kind] += share.bars }
  for kind, supply in reverse draft.supplies {
    bought = cut[kind] - F64(supply.in_hand)
    whole = whole_bars(bought, supply.to_buy)
    if whole < supply.to_buy and bought > F64(whole) + tolerance { return (kind, whole) }
    if dear.is_unsettled(problem.kinds[kind], supply) { return (kind, max(whole - 1, 0)) }
  }

  none
}

fn whole_bars(bars: F64, most: Int) -> Int { (bars + tolerance).to_int_clamped(0, most) }

// The whole bars of the relaxation's solution, or if it has none, one bar of its largest share.
fn next_batches(problem: Problem, solved: Relaxation, shares: [Share]) -> List<Batch>? {
  whole = shares.filter_map(share => {
    bars = whole_bars(share.bars, solved.draft.most_bars(share.pattern))
    if bars > 0 { Batch { pattern: share.pattern, bars } } else { none }
  })

  if not whole.is_empty() { return whole.sorted_by(batch => -batch.bars) }

  largest = if shares.max_by(share => share.bars) is some(share) {
    copy share.pattern
  } else {
    try solved.any_pattern()
  }

  [Batch { pattern: solved.draft.topped_up(problem, largest), bars: 1 }]
}

// Cuts the whole bars of the relaxation's solution, and the rest greedily.
pub fn round_off(problem: Problem, take draft: Draft, shares: [Share]) -> Solution? {
  for share in shares {
    draft.cut(problem, share.pattern, whole_bars(share.bars, draft.most_bars(share.pattern)))
  }

  draft.finish_greedily(problem)
}
