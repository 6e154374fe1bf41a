// A plan in the making for one diameter: what's been cut, and what's left to cut it from.
import ./batches { Batches }
import ./problem { Part, Pattern, Problem }

// The bars of one kind that a draft may still use. Those in hand are offcuts, or are paid for.
pub data Supply { in_hand: Int, to_buy: Int }

// `needed` has a count for each item, and `supplies` an entry for each kind. `cut_cost` can be less
// than was spent, since a bar that's paid for may be left uncut, or swapped for a cheaper one.
pub data Draft {
  needed: List<Int>,
  supplies: List<Supply>,
  spent: Int = 0,
  cut_cost: Int = 0,
  batches: Batches = Batches.new(),
}

// A way to cut all of a problem's pieces.
pub data Solution { batches: Batches, cost: Int }

pub fn Supply.total(self) -> Int { @in_hand + @to_buy }

pub fn Draft.new(problem: Problem) -> Draft {
  needed = problem.items.map(item => item.count)

  // No plan needs more bars than it has pieces.
  most_bars = needed.sum()
  supplies = problem.kinds.map(kind => {
    Supply { in_hand: kind.on_hand, to_buy: if kind.is_on_sale() { most_bars } else { 0 } }
  })

  Draft { needed, supplies }
}

// A draft that's put away takes less room, since what it needs follows from its batches.
pub type Shelved { supplies: List<Supply>, spent: Int, cut_cost: Int, batches: Batches }

pub fn Draft.shelved(self) -> Shelved {
  Shelved { supplies: @supplies, spent: @spent, cut_cost: @cut_cost, batches: @batches }
}

pub fn Shelved.resumed(self, problem: Problem) -> Draft {
  var needed = problem.items.map(item => item.count)
  @batches.each(batch => {
    for part in batch.pattern.parts { needed[part.item] -= batch.bars * part.count }
  })

  Draft { needed, supplies: @supplies, spent: @spent, cut_cost: @cut_cost, batches: @batches }
}

pub fn Draft.is_complete(self) -> Bool { @needed.all(count => count == 0) }

// How many bars could be cut to this pattern before the bars or the need for its pieces ran out.
pub fn Draft.most_bars(self, pattern: Pattern) -> Int {
  var most = @supplies[pattern.kind].total()
  for part in pattern.parts { most = min(most, @needed[part.item] / part.count) }
  most
}

pub fn Draft.buy(edit self, problem: Problem, kind: Int, bars: Int) {
  require 0 <= bars <= @supplies[kind].to_buy

  @supplies[kind].to_buy -= bars
  @supplies[kind].in_hand += bars
  @spent += bars * problem.kinds[kind].price
}

// Cuts bars that are in hand, and buys the rest. The plan gets a cheaper bar if that would do.
pub fn Draft.cut(edit self, problem: Problem, pattern: Pattern, bars: Int) {
  require 0 <= bars <= @most_bars(pattern)

  if bars == 0 { return }
  @buy(problem, pattern.kind, max(bars - @supplies[pattern.kind].in_hand, 0))
  @supplies[pattern.kind].in_hand -= bars
  for part in pattern.parts { @needed[part.item] -= bars * part.count }

  // The swap is made here, and not after the search, so that plans are compared by their real cost.
  // Otherwise a larger budget could end with a dearer one.
  kind = problem.cheapest_kind(pattern)
  @cut_cost += bars * problem.kinds[kind].price
  @batches.push(Pattern { ..pattern, kind }, bars)
}

// Adds to the pattern whatever needed pieces still fit, longest first.
pub fn Draft.topped_up(self, problem: Problem, pattern: Pattern) -> Pattern {
  var room = problem.kinds[pattern.kind].room - problem.size_of(pattern)
  var parts = List<Part>(), next = 0
  for index, item in problem.items {
    var count = 0
    if pattern.parts.get(next) is some(part) and part.item == index {
      count = part.count
      next += 1
    }

    if item.size <= room and @needed[index] > count {
      more = min(room / item.size, @needed[index] - count)
      count += more
      room -= more * item.size
    }

    if count > 0 { parts.push(Part { item: index, count }) }
  }

  Pattern { kind: pattern.kind, parts }
}

// Completes the draft quickly, or returns none if that leaves a piece with no bar. It fills the
// bars in hand first, and then whichever bar on sale costs least for the steel that's used of it.
pub fn Draft.finish_greedily(self, problem: Problem) -> Solution? {
  var draft = copy self
  for kind in 0..problem.kinds.size {
    while draft.supplies[kind].in_hand > 0 {
      pattern = draft.fill(problem, kind) else break
      draft.cut(problem, pattern, min(draft.most_bars(pattern), draft.supplies[kind].in_hand))
    }
  }

  while not draft.is_complete() {
    var choices = List<Pattern>()
    for kind, supply in draft.supplies {
      if supply.to_buy > 0 and draft.fill(problem, kind) is some(choice) { choices.push(choice) }
    }

    pattern = try choices.min_by(choice => {
      F64(problem.kinds[choice.kind].price) / F64(problem.size_of(choice))
    })

    draft.cut(problem, pattern, draft.most_bars(pattern))
  }

  Solution { batches: take draft.batches, cost: draft.cut_cost }
}

// Fills one bar, or returns none if no piece that's needed fits it.
fn Draft.fill(self, problem: Problem, kind: Int) -> Pattern? {
  pattern = @topped_up(problem, Pattern { kind, parts: [] })
  if pattern.parts.is_empty() { none } else { pattern }
}
