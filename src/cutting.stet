// What it means to solve a problem, one bar at a time. Only proofs use these.
import ./lemmas
import ./problem { Problem }

// One bar, with a count for each item.
pub spec data Bar { kind: Int, counts: List<Int> }

pub spec data Cutting { bars: List<Bar> }

pub spec fn Bar.of(self, item: Int) -> Int { @counts.get(item) else 0 }

pub spec fn size_of(problem: Problem, item: Int) -> Int { problem.items.get(item)?.size else 0 }

pub spec fn price_of(problem: Problem, kind: Int) -> Int { problem.kinds.get(kind)?.price else 0 }

pub spec fn Bar.size(self, problem: Problem) -> Int {
  range_list(0, problem.items.size).sum(item => @of(item) * size_of(problem, item))
}

pub spec fn Bar.fits(self, problem: Problem) -> Bool {
  0 <= @kind < problem.kinds.size
    and @counts.size == problem.items.size
    and (every count in @counts { count >= 0 })
    and @size(problem) <= problem.kinds[@kind].room
}

pub spec fn made(bars: [Bar], item: Int) -> Int { bars.sum(bar => bar.of(item)) }

pub spec fn used(bars: [Bar], kind: Int) -> Int { bars.count(bar => bar.kind == kind) }

pub spec fn cost(problem: Problem, bars: [Bar]) -> Int {
  bars.sum(bar => price_of(problem, bar.kind))
}

// No bar is empty, so there are no more bars than pieces.
pub spec fn solves(problem: Problem, bars: [Bar]) -> Bool {
  (every bar in bars { bar.fits(problem) })
    and (every index, item in problem.items { made(bars, index) >= item.count })
    and (every index, kind in problem.kinds {
      kind.on_hand == 0 or used(bars, index) <= kind.on_hand
    })
    and bars.size <= problem.items.sum(item => item.count)
}

pub spec fn none_is_under(problem: Problem, target: Int) -> Bool {
  every cutting: Cutting {
    if solves(problem, cutting.bars) { cost(problem, cutting.bars) >= target }
  }
}

// A sum over the bars can be added up kind by kind.
pub proof fn sum_by_kinds(bars: [Bar], kinds: Int, f: fn(Int) -> Int) {
  require every bar in bars { 0 <= bar.kind < kinds }
  claim bars.sum(bar => f(bar.kind)) == range_list(0, kinds).sum(kind => used(bars, kind) * f(kind))

  if bars.last() is some(last) {
    rest = bars[..bars.size - 1]
    sum_by_kinds(rest, kinds, f)

    sum_differs_at(
      range_list(0, kinds),
      last.kind,
      kind => used(bars, kind) * f(kind),
      kind => used(rest, kind) * f(kind),
    )
  }
}
