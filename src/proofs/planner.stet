// Any plan for a job gives a solution of each of its problems, at no more cost. So a bound for the
// problems is a bound for the job.
part of planner

spec fn is_of(job: Job, layout: Layout, diameter: Diameter) -> Bool {
  job.stock.get(layout.stock) is some(stock) and stock.diameter == diameter
}

spec fn price_of(job: Job, layout: Layout) -> Int {
  if job.stock.get(layout.stock)?.source is some(:shop(price)) {
    layout.bars * price.units
  } else {
    0
  }
}

spec fn spent_on(job: Job, layouts: [Layout], one: Problem) -> Int {
  layouts.sum(layout => if is_of(job, layout, one.diameter) { price_of(job, layout) } else { 0 })
}

spec fn spent_among(job: Job, layouts: [Layout], problems: [Problem]) -> Int {
  layouts.sum(layout => if problems.any(one => is_of(job, layout, one.diameter)) {
    price_of(job, layout)
  } else {
    0
  })
}

spec fn cost_at_least(job: Job, problems: [Problem], cents: Int) -> Bool {
  every rival: Rival {
    if plan.is_valid(job, rival.layouts) { spent_among(job, rival.layouts, problems) >= cents }
  }
}

// 1 if the job's piece belongs to the item of that size, and otherwise 0.
spec fn belongs(job: Job, one: Problem, size: Int, piece: Int) -> Int {
  Int(job.pieces.get(piece) is some(found) and problem.is_of_size(found, job, one.diameter, size))
}

spec fn count_in(job: Job, one: Problem, size: Int, runs: [Run]) -> Int {
  runs.sum(run => run.count * belongs(job, one, size, run.piece))
}

spec fn bar_of(job: Job, one: Problem, layout: Layout) -> Bar {
  Bar {
    kind: one.kinds.find_where(kind => kind.can_replace(job, layout.stock)) else -1,
    counts: one.items.map(item => count_in(job, one, item.size, layout.runs)),
  }
}

spec fn copies_of(bar: Bar, count: Int) -> [Bar] {
  claim every other in result { other == bar }

  if count <= 0 { [] } else { copies_of(bar, count - 1) + [bar] }
}

spec fn bars_in(job: Job, one: Problem, layout: Layout) -> Int {
  if is_of(job, layout, one.diameter) { layout.bars } else { 0 }
}

spec fn bars_of(job: Job, one: Problem, layouts: [Layout]) -> [Bar] {
  last = layouts.last() else return []
  bars_of(job, one, layouts[..layouts.size - 1])
    + copies_of(bar_of(job, one, last), bars_in(job, one, last))
}

proof fn sum_over_copies(bar: Bar, count: Int, f: fn(Bar) -> Int) {
  require count >= 0
  claim copies_of(bar, count).sum(f) == count * f(bar)

  if count > 0 { sum_over_copies(bar, count - 1, f) }
}

proof fn sum_over_bars(job: Job, one: Problem, layouts: [Layout], f: fn(Bar) -> Int) {
  claim bars_of(job, one, layouts).sum(f)
    == layouts.sum(layout => bars_in(job, one, layout) * f(bar_of(job, one, layout)))

  if layouts.last() is some(last) {
    sum_over_bars(job, one, layouts[..layouts.size - 1], f)
    sum_over_copies(bar_of(job, one, last), bars_in(job, one, last), f)
  }
}

// Each piece belongs to just one item, so its items' weights add up to that one's.
proof fn one_item_has_it(job: Job, one: Problem, piece: Int, weight: fn(Int) -> Int) {
  require one.stands_for(job),
    0 <= piece < job.pieces.size,
    job.pieces[piece].diameter == one.diameter
  claim range_list(0, one.items.size).sum(item => {
    belongs(job, one, cutting.size_of(one, item), piece) * weight(cutting.size_of(one, item))
  }) == weight(job.pieces[piece].length + job.kerf)
}

proof fn sum_over_runs(job: Job, one: Problem, runs: [Run], weight: fn(Int) -> Int) {
  require one.stands_for(job)
  require every run in runs {
    run.piece < job.pieces.size and job.pieces[run.piece].diameter == one.diameter
  }

  claim range_list(0, one.items.size).sum(item => {
    count_in(job, one, cutting.size_of(one, item), runs) * weight(cutting.size_of(one, item))
  }) == runs.sum(run => run.count * weight((job.pieces.get(run.piece)?.length else 0) + job.kerf))

  items = range_list(0, one.items.size)
  if runs.last() is some(last) {
    rest = runs[..runs.size - 1]
    sum_over_runs(job, one, rest, weight)
    one_item_has_it(job, one, last.piece, weight)

    lemmas.sum_of_both(
      items,
      item => count_in(job, one, cutting.size_of(one, item), rest)
        * weight(cutting.size_of(one, item)),
      last.count,
      item => belongs(job, one, cutting.size_of(one, item), last.piece)
        * weight(cutting.size_of(one, item)),
      item => count_in(job, one, cutting.size_of(one, item), runs)
        * weight(cutting.size_of(one, item)),
    )
  }
}

spec fn pieces_on(bar: Bar) -> Int { range_list(0, bar.counts.size).sum(item => bar.of(item)) }

proof fn layout_is_a_bar(job: Job, one: Problem, layout: Layout) {
  require one.stands_for(job), plan.is_possible(job, layout), is_of(job, layout, one.diameter)
  claim bar_of(job, one, layout).fits(one) and pieces_on(bar_of(job, one, layout)) >= 1
  claim one.kinds[bar_of(job, one, layout).kind].can_replace(job, layout.stock)

  (bar, items, runs) = (bar_of(job, one, layout), range_list(0, one.items.size), layout.runs)
  prove every item in items {
    bar.of(item) == count_in(job, one, cutting.size_of(one, item), runs)
  }

  prove every item in items { bar.of(item) >= 0 }
  prove 0 <= bar.kind < one.kinds.size and one.kinds[bar.kind].can_replace(job, layout.stock)

  sum_over_runs(job, one, runs, _ => 1)
  prove pieces_on(bar) == runs.sum(run => run.count)

  sum_over_runs(job, one, runs, size => size)
  lemmas.sum_of_both(
    runs,
    run => run.count * (job.pieces.get(run.piece)?.length else 0),
    job.kerf,
    run => run.count,
    run => run.count * ((job.pieces.get(run.piece)?.length else 0) + job.kerf),
  )
  prove bar.size(one) <= job.stock[layout.stock].length + job.kerf
}

proof fn all_bars_fit(job: Job, one: Problem, layouts: [Layout]) {
  require one.stands_for(job), every layout in layouts { plan.is_possible(job, layout) }
  claim every bar in bars_of(job, one, layouts) { bar.fits(one) and pieces_on(bar) >= 1 }

  if layouts.last() is some(last) {
    all_bars_fit(job, one, layouts[..layouts.size - 1])
    if is_of(job, last, one.diameter) { layout_is_a_bar(job, one, last) }
  }
}

proof fn runs_by_piece(job: Job, one: Problem, size: Int, runs: [Run], bars: Int) {
  claim bars * count_in(job, one, size, runs) == range_list(0, job.pieces.size)
    .sum(piece => belongs(job, one, size, piece) * plan.copies_in(runs, bars, piece))

  if runs.last() is some(last) {
    (rest, pieces) = (runs[..runs.size - 1], range_list(0, job.pieces.size))
    runs_by_piece(job, one, size, rest, bars)

    lemmas.sum_picks(
      job.pieces.size,
      last.piece,
      piece => belongs(job, one, size, piece) * Int(piece == last.piece),
    )
    lemmas.sum_of_both(
      pieces,
      piece => belongs(job, one, size, piece) * plan.copies_in(rest, bars, piece),
      bars * last.count,
      piece => belongs(job, one, size, piece) * Int(piece == last.piece),
      piece => belongs(job, one, size, piece) * plan.copies_in(runs, bars, piece),
    )
  }
}

proof fn item_is_made(job: Job, one: Problem, layouts: [Layout], item: Int) {
  require one.stands_for(job), plan.is_valid(job, layouts), 0 <= item < one.items.size
  claim cutting.made(bars_of(job, one, layouts), item) == one.items[item].count

  (size, pieces) = (one.items[item].size, range_list(0, job.pieces.size))
  sum_over_bars(job, one, layouts, bar => bar.of(item))
  prove every layout in layouts {
    bars_in(job, one, layout) * bar_of(job, one, layout).of(item) == pieces.sum(
      piece => belongs(job, one, size, piece) * plan.copies_in(layout.runs, layout.bars, piece)
    )
  } by {
    runs_by_piece(job, one, size, layout.runs, layout.bars)
    prove bar_of(job, one, layout).of(item) == count_in(job, one, size, layout.runs)
    if not is_of(job, layout, one.diameter) {
      prove every run in layout.runs { belongs(job, one, size, run.piece) == 0 }
    }
  }

  sum_by_rows_or_columns(
    layouts,
    pieces,
    (layout, piece) => belongs(job, one, size, piece)
      * plan.copies_in(layout.runs, layout.bars, piece),
    layout => bars_in(job, one, layout) * bar_of(job, one, layout).of(item),
    piece => belongs(job, one, size, piece) * plan.times_cut(layouts, piece),
  )
  lemmas.sum_by_index(
    job.pieces,
    piece => if problem.is_of_size(piece, job, one.diameter, size) { piece.count } else { 0 },
    piece => belongs(job, one, size, piece) * plan.times_cut(layouts, piece),
  )
}

proof fn offcuts_are_enough(job: Job, one: Problem, layouts: [Layout], kind: Int) {
  require one.stands_for(job),
    plan.is_valid(job, layouts),
    0 <= kind < one.kinds.size,
    one.kinds[kind].on_hand > 0
  claim cutting.used(bars_of(job, one, layouts), kind) <= one.kinds[kind].on_hand

  (bars, stock) = (bars_of(job, one, layouts), one.kinds[kind].stock)
  is_offcut = one.kinds[kind].can_replace(job, stock)
  sum_over_bars(job, one, layouts, bar => Int(bar.kind == kind))

  sum_le(
    layouts,
    layout => bars_in(job, one, layout) * Int(bar_of(job, one, layout).kind == kind),
    layout => if is_offcut and layout.stock == stock { layout.bars } else { 0 },
  )
}

proof fn plan_gives_a_solution(job: Job, one: Problem, layouts: [Layout]) {
  require one.stands_for(job), plan.is_valid(job, layouts)
  claim cutting.solves(one, bars_of(job, one, layouts))
  claim cutting.cost(one, bars_of(job, one, layouts)) <= spent_on(job, layouts, one)

  (bars, items) = (bars_of(job, one, layouts), range_list(0, one.items.size))
  all_bars_fit(job, one, layouts)
  prove every index, item in one.items { cutting.made(bars, index) == item.count } by {
    item_is_made(job, one, layouts, index)
  }

  prove every index, kind in one.kinds {
    if kind.on_hand > 0 { cutting.used(bars, index) <= kind.on_hand }
  } by {
    offcuts_are_enough(job, one, layouts, index)
  }

  sum_by_rows_or_columns(
    bars,
    items,
    (bar, item) => bar.of(item),
    bar => pieces_on(bar),
    item => cutting.made(bars, item),
  )
  lemmas.sum_by_index(one.items, item => item.count, item => cutting.made(bars, item))

  sum_over_bars(job, one, layouts, bar => cutting.price_of(one, bar.kind))
  prove every layout in layouts {
    if is_of(job, layout, one.diameter) {
      layout.bars * cutting.price_of(one, bar_of(job, one, layout).kind) <= price_of(job, layout)
    }
  }
}

proof fn bound_carries_over(job: Job, one: Problem, bound: Int, layouts: [Layout]) {
  require one.stands_for(job), plan.is_valid(job, layouts), cutting.none_is_under(one, bound)
  claim bound <= cutting.cost(one, bars_of(job, one, layouts)) <= spent_on(job, layouts, one)
  claim cutting.solves(one, bars_of(job, one, layouts))

  plan_gives_a_solution(job, one, layouts)
}

proof fn bounds_add_up(job: Job, problems: [Problem], cents: Int, bound: Int) {
  require problems.size > 0, cost_at_least(job, problems[..problems.size - 1], cents)
  require problems[problems.size - 1].stands_for(job),
    cutting.none_is_under(problems[problems.size - 1], bound)
  require every other in problems[..problems.size - 1] {
    other.diameter != problems[problems.size - 1].diameter
  }

  claim cost_at_least(job, problems, cents + bound)

  (rest, last) = (problems[..problems.size - 1], problems[problems.size - 1])
  prove every rival: Rival {
    if plan.is_valid(job, rival.layouts) {
      spent_among(job, rival.layouts, problems) >= cents + bound
    }
  } by {
    bound_carries_over(job, last, bound, rival.layouts)
    lemmas.sum_of_both(
      rival.layouts,
      layout => if rest.any(one => is_of(job, layout, one.diameter)) {
        price_of(job, layout)
      } else {
        0
      },
      1,
      layout => if is_of(job, layout, last.diameter) { price_of(job, layout) } else { 0 },
      layout => if problems.any(one => is_of(job, layout, one.diameter)) {
        price_of(job, layout)
      } else {
        0
      },
    )
  }
}

proof fn other_steel_only_adds(job: Job, problems: [Problem], cents: Int) {
  require cost_at_least(job, problems, cents)
  claim plan.none_is_cheaper(job, cents)
}

proof fn nothing_is_over_the_ceiling(job: Job, one: Problem, ceiling: Int) {
  require one.stands_for(job), cutting.none_is_under(one, ceiling)
  require if one.items.sum(item => item.count) >= 0 {
    ceiling > 0
      and every kind in one.kinds { ceiling > one.items.sum(item => item.count) * kind.price }
  }

  claim plan.is_impossible(job)

  prove every rival: Rival { not plan.is_valid(job, rival.layouts) } by {
    if plan.is_valid(job, rival.layouts) {
      bound_carries_over(job, one, ceiling, rival.layouts)
      (bars, pieces) = (bars_of(job, one, rival.layouts), one.items.sum(item => item.count))
      if bars.size > 0 {
        dearest = (ceiling - 1) / pieces
        sum_bounds(bars, bar => cutting.price_of(one, bar.kind), 0, dearest)
      }
    }
  }
}

proof fn piece_needs_stock(job: Job, index: Int) {
  require 0 <= index < job.pieces.size
  require every stock in job.stock {
    stock.diameter != job.pieces[index].diameter or stock.length < job.pieces[index].length
  }

  claim plan.is_impossible(job)

  prove every rival: Rival { not plan.is_valid(job, rival.layouts) } by {
    prove every layout in rival.layouts {
      if plan.is_possible(job, layout) { plan.copies_in(layout.runs, layout.bars, index) == 0 }
    } by {
      prove every run in layout.runs { run.count * (job.pieces.get(run.piece)?.length else 0) >= 0 }
    }
  }
}
