// Spares an offcut whose pieces all fit in a leftover that's shorter than it, by moving them there.
import sorted { SortedSet }
import ./job { Diameter, Job, Length }
import ./plan { Layout, Plan, Run }

// A layout that may have no bars left. `sawn` is the length of its pieces, with a kerf after each.
data Group { stock: Size, bars: Size, runs: List<Run>, sawn: Int }

// Both sets end with an index in `groups`, and leave out the groups that have no bars.
data Yard {
  groups: List<Group>,
  leftovers: SortedSet<(Diameter, Int, Size)>,
  offcuts_to_try: SortedSet<(Length, Size)>,
}

// Layouts that aren't touched keep their order. The others come last, with their runs in no order.
pub fn spare_offcuts(job: Job, take layouts: List<Layout>) -> List<Layout> {
  claim every index, stock in job.stock {
    if stock.source is :shop(_) {
      plan.times_used(result, index) == plan.times_used(old layouts, index)
    }
  }

  if not cuts_an_offcut(job, layouts) { return layouts }

  var yard = Yard { groups: [], leftovers: SortedSet.new(), offcuts_to_try: SortedSet.new() }
  for done, layout in take layouts {
    invariant every index: Int {
      bars_of(yard.groups, index) == plan.times_used((old layouts)[..done], index)
    }

    sawn = layout.length_sawn(job)
    yard.add(job, Group { stock: layout.stock, bars: layout.bars, runs: layout.runs, sawn })
  }

  // The longest go first, so that one try is enough. If an offcut has to be cut, then any leftover
  // that takes a shorter one's pieces was too short for its own, and only gets shorter.
  while yard.offcuts_to_try.last() is some((_, from)) {
    invariant every index, stock in job.stock {
      if stock.source is :shop(_) {
        bars_of(yard.groups, index) == plan.times_used(old layouts, index)
      }
    }

    match yard.tightest_leftover(job, from) {
      some(to) => yard.move_pieces(job, from, to)
      none => _ = yard.offcuts_to_try.pop_last()
    }
  }

  var spared = List<Layout>()
  spec groups = yard.groups
  for done, group in take yard.groups {
    invariant every index: Int {
      plan.times_used(spared, index) == bars_of(groups[..done], index)
    }

    if group.bars > 0 {
      spared.push(Layout { stock: group.stock, bars: group.bars, runs: group.runs })
    }
  }

  spared
}

fn cuts_an_offcut(job: Job, layouts: [Layout]) -> Bool {
  layouts.any(layout => job.stock[layout.stock].source is :offcuts(_))
}

spec fn bars_of(groups: [Group], stock: Int) -> Int {
  groups.sum(group => if group.stock == stock { group.bars } else { 0 })
}

// Returns the group with the shortest leftover that can spare one of the offcuts of `from`.
fn Yard.tightest_leftover(self, job: Job, from: Size) -> Size? {
  group = @groups[from]
  offcut = job.stock[group.stock]
  fitting = @leftovers.iter()
    .at_least((offcut.diameter, group.sawn - job.kerf, 0))
    .less_than((offcut.diameter, offcut.length, 0))
  for (_, _, to) in fitting {
    if to != from or group.bars > 1 { return to }
  }

  none
}

// Pairs off as many bars as it can, and moves the pieces of each offcut to its partner.
fn Yard.move_pieces(edit self, job: Job, from: Size, to: Size) {
  require job.stock[@groups[from].stock].source is :offcuts(_)
  claim every index, stock in job.stock {
    if stock.source is :shop(_) { bars_of(@groups, index) == bars_of(old @groups, index) }
  }

  bars = if from == to { @groups[from].bars / 2 } else { min(@groups[from].bars, @groups[to].bars) }
  spared = @take_bars(job, from, bars)
  var filled = @take_bars(job, to, bars)
  filled.runs.extend(spared.runs)
  filled.sawn += spared.sawn
  @add(job, filled)
}

fn Yard.add(edit self, job: Job, take group: Group) {
  (stock, at) = (job.stock[group.stock], @groups.size)
  _ = @leftovers.add((stock.diameter, stock.length - group.sawn, at))
  if stock.source is :offcuts(_) { _ = @offcuts_to_try.add((stock.length, at)) }
  @groups.push(group)
}

fn Yard.take_bars(edit self, job: Job, at: Size, bars: Size) -> Group {
  edit group = @groups[at]
  group.bars -= bars
  if group.bars > 0 { return Group { ..group, bars } }

  stock = job.stock[group.stock]
  _ = @leftovers.remove((stock.diameter, stock.length - group.sawn, at))
  _ = @offcuts_to_try.remove((stock.length, at))
  Group { stock: group.stock, bars, runs: replace(edit group.runs, []), sawn: group.sawn }
}

// Checks the rule afresh, of the plan that will be printed.
pub fn is_kept_by(cut: Plan) -> Bool {
  claim result == plan.spares_offcuts(cut.job, cut.layouts)

  (job, layouts) = (cut.job, cut.layouts)
  if not cuts_an_offcut(job, layouts) { return true }

  leftovers = leftovers_in_order(cut)
  for at, layout in layouts {
    offcut = job.stock[layout.stock]
    if offcut.source is :shop(_) { continue }
    needed = layout.length_sawn(job) - job.kerf
    own = if layout.bars > 1 { -1 } else { at }
    if has_between(leftovers, offcut.diameter, needed, offcut.length, own) { return false }
  }

  true
}

data Leftover { diameter: Diameter, length: Int, layout: Int }

fn leftovers_in_order(cut: Plan) -> List<Leftover> {
  claim are_in_order(result)
  claim every one in result { is_of(one, cut, one.layout) }
  claim every at in 0..cut.layouts.size {
    any one in result { is_of(one, cut, at) }
  }

  leftovers = List.filled_by(cut.layouts.size, at => {
    layout = cut.layouts[at]
    Leftover {
      diameter: cut.job.stock[layout.stock].diameter,
      length: layout.leftover(cut.job),
      layout: at,
    }
  })

  leftovers.sorted_by(one => (one.diameter, one.length))
}

spec fn is_of(one: Leftover, cut: Plan, at: Int) -> Bool {
  one.layout == at
    and cut.layouts.get(at) is some(layout)
    and cut.job.stock.get(layout.stock)?.diameter == one.diameter
    and one.length == plan.left_over(cut.job, layout)
}

spec fn are_in_order(leftovers: [Leftover]) -> Bool {
  every j, later in leftovers {
    every one in leftovers[..j] { (one.diameter, one.length) <= (later.diameter, later.length) }
  }
}

// Whether any layout but `except` has a leftover that's at least `low` and shorter than `high`.
fn has_between(
  leftovers: [Leftover],
  diameter: Diameter,
  low: Int,
  high: Int,
  except: Int,
) -> Bool {
  proved require are_in_order(leftovers)
  claim result == any one in leftovers {
    one.diameter == diameter and low <= one.length < high and one.layout != except
  }

  first = leftovers.partition_point(one => (one.diameter, one.length) < (diameter, low))
  for at in first..leftovers.size {
    one = leftovers[at]
    if one.diameter != diameter or one.length >= high { break }
    if one.layout != except { return true }
  }

  false
}
