// Spares an offcut whose pieces all fit in a leftover that's shorter than it, by moving them there.
import sorted { SortedSet }
import ./job { Diameter, Job, Length }
import ./plan { Layout, Run }

// A layout that may have no bars left. `sawn` is the length of its pieces, with a kerf after each.
data Group { stock: Size, bars: Size, runs: List<Run>, sawn: Int }

// Both sets end with an index in `groups`, and leave out the groups that have no bars.
data Yard {
  groups: List<Group>,
  leftovers: SortedSet<(Diameter, Int, Size)>,
  offcuts_to_try: SortedSet<(Length, Size)>,
}

// Layouts that aren't touched keep their order. The others come last, with their runs in no order.
pub fn spare_offcuts(job: Job, take layouts: List<Layout>) -> List<Layout> {
  claim every index, stock in job.stock {
    if stock.source is :shop(_) {
      plan.times_used(result, index) == plan.times_used(old layouts, index)
    }
  }

  cuts_an_offcut = layouts.any(layout => job.stock[layout.stock].source is :offcuts(_))
  if not cuts_an_offcut { return layouts }

  var yard = Yard { groups: [], leftovers: SortedSet.new(), offcuts_to_try: SortedSet.new() }
  for done, layout in take layouts {
    invariant every index: Int {
      bars_of(yard.groups, index) == plan.times_used((old layouts)[..done], index)
    }

    sawn = layout.length_sawn(job)
    yard.add(job, Group { stock: layout.stock, bars: layout.bars, runs: layout.runs, sawn })
  }

  // The longest go first, so that one try is enough. If an offcut has to be cut, then any leftover
  // that takes a shorter one's pieces was too short for its own, and only gets shorter.
  while yard.offcuts_to_try.last() is some((_, from)) {
    invariant every index, stock in job.stock {
      if stock.source is :shop(_) {
        bars_of(yard.groups, index) == plan.times_used(old layouts, index)
      }
    }

    match yard.tightest_leftover(job, from) {
      some(to) => yard.move_pieces(job, from, to)
      none => _ = yard.offcuts_to_try.pop_last()
    }
  }

  var spared = List<Layout>()
  spec groups = yard.groups
  for done, group in take yard.groups {
    invariant every index: Int {
      plan.times_used(spared, index) == bars_of(groups[..done], index)
    }

    if group.bars > 0 {
      spared.push(Layout { stock: group.stock, bars: group.bars, runs: group.runs })
    }
  }

  spared
}

spec fn bars_of(groups: [Group], stock: Int) -> Int {
  groups.sum(group => if group.stock == stock { group.bars } else { 0 })
}

// Returns the group with the shortest leftover that can spare one of the offcuts of `from`.
fn Yard.tightest_leftover(self, job: Job, from: Size) -> Size? {
  group = @groups[from]
  offcut = job.stock[group.stock]
  fitting = @leftovers.iter()
    .at_least((offcut.diameter, group.sawn - job.kerf, 0))
    .less_than((offcut.diameter, offcut.length, 0))
  for (_, _, to) in fitting {
    if to != from or group.bars > 1 { return to }
  }

  none
}

// Pairs off as many bars as it can, and moves the pieces of each offcut to its partner.
fn Yard.move_pieces(edit self, job: Job, from: Size, to: Size) {
  require job.stock[@groups[from].stock].source is :offcuts(_)
  claim every index, stock in job.stock {
    if stock.source is :shop(_) { bars_of(@groups, index) == bars_of(old @groups, index) }
  }

  bars = if from == to { @groups[from].bars / 2 } else { min(@groups[from].bars, @groups[to].bars) }
  spared = @take_bars(job, from, bars)
  var filled = @take_bars(job, to, bars)
  filled.runs.extend(spared.runs)
  filled.sawn += spared.sawn
  @add(job, filled)
}

fn Yard.add(edit self, job: Job, take group: Group) {
  (stock, at) = (job.stock[group.stock], @groups.size)
  _ = @leftovers.add((stock.diameter, stock.length - group.sawn, at))
  if stock.source is :offcuts(_) { _ = @offcuts_to_try.add((stock.length, at)) }
  @groups.push(group)
}

fn Yard.take_bars(edit self, job: Job, at: Size, bars: Size) -> Group {
  edit group = @groups[at]
  group.bars -= bars
  if group.bars > 0 { return Group { ..group, bars } }

  stock = job.stock[group.stock]
  _ = @leftovers.remove((stock.diameter, stock.length - group.sawn, at))
  _ = @offcuts_to_try.remove((stock.length, at))
  Group { stock: group.stock, bars, runs: replace(edit group.runs, []), sawn: group.sawn }
}
