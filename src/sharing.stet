// Gathers the bars that are cut alike into one layout, so that they share a diagram.
import ./job { Job }
import ./plan { Layout, Run }

// For each layout that was given, `places` has the index of the one that now stands for it.
pub data Gathered { layouts: List<Layout>, places: List<Size> }

// A layout that stands for several takes the place of the first of them.
pub fn gather_alike(job: Job, take layouts: List<Layout>) -> Gathered {
  claim plan.has_no_repeats(result.layouts)
  claim every stock: Int {
    plan.times_used(result.layouts, stock) == plan.times_used(old layouts, stock)
  }

  var gathered = List<Layout>(), ways = Map<(Size, List<Run>), Size>()
  var places = List<Size>.filled(layouts.size, 0)
  for done, layout in take layouts {
    invariant every stock: Int {
      plan.times_used(gathered, stock) == plan.times_used((old layouts)[..done], stock)
    }

    invariant every at, one in gathered { ways.get((one.stock, one.runs)) == at }
    invariant every way, at in ways { at < gathered.size and gathered[at].stock == way.0 }

    runs = in_order(job, layout.runs)
    at = ways.get_or_insert((layout.stock, runs), gathered.size)
    places[done] = at
    if at < gathered.size {
      gathered[at].bars += layout.bars
    } else {
      gathered.push(Layout { stock: layout.stock, bars: layout.bars, runs })
    }
  }

  prove every j in 0..gathered.size {
    every i in 0..j { not plan.are_alike(gathered[i], gathered[j]) }
  } by {
    if plan.are_alike(gathered[i], gathered[j]) {
      only_one_order(job, gathered[i].runs, gathered[j].runs)
    }
  }

  Gathered { layouts: gathered, places }
}

// Gives each piece one run, with the longest first, and those of one length in the job's order.
fn in_order(job: Job, take runs: List<Run>) -> List<Run> {
  claim are_in_order(job, result)

  if runs.size == 1 { return runs }

  var joined = List<Run>()
  sorted = runs.sorted_by(run => (-job.pieces[run.piece].length, run.piece))
  for at, run in sorted {
    invariant if at == 0 { joined.is_empty() } else { joined.last()?.piece == sorted[at - 1].piece }

    if edit joined.last() is some(last) and last.piece == run.piece {
      last.count += run.count
    } else {
      joined.push(run)
    }
  }

  joined
}

spec fn are_in_order(job: Job, runs: [Run]) -> Bool {
  every j in 0..runs.size {
    every i in 0..j { comes_before(job, runs[i].piece, runs[j].piece) }
  }
}

spec fn comes_before(job: Job, piece: Int, other: Int) -> Bool {
  (length, other_length) =
    (job.pieces.get(piece)?.length else 0, job.pieces.get(other)?.length else 0)
  length > other_length or (length == other_length and piece < other)
}

// So bars are alike only if their runs are equal.
proof fn only_one_order(job: Job, a: [Run], b: [Run]) {
  require are_in_order(job, a), are_in_order(job, b)
  require every piece: Int { plan.copies_in(a, 1, piece) == plan.copies_in(b, 1, piece) }
  claim a == b

  prove every at, run in a { plan.copies_in(a, 1, run.piece) == run.count } by {
    one_run_has_it(job, a, at)
  }

  prove every at, run in b { plan.copies_in(b, 1, run.piece) == run.count } by {
    one_run_has_it(job, b, at)
  }

  if a.size > 0 and b.size > 0 {
    prove a[a.size - 1] == b[b.size - 1]
    only_one_order(job, a[..a.size - 1], b[..b.size - 1])
  }
}

proof fn one_run_has_it(job: Job, runs: [Run], at: Int) {
  require are_in_order(job, runs), 0 <= at < runs.size
  claim plan.copies_in(runs, 1, runs[at].piece) == runs[at].count

  if at < runs.size - 1 { one_run_has_it(job, runs[..runs.size - 1], at) }
}
