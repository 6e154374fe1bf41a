// Splits a plan by stage. Each stage gets a small job of its own, with its pieces and just the
// steel that it cuts, so the work doesn't grow with the number of stages times the size of the job.
import ../job { Count, Diameter, House, Job, Length, Piece, Stock }
import ../plan { Layout, Plan, Run }
import ../sharing
import ./stage_plan { Kept, StagePlan }

// `line` is an index in the whole job's stock, or none for a length that an earlier stage kept.
data Steel { line: Size?, diameter: Diameter, length: Length }

// What one stage cuts from each of `bars` bars. The runs are of the stage's own pieces.
data Portion { steel: Steel, bars: Count, runs: List<Run>, is_last: Bool }

// All that falls to one stage, before it's sorted into a plan.
data Workload { portions: List<Portion> = [], to_keep: List<Kept> = [] }

pub fn split(house: House, layouts: [Layout]) -> List<StagePlan> {
  claim result.size == house.stage_count()
  claim every at, stage in result { is_for(stage.plan, house, at) }

  var workloads = List.filled(house.stage_count(), Workload {})
  for layout in layouts { follow_bars(house, layout, edit workloads) }

  var stages = List<StagePlan>()
  for at, workload in take workloads {
    stages.push(plan_of(house.job, house.pieces_of(at), workload))
  }

  stages
}

// A Plan is valid for its own job, so this one cuts just that stage's pieces, with the job's kerf.
pub spec fn is_for(cut: Plan, house: House, stage: Size) -> Bool {
  (first, end) = (house.pieces_before(stage), house.pieces_before(stage + 1))
  first <= end <= house.job.pieces.size
    and cut.job.pieces == house.job.pieces[first..end]
    and cut.job.kerf == house.job.kerf
    and plan.has_no_repeats(cut.layouts)
}

// Takes a layout's bars through each stage that has a piece on them.
fn follow_bars(house: House, layout: Layout, edit workloads: [Workload]) {
  (job, bars) = (house.job, layout.bars)
  stock = job.stock[layout.stock]
  var steel = Steel { line: layout.stock, diameter: stock.diameter, length: stock.length }
  in_order = layout.runs.sorted_by(run => run.piece)
  shares = in_order.chunks_by(run => house.stage_of(run.piece))
  for at, share in shares {
    stage = house.stage_of(share[0].piece)
    runs = share.map(run => Run { ..run, piece: run.piece - house.pieces_before(stage) })
    workloads[stage].portions.push(Portion { steel, bars, runs, is_last: at == shares.size - 1 })

    next = shares.get(at + 1) else break
    steel.line = none
    steel.length -= share.sum(run => run.count * (job.pieces[run.piece].length + job.kerf))
    workloads[stage].to_keep.push(Kept {
      diameter: steel.diameter,
      length: steel.length,
      stage: house.stage_of(next[0].piece),
      bars,
    })
  }
}

// The stage's stock lines keep the job's order. Kept lengths have one for each diameter and length.
fn plan_of(whole: Job, pieces: [Piece], take workload: Workload) -> StagePlan {
  claim result.plan.job.kerf == whole.kerf and result.plan.job.pieces == pieces
  claim plan.has_no_repeats(result.plan.layouts)

  var portions = take workload.portions
  var job = Job { kerf: whole.kerf, stock: [], pieces }, layouts = List<Layout>()
  var listed_lines = 0
  portions.sort_by(
    portion => (
      portion.steel.line else whole.stock.size,
      portion.steel.diameter,
      portion.steel.length,
    )
  )
  for alike in portions.chunks_by(portion => portion.steel) {
    for portion in alike {
      layouts.push(Layout { stock: job.stock.size, bars: portion.bars, runs: portion.runs })
    }

    Steel { line, diameter, length } = alike[0].steel
    if line is not none { listed_lines += 1 }
    job.stock.push(match line {
      some(index) => whole.stock[index]
      none => Stock { diameter, length, source: :offcuts(alike.sum(portion => portion.bars)) }
    })
  }

  gathered = sharing.gather_alike(job, layouts)
  var kept_ends = List<Size>.filled(gathered.layouts.size, 0)
  for at, portion in portions {
    if not portion.is_last { kept_ends[gathered.places[at]] += portion.bars }
  }

  StagePlan {
    plan: Plan.checked(job, gathered.layouts) else panic("a stage's plan breaks the rules"),
    listed_lines,
    kept_ends,
    to_keep: gather_kept(workload.to_keep),
  }
}

// Thinnest first, then longest, then earliest.
fn gather_kept(take kept: List<Kept>) -> List<Kept> {
  kept.sort_by(place_of)
  kept.chunks_by(place_of).map(alike => Kept { ..alike[0], bars: alike.sum(one => one.bars) })
}

fn place_of(kept: Kept) -> (Diameter, Int, Size) { (kept.diameter, -kept.length, kept.stage) }
