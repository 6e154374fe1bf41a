// Searches all of a job's problems in rounds, on several threads.
//
// In a round, each lane takes a fixed number of steps by itself. Between rounds, one thread gathers
// what the lanes found, in order, tells each the cost to beat, and deals out the most promising
// branches again. The lanes never depend on the number of threads, which only decides how many of
// them run at once. So the same budget always gives the same result.
//
// While the budget can't run out, problems needn't wait for each other at the end of a round.
// stretch.stet runs those rounds, to the same result.
import parallel
import ./certificate { Note }
import ./lane { Lane }
import ./problem { Problem }
import ./stretch
import ./tree { Finding, Tree }
import ./valuation { Effort }

pub const max_lanes = 16
pub const steps_per_round = 50

pub type Threads = Int where it >= 1

// Each problem has a finding, and the notes that back it up. One that's finished has no work left
// for a larger budget. That doesn't make its plan cheapest, since it may have skipped a branch.
pub data Outcome {
  findings: List<Finding>,
  notes: List<List<Note>>,
  is_finished: List<Bool>,
  steps: Int,
}

// A lane in a round that all the problems take together. `tree` is its problem's index.
type DealtLane { tree: Int, lane: Lane, taken: Int = 0 }

// With no limit on threads, it uses every core.
pub fn search(
  problems: [Problem],
  budget: Size,
  threads: Threads?,
  effort: Effort = Effort {},
) -> Outcome uses parallel.AgendaSlots {
  claim 0 <= result.steps <= budget

  var trees = problems.map(problem => Tree.new(problem)), steps = 0
  while steps < budget {
    safe_rounds = (budget - steps) / (max_lanes * steps_per_round)
    if safe_rounds > 0 and 1 <= trees.count(tree => not tree.is_finished()) <= max_lanes {
      steps += stretch.run(problems, edit trees, safe_rounds, threads else max_lanes, effort)
      continue
    }

    var round = deal(edit trees)
    if round.is_empty() { break }

    is_last = budget - steps < round.size * steps_per_round
    steps += run_round(problems, edit round, budget - steps, threads, effort)
    for dealt in take round { trees[dealt.tree].gather(take dealt.lane) }
    for edit tree in trees { tree.share_cutoff() }

    // Stopping after a short round makes this search the start of any with a larger budget.
    if is_last { break }
  }

  Outcome.of(trees, steps)
}

fn Outcome.of(take trees: List<Tree>, steps: Int) -> Outcome {
  findings = trees.map(tree => tree.finding())
  is_finished = trees.map(tree => tree.is_finished())
  var notes = List<List<Note>>()
  for tree in take trees { notes.push(tree.into_notes()) }
  Outcome { findings, notes, is_finished, steps }
}

// Runs each lane for its share of the steps that are left, and returns how many they took in all.
fn run_round(
  problems: [Problem],
  edit round: [DealtLane],
  left: Size,
  threads: Threads?,
  effort: Effort,
) -> Int uses nothing {
  require round.size > 0
  claim 0 <= result <= left and result == round.sum(dealt => dealt.taken)

  // However the lanes are grouped for the threads, each ends as it would by itself.
  claim every i, dealt in round {
    identical(dealt, played(problems, old round[i], allowances(left, round.size)[i], effort))
  }

  allowed = allowances(left, round.size)
  round.parallel_chunks(round.size.ceil_div(threads else round.size), (start, edit group) => {
    invariant every i, dealt in round {
      if i < start {
        0 <= dealt.taken <= allowed[i]
          and identical(dealt, played(problems, old round[i], allowed[i], effort))
      } else {
        identical(dealt, old round[i])
      }
    }

    for index, edit dealt in group {
      invariant every i in 0..index { 0 <= group[i].taken <= allowed[start + i] }
      invariant every i in 0..index {
        identical(group[i], played(problems, old round[start + i], allowed[start + i], effort))
      }

      dealt.taken = dealt.lane.run(problems[dealt.tree], allowed[start + index], effort)
    }
  })

  var taken = 0
  for index, dealt in round {
    invariant taken == round[..index].sum(one => one.taken)

    taken += dealt.taken
  }

  taken
}

// Only claims call this.
fn played(problems: [Problem], take dealt: DealtLane, steps: Size, effort: Effort) -> DealtLane {
  dealt.taken = dealt.lane.run(problems[dealt.tree], steps, effort)
  dealt
}

// Gives each lane a full round's steps, or an even share if too few are left.
fn allowances(left: Size, lanes: Size) -> List<Size> {
  claim result.size == lanes and result.sum() <= left

  var allowed = List<Size>(), unshared = left
  for index in 0..lanes {
    share = min(steps_per_round, unshared.ceil_div(lanes - index))
    allowed.push(share)
    unshared -= share
  }

  allowed
}

// Shares the lanes evenly among the problems that aren't finished.
fn deal(edit trees: List<Tree>) -> List<DealtLane> {
  open = min(trees.count(tree => not tree.is_finished()), max_lanes)
  var round = List<DealtLane>()
  for index, edit tree in trees {
    if tree.is_finished() or round.size >= max_lanes { continue }
    for lane in take tree.deal(max_lanes / open) { round.push(DealtLane { tree: index, lane }) }
  }

  round
}
