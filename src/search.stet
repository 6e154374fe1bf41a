// Searches all of a job's problems in rounds, on several threads.
//
// In a round, each lane takes a fixed number of steps by itself. Between rounds, one thread gathers
// what the lanes found, in order, tells each the cost to beat, and deals out the most promising
// branches again. The lanes never depend on the number of threads, which only decides how many of
// them run at once. So the same budget always gives the same result.
import ./branch { Branch, is_more_promising }
import ./draft { Solution }
import ./lane { Lane }
import ./problem { Problem }
import ./valuation { Effort }

const max_lanes = 16
const steps_per_round = 50

// The first dive often finds a cheapest plan, and more lanes would only use up the budget. So a
// problem starts with one lane, and earns others as its dives come to nothing.
const dives_per_lane = 4

// A lane is dealt spare branches, so that it doesn't sit idle if the first few come to nothing.
const branches_per_lane = 8

pub type Threads = Int where it >= 1

pub type Finding =
  | solved(Solution, bound: Int)  // No solution costs less than the bound.
  | impossible
  | unknown

// There's a finding for each problem.
pub data Outcome { findings: List<Finding>, steps: Int }

// A lane's part in one round. `tree` is its problem's index.
type Turn { tree: Int, lane: Lane, taken: Int = 0 }

// With no limit on threads, it uses every core.
pub fn search(
  problems: [Problem],
  budget: Size,
  threads: Threads?,
  effort: Effort = Effort {},
) -> Outcome uses nothing {
  claim 0 <= result.steps <= budget

  var trees = problems.map(problem => Tree.new(problem)), steps = 0
  while steps < budget {
    var turns = deal(edit trees)
    if turns.is_empty() { break }

    is_last = budget - steps < turns.size * steps_per_round
    steps += run_round(problems, edit turns, budget - steps, threads, effort)
    for turn in take turns { trees[turn.tree].gather(take turn.lane) }
    for edit tree in trees { tree.share_cutoff() }

    // Stopping after a short round makes this search the start of any with a larger budget.
    if is_last { break }
  }

  Outcome { findings: trees.map(tree => tree.finding()), steps }
}

// Runs each lane for its share of the steps that are left, and returns how many they took in all.
fn run_round(
  problems: [Problem],
  edit turns: [Turn],
  left: Size,
  threads: Threads?,
  effort: Effort,
) -> Int {
  require turns.size > 0
  claim 0 <= result <= left

  allowed = allowances(left, turns.size)
  turns.parallel_chunks(turns.size.ceil_div(threads else turns.size), (start, edit group) => {
    invariant every i, turn in turns {
      if i < start { 0 <= turn.taken <= allowed[i] }
    }

    for index, edit turn in group {
      invariant every i in 0..index { 0 <= group[i].taken <= allowed[start + i] }

      turn.taken = turn.lane.run(problems[turn.tree], allowed[start + index], effort)
    }
  })

  var taken = 0
  for index, turn in turns {
    invariant 0 <= taken <= allowed[..index].sum()

    taken += turn.taken
  }

  taken
}

// Gives each lane a full round's steps, or an even share if too few are left.
fn allowances(left: Size, lanes: Size) -> List<Size> {
  claim result.size == lanes and result.sum() <= left

  var allowed = List<Size>(), unshared = left
  for index in 0..lanes {
    share = min(steps_per_round, unshared.ceil_div(lanes - index))
    allowed.push(share)
    unshared -= share
  }

  allowed
}

// Shares the lanes evenly among the problems that aren't finished.
fn deal(edit trees: List<Tree>) -> List<Turn> {
  open = min(trees.count(tree => not tree.is_finished()), max_lanes)
  var turns = List<Turn>()
  for index, edit tree in trees {
    if tree.is_finished() or turns.size >= max_lanes { continue }
    for lane in take tree.deal(max_lanes / open) { turns.push(Turn { tree: index, lane }) }
  }

  turns
}

// The search of one problem, between rounds.
type Tree {
  best: Solution?,

  // The best solution's cost, or until there is one, more than any could cost.
  cutoff: Int,
  waiting: Heap<Branch> = Heap(),
  dives: Int = 0,

  // Each of these is partway through a branch.
  lanes: List<Lane> = [],

  // The lowest bound of the lanes that have been let go.
  retired_bound: Int = Int.max_value(),
}

fn Tree.new(problem: Problem) -> Tree {
  root = Branch.root(problem)
  best = root.draft.finish_greedily(problem)
  var tree = Tree { best, cutoff: best?.cost else problem.cost_ceiling() }
  tree.waiting.push(root, is_more_promising)
  tree
}

fn Tree.has_branches(self) -> Bool { @waiting.peek() is some(first) and first.bound < @cutoff }

fn Tree.is_finished(self) -> Bool { @lanes.is_empty() and not @has_branches() }

// Hands out up to `most` lanes, with the best waiting branches dealt among them. New lanes are
// dealt to first, since the others have work already.
fn Tree.deal(edit self, most: Int) -> List<Lane> {
  count = min(most, 1 + @dives / dives_per_lane)
  var lanes = List.filled_by(max(count - @lanes.size, 0), _ => Lane.new(@cutoff))
  lanes.append(replace(edit @lanes, []))
  for _ in 0..branches_per_lane {
    for edit lane in lanes {
      if @waiting.pop(is_more_promising) is some(next) { lane.give(next) }
    }
  }

  lanes.retain(lane => not lane.is_idle())
  lanes
}

fn Tree.gather(edit self, take lane: Lane) {
  if lane.found is some(found) and found.cost < @cutoff {
    @cutoff = found.cost
    @best = found
  }

  @dives += lane.take_dives()
  for one in take lane.take_waiting() { @waiting.push(one, is_more_promising) }
  @lanes.push(lane)
}

// Tells every lane the cost to beat, and lets go of those that then have nothing to do.
fn Tree.share_cutoff(edit self) {
  for edit lane in @lanes {
    lane.lower_cutoff(@cutoff)
    if lane.is_idle() { @retired_bound = min(@retired_bound, lane.bound()) }
  }

  @lanes.retain(lane => not lane.is_idle())
}

fn Tree.finding(self) -> Finding {
  var bound = min(min(@cutoff, @retired_bound), @waiting.peek()?.bound else @cutoff)
  for lane in @lanes { bound = min(bound, lane.bound()) }
  match @best {
    some(solution) => :solved(solution, bound)
    none => if bound == @cutoff { :impossible } else { :unknown }
  }
}
