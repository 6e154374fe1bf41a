// The search of one problem, between rounds.
import ./branch { Branch, is_more_promising }
import ./certificate { Note }
import ./draft { Solution }
import ./lane { Lane }
import ./problem { Problem }

// The first dive often finds a cheapest plan, and more lanes would only use up the budget. So a
// problem starts with one lane, and earns others as its dives come to nothing.
const dives_per_lane = 4

// A lane is dealt spare branches, so that it doesn't sit idle if the first few come to nothing.
const branches_per_lane = 8

pub type Finding =
  | solved(Solution, bound: Int)  // No solution costs less than the bound.
  | impossible
  | unknown

pub type Tree {
  best: Solution?,

  // The best solution's cost, or until there is one, more than any could cost.
  cutoff: Int,
  waiting: Heap<Branch> = Heap(),
  dives: Size = 0,

  // Each of these is partway through a branch.
  lanes: List<Lane> = [],
  lanes_made: Int = 0,

  // What the lanes found in the branches that they're done with.
  notes: List<Note> = [],

  // The lowest bound of the lanes that have been let go.
  retired_bound: Int = Int.max_value(),
}

pub fn Tree.new(problem: Problem) -> Tree {
  root = Branch.root(problem)
  best = root.scope(problem).draft.finish_greedily(problem)
  var tree = Tree { best, cutoff: best?.cost else problem.cost_ceiling() }
  tree.waiting.push(root, is_more_promising)
  tree
}

// A tree with nothing to search.
pub fn Tree.empty() -> Tree { Tree { best: none, cutoff: 0 } }

fn Tree.has_branches(self) -> Bool { @waiting.peek() is some(first) and first.bound < @cutoff }

pub fn Tree.is_finished(self) -> Bool { @lanes.is_empty() and not @has_branches() }

// How many lanes it would use, if it had them all to itself.
pub fn Tree.lanes_wanted(self) -> Int { 1 + @dives / dives_per_lane }

// Hands out up to `most` lanes, with the best waiting branches dealt among them. New lanes are
// dealt to first, since the others have work already.
pub fn Tree.deal(edit self, most: Size) -> List<Lane> {
  claim result.size <= min(most, (old self).lanes_wanted())

  count = min(most, @lanes_wanted())
  var lanes =
    List.filled_by(max(count - @lanes.size, 0), index => Lane.new(@lanes_made + index, @cutoff))
  @lanes_made += lanes.size
  lanes.append(@lanes.split_off(max(@lanes.size - count, 0)))
  for _ in 0..branches_per_lane {
    for edit lane in lanes {
      if @waiting.pop(is_more_promising) is some(next) { lane.give(next) }
    }
  }

  lanes.retain(lane => not lane.is_idle())
  lanes
}

pub fn Tree.gather(edit self, take lane: Lane) {
  if lane.found is some(found) and found.cost < @cutoff {
    @cutoff = found.cost
    @best = found
  }

  @dives += lane.take_dives()
  for one in take lane.take_waiting() { @waiting.push(one, is_more_promising) }
  @lanes.push(lane)
}

// Tells every lane the cost to beat, and lets go of those that then have nothing to do.
pub fn Tree.share_cutoff(edit self) {
  for edit lane in @lanes {
    lane.lower_cutoff(@cutoff)
    @notes.append(lane.take_notes())
    if lane.is_idle() { @retired_bound = min(@retired_bound, lane.bound()) }
  }

  @lanes.retain(lane => not lane.is_idle())
}

pub fn Tree.finding(self) -> Finding {
  var bound = min(min(@cutoff, @retired_bound), @waiting.peek()?.bound else @cutoff)
  for lane in @lanes { bound = min(bound, lane.bound()) }
  match @best {
    some(solution) => :solved(solution, bound)
    none => if bound == @cutoff { :impossible } else { :unknown }
  }
}

// The reasons for the finding's bound.
pub fn Tree.into_notes(take self) -> List<Note> {
  take @notes + @lanes.filter_map(lane => lane.unfinished_note())
}
