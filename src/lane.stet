// Searches some branches of one problem, a step at a time. A lane shares nothing as it runs, so
// what it does depends only on what it was given, and not on which thread runs it or when.
import ./branch { Branch, Scope, is_more_promising }
import ./certificate { ForkId, Note, Split }
import ./dear_bars { DearBars }
import ./draft { Solution }
import ./knapsack { Knapsack }
import ./problem { Problem }
import ./relaxation { Relaxation }
import ./valuation { Effort }

const work_per_branch = 10_000

// The branch that's being worked on.
data Visit { branch: Branch, relaxation: Relaxation }

fn Visit.bound(self) -> Int { max(@branch.bound, @relaxation.bound) }

fn Visit.note(self, take split: Split?) -> Note {
  evidence = if @relaxation.bound > @branch.bound { @relaxation.evidence } else { none }
  Note { address: @branch.address(), evidence, split }
}

pub type Lane {
  // Only a plan that costs less than this is wanted.
  pub readonly cutoff: Int,

  // The last plan that this lane found.
  pub readonly found: Solution? = none,

  // How many dives it has begun from a waiting branch.
  dives: Int = 0,

  // The name for its next fork, and what it has found in the branches that it's done with.
  next_fork: ForkId,
  notes: List<Note> = [],

  visit: Visit? = none,
  waiting: Heap<Branch> = Heap(),
  sack: Knapsack = Knapsack.new(),

  // The lowest bound of a branch that was too large to solve, or that couldn't be divided.
  skipped_bound: Int = Int.max_value(),

  // Work that's been done beyond what the steps so far have paid for.
  debt: Int = 0,
}

// Each of a problem's lanes needs a number of its own.
pub fn Lane.new(number: Int, cutoff: Int) -> Lane {
  Lane { cutoff, next_fork: ForkId { lane: number, number: 0 } }
}

pub fn Lane.give(edit self, take branch: Branch) {
  if branch.bound < @cutoff { @waiting.push(branch, is_more_promising) }
}

pub fn Lane.take_waiting(edit self) -> List<Branch> { replace(edit @waiting, Heap()).into_list() }

// Returns the number of dives since the last call.
pub fn Lane.take_dives(edit self) -> Int { replace(edit @dives, 0) }

pub fn Lane.take_notes(edit self) -> List<Note> { replace(edit @notes, []) }

// What it has found so far in the branch in hand.
pub fn Lane.unfinished_note(self) -> Note? { @visit.map(visit => visit.note(none)) }

// Abandons the branch in hand, if it can't beat a plan that another lane has found.
pub fn Lane.lower_cutoff(edit self, cutoff: Int) {
  @cutoff = min(@cutoff, cutoff)
  if @visit is some(visit) and visit.bound() >= @cutoff {
    @notes.push(visit.note(none))
    @visit = none
  }
}

pub fn Lane.is_idle(self) -> Bool { @visit is none and @waiting.is_empty() }

// No plan in the branches that this lane was given costs less than this.
pub fn Lane.bound(self) -> Int {
  var bound = min(min(@cutoff, @skipped_bound), @waiting.peek()?.bound else @cutoff)
  if @visit is some(visit) { bound = min(bound, visit.bound()) }

  bound
}

// Takes up to `steps` steps, and returns how many it took.
pub fn Lane.run(edit self, problem: Problem, steps: Size, effort: Effort) -> Int {
  claim 0 <= result <= steps
  claim result == steps or @is_idle()
  claim if result == 0 { identical(self, old self) }

  for taken in 0..steps {
    if @is_idle() { return taken }
    @debt -= effort.work_per_step
    while @debt < 0 and not @is_idle() { @advance(problem, effort) }
    @debt = max(@debt, 0)
  }

  steps
}

fn Lane.advance(edit self, problem: Problem, effort: Effort) {
  if edit @visit is some(visit) and not visit.relaxation.is_solved {
    visit.relaxation.advance(problem, @cutoff, effort, edit @sack, edit @debt)
  } else if @visit.take() is some(visit) {
    @finish(problem, visit, effort)
  } else if @waiting.pop(is_more_promising) is some(next) {
    @dives += 1
    @begin(problem, next)
  }
}

fn Lane.begin(edit self, problem: Problem, take branch: Branch) {
  @debt += work_per_branch
  if branch.bound >= @cutoff { return }

  if branch.spend_ration() is some(children) {
    @dive(problem, children)
    return
  }

  var scope = branch.scope(problem)
  if scope.draft.is_complete() {
    @offer(scope.draft.finish_greedily(problem))
  } else if relaxation.fits_in_memory(scope.draft) {
    @rule_out_dear_bars(problem, edit branch, edit scope)
    Scope { draft, bans } = take scope
    relaxed = Relaxation.new(problem, draft, bans, branch.hints(), @cutoff, edit @debt)
    @visit = Visit { branch, relaxation: relaxed }
  } else {
    @skipped_bound = min(@skipped_bound, branch.bound)
  }
}

// This adds nothing to the debt. dear_bars.stet says why.
fn Lane.rule_out_dear_bars(edit self, problem: Problem, edit branch: Branch, edit scope: Scope) {
  dear = DearBars.of(problem, @cutoff)
  for index, kind in problem.kinds {
    if not dear.should_rule_out(kind, scope.draft.supplies[index], scope.draft.spent) { continue }
    @notes.push(branch.buy_no_more(@next_fork, edit scope, index))
    @next_fork.number += 1
  }
}

fn Lane.finish(edit self, problem: Problem, visit: Visit, effort: Effort) {
  bound = visit.bound()
  if bound >= @cutoff {
    @notes.push(visit.note(none))
    return
  }

  @debt += work_per_branch
  shares = visit.relaxation.shares()
  @offer(branch.round_off(problem, visit.relaxation.draft, shares))
  divided =
    visit.branch.divide(@next_fork, problem, visit.relaxation, shares, @cutoff, effort, edit @debt)
  @next_fork.number += 1
  @notes.push(
    visit.note(divided.map(children => branch.split_into(children, visit.relaxation, bound)))
  )
  match take divided {
    some(children) => @dive(problem, children)
    none => @skipped_bound = min(@skipped_bound, bound)
  }
}

// Goes on with the first child, and leaves the others waiting.
fn Lane.dive(edit self, problem: Problem, take children: List<Branch>) {
  first = children.remove(0)
  for child in take children { @give(child) }
  @begin(problem, first)
}

fn Lane.offer(edit self, take solution: Solution?) {
  if solution is some(found) and found.cost < @cutoff {
    @cutoff = found.cost
    @found = found
  }
}
