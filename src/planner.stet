// Takes a job to a checked plan.
import ./certificate { Note }
import ./job { Diameter, Job, Money, Piece }
import ./plan { Layout, Plan }
import ./problem { Problem }
import ./search { Threads }
import ./verifier

// No plan costs less than `bound`.
pub data Answer { plan: Plan, bound: Money, steps: Int }

pub fn Answer.is_cheapest(self) -> Bool { @bound == @plan.cost }

pub type NoPlan =
  | nothing_fits(Piece)        // No bar or offcut can hold this piece.
  | too_few_offcuts(Diameter)  // It's proved that there's no plan.
  | not_found(Diameter)        // There may be a plan, but the budget ran out first.

pub fn find_plan(job: Job, budget: Size, threads: Threads?) -> Answer {
  // A Plan is valid for its own job, so this makes it valid for the one that was asked for.
  claim if succeeds { result.plan.job == job and result.steps <= budget }

  if piece_without_stock(job) is some(piece) { fail NoPlan.nothing_fits(piece) }

  problems = problem.split(job)
  outcome = search.search(problems, budget, threads)
  if outcome.findings.find_where(finding => finding is :impossible) is some(index) {
    confirm(problems[index], problems[index].cost_ceiling(), outcome.notes[index], threads)
    fail NoPlan.too_few_offcuts(problems[index].diameter)
  }

  var layouts = List<Layout>(), cents = 0
  for index, one in problems {
    :solved(solution, bound) = outcome.findings[index] else fail NoPlan.not_found(one.diameter)
    layouts.append(one.layouts(job, solution.batches.list()))
    confirm(one, bound, outcome.notes[index], threads)
    cents += bound
  }

  checked = Plan.checked(job, layouts) else panic("the search made a plan that breaks the rules")
  if cents > checked.cost.units { panic("the search's lower bound is above its own plan") }
  Answer { plan: checked, bound: Money.units(cents), steps: outcome.steps }
}

fn confirm(one: Problem, bound: Int, notes: [Note], threads: Threads?) {
  if not verifier.confirms(one, bound, notes, threads) {
    panic("the search's notes don't bear out its bound")
  }
}

fn piece_without_stock(job: Job) -> Piece? {
  job.pieces.first_where(piece => {
    not job.stock.any(stock => stock.diameter == piece.diameter and stock.length >= piece.length)
  })
}
