// Takes a job to a checked plan.
part proofs/planner

import ./certificate { Note }
import ./cutting { Bar, Cutting }
import ./job { Diameter, Job, Money, Piece }
import ./lemmas
import ./plan { Layout, Plan, Rival, Run }
import ./price_check
import ./problem { Problem }
import ./search { Threads }
import ./sharing
import ./sparing
import ./sparing_check
import ./verifier

pub type Answer {
  pub readonly plan: Plan,
  pub readonly bound: Money,
  pub readonly steps: Int,
  pub readonly is_final: Bool,  // No larger budget would change it.
}
  claim plan.none_is_cheaper(@plan.job, @bound.units) and @bound <= @plan.cost
  claim plan.has_no_repeats(@plan.layouts)
  claim plan.never_overpays(@plan.job, @plan.layouts)
  claim plan.spares_offcuts(@plan.job, @plan.layouts)

pub fn Answer.is_cheapest(self) -> Bool {
  claim if result { plan.none_is_cheaper(@plan.job, @plan.cost.units) }

  @bound == @plan.cost
}

pub type NoPlan =
  | nothing_fits(Piece)        // No bar or offcut can hold this piece.
  | too_few_offcuts(Diameter)  // It's proved that there's no plan.
  | not_found(Diameter)        // There may be a plan, but the budget ran out first.
  | too_large(Diameter)        // There may be a plan, but no budget would find it.

pub fn find_plan(job: Job, budget: Size, threads: Threads?) -> Answer {
  // A Plan is valid for its own job, so this makes it valid for the one that was asked for.
  claim if succeeds { result.plan.job == job and result.steps <= budget }
  claim if fails NoPlan.nothing_fits(_) { plan.is_impossible(job) }
  claim if fails NoPlan.too_few_offcuts(_) { plan.is_impossible(job) }

  if piece_without_stock(job) is some(piece) { fail NoPlan.nothing_fits(piece) }

  problems = problem.split(job)
  outcome = search.search(problems, budget, threads)
  if outcome.findings.find_where(finding => finding is :impossible) is some(index) {
    ceiling = problems[index].cost_ceiling()
    confirm(problems[index], ceiling, outcome.notes[index], threads)
    proof nothing_is_over_the_ceiling(job, problems[index], ceiling)
    fail NoPlan.too_few_offcuts(problems[index].diameter)
  }

  var layouts = List<Layout>(), cents = 0
  for index, one in problems {
    // Diameters share no steel, so their bounds add up.
    invariant cost_at_least(job, problems[..index], cents)

    :solved(solution, bound) = outcome.findings[index] else {
      if outcome.is_finished[index] { fail NoPlan.too_large(one.diameter) }
      fail NoPlan.not_found(one.diameter)
    }

    layouts.append(one.layouts(job, solution.batches.list()))
    confirm(one, bound, outcome.notes[index], threads)
    proof bounds_add_up(job, problems[..index + 1], cents, bound)
    cents += bound
  }

  proof other_steel_only_adds(job, problems[..problems.size], cents)

  layouts = sharing.gather_alike(job, sparing.spare_offcuts(job, layouts)).layouts
  checked = Plan.checked(job, layouts) else panic("the search made a plan that breaks the rules")
  if not price_check.passes(checked) { panic("a bar is bought where a cheaper one would do") }
  if not sparing_check.passes(checked) { panic("an offcut that could be spared is still cut") }
  if cents > checked.cost.units { panic("the search's lower bound is above its own plan") }
  is_final = not outcome.is_finished.has(false)
  Answer { plan: checked, bound: Money.units(cents), steps: outcome.steps, is_final }
}

fn confirm(one: Problem, bound: Int, notes: [Note], threads: Threads?) {
  claim cutting.none_is_under(one, bound)

  if not verifier.confirms(one, bound, notes, threads) {
    panic("the search's notes don't bear out its bound")
  }
}

fn piece_without_stock(job: Job) -> Piece? {
  claim if result is not none { plan.is_impossible(job) }

  index = try job.pieces.find_where(piece => {
    not job.stock.any(stock => stock.diameter == piece.diameter and stock.length >= piece.length)
  })

  proof piece_needs_stock(job, index)
  job.pieces[index]
}
