// Takes a job to a checked plan.
import ./draft { Draft }
import ./job { Diameter, Job, Piece }
import ./plan { Layout, Plan }
import ./problem

pub type NoPlan =
  | nothing_fits(Piece)  // No bar or offcut can hold this piece.
  | not_found(Diameter)  // There may be a plan, but none was found.

pub fn find_plan(job: Job) -> Plan {
  if piece_without_stock(job) is some(piece) { fail NoPlan.nothing_fits(piece) }

  var layouts = List<Layout>()
  for one in problem.split(job) {
    solution = Draft.new(one).finish_greedily(one) else fail NoPlan.not_found(one.diameter)
    layouts.append(one.layouts(job, solution.batches))
  }

  Plan.checked(job, layouts) else panic("the search made a plan that breaks the rules")
}

fn piece_without_stock(job: Job) -> Piece? {
  job.pieces.first_where(piece => {
    not job.stock.any(stock => stock.diameter == piece.diameter and stock.length >= piece.length)
  })
}
