// Where the job comes from, and when a larger budget is advised. end_to_end/ has the rest of the
// command's tests.
import random
import server/scenarios { CommandResult, run_command, write_file }
import ./end_to_end/helpers { shed, shed_plan, with_tool }
import ./job { Job, Stock }
import ./samples

test "the job comes from a file or from standard input" with scenarios {
  with_tool(() => {
    expect run_command("shed.txt") == CommandResult { stdout: shed_plan }
    expect run_command("", input: shed) == run_command("shed.txt")
  })
}

test "a file from Windows is read, with its comments, an exponent and a # in a name"
    with scenarios {
  job = "\u{feff}kerf 0\r\nbar 9.5 6000 4.1e0\r\nbar 9.5 12000 1000000000 # sold out\r\n"
    + "piece 9.5 2000 2 lintel#2\r\npiece 9.5 1000 2 #4 tie\r\n"
  printed = """
    Shopping list
      Bars  Diameter   Length  Price  Cost
         1    9.5 mm  6000 mm   4.10  4.10
                               Total  4.10

    This is the cheapest plan, as the search proved in 0 steps.

    Cutting diagrams, allowing 0 mm for each saw cut

    9.5 mm steel: 1 new bar of 6000 mm
      [==========2000==========|==========2000==========|====1000====|====1000====]
      2 x 2000 mm  lintel#2
      2 x 1000 mm
      nothing left over

    """
  with_tool(() => {
    write_file("job.txt", job)
    expect run_command("job.txt --threads 2") == CommandResult { stdout: printed }
  })
}

// The report, or else why there's no plan. It leaves out the count of steps, since a lane may
// finish its branch after the plan is proved cheapest.
fn said_of(asked: Job, budget: Size) -> Text {
  answer = planner.find_plan(asked, budget, none) catch reason { return explain(reason).message }
  report.full(answer, none).replace(answer.steps.with_noun("step", "steps"), "N steps")
}

test "a larger budget is advised when it may help, and never when it can't run out" (seed: u64) {
  set_time_limit(120s)
  var rng = random.new(seed)
  var asked = samples.small_job(seed)
  if rng.chance(0.2) {
    asked.stock.grow_by(10_000, Stock { diameter: 10, length: 1, source: :offcuts(1) })
  }

  (hurried, unhurried) = (said_of(asked, rng.below(3)), said_of(asked, 100_000_000))
  expect not unhurried.contains("--budget")
  expect hurried.contains("--budget") or hurried == unhurried
}

test "a plan that's proved cheapest partway through a branch is final" {
  asked = samples.small_job(261993005066)
  expect said_of(asked, 1).contains("cheapest") and said_of(asked, 1) == said_of(asked, 100)
}
