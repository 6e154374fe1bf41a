// The tests in this folder run the real main on a simulated machine, with a file for each subject.
// These are the helpers and jobs that several of them share.
import server/scenarios { CommandResult, run_command }
import ../main

pub fn with_tool(scene: fn()) {
  scenarios.run(main.main, autostart: false, files: [("shed.txt", shed)], scene)
}

pub fn expect_plan(options: Str, job: Str, printed: Str) {
  with_tool(() => {
    expect run_command(options, input: job) == CommandResult { stdout: printed }
  })
}

pub const shed = """
  bar 12 6000 7.40
  piece 12 2450 4 footing
  """

pub const shed_plan = """
  Shopping list
    Bars  Diameter   Length  Price   Cost
       2     12 mm  6000 mm   7.40  14.80
                             Total  14.80

  This is the cheapest plan, as the search proved in 0 steps.

  Cutting diagrams, allowing 3 mm for each saw cut

  12 mm steel: 2 new bars of 6000 mm
    [=============2450=============|=============2450=============|.............]
    2 x 2450 mm  footing
    1094 mm left over

  """

pub const footings = """
  bar 12 6000 7.40
  stage footings
  piece 12 2450 4 footing
  piece 12 5800 1 long wall
  stage columns
  piece 12 900 2 starter
  """
