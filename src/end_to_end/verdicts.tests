// What's said of a job that has no plan, or of a plan that isn't proved cheapest.
import server/scenarios { CommandResult, run_command }
import ./helpers { with_tool }

test "a piece that no stock of its diameter can hold makes the job impossible" with scenarios {
  with_tool(() => {
    expect run_command("", input: "bar 8 6000 3\nbar 10 9000 5\npiece 8 6001 1") == CommandResult {
      exit_code: 1,
      stderr: "barcut: no 8 mm bar or offcut is long enough for a piece of 6001 mm\n",
    }
  })
}

test "too few offcuts make the job impossible, but only once that's proved" with scenarios {
  job = "bar 8 6000 3\noffcut 8 7000\npiece 8 6500 2"
  with_tool(() => {
    expect run_command("", input: job) == CommandResult {
      exit_code: 1,
      stderr: "barcut: there are too few 8 mm offcuts for the pieces that no bar on sale can hold\n",
    }

    expect run_command("--budget 0", input: job) == CommandResult {
      exit_code: 4,
      stderr: "barcut: no plan was found for the 8 mm pieces, but a larger --budget may find one\n",
    }
  })
}

test "a plan isn't called cheapest before that's proved, even if it is" with scenarios {
  job = "bar 12 6000 7.40\npiece 12 3500 3"
  printed = """
    Shopping list
      Bars  Diameter   Length  Price   Cost
         3     12 mm  6000 mm   7.40  22.20
                               Total  22.20

    This is the best plan found in 0 steps, and a larger --budget may improve it.
    No plan costs less than 14.80, so at most 7.40 could be saved.

    Cutting diagrams, allowing 3 mm for each saw cut

    12 mm steel: 3 new bars of 6000 mm
      [===================3500====================|...............................]
      1 x 3500 mm
      2497 mm left over

    """
  with_tool(() => {
    expect run_command("--budget 0", input: job) == CommandResult { stdout: printed }
    expect run_command("", input: job).stdout.contains("This is the cheapest plan")
  })
}

test "a job that's too large to search isn't told to try a larger budget" with scenarios {
  scraps = "offcut 8 200\n".repeat(10_001)
  with_tool(() => {
    output = run_command("", input: "{scraps}bar 8 6000 3\npiece 8 3500 3").stdout
    expect output.contains(
      "This is the best plan found in 1 step. The job is too large to search any further.\n"
        + "No plan costs less than 0.00, so at most 9.00 could be saved.\n"
    )

    expect run_command("", input: "{scraps}offcut 8 7000\npiece 8 6500 2") == CommandResult {
      exit_code: 4,
      stderr: "barcut: no plan was found for the 8 mm pieces, and the job is too large to search any further\n",
    }
  })
}
