// These tests run the real main on a simulated machine.
import server/scenarios { CommandResult, run_command }

const shed = """
  bar 12 6000 7.40
  piece 12 2450 4 footing
  """

fn with_tool(scene: fn()) {
  scenarios.run(main, autostart: false, files: [("shed.txt", shed)], scene)
}

test "the job comes from a file or from standard input" with scenarios {
  with_tool(() => {
    expect run_command("shed.txt") == CommandResult { stdout: "4 pieces\n" }
    expect run_command("", input: shed) == run_command("shed.txt")
  })
}

test "bad input is refused" with scenarios {
  with_tool(() => {
    expect run_command("x")
      == CommandResult { exit_code: 2, stderr: "barcut: \"x\": no such file or folder\n" }
    expect run_command("", input: "\nbar 12 6000") == CommandResult {
      exit_code: 2,
      stderr: "barcut: line 2: expected bar DIAMETER LENGTH PRICE\n",
    }
  })
}
