// Jobs and options that are bad input.
import server/scenarios { CommandResult, run_command }
import ./helpers { footings, shed, with_tool }

test "bad input is refused" with scenarios {
  with_tool(() => {
    expect run_command("x")
      == CommandResult { exit_code: 2, stderr: "barcut: \"x\": no such file or folder\n" }
    expect run_command("", input: "\nbar 12 6000") == CommandResult {
      exit_code: 2,
      stderr: "barcut: line 2: expected bar DIAMETER LENGTH PRICE\n",
    }
  })
}

test "an empty job is refused, with or without --after" with scenarios {
  options = each("", "--after 1", "--after 2")
  job = each("", "\u{feff}\r\n", "# My house\n\n   \n  # piece 12 900 2\n")
  with_tool(() => {
    expect run_command(options, input: job)
      == CommandResult { exit_code: 2, stderr: "barcut: the job is empty\n" }
  })
}

test "a job with no pieces isn't empty, since --after prints those" with scenarios {
  printed = """
    Shopping list
      Nothing to buy.

    This is the cheapest plan, as the search proved in 0 steps.

    Nothing to cut.

    """
  with_tool(() => {
    rest = run_command("--after 1", input: "offcut 12 1000\npiece 12 1000 1\n")
    expect rest == CommandResult { stdout: "kerf 3\n" }
    expect run_command("", input: rest.stdout) == CommandResult { stdout: printed }
  })
}

test "a third decimal is refused in a price or a diameter, even if it's 0" with scenarios {
  with_tool(() => {
    expect run_command("", input: "bar 12 6000 950\nbar 12 12000 2.000\npiece 12 2450 4\n")
      == CommandResult {
        exit_code: 2,
        stderr: "barcut: line 2: a price is from 0 to 1000000000, with at most two decimals, such as 7.40\n",
      }

    expect run_command("", input: "bar 12 6000 7.40\npiece 12.000 2450 4\n") == CommandResult {
      exit_code: 2,
      stderr: "barcut: line 2: a diameter is millimetres, from 0.01 to 1000, such as 12 or 9.5\n",
    }
  })
}

test "a file whose lines end in CR alone is refused, and isn't read as one line" with scenarios {
  with_tool(() => {
    commented = run_command("", input: "# shed\rbar 12 6000 7.40\rpiece 12 2450 4\r")
    expect commented.exit_code == 2 and commented.stdout == ""

    named = run_command("", input: "{shed}\rpiece 12 900 30 starter\r")
    expect named.exit_code == 2 and named.stderr.starts_with("barcut: line 2: ")
  })
}

test "a piece before the first stage, or a stage with no pieces, is refused" with scenarios {
  early = "{shed}\nstage columns\npiece 12 900 2 starter\n"
  empty = """
    bar 12 6000 7.40
    stage footings
    piece 12 2450 4 footing
    stage columns
    stage beams
    piece 12 900 2 lintel
    """
  with_tool(() => {
    expect run_command("", input: early) == CommandResult {
      exit_code: 2,
      stderr: "barcut: line 2: this piece comes before the first stage\n",
    }

    expect run_command("", input: empty)
      == CommandResult { exit_code: 2, stderr: "barcut: line 4: this stage has no pieces\n" }
  })
}

test "a stage can't have an earlier one's name, however it's spaced" with scenarios {
  job = """
    bar 12 6000 7.40
    stage ground floor
    piece 12 900 2
    stage ground  floor # again
    piece 12 800 1
    """
  with_tool(() => {
    expect run_command("", input: job)
      == CommandResult { exit_code: 2, stderr: "barcut: line 4: an earlier stage has this name\n" }
  })
}

test "a wrong or second scrap line is refused, and an unknown line is told of scrap"
    with scenarios {
  (job, message) = each(
    (
      "scrap 300\nbar 12 6000 7.40\nscrap 300\npiece 12 900 2\n",
      "line 3: the scrap length is given twice",
    ),
    (
      "bar 12 6000 7.40\nscrap 0\npiece 12 900 2\n",
      "line 2: a length is whole millimetres, from 1 to 1000000",
    ),
    ("scraps 300\n", "line 1: a line begins with kerf, scrap, bar, offcut, piece or stage"),
  )

  with_tool(() => {
    expect run_command("", input: job)
      == CommandResult { exit_code: 2, stderr: "barcut: {message}\n" }
  })
}

test "a budget can't be negative, and there's at least one thread" with scenarios {
  option = each("--budget -1", "--budget lots", "--threads 0")
  with_tool(() => {
    result = run_command("shed.txt {option}")
    expect result.exit_code == 2 and result.stdout == ""
  })
}

test "--after needs the number of a stage, even if the job has no plan" with scenarios {
  number = each("3", "0", "-1", "1.5", "footings", "99999999999999999999")
  refusal = CommandResult {
    exit_code: 2,
    stderr: "barcut: there's no such stage: --after takes a number from 1 to 2\n",
  }

  with_tool(() => {
    expect run_command("--after {number}", input: footings) == refusal
    expect run_command("--after {number}", input: "{footings}\npiece 12 7000 1") == refusal
    expect run_command("--after 1", input: "{footings}\npiece 12 7000 1").exit_code == 1
    expect run_command("--after 2", input: shed).stderr.contains("no such stage")
  })
}
