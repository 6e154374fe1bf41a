// barcut [JOB] [--budget STEPS] [--threads N]
//
// Finds a cheap way to cut reinforcing bars from stock lengths.
import cli
import io
import system
import ./job { House }
import ./job_file
import ./plan
import ./planner { Answer, NoPlan }
import ./report
import ./schedule
import ./search { Threads }

// Finds a cheap way to cut reinforcing bars, and prints a shopping list and cutting diagrams.
data Options {
  job: cli.File?,          // the job, which is read from standard input if no file is named
  budget: Size = 100_000,  // the most steps that the search may take
  threads: Threads?,       // use at most N threads, and not every core
}

Options is cli.Cli {
  job as "JOB", budget as "--budget STEPS", threads as "--threads N"
}

table Exit    | code: u8 {
  impossible  | 1
  bad_input   | 2
  output_lost | 3
  not_found   | 4
}

data Failure { exit: Exit, message: Text }

fn read_input(file: cli.File?) -> List<u8> {
  var reader = io.reader_or_stdin(file?.path())
  reader.read_all()
}

fn explain(reason: NoPlan) -> Failure {
  claim (result.exit == :impossible) == (reason is :nothing_fits(_) | :too_few_offcuts(_))

  match reason {
    :nothing_fits(piece) => Failure {
      exit: :impossible,
      message: "no {report.millimetres(piece.diameter)} bar or offcut is long enough for a piece of {piece.length} mm",
    }
    :too_few_offcuts(diameter) => Failure {
      exit: :impossible,
      message: "there are too few {report.millimetres(diameter)} offcuts for the pieces that no bar on sale can hold",
    }
    :not_found(diameter) => Failure {
      exit: :not_found,
      message: "no plan was found for the {report.millimetres(diameter)} pieces, but a larger --budget may find one",
    }
    :too_large(diameter) => Failure {
      exit: :not_found,
      message: "no plan was found for the {report.millimetres(diameter)} pieces, and the job is too large to search any further",
    }
  }
}

fn output_for(house: House, answer: Answer) -> Text {
  claim result
    == if house.stages.is_empty() {
      report.full(answer)
    } else {
      report.in_stages(answer, house.stages, schedule.of(house, answer.plan))
    }

  if house.stages.is_empty() { return report.full(answer) }
  report.in_stages(answer, house.stages, schedule.of(house, answer.plan))
}

fn run(options: Options) {
  // What's printed is the report of a checked answer, for the job that was read and its budget.
  claim before job_file.parse(text) {
    any read_input(_) returned input { text == input }
  }

  claim before planner.find_plan(asked, budget, _) {
    budget == options.budget and any job_file.parse(_) returned parsed { asked == parsed.job }
  }

  claim if succeeds {
    any job_file.parse(_) returned parsed {
      any planner.find_plan(_, _, _) returned found { io.printed() == output_for(parsed, found) }
    }
  }

  claim if fails Failure { exit: :impossible, .. } {
    any job_file.parse(_) returned parsed { plan.is_impossible(parsed.job) }
  }

  input = read_input(options.job) catch e { fail Failure { exit: :bad_input, message: "{e}" } }
  house = job_file.parse(input) catch bad {
    fail Failure { exit: :bad_input, message: "line {bad.number}: {bad.mistake.message}" }
  }

  answer = planner.find_plan(house.job, options.budget, options.threads) catch e { fail explain(e) }
  output = output_for(house, answer)
  io.with_stdout(add => add(output)) catch e {
    fail Failure { exit: :output_lost, message: "the output is incomplete: {e.text()}" }
  }
}

fn main() -> u8 {
  options = cli.read<Options>("barcut") catch e { return cli.report(e) }
  run(options) catch failure {
    return io.report(failure.exit.code, "barcut: {system.unquoted_line(failure.message)}")
  }

  0
}
