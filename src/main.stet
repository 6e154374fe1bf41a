// barcut [JOB] [--budget STEPS] [--threads N] [--after N]
//
// Finds a cheap way to cut reinforcing bars from stock lengths.
import cli
import io
import system
import ./job { House }
import ./job_file
import ./plan
import ./planner { Answer, NoPlan }
import ./report
import ./search { Threads }
import ./stages/remainder
import ./stages/schedule

// Finds a cheap way to cut reinforcing bars, and prints a shopping list and cutting diagrams.
data Options {
  job: cli.File?,          // the job, which is read from standard input if no file is named
  budget: Size = 100_000,  // the most steps that the search may take
  threads: Threads?,       // use at most N threads, and not every core
  after: Text?,            // print only the job that remains once stages 1 to N are cut
}

Options is cli.Cli {
  job as "JOB", budget as "--budget STEPS", threads as "--threads N", after as "--after N"
}

table Exit    | code: u8 {
  impossible  | 1
  bad_input   | 2
  output_lost | 3
  not_found   | 4
}

data Failure { exit: Exit, message: Text }

fn read_input(file: cli.File?) -> List<u8> {
  var reader = io.reader_or_stdin(file?.path())
  reader.read_all()
}

fn explain(reason: NoPlan) -> Failure {
  claim (result.exit == :impossible) == (reason is :nothing_fits(_) | :too_few_offcuts(_))

  match reason {
    :nothing_fits(piece) => Failure {
      exit: :impossible,
      message: "no {report.millimetres(piece.diameter)} bar or offcut is long enough for a piece of {piece.length} mm",
    }
    :too_few_offcuts(diameter) => Failure {
      exit: :impossible,
      message: "there are too few {report.millimetres(diameter)} offcuts for the pieces that no bar on sale can hold",
    }
    :not_found(diameter) => Failure {
      exit: :not_found,
      message: "no plan was found for the {report.millimetres(diameter)} pieces, but a larger --budget may find one",
    }
    :too_large(diameter) => Failure {
      exit: :not_found,
      message: "no plan was found for the {report.millimetres(diameter)} pieces, and the job is too large to search any further",
    }
  }
}

fn stages_done(house: House, word: Str) -> Size {
  claim if succeeds {
    parsed_int(word) == result and 1 <= result <= house.stage_count()
  }

  if word.to_int() is some(number) and 1 <= number <= house.stage_count() { return number }
  fail Failure {
    exit: :bad_input,
    message: "there's no such stage: --after takes a number from 1 to {house.stage_count()}",
  }
}

fn output_for(house: House, answer: Answer, done: Size?) -> Text {
  claim result == match done {
    some(count) =>
      job_file.text_of(remainder.after(house, schedule.of(house, answer.plan)[..count]))
    none if house.stages.is_empty() => report.full(answer, house.scrap)
    none => report.in_stages(answer, house.stages, schedule.of(house, answer.plan), house.scrap)
  }

  if done is none and house.stages.is_empty() { return report.full(answer, house.scrap) }
  stages = schedule.of(house, answer.plan)
  match done {
    some(count) => job_file.text_of(remainder.after(house, stages[..count]))
    none => report.in_stages(answer, house.stages, stages, house.scrap)
  }
}

fn run(options: Options) {
  // What's printed comes from a checked answer, for the job that was read and its budget.
  claim before planner.find_plan(asked, budget, _) {
    budget == options.budget and any read_input(_) returned input {
      any job_file.parse(text) returned parsed { text == input and asked == parsed.job }
    }
  }

  claim before output_for(house, answer, done) {
    (any read_input(_) returned input {
      any job_file.parse(text) returned parsed { text == input and house == parsed }
    })
      and (any planner.find_plan(_, _, _) returned found { identical(answer, found) })
      and answer.plan.job == house.job
      and match options.after {
        some(word) => done is some(count) and parsed_int(word) == count
        none => done is none
      }
  }

  claim if succeeds {
    any output_for(_, _, _) returned output { io.printed() == output }
  }

  // An empty job is bad input, whatever the options are, and nothing is printed.
  claim if any read_input(_) returned input { job_file.says_nothing(job_file.lines_of(input)) } {
    (fails Failure { exit: :bad_input, .. }) and io.printed() == ""
  }

  claim if fails Failure { exit: :impossible, .. } {
    any read_input(_) returned input {
      any job_file.parse(text) returned parsed { text == input and plan.is_impossible(parsed.job) }
    }
  }

  input = read_input(options.job) catch e { fail Failure { exit: :bad_input, message: "{e}" } }
  house = job_file.parse(input) catch e {
    message: Text = match e {
      job_file.BadLine(bad) => "line {bad.number}: {bad.mistake.message}"
      job_file.EmptyJob(_) => "the job is empty"
    }

    fail Failure { exit: :bad_input, message }
  }

  done: Size? = if options.after is some(word) { stages_done(house, word) } else { none }
  answer = planner.find_plan(house.job, options.budget, options.threads) catch e { fail explain(e) }
  output = output_for(house, answer, done)
  io.with_stdout(add => add(output)) catch e {
    fail Failure { exit: :output_lost, message: "the output is incomplete: {e.text()}" }
  }
}

fn main() -> u8 {
  options = cli.read<Options>("barcut") catch e { return cli.report(e) }
  run(options) catch failure {
    return io.report(failure.exit.code, "barcut: {system.unquoted_line(failure.message)}")
  }

  0
}
