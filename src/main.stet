// barcut [JOB]
//
// Finds a cheap way to cut reinforcing bars from stock lengths.
import cli
import io
import system
import ./job_file

// Finds a cheap way to cut reinforcing bars, and prints a shopping list and cutting diagrams.
data Options {
  job: cli.File?,  // the job, which is read from standard input if no file is named
}

Options is cli.Cli { job as "JOB" }

table Exit    | code: u8 {
  bad_input   | 2
  output_lost | 3
}

data Failure { exit: Exit, message: Text }

fn read_input(file: cli.File?) -> List<u8> {
  var reader = io.reader_or_stdin(file?.path())
  reader.read_all()
}

fn run(options: Options) {
  input = read_input(options.job) catch e { fail Failure { exit: :bad_input, message: "{e}" } }
  job = job_file.parse(input) catch bad {
    fail Failure { exit: :bad_input, message: "line {bad.number}: {bad.mistake.message}" }
  }

  output = "{job.pieces.sum(piece => piece.count)} pieces\n"
  io.with_stdout(add => add(output)) catch e {
    fail Failure { exit: :output_lost, message: "the output is incomplete: {e.text()}" }
  }
}

fn main() -> u8 {
  options = cli.read<Options>("barcut") catch e { return cli.report(e) }
  run(options) catch failure {
    return io.report(failure.exit.code, "barcut: {system.unquoted_line(failure.message)}")
  }

  0
}
