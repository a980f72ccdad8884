// fairmark EXERCISES SUBMISSIONS
//
// Marks saved drawings again, and compares each new mark with the old checker's.
import cli
import io
import system
import ./exercises
import ./remarking { Results }
import ./summary

// Marks saved drawings again, whatever the order of their strokes, and compares the marks.
data Options {
  exercises: cli.File,    // a JSON list of the exercises
  submissions: cli.File,  // the saved work, as one JSON object on each line
}

Options is cli.Cli { exercises as "EXERCISES", submissions as "SUBMISSIONS" }

// Each holds the message for the user.
type Failure = bad_input(Text) | lost_output(Text)

fn remark_files(options: Options) -> Results {
  source = io.read(options.exercises.path()) catch e { fail Failure.bad_input("{e}") }
  by_name = exercises.read_all(source) catch problem {
    fail Failure.bad_input("{options.exercises}: {problem.message()}")
  }

  var results = Results.new(), line_number = 0
  io.reader(options.submissions.path()).each_line(line => {
    line_number += 1
    if not line.trim().is_empty() { results.add(by_name, line_number, line) }
  }) catch e {
    fail Failure.bad_input("{e}")
  }

  results
}

fn run(options: Options) -> u8 {
  results = remark_files(options)
  for skipped in results.skipped { complain("skipped line {skipped.line}: {skipped.reason}") }
  io.write_stdout(summary.text(results)) catch e {
    fail Failure.lost_output("the output is incomplete: {e}")
  }

  if results.skipped.is_empty() { 0 } else { 1 }
}

fn complain(message: Str) { Log.line("fairmark: {system.unquoted_line(message)}") }

fn main() -> u8 {
  options = cli.read<Options>("fairmark") catch e { return cli.report(e) }
  run(options) catch failure {
    match failure {
      :bad_input(message) => {
        complain(message)
        2
      }
      :lost_output(message) => {
        complain(message)
        3
      }
    }
  }
}
