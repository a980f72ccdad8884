// fairmark EXERCISES SUBMISSIONS [--by-pupil] [--class FILE] [--report FILE] [--gradebook FILE]
//
// Marks saved drawings again, and compares each new mark with the old checker's.
import cli
import file_details
import io
import system
import ./class_list
import ./exercises { Exercise }
import ./gradebook
import ./register { Register }
import ./remarking { Results }
import ./report
import ./saved_work
import ./summary
import ./view { View }

// Marks saved drawings again, whatever the order of their strokes, and compares the marks.
data Options {
  exercises: cli.File,    // a JSON list of the exercises
  submissions: cli.File,  // the saved work, as one JSON object on each line
  by_pupil: Bool,         // show each pupil's credit for each exercise, not every attempt
  class: cli.File?,       // a JSON list of the pupils' names, which come first
  report: cli.File?,      // save a web page that draws the missing and extra pieces
  gradebook: cli.File?,   // save each pupil's credit as CSV, for a spreadsheet
}

Options is cli.Cli {
  exercises as "EXERCISES",
  submissions as "SUBMISSIONS",
  class as "--class FILE",
  report as "--report FILE",
  gradebook as "--gradebook FILE"
}

// Each holds the message for the user.
type Failure = bad_input(Text) | lost_output(Text)

fn read_exercises(options: Options) -> Map<Text, Exercise> {
  source = io.read(options.exercises.path()) catch e { fail Failure.bad_input("{e}") }
  exercises.read_all(source) catch problem {
    fail Failure.bad_input("{options.exercises}: {problem.message()}")
  }
}

fn read_class(options: Options) -> Set<Text>? {
  file = try options.class
  source = io.read(file.path()) catch e { fail Failure.bad_input("{e}") }
  class_list.read_all(source) catch problem {
    fail Failure.bad_input("{file}: {problem.message()}")
  }
}

fn remark_submissions(options: Options, by_name: Map<Text, Exercise>) -> Results {
  var results = Results.new(), line_number = 0
  saved_work.each_line(options.submissions.path(), line => {
    line_number += 1
    if not line.trim().is_empty() { results.add(by_name, line_number, line) }
  }) catch e {
    fail Failure.bad_input("{e}")
  }

  results
}

fn Options.inputs(self) -> List<Path> {
  var paths: List<Path> = [@exercises.path(), @submissions.path()]
  if @class is some(file) { paths.push(file.path()) }
  paths
}

fn refuse_to_overwrite_input(options: Options) {
  out = options.report else return
  for input in options.inputs() {
    is_input = io.is_same_file(out.path(), input) catch e { fail Failure.bad_input("{e}") }
    if is_input {
      fail Failure.bad_input("the report would overwrite {out}, which is an input")
    }
  }
}

// Fails with an `io.Error` if a path can't be looked up, so that there's no telling. Call this once
// the inputs have been read, so that such a path is an output's.
fn refuse_misplaced_gradebook(options: Options) {
  out = options.gradebook else return
  for input in options.inputs() {
    if io.is_same_file(out.path(), input) {
      fail Failure.bad_input("the gradebook would overwrite {out}, which is an input")
    }
  }

  report_file = options.report else return
  if is_same_output(out.path(), report_file.path()) {
    fail Failure.bad_input("the gradebook would overwrite {out}, which is the report")
  }
}

// Neither file has to exist yet, and either path may be a link to where it will be saved.
fn is_same_output(first: Path, second: Path) -> Bool {
  if io.stat(first) is not none or io.stat(second) is not none {
    return io.is_same_file(first, second)
  }

  (a, b) = (file_details.resolve_link(first), file_details.resolve_link(second))
  io.is_within(a, b) and io.is_within(b, a)
}

fn unsaved(output: Str, error: io.Error) -> Failure {
  :lost_output("the {output} wasn't saved: {error}")
}

fn run(options: Options) -> u8 {
  refuse_to_overwrite_input(options)
  by_name = read_exercises(options)
  for warning in exercises.warnings(by_name) { complain(warning) }
  class = read_class(options)
  results = remark_submissions(options, by_name)

  // It isn't safe to save the gradebook after a failed lookup, but the report still has its turn.
  // If the bad path is the report's, saving that fails first.
  var failed_lookup: io.Error? = none
  refuse_misplaced_gradebook(options) catch io.Error(e) { failed_lookup = e }

  register = Register.of(results.attempts, by_name.keys(), class else Set())
  for skipped in results.skipped { complain("skipped line {skipped.line}: {skipped.reason}") }
  if class is some(listed) {
    for pupil in register.pupils {
      if not listed.has(pupil) { complain("\"{pupil}\" isn't on the class list") }
    }
  }

  view = if options.by_pupil {
    View.of_entries(register.in_order(), results.skipped)
  } else {
    View.of_attempts(results)
  }

  // The files come first, so that they're saved even if the table's reader goes away.
  if options.report is some(out) {
    html = report.render(view)
    io.save_or_print(out.path(), add => add(html.text())) catch e { fail unsaved("report", e) }
  }

  if options.gradebook is some(out) {
    if failed_lookup is some(e) { fail unsaved("gradebook", e) }
    io.save_or_print(out.path(), add => add(gradebook.text(register))) catch e {
      fail unsaved("gradebook", e)
    }
  }

  io.write_stdout(summary.text(view)) catch e {
    fail Failure.lost_output("the output is incomplete: {e}")
  }

  if results.skipped.is_empty() { 0 } else { 1 }
}

fn complain(message: Str) { Log.line("fairmark: {system.unquoted_line(message)}") }

fn main() -> u8 {
  options = cli.read<Options>("fairmark") catch e { return cli.report(e) }
  run(options) catch failure {
    match failure {
      :bad_input(message) => {
        complain(message)
        2
      }
      :lost_output(message) => {
        complain(message)
        3
      }
    }
  }
}
