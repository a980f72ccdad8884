// fairmark EXERCISES SUBMISSIONS [--by-pupil] [--class FILE] [--report FILE] [--gradebook FILE]
//
// Marks saved drawings again, and compares each new mark with the old checker's.
import cli
import io
import system
import ./class_list
import ./exercises { Exercise }
import ./failure { Failure }
import ./gradebook
import ./outputs
import ./register { Register }
import ./remarking { Results }
import ./report
import ./saved_work
import ./summary
import ./view { View }

// Marks saved drawings again, whatever the order of their strokes, and compares the marks.
data Options {
  exercises: cli.File,    // a JSON list of the exercises
  submissions: cli.File,  // the saved work, as one JSON object on each line
  by_pupil: Bool,         // show each pupil's credit for each exercise, not every attempt
  class: cli.File?,       // a JSON list of the pupils' names, which come first
  report: cli.File?,      // save a web page that draws the missing and extra pieces
  gradebook: cli.File?,   // save each pupil's credit as CSV, for a spreadsheet
}

Options is cli.Cli {
  exercises as "EXERCISES",
  submissions as "SUBMISSIONS",
  class as "--class FILE",
  report as "--report FILE",
  gradebook as "--gradebook FILE"
}

fn read_exercises(options: Options) -> Map<Text, Exercise> {
  source = io.read(options.exercises.path()) catch e { fail Failure.bad_input("{e}") }
  by_name = exercises.read_all(source) catch problem {
    fail Failure.bad_input("{options.exercises}: {problem.message()}")
  }

  for warning in exercises.warnings(by_name) { complain(warning) }
  by_name
}

fn read_class(options: Options) -> Set<Text>? {
  file = try options.class
  source = io.read(file.path()) catch e { fail Failure.bad_input("{e}") }
  class_list.read_all(source) catch problem {
    fail Failure.bad_input("{file}: {problem.message()}")
  }
}

fn remark_submissions(options: Options, by_name: Map<Text, Exercise>) -> Results {
  var results = Results.new(), line_number = 0
  saved_work.each_line(options.submissions.path(), line => {
    line_number += 1
    if not line.trim().is_empty() { results.add(by_name, line_number, line) }
  }) catch e {
    fail Failure.bad_input("{e}")
  }

  results
}

fn Options.inputs(self) -> List<Path> {
  var paths: List<Path> = [@exercises.path(), @submissions.path()]
  if @class is some(file) { paths.push(file.path()) }
  paths
}

fn warn_about_work(results: Results, pupils: [Text], class: Set<Text>?) {
  for skipped in results.skipped { complain("skipped line {skipped.line}: {skipped.reason}") }
  listed = class else return
  for pupil in pupils {
    if not listed.has(pupil) { complain("\"{pupil}\" isn't on the class list") }
  }
}

fn print_table(view: View) {
  io.write_stdout(summary.text(view)) catch e {
    fail Failure.lost_output("the output is incomplete: {e}")
  }
}

// The order of these steps decides the order of the messages, and which failure is reported.
fn run(options: Options) -> u8 {
  report_output = outputs.check_report(options.report, options.inputs())
  by_name = read_exercises(options)
  class = read_class(options)
  results = remark_submissions(options, by_name)
  gradebook_output = outputs.check_gradebook(options.gradebook, options.inputs(), report_output)

  register = Register.of(results.attempts, by_name.keys(), class else Set())
  warn_about_work(results, register.pupils, class)
  view = if options.by_pupil {
    View.of_entries(register.in_order(), results.skipped)
  } else {
    View.of_attempts(results)
  }

  // The files come first, so that they're saved even if the table's reader goes away.
  if report_output is some(output) { output.save(report.render(view).text()) }
  if gradebook_output is some(output) { output.save(gradebook.text(register)) }
  print_table(view)

  if results.skipped.is_empty() { 0 } else { 1 }
}

fn complain(message: Str) { Log.line("fairmark: {system.unquoted_line(message)}") }

fn main() -> u8 {
  options = cli.read<Options>("fairmark") catch e { return cli.report(e) }
  run(options) catch failure {
    match failure {
      :bad_input(message) => {
        complain(message)
        2
      }
      :lost_output(message) => {
        complain(message)
        3
      }
    }
  }
}
