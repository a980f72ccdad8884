// Saves the report and the gradebook, but never over an input or each other.
import cli
import file_details
import io
import ./failure { Failure }

// A file whose path has been checked. If the check couldn't look a path up, there's no telling what
// saving would overwrite, so saving fails with that error instead.
pub type Output { name: Str, file: cli.File, failed_lookup: io.Error? = none }

// This comes before the inputs are read, so a path that can't be looked up may be one of theirs.
pub fn check_report(file: cli.File?, inputs: [Path]) -> Output? {
  report = Output { name: "report", file: try file }
  report.refuse_to_overwrite(inputs) catch io.Error(e) { fail Failure.bad_input("{e}") }
  report
}

// This comes after the inputs are read, so a path that can't be looked up is an output's. That's
// kept for later, since the report is saved first, and may be the one that's at fault.
pub fn check_gradebook(file: cli.File?, inputs: [Path], report: Output?) -> Output? {
  gradebook = Output { name: "gradebook", file: try file }
  {
    gradebook.refuse_to_overwrite(inputs)
    if report is some(other) and is_same_output(gradebook.file.path(), other.file.path()) {
      fail gradebook.would_overwrite("the report")
    }
  } catch io.Error(e) {
    return Output { ..gradebook, failed_lookup: e }
  }

  gradebook
}

pub fn Output.save(self, contents: Str) {
  if @failed_lookup is some(e) { fail @unsaved(e) }
  io.save_or_print(@file.path(), add => add(contents)) catch e { fail @unsaved(e) }
}

fn Output.refuse_to_overwrite(self, inputs: [Path]) {
  for input in inputs {
    if io.is_same_file(@file.path(), input) { fail @would_overwrite("an input") }
  }
}

// Neither file has to exist yet, and either path may be a link to where it will be saved.
fn is_same_output(first: Path, second: Path) -> Bool {
  if io.stat(first) is not none or io.stat(second) is not none {
    return io.is_same_file(first, second)
  }

  (a, b) = (file_details.resolve_link(first), file_details.resolve_link(second))
  io.is_within(a, b) and io.is_within(b, a)
}

fn Output.would_overwrite(self, other: Str) -> Failure {
  :bad_input("the {@name} would overwrite {@file}, which is {other}")
}

fn Output.unsaved(self, error: io.Error) -> Failure {
  :lost_output("the {@name} wasn't saved: {error}")
}
