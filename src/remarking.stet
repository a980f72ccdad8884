// Gives each piece of saved work its old mark and its new one.
import json { Json }
import ./exercises { Exercise }
import ./grid { Stroke }
import ./marking { Mark }
import ./old_checker { BadMoves, OldChecker }

// The school's records may have other fields, which are ignored.
pub data Submission is Json { pupil: Text, exercise: Text, moves: Text }

// The drawing is just the part that's on the page.
pub data Marked { drawing: List<Stroke>, has_ink_off_page: Bool, passed_before: Bool, mark: Mark }

// A program that can't be run has no drawing, so it neither passes nor fails.
pub type Outcome = marked(Marked) | not_run(reason: Text)

// A submission, with its line in the saved work and its marks.
pub data Attempt { line: Int, submission: Submission, outcome: Outcome }

// A line that isn't a submission to a known exercise.
pub data Skipped { line: Int, reason: Text }

pub type Results {
  pub readonly attempts: List<Attempt> = [],
  pub readonly skipped: List<Skipped> = [],
}

pub fn Results.new() -> Results { Results {} }

pub fn Results.add(edit self, by_name: Map<Text, Exercise>, line: Int, source: [u8]) {
  // No line drops out unnoticed, and none disturbs the ones before it.
  claim @attempts.size + @skipped.size == old @attempts.size + old @skipped.size + 1
  claim (old @attempts).is_prefix_of(@attempts) and (old @skipped).is_prefix_of(@skipped)

  // A submission to a known exercise is marked against that exercise, and only other lines are
  // skipped. Either way, it keeps its own line's number.
  claim if json.decode_strict<Submission>(source, ignores_unknown_names: true) returns work
      and by_name.get(work.exercise) is some(named) {
    @attempts.get(old @attempts.size) is some(attempt)
      and attempt.line == line
      and attempt.submission == work
      and is_outcome(named, work.moves, attempt.outcome)
  } else {
    @skipped.get(old @skipped.size) is some(skipped) and skipped.line == line
  }

  submission = json.decode_strict<Submission>(source, ignores_unknown_names: true) catch e {
    return @skipped.push(Skipped { line, reason: "{e}" })
  }

  exercise = by_name.get(submission.exercise) else return @skipped.push(Skipped {
    line,
    reason: "no exercise is named \"{submission.exercise}\"",
  })

  outcome = remark(exercise, submission.moves)
  @attempts.push(Attempt { line, submission, outcome })
}

// Whether both marks are for these moves and this exercise. Work goes unmarked only if the old
// tracer refused it.
pub spec fn is_outcome(exercise: Exercise, moves: Str, outcome: Outcome) -> Bool {
  match outcome {
    :not_run(reason) => OldChecker.trace_moves(moves) failed BadMoves { reason }
    :marked(marked) => any OldChecker.trace_moves(given) returned traced {
      given == moves
        and OldChecker.accepts(exercise.answer_moves, moves) returned marked.passed_before
        and marked.drawing == exercise.page.crop(traced)
        and marked.has_ink_off_page == exercise.page.hides_ink(traced)
        and marked.mark == marking.mark(exercise.answer, exercise.leeway, traced, exercise.page)
    }
  }
}

fn remark(exercise: Exercise, moves: Str) -> Outcome {
  claim is_outcome(exercise, moves, result)

  traced = OldChecker.trace_moves(moves) catch e { return :not_run(e.reason) }
  passed_before = OldChecker.accepts(exercise.answer_moves, moves) catch _ {
    panic("the old checker refused moves that it had just traced")
  }

  :marked(Marked {
    drawing: exercise.page.crop(traced),
    has_ink_off_page: exercise.page.hides_ink(traced),
    passed_before,
    mark: marking.mark(exercise.answer, exercise.leeway, traced, exercise.page),
  })
}

// How the new mark compares with the old, for an attempt or an entry. No work should ever be
// `now_fails`, but the summary counts it so that the teacher can see that.
pub table Change | title: Str     | entry_title: Str | old_mark: Str | new_mark: Str {
  still_passes   | "Still passes" | "Keeps credit"   | "pass"        | "pass"
  now_passes     | "Now passes"   | "Gains credit"   | "fail"        | "pass"
  still_fails    | "Still fails"  | "No credit yet"  | "fail"        | "fail"
  now_fails      | "Now fails"    | "Loses credit"   | "pass"        | "fail"
  not_marked     | "Not marked"   | "Not marked"     | "-"           | "-"
}

pub table Change.between(passed_before: Bool, passes_now: Bool) -> Change {
  true  | true  => :still_passes
  false | true  => :now_passes
  false | false => :still_fails
  true  | false => :now_fails
}

pub fn Outcome.passed_before(self) -> Bool { self is :marked(marked) and marked.passed_before }

pub fn Outcome.passes_now(self) -> Bool { self is :marked(marked) and marked.mark is :passed(_) }

pub fn Outcome.change(self) -> Change {
  if self is :marked(_) { Change.between(@passed_before(), @passes_now()) } else { :not_marked }
}
