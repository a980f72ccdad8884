// What a child can count on from the gradebook.
part of gradebook

import ../entries { is_own, passes }
import ../exercises { Exercise }
import ../marking
import ../remarking { Attempt }

// A cell shows credit exactly when one of that pupil's own attempts at that exercise passes, and is
// empty only if there were none. Neither depends on the order of the attempts.
pub proof fn credit_is_earned(
  attempts: [Attempt],
  exercises: [Text],
  class: Set<Text>,
  pupil: Str,
  exercise: Str,
) {
  claim if mark_cell(Register.of(attempts, exercises, class), pupil, exercise) returns cell {
    (cell == "1")
        == (any attempt in attempts { is_own(attempt, pupil, exercise) and passes(attempt) })
      and (cell == "") == every attempt in attempts { not is_own(attempt, pupil, exercise) }
  }
}

// Once an attempt passes, nothing that's saved before or after it can take the credit away.
pub proof fn credit_is_kept(
  few: [Attempt],
  more: [Attempt],
  exercises: [Text],
  class: Set<Text>,
  pupil: Str,
  exercise: Str,
) {
  require every attempt in few {
    any other in more {
      other.submission == attempt.submission and other.outcome == attempt.outcome
    }
  }

  claim if mark_cell(Register.of(few, exercises, class), pupil, exercise) returns "1"
      and mark_cell(Register.of(more, exercises, class), pupil, exercise) returns cell {
    cell == "1"
  }

  credit_is_earned(more, exercises, class, pupil, exercise)
}

// The old checker accepts just the answer's own strokes, and work like that always has credit.
pub proof fn old_credit_is_kept(
  attempts: [Attempt],
  exercises: [Text],
  class: Set<Text>,
  attempt: Attempt,
  task: Exercise,
) {
  require attempts.has(attempt)
  claim if attempt.outcome is :marked(marked)
      and marking.mark(task.answer, task.leeway, task.answer, task.page) returns marked.mark
      and mark_cell(
        Register.of(attempts, exercises, class),
        attempt.submission.pupil,
        attempt.submission.exercise,
      ) returns cell {
    cell == "1"
  }

  credit_is_earned(
    attempts, exercises, class, attempt.submission.pupil, attempt.submission.exercise,
  )
  marking.exact_match_still_passes(task.answer, task.leeway, task.answer, task.page)
}
