// Gathers a pupil's attempts at an exercise into an entry, and decides whether it has credit.
import ./ink { Run }
import ./remarking { Attempt, Change, Outcome }

// A pupil's name, and then an exercise's.
pub type Names = (Text, Text)

// All of one pupil's attempts at one exercise, in the order that they were saved. They're borrowed,
// since each holds a whole drawing.
pub type Entry { pub readonly attempts: List<read Attempt> }

// Returns the entries in the order of their first attempts.
pub fn gather(attempts: [Attempt]) -> Map<Names, Entry> {
  claim is_gathered(attempts, result)

  var by_names = Map<Names, Entry>()
  for attempt in attempts {
    names: Names = (attempt.submission.pupil, attempt.submission.exercise)
    by_names.get_or_insert(names, Entry { attempts: [] }).attempts.push(attempt)
  }

  by_names
}

// Every attempt has an entry. That holds the attempts with just its names, each once and in order.
pub spec fn is_gathered(attempts: [Attempt], by_names: Map<Names, Entry>) -> Bool {
  (every attempt in attempts {
    by_names.has((attempt.submission.pupil, attempt.submission.exercise))
  })
    and every names, entry in by_names {
      entry.attempts.size > 0
        and entry.attempts == attempts.filter(attempt => is_own(attempt, names.0, names.1))
    }
}

pub spec fn is_own(attempt: Attempt, pupil: Str, exercise: Str) -> Bool {
  attempt.submission.pupil == pupil and attempt.submission.exercise == exercise
}

pub spec fn passes(attempt: Attempt) -> Bool {
  attempt.outcome is :marked(marked) and marked.mark is :passed(_)
}

pub spec fn passed_before(attempt: Attempt) -> Bool {
  attempt.outcome is :marked(marked) and marked.passed_before
}

// Each mark is the best that any attempt got, so the two may come from different attempts.
pub fn Entry.change(self) -> Change {
  claim (result is :still_passes | :now_passes) == any attempt in @attempts { passes(attempt) }
  claim (result is :still_passes | :now_fails)
    == any attempt in @attempts { passed_before(attempt) }
  claim (result is :not_marked) == every attempt in @attempts { attempt.outcome is :not_run(_) }

  if not @attempts.any(attempt => attempt.outcome is :marked(_)) { return :not_marked }
  Change.between(
    @attempts.any(attempt => attempt.outcome.passed_before()),
    @attempts.any(attempt => attempt.outcome.passes_now()),
  )
}

// Returns the attempt that counts.
pub fn Entry.counted(self) -> read Attempt {
  claim any attempt in @attempts { attempt == result }

  // An entry with credit shows its earliest pass, and any other shows work with the entry's mark.
  claim if @attempts.first_where(attempt => passes(attempt)) is some(earliest) {
    result == earliest
  }

  claim result.outcome.change().new_mark == @change().new_mark

  var best: read Attempt = @attempts[0]
  for attempt in @attempts[1..] {
    if best.outcome.passes_now() { break }
    if rank(attempt.outcome) <= rank(best.outcome) { best = attempt }
  }

  best
}

// From best to worst.
type Standing = passing | inked | blank | unmarked

// Lower is better. After the standing come the steps missing, and then the steps extra.
fn rank(outcome: Outcome) -> (Int, Int, Int) {
  :marked(marked) = outcome else return (Int(Standing.unmarked), 0, 0)
  :failed(difference) = marked.mark else return (Int(Standing.passing), 0, 0)
  is_blank = marked.drawing.all(stroke => stroke.from == stroke.to)
  standing: Standing = if is_blank { :blank } else { :inked }
  (Int(standing), steps(difference.missing), steps(difference.extra))
}

fn steps(pieces: [Run]) -> Int { pieces.sum(piece => piece.steps()) }
