// Gathers a pupil's attempts at an exercise into an entry, and decides whether it has credit.
import ./ink { Run }
import ./remarking { Change, Outcome, Row }

// A pupil's name, and then an exercise's.
pub type Names = (Text, Text)

// All of one pupil's attempts at one exercise, in the order that they were saved. They're borrowed,
// since each holds a whole drawing.
pub type Entry { pub readonly attempts: List<read Row> }

// Returns the entries in the order of their first attempts.
pub fn gather(rows: [Row]) -> Map<Names, Entry> {
  var by_names = Map<Names, Entry>()
  for row in rows {
    names: Names = (row.submission.pupil, row.submission.exercise)
    by_names.get_or_insert(names, Entry { attempts: [] }).attempts.push(row)
  }

  by_names
}

// Each mark is the best that any attempt got, so the two may come from different attempts.
pub fn Entry.change(self) -> Change {
  if not @attempts.any(row => row.outcome is :marked(_)) { return :not_marked }
  Change.between(
    @attempts.any(row => row.outcome.passed_before()),
    @attempts.any(row => row.outcome.passes_now()),
  )
}

// Returns the attempt that counts.
pub fn Entry.counted(self) -> read Row {
  var best: read Row = @attempts[0]
  for row in @attempts[1..] {
    if best.outcome.passes_now() { break }
    if rank(row.outcome) <= rank(best.outcome) { best = row }
  }

  best
}

// From best to worst.
type Standing = passing | inked | blank | unmarked

// Lower is better. After the standing come the steps missing, and then the steps extra.
fn rank(outcome: Outcome) -> (Int, Int, Int) {
  :marked(marked) = outcome else return (Int(Standing.unmarked), 0, 0)
  :failed(difference) = marked.mark else return (Int(Standing.passing), 0, 0)
  is_blank = marked.drawing.all(stroke => stroke.from == stroke.to)
  standing: Standing = if is_blank { :blank } else { :inked }
  (Int(standing), steps(difference.missing), steps(difference.extra))
}

fn steps(pieces: [Run]) -> Int { pieces.sum(piece => piece.steps()) }
