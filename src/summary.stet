// The comparison of old and new marks, in words.
import unicode
import ./grid { Shift }
import ./ink { Run }
import ./placement { Placement }
import ./remarking { Change, Outcome, Results }

// Returns a row for each submission, in the order that they were saved, and then the totals.
pub fn text(results: Results) -> Text {
  var rows: List<List<Text>> = [["Line", "Pupil", "Exercise", "Old", "New", "Notes"]]
  for row in results.rows {
    (before, now) = match row.outcome {
      :marked(marked) => (word(marked.passed_before), word(marked.mark is :passed(_)))
      :not_run(_) => ("-", "-")
    }

    work = row.submission
    rows.push(["{row.line}", work.pupil, work.exercise, before, now, notes(row.outcome)])
  }

  "{unicode.format_table(rows, [:right])}\n{totals(results)}\n"
}

fn word(has_passed: Bool) -> Str {
  if has_passed { "pass" } else { "fail" }
}

pub fn totals(results: Results) -> Text {
  var counts: List<Text> = Change.all.map(change => "{change.title}: {results.count(change)}.")
  if not results.skipped.is_empty() { counts.push("Lines skipped: {results.skipped.size}.") }
  counts.join(" ")
}

pub fn notes(outcome: Outcome) -> Text {
  match outcome {
    :not_run(reason) => reason
    :marked(marked) => match marked.mark {
      :passed(place) => allowance(place).join(", ")
      :failed(difference) => {
        pieces = tally(difference.missing, "missing") + tally(difference.extra, "extra")
        (pieces + allowance(difference.placement)).join(", ")
      }
    }
  }
}

fn tally(pieces: [Run], kind: Str) -> List<Text> {
  if pieces.is_empty() { return [] }
  [pieces.size.with_noun("{kind} piece", "{kind} pieces")]
}

fn allowance(place: Placement) -> List<Text> {
  var moves = List<Text>()
  if place.turn is not :unturned { moves.push("a {place.turn.degrees}° left turn") }
  if place.shift != Shift {} {
    moves.push("a shift of ({place.shift.right}, {place.shift.up})")
  }

  if moves.is_empty() { [] } else { ["allowing {moves.join(" and ")}"] }
}
