// The comparison of old and new marks, in words.
import unicode
import ./entries { Entry }
import ./grid { Shift }
import ./ink { Run }
import ./placement { Placement }
import ./remarking { Change, Outcome, Results, Skipped }

const longest_aligned_name = 60  // characters

// Returns a row for each submission, in the order that they were saved, and then the totals.
pub fn text(results: Results) -> Text {
  var rows: List<List<Text>> = [["Line", "Pupil", "Exercise", "Old", "New", "Notes"]]
  for attempt in results.attempts {
    (work, change) = (attempt.submission, attempt.outcome.change())
    rows.push([
      "{attempt.line}",
      work.pupil,
      work.exercise,
      change.old_mark,
      change.new_mark,
      notes(attempt.outcome),
    ])
  }

  "{aligned(rows, [:right])}\n{totals(results)}\n"
}

// Returns a row for each entry, and then the totals.
pub fn entries_text(listed: [Entry], skipped: [Skipped]) -> Text {
  var rows: List<List<Text>> = [["Line", "Pupil", "Exercise", "Tries", "Old", "New", "Notes"]]
  for entry in listed {
    attempt = entry.counted()
    (work, change) = (attempt.submission, entry.change())
    rows.push([
      "{attempt.line}",
      work.pupil,
      work.exercise,
      "{entry.attempts.size}",
      change.old_mark,
      change.new_mark,
      notes(attempt.outcome),
    ])
  }

  "{aligned(rows, [:right, :left, :left, :right])}\n{entries_totals(listed, skipped)}\n"
}

// A row with a very long name is laid out alone, apart from its number, so that the other rows
// aren't padded to match it.
fn aligned(rows: [List<Text>], alignments: [unicode.Align]) -> Text {
  in_columns = rows.map(row => if has_long_name(row) { copy row[..1] } else { row })
  var printed = ""
  for at, line in unicode.format_table(in_columns, alignments).lines() {
    rest = if has_long_name(rows[at]) {
      "  {unicode.format_table([copy rows[at][1..]], [])}"
    } else {
      "\n"
    }

    printed.add("{line}{rest}")
  }

  printed
}

fn has_long_name(row: [Text]) -> Bool {
  [_, pupil, exercise, ..] = row else panic("every row has both names")
  max(pupil.char_count(), exercise.char_count()) > longest_aligned_name
}

pub fn totals(results: Results) -> Text {
  totals_line(results.skipped, change => "{change.title}: {results.count(change)}.")
}

pub fn entries_totals(listed: [Entry], skipped: [Skipped]) -> Text {
  totals_line(skipped, change => {
    "{change.entry_title}: {listed.count(entry => entry.change() == change)}."
  })
}

fn totals_line(skipped: [Skipped], total: fn(Change) -> Text) -> Text {
  var counts = Change.all.map(total)
  if not skipped.is_empty() { counts.push("Lines skipped: {skipped.size}.") }
  counts.join(" ")
}

pub fn notes(outcome: Outcome) -> Text {
  match outcome {
    :not_run(reason) => reason
    :marked(marked) => {
      var parts = match marked.mark {
        :passed(place) => allowance(place)
        :failed(difference) => {
          pieces = tally(difference.missing, "missing") + tally(difference.extra, "extra")
          pieces + allowance(difference.placement)
        }
      }

      if marked.mark is :failed(difference) and difference.is_search_cut_short {
        parts.push("a closer place may exist")
      }

      if marked.has_ink_off_page { parts.push("ignoring ink off the page") }
      parts.join(", ")
    }
  }
}

fn tally(pieces: [Run], kind: Str) -> List<Text> {
  if pieces.is_empty() { return [] }
  [pieces.size.with_noun("{kind} piece", "{kind} pieces")]
}

fn allowance(place: Placement) -> List<Text> {
  var moves = List<Text>()
  if place.turn is not :unturned { moves.push("a {place.turn.degrees}° left turn") }
  if place.shift != Shift {} {
    moves.push("a shift of ({place.shift.right}, {place.shift.up})")
  }

  if moves.is_empty() { [] } else { ["allowing {moves.join(" and ")}"] }
}
