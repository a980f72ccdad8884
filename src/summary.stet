// The comparison of old and new marks, in words.
import unicode
import ./grid { Shift }
import ./ink { Run }
import ./placement { Placement }
import ./remarking { Change, Outcome }
import ./view { Item, View }

const longest_aligned_name = 60  // characters

table Column | title: Str | alignment: unicode.Align {
  line       | "Line"     | :right
  pupil      | "Pupil"    | :left
  exercise   | "Exercise" | :left
  tries      | "Tries"    | :right
  old_mark   | "Old"      | :left
  new_mark   | "New"      | :left
  notes      | "Notes"    | :left
}

fn Column.cell(self, item: Item) -> Text {
  match self {
    :line => "{item.attempt.line}"
    :pupil => item.attempt.submission.pupil
    :exercise => item.attempt.submission.exercise
    :tries => "{item.tries()}"
    :old_mark => item.change.old_mark
    :new_mark => item.change.new_mark
    :notes => notes(item.attempt.outcome)
  }
}

// Returns the table, with a row for each item, and then the totals.
pub fn text(view: View) -> Text {
  columns = Column.all.filter(column => view.is_by_pupil or column is not :tries)
  var rows: List<List<Text>> = [columns.map(column => copy column.title)]
  for item in view.items { rows.push(columns.map(column => column.cell(item))) }
  "{aligned(rows, columns.map(column => column.alignment))}\n{totals(view)}\n"
}

// A row with a very long name is laid out alone, apart from its number, so that the other rows
// aren't padded to match it.
fn aligned(rows: [List<Text>], alignments: [unicode.Align]) -> Text {
  in_columns = rows.map(row => if has_long_name(row) { copy row[..1] } else { row })
  var printed = ""
  for at, line in unicode.format_table(in_columns, alignments).lines() {
    rest = if has_long_name(rows[at]) {
      "  {unicode.format_table([copy rows[at][1..]], [])}"
    } else {
      "\n"
    }

    printed.add("{line}{rest}")
  }

  printed
}

fn has_long_name(row: [Text]) -> Bool {
  [_, pupil, exercise, ..] = row else panic("every row has both names")
  max(pupil.char_count(), exercise.char_count()) > longest_aligned_name
}

pub fn totals(view: View) -> Text {
  var counts = Change.all.map(change => {
    "{view.title(change)}: {view.items.count(item => item.change == change)}."
  })

  if not view.skipped.is_empty() { counts.push("Lines skipped: {view.skipped.size}.") }
  counts.join(" ")
}

pub fn notes(outcome: Outcome) -> Text {
  match outcome {
    :not_run(reason) => reason
    :marked(marked) => {
      var parts = match marked.mark {
        :passed(place) => allowance(place)
        :failed(difference) => {
          pieces = tally(difference.missing, "missing") + tally(difference.extra, "extra")
          pieces + allowance(difference.placement)
        }
      }

      if marked.mark is :failed(difference) and difference.search is :cut_short {
        parts.push("a closer place may exist")
      }

      if marked.has_ink_off_page { parts.push("ignoring ink off the page") }
      parts.join(", ")
    }
  }
}

fn tally(pieces: [Run], kind: Str) -> List<Text> {
  if pieces.is_empty() { return [] }
  [pieces.size.with_noun("{kind} piece", "{kind} pieces")]
}

fn allowance(place: Placement) -> List<Text> {
  var moves = List<Text>()
  if place.turn is not :unturned { moves.push("a {place.turn.degrees}° left turn") }
  if place.shift != Shift {} {
    moves.push("a shift of ({place.shift.right}, {place.shift.up})")
  }

  if moves.is_empty() { [] } else { ["allowing {moves.join(" and ")}"] }
}
