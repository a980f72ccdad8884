// The teacher's page, which has a card for each submission.
import markup
import ./ink { Ink, Run }
import ./picture
import ./remarking { Change, Marked, Results, Row }
import ./summary

const head: Html = embed "report_head.html"

// The work that needs the teacher's eye comes first.
const section_order: List<Change> = [
  :now_fails,
  :still_fails,
  :not_marked,
  :now_passes,
  :still_passes,
]

claim every change: Change { section_order.count_of(change) == 1 }

pub fn page(results: Results) -> Html {
  var parts = List<Html>()
  for skipped in results.skipped {
    parts.push("<p>Skipped line {skipped.line}: {skipped.reason}</p>\n")
  }

  for change in section_order {
    var cards = List<Html>()
    for row in results.rows {
      if row.outcome.change() == change { cards.push(card(row)) }
    }

    if not cards.is_empty() {
      parts.push("<h2>{change.title}</h2>\n<section>\n{cards}</section>\n")
    }
  }

  "{head}<p>{summary.totals(results)}</p>\n{parts}</html>\n"
}

fn card(row: Row) -> Html {
  work = row.submission
  notes = summary.notes(row.outcome)
  shown: Html = match row.outcome {
    :marked(marked) => drawing(marked, "{work.pupil}'s drawing")
    :not_run(_) => ""
  }

  """
    <article>
    <h3>{work.pupil} <small>{work.exercise}, line {row.line}</small></h3>
    {shown}
    <p>{notes}</p>
    <details><summary>Moves</summary><pre>{work.moves}</pre></details>
    </article>

    """
}

// The pieces are listed as well as drawn, since one may be too small to make out.
fn drawing(marked: Marked, label: Str) -> Html {
  drawn = Ink.of(marked.drawing)
  :failed(difference) = marked.mark else return picture.svg(drawn.runs, [], [], label)
  svg = picture.svg(drawn.runs, difference.missing, difference.extra, label)
  "{svg}<ul>{items("Missing", difference.missing)}{items("Extra", difference.extra)}</ul>"
}

fn items(kind: Str, pieces: [Run]) -> List<Html> {
  var list = List<Html>()
  for piece in pieces {
    ((x1, y1), (x2, y2)) = piece.ends()
    list.push("<li>{kind}: ({x1}, {y1}) to ({x2}, {y2})</li>")
  }

  list
}
