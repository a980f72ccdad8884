// The teacher's report, which has a card for each attempt, or for each entry.
import markup
import ./ink { Ink, Run }
import ./picture
import ./remarking { Change, Marked, Skipped }
import ./summary
import ./view { Item, View }

const head: Html = embed "report_head.html"

// The work that needs the teacher's eye comes first.
const section_order: List<Change> = [
  :now_fails,
  :still_fails,
  :not_marked,
  :now_passes,
  :still_passes,
]

claim every change: Change { section_order.count_of(change) == 1 }

pub fn render(view: View) -> Html {
  // Every attempt or entry has its card, and every skipped line is named.
  claim every item in view.items { result.text().contains(card(item).text()) }
  claim every skipped in view.skipped { result.text().contains(notice(skipped).text()) }

  var html = opening(summary.totals(view), view.skipped)
  for change in section_order { html.add(section(view, change)) }
  html.add("</html>\n")
  html
}

fn opening(totals: Str, skipped: [Skipped]) -> Html {
  claim every line in skipped { result.text().contains(notice(line).text()) }

  var html: Html = "{head}<p>{totals}</p>\n"
  for line in skipped { html.add(notice(line)) }
  html
}

fn notice(skipped: Skipped) -> Html { "<p>Skipped line {skipped.line}: {skipped.reason}</p>\n" }

fn section(view: View, change: Change) -> Html {
  claim every item in view.items {
    if item.change == change { result.text().contains(card(item).text()) }
  }

  if not view.items.any(item => item.change == change) { return "" }
  var html: Html = "<h2>{view.title(change)}</h2>\n<section>\n"
  for item in view.items {
    if item.change == change { html.add(card(item)) }
  }

  html.add("</section>\n")
  html
}

fn card(item: Item) -> Html {
  // The attempt is drawn, with all its pieces.
  claim if item.attempt.outcome is :marked(marked) {
    result.text().contains(drawing(marked, item.attempt.submission.pupil).text())
  }

  attempt = item.attempt
  work = attempt.submission
  notes = summary.notes(attempt.outcome)
  shown: Html = match attempt.outcome {
    :marked(marked) => drawing(marked, work.pupil)
    :not_run(_) => ""
  }

  """
    <article>
    <h3>{work.pupil} <small>{work.exercise}, line {attempt.line}</small></h3>
    {shown}
    <p>{notes}</p>{other_attempts(item.other_lines)}
    <details><summary>Moves</summary><pre>{work.moves}</pre></details>
    </article>

    """
}

fn other_attempts(lines: [Int]) -> Html {
  match lines {
    [] => ""
    [line] => "<p>Other attempt: line {line}</p>"
    else => "<p>Other attempts: lines {lines.map(line => "{line}").join(", ")}</p>"
  }
}

// The pieces are listed as well as drawn, since one may be too small to make out.
fn drawing(marked: Marked, pupil: Str) -> Html {
  // Every piece is listed, and every piece is given to the picture.
  claim if marked.mark is :failed(difference) {
    every piece in difference.missing { result.text().contains(bullet("Missing", piece).text()) }
      and every piece in difference.extra { result.text().contains(bullet("Extra", piece).text()) }
  }

  claim if marked.mark is :failed(difference) {
    svg = picture.svg(Ink.of(marked.drawing).runs, difference.missing, difference.extra, pupil)
    result.text().contains(svg.text())
  }

  drawn = Ink.of(marked.drawing)
  :failed(difference) = marked.mark else return picture.svg(drawn.runs, [], [], pupil)
  svg = picture.svg(drawn.runs, difference.missing, difference.extra, pupil)
  "{svg}<ul>{bullets("Missing", difference.missing)}{bullets("Extra", difference.extra)}</ul>"
}

fn bullets(kind: Str, pieces: [Run]) -> Html {
  claim every piece in pieces { result.text().contains(bullet(kind, piece).text()) }
  claim result.text().bytes == pieces.flat_map(piece => bullet(kind, piece).text().bytes)

  var html: Html = ""
  for piece in pieces { html.add(bullet(kind, piece)) }
  html
}

fn bullet(kind: Str, piece: Run) -> Html {
  ((x1, y1), (x2, y2)) = piece.ends()
  "<li>{kind}: ({x1}, {y1}) to ({x2}, {y2})</li>"
}
