// The teacher's report, which has a card for each submission, or for each entry.
import markup
import ./entries { Entry }
import ./ink { Ink, Run }
import ./picture
import ./remarking { Attempt, Change, Marked, Results, Skipped }
import ./summary

const head: Html = embed "report_head.html"

// The work that needs the teacher's eye comes first.
const section_order: List<Change> = [
  :now_fails,
  :still_fails,
  :not_marked,
  :now_passes,
  :still_passes,
]

claim every change: Change { section_order.count_of(change) == 1 }

pub fn html(results: Results) -> Html {
  // Every submission has its card, and every skipped line is named.
  claim every attempt in results.attempts { result.text().contains(card(attempt).text()) }
  claim every skipped in results.skipped { result.text().contains(notice(skipped).text()) }

  var html = opening(summary.totals(results), results.skipped)
  for change in section_order { html.add(section(change, results.attempts)) }
  html.add("</html>\n")
  html
}

pub fn entries_html(listed: [Entry], skipped: [Skipped]) -> Html {
  // Every entry has its card, and every skipped line is named.
  claim every entry in listed { result.text().contains(entry_card(entry).text()) }
  claim every line in skipped { result.text().contains(notice(line).text()) }

  var html = opening(summary.entries_totals(listed, skipped), skipped)
  for change in section_order { html.add(entries_section(change, listed)) }
  html.add("</html>\n")
  html
}

fn opening(totals: Str, skipped: [Skipped]) -> Html {
  claim every line in skipped { result.text().contains(notice(line).text()) }

  var html: Html = "{head}<p>{totals}</p>\n"
  for line in skipped { html.add(notice(line)) }
  html
}

fn notice(skipped: Skipped) -> Html { "<p>Skipped line {skipped.line}: {skipped.reason}</p>\n" }

fn section(change: Change, attempts: [Attempt]) -> Html {
  claim every attempt in attempts {
    if attempt.outcome.change() == change { result.text().contains(card(attempt).text()) }
  }

  if not attempts.any(attempt => attempt.outcome.change() == change) { return "" }
  var html: Html = "<h2>{change.title}</h2>\n<section>\n"
  for attempt in attempts {
    if attempt.outcome.change() == change { html.add(card(attempt)) }
  }

  html.add("</section>\n")
  html
}

fn entries_section(change: Change, listed: [Entry]) -> Html {
  claim every entry in listed {
    if entry.change() == change { result.text().contains(entry_card(entry).text()) }
  }

  if not listed.any(entry => entry.change() == change) { return "" }
  var html: Html = "<h2>{change.entry_title}</h2>\n<section>\n"
  for at, entry in listed {
    invariant every earlier in listed[..at] {
      if earlier.change() == change { html.text().contains(entry_card(earlier).text()) }
    }

    if entry.change() == change { html.add(entry_card(entry)) }
  }

  html.add("</section>\n")
  html
}

fn entry_card(entry: Entry) -> Html {
  // The attempt that counts is drawn, with all its pieces.
  claim if entry.counted().outcome is :marked(marked) {
    result.text().contains(drawing(marked, entry.counted().submission.pupil).text())
  }

  counted = entry.counted()
  others = entry.attempts.map(attempt => attempt.line).filter(line => line != counted.line)
  card(counted, other_attempts(others))
}

fn other_attempts(lines: [Int]) -> Html {
  match lines {
    [] => ""
    [line] => "<p>Other attempt: line {line}</p>"
    else => "<p>Other attempts: lines {lines.map(line => "{line}").join(", ")}</p>"
  }
}

fn card(attempt: Attempt, footnote: Html = "") -> Html {
  claim if attempt.outcome is :marked(marked) {
    result.text().contains(drawing(marked, attempt.submission.pupil).text())
  }

  work = attempt.submission
  notes = summary.notes(attempt.outcome)
  shown: Html = match attempt.outcome {
    :marked(marked) => drawing(marked, work.pupil)
    :not_run(_) => ""
  }

  """
    <article>
    <h3>{work.pupil} <small>{work.exercise}, line {attempt.line}</small></h3>
    {shown}
    <p>{notes}</p>{footnote}
    <details><summary>Moves</summary><pre>{work.moves}</pre></details>
    </article>

    """
}

// The pieces are listed as well as drawn, since one may be too small to make out.
fn drawing(marked: Marked, pupil: Str) -> Html {
  // Every piece is listed, and every piece is given to the picture.
  claim if marked.mark is :failed(difference) {
    every piece in difference.missing { result.text().contains(item("Missing", piece).text()) }
      and every piece in difference.extra { result.text().contains(item("Extra", piece).text()) }
  }

  claim if marked.mark is :failed(difference) {
    svg = picture.svg(Ink.of(marked.drawing).runs, difference.missing, difference.extra, pupil)
    result.text().contains(svg.text())
  }

  drawn = Ink.of(marked.drawing)
  :failed(difference) = marked.mark else return picture.svg(drawn.runs, [], [], pupil)
  svg = picture.svg(drawn.runs, difference.missing, difference.extra, pupil)
  "{svg}<ul>{items("Missing", difference.missing)}{items("Extra", difference.extra)}</ul>"
}

fn items(kind: Str, pieces: [Run]) -> Html {
  claim every piece in pieces { result.text().contains(item(kind, piece).text()) }
  claim result.text().bytes == pieces.flat_map(piece => item(kind, piece).text().bytes)

  var html: Html = ""
  for piece in pieces { html.add(item(kind, piece)) }
  html
}

fn item(kind: Str, piece: Run) -> Html {
  ((x1, y1), (x2, y2)) = piece.ends()
  "<li>{kind}: ({x1}, {y1}) to ({x2}, {y2})</li>"
}
