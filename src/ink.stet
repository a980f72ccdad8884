// What a pen leaves on the page, with no trace of how it got there.
import ./grid { Axis, Edge, Stroke, draws }

// An unbroken stretch of one grid line, between two positions on it.
pub data Run { axis: Axis, offset: Int, from: Int, to: Int } where from < to

// The runs are in order, and no two on a line touch. So a drawing has only one Ink, and `==`
// compares drawings.
pub type Ink { pub readonly runs: List<Run> }
  claim is_merged(@runs)

pub spec fn Run.covers(self, edge: Edge) -> Bool {
  @axis == edge.axis and @offset == edge.offset and @from <= edge.at < @to
}

pub spec fn covers(runs: [Run], edge: Edge) -> Bool {
  any run in runs { run.covers(edge) }
}

spec fn is_merged(runs: [Run]) -> Bool {
  every j in 0..runs.size {
    every i in 0..j { runs[i].is_clear_before(runs[j]) }
  }
}

fn Run.shares_line(self, other: Run) -> Bool { @axis == other.axis and @offset == other.offset }

fn Run.has_earlier_line(self, other: Run) -> Bool {
  Int(@axis) < Int(other.axis) or (@axis == other.axis and @offset < other.offset)
}

fn Run.is_clear_before(self, other: Run) -> Bool {
  @has_earlier_line(other) or (@shares_line(other) and @to < other.from)
}

fn Run.starts_before(self, other: Run) -> Bool {
  @has_earlier_line(other) or (@shares_line(other) and @from < other.from)
}

// Returns none for a stroke with no length, which draws nothing.
fn Run.of(stroke: Stroke) -> Run? {
  claim every edge: Edge {
    (result is some(run) and run.covers(edge))
      == edge.lies_between(stroke.from.spot(), stroke.to.spot())
  }

  axis = stroke.axis()
  offset = axis.offset(stroke.from.x, stroke.from.y)
  start = axis.position(stroke.from.x, stroke.from.y)
  end = axis.position(stroke.to.x, stroke.to.y)
  if start == end { return none }
  Run { axis, offset, from: min(start, end), to: max(start, end) }
}

// Joins the strokes that overlap or meet end to end.
pub fn Ink.of(strokes: [Stroke]) -> Ink {
  claim every edge: Edge { covers(result.runs, edge) == draws(strokes, edge) }

  var runs = strokes.filter_map(stroke => Run.of(stroke))
  runs.sort_with((a, b) => a.starts_before(b))
  Ink { runs: merged(runs) }
}

fn merged(sorted: [Run]) -> List<Run> {
  proved require every j in 0..sorted.size {
    every i in 0..j { not sorted[j].starts_before(sorted[i]) }
  }

  claim is_merged(result)
  claim every edge: Edge { covers(result, edge) == covers(sorted, edge) }

  var done = List<Run>(), open = sorted.first() else return []
  for at, run in sorted {
    invariant is_merged(done) and every earlier in done { earlier.is_clear_before(open) }
    invariant every later in sorted[at..] { not later.starts_before(open) }
    invariant every edge: Edge {
      (covers(done, edge) or open.covers(edge))
        == (covers(sorted[..at], edge) or sorted[0].covers(edge))
    }

    if open.is_clear_before(run) {
      done.push(open)
      open = run
    } else {
      open = Run { ..open, to: max(open.to, run.to) }
    }
  }

  done.push(open)
  done
}
