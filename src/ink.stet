// What a pen leaves on the page, with no trace of how it got there.
import ./grid { Axis, Edge, Stroke, draws }

// An unbroken stretch of one grid line, between two positions on it.
pub data Run { axis: Axis, offset: Int, from: Int, to: Int } where from < to

// Returns the points at a run's two ends. A shifted run may end beyond the pen's own reach.
pub fn Run.ends(self) -> ((Int, Int), (Int, Int)) {
  (@axis.point(@offset, @from), @axis.point(@offset, @to))
}

// The runs are in order, and no two on a line touch. So a drawing has only one Ink, and `==`
// compares drawings.
pub type Ink { pub readonly runs: List<Run> }
  claim is_merged(@runs)

pub spec fn Run.covers(self, edge: Edge) -> Bool {
  @axis == edge.axis and @offset == edge.offset and @from <= edge.at < @to
}

pub spec fn covers(runs: [Run], edge: Edge) -> Bool {
  any run in runs { run.covers(edge) }
}

spec fn is_merged(runs: [Run]) -> Bool {
  every j in 0..runs.size {
    every i in 0..j { runs[i].is_clear_before(runs[j]) }
  }
}

fn Run.shares_line(self, other: Run) -> Bool { @axis == other.axis and @offset == other.offset }

fn Run.has_earlier_line(self, other: Run) -> Bool {
  Int(@axis) < Int(other.axis) or (@axis == other.axis and @offset < other.offset)
}

fn Run.is_clear_before(self, other: Run) -> Bool {
  @has_earlier_line(other) or (@shares_line(other) and @to < other.from)
}

fn Run.starts_before(self, other: Run) -> Bool {
  @has_earlier_line(other) or (@shares_line(other) and @from < other.from)
}

// Returns none for a stroke with no length, which draws nothing.
fn Run.of(stroke: Stroke) -> Run? {
  claim every edge: Edge {
    (result is some(run) and run.covers(edge))
      == edge.lies_between(stroke.from.spot(), stroke.to.spot())
  }

  axis = stroke.axis()
  offset = axis.offset(stroke.from.x, stroke.from.y)
  start = axis.position(stroke.from.x, stroke.from.y)
  end = axis.position(stroke.to.x, stroke.to.y)
  if start == end { return none }
  Run { axis, offset, from: min(start, end), to: max(start, end) }
}

// Joins the strokes that overlap or meet end to end.
pub fn Ink.of(strokes: [Stroke]) -> Ink {
  claim every edge: Edge { covers(result.runs, edge) == draws(strokes, edge) }

  var runs = strokes.filter_map(stroke => Run.of(stroke))
  runs.sort_with((a, b) => a.starts_before(b))
  Ink { runs: merged(runs) }
}

fn merged(sorted: [Run]) -> List<Run> {
  proved require every j in 0..sorted.size {
    every i in 0..j { not sorted[j].starts_before(sorted[i]) }
  }

  claim is_merged(result)
  claim every edge: Edge { covers(result, edge) == covers(sorted, edge) }

  var done = List<Run>(), open = sorted.first() else return []
  for at, run in sorted {
    invariant is_merged(done) and every earlier in done { earlier.is_clear_before(open) }
    invariant every later in sorted[at..] { not later.starts_before(open) }
    invariant every edge: Edge {
      (covers(done, edge) or open.covers(edge))
        == (covers(sorted[..at], edge) or sorted[0].covers(edge))
    }

    if open.is_clear_before(run) {
      done.push(open)
      open = run
    } else {
      open = Run { ..open, to: max(open.to, run.to) }
    }
  }

  done.push(open)
  done
}

// Returns the stretches of this ink that the other lacks.
pub fn Ink.without(self, other: Ink) -> List<Run> {
  claim every edge: Edge {
    covers(result, edge) == (covers(@runs, edge) and not covers(other.runs, edge))
  }

  var pieces = List<Run>()
  for at, run in @runs {
    invariant every edge: Edge {
      covers(pieces, edge) == (covers(@runs[..at], edge) and not covers(other.runs, edge))
    }

    pieces.append(other.gaps_along(run))
  }

  pieces
}

fn Ink.gaps_along(self, run: Run) -> List<Run> {
  claim every edge: Edge {
    covers(result, edge) == (run.covers(edge) and not covers(@runs, edge))
  }

  first = @runs.partition_point(each => each.is_clear_before(run))
  var gaps = List<Run>(), from = run.from
  for at in first..@runs.size {
    invariant from >= run.from
    invariant every earlier in @runs[..at] {
      if earlier.shares_line(run) { earlier.to <= from }
    }

    invariant every edge: Edge {
      covers(gaps, edge) == (run.covers(edge) and edge.at < from and not covers(@runs, edge))
    }

    inked = @runs[at]
    if run.is_clear_before(inked) { break }
    if from < inked.from { gaps.push(Run { ..run, from, to: inked.from }) }
    from = inked.to
  }

  if from < run.to { gaps.push(Run { ..run, from }) }
  gaps
}

pub proof fn same_edges_make_same_ink(a: Ink, b: Ink) {
  require every edge: Edge { covers(a.runs, edge) == covers(b.runs, edge) }
  claim a == b

  prove every run in a.runs { b.runs.has(run) } by { has_same_run(a, b, run) }
  prove every run in b.runs { a.runs.has(run) } by { has_same_run(b, a, run) }

  same_members_sorted(a.runs, b.runs, (x, y) => x.is_clear_before(y))
}

pub spec fn Run.edge(self, at: Int) -> Edge { Edge { axis: @axis, offset: @offset, at } }

// The run of b that covers this run's first edge can't start or end anywhere else, since each ink
// is blank just beyond the ends of its runs.
proof fn has_same_run(a: Ink, b: Ink, run: Run) {
  require every edge: Edge { covers(a.runs, edge) == covers(b.runs, edge) }
  require a.runs.has(run)
  claim b.runs.has(run)

  is_blank_beyond(a, run)
  prove covers(a.runs, run.edge(run.from))
  prove every other in b.runs {
    if other.covers(run.edge(run.from)) { other == run }
  } by {
    is_blank_beyond(b, other)
    prove not other.covers(run.edge(run.from - 1)) and not other.covers(run.edge(run.to))
    prove not run.covers(other.edge(other.to))
  }
}

proof fn is_blank_beyond(ink: Ink, run: Run) {
  require ink.runs.has(run)
  claim not covers(ink.runs, run.edge(run.from - 1)) and not covers(ink.runs, run.edge(run.to))
}
