// What a pen leaves on the grid, with no trace of how it got there.
part proofs/ink

import ./grid { Axis, Edge, Shift, Spot, Stroke, draws }

// An unbroken stretch of one grid line, between two positions on it.
pub data Run { axis: Axis, offset: Int, from: Int, to: Int } where from < to

pub fn Run.steps(self) -> Int { @to - @from }

// Returns the points at a run's two ends. A shifted run may end beyond the pen's own reach.
pub fn Run.ends(self) -> ((Int, Int), (Int, Int)) {
  // A line between the two points goes along the run's edges, and no others.
  claim every edge: Edge {
    ((x1, y1), (x2, y2)) = result
    edge.lies_between(Spot { x: x1, y: y1 }, Spot { x: x2, y: y2 }) == @covers(edge)
  }

  (@axis.point(@offset, @from), @axis.point(@offset, @to))
}

// The runs are in order, and no two on a line touch. So a drawing has only one Ink, and `==`
// compares drawings.
pub type Ink { pub readonly runs: List<Run> }
  claim is_merged(@runs)

pub spec fn Run.covers(self, edge: Edge) -> Bool {
  @axis == edge.axis and @offset == edge.offset and @from <= edge.at < @to
}

pub spec fn covers(runs: [Run], edge: Edge) -> Bool {
  any run in runs { run.covers(edge) }
}

spec fn is_merged(runs: [Run]) -> Bool {
  every j in 0..runs.size {
    every i in 0..j { runs[i].is_clear_before(runs[j]) }
  }
}

fn Run.shares_line(self, other: Run) -> Bool { @axis == other.axis and @offset == other.offset }

fn Run.has_earlier_line(self, other: Run) -> Bool {
  Int(@axis) < Int(other.axis) or (@axis == other.axis and @offset < other.offset)
}

fn Run.is_clear_before(self, other: Run) -> Bool {
  @has_earlier_line(other) or (@shares_line(other) and @to < other.from)
}

fn Run.starts_before(self, other: Run) -> Bool {
  @has_earlier_line(other) or (@shares_line(other) and @from < other.from)
}

// Returns none for a stroke with no length, which draws nothing.
fn Run.of(stroke: Stroke) -> Run? {
  claim every edge: Edge {
    (result is some(run) and run.covers(edge))
      == edge.lies_between(stroke.from.spot(), stroke.to.spot())
  }

  axis = stroke.axis()
  offset = axis.offset(stroke.from.x, stroke.from.y)
  start = axis.position(stroke.from.x, stroke.from.y)
  end = axis.position(stroke.to.x, stroke.to.y)
  if start == end { return none }
  Run { axis, offset, from: min(start, end), to: max(start, end) }
}

// Joins the strokes that overlap or meet end to end.
pub fn Ink.of(strokes: [Stroke]) -> Ink {
  claim every edge: Edge { covers(result.runs, edge) == draws(strokes, edge) }

  var runs = strokes.filter_map(stroke => Run.of(stroke))
  runs.sort_with((a, b) => a.starts_before(b))
  Ink { runs: merged(runs) }
}

fn merged(sorted: [Run]) -> List<Run> {
  proved require every j in 0..sorted.size {
    every i in 0..j { not sorted[j].starts_before(sorted[i]) }
  }

  claim is_merged(result)
  claim every edge: Edge { covers(result, edge) == covers(sorted, edge) }

  var done = List<Run>(), open = sorted.first() else return []
  for at, run in sorted {
    invariant every later in sorted[at..] { not later.starts_before(open) }

    // The finished runs and the open one cover just what has been read.
    invariant every edge: Edge {
      (covers(done, edge) or open.covers(edge))
        == (covers(sorted[..at], edge) or sorted[0].covers(edge))
    }

    if open.is_clear_before(run) {
      done.push(open)
      open = run
    } else {
      open = Run { ..open, to: max(open.to, run.to) }
    }
  }

  done.push(open)
  done
}

// Returns the stretches of this ink that the other lacks.
pub fn Ink.without(self, other: Ink) -> List<Run> {
  claim every edge: Edge {
    covers(result, edge) == (covers(@runs, edge) and not covers(other.runs, edge))
  }

  var pieces = List<Run>()
  for run in @runs { pieces.append(other.gaps_along(run)) }
  pieces
}

fn Ink.gaps_along(self, run: Run) -> List<Run> {
  claim every edge: Edge {
    covers(result, edge) == (run.covers(edge) and not covers(@runs, edge))
  }

  first = @runs.partition_point(each => each.is_clear_before(run))
  var gaps = List<Run>(), from = run.from
  for at in first..@runs.size {
    invariant from >= run.from

    // The ink that's been passed can't fill a later gap.
    invariant every earlier in @runs[..at] {
      if earlier.shares_line(run) { earlier.to <= from }
    }

    // Every gap before `from` has been found.
    invariant every edge: Edge {
      covers(gaps, edge) == (run.covers(edge) and edge.at < from and not covers(@runs, edge))
    }

    inked = @runs[at]
    if run.is_clear_before(inked) { break }
    if from < inked.from { gaps.push(Run { ..run, from, to: inked.from }) }
    from = inked.to
  }

  if from < run.to { gaps.push(Run { ..run, from }) }
  gaps
}

pub fn Ink.shifted(self, shift: Shift) -> Ink {
  claim is_shifted(self, shift, result)

  Ink { runs: @runs.map(run => run.shifted(shift)) }
}

pub spec fn is_shifted(ink: Ink, shift: Shift, moved: Ink) -> Bool {
  every edge: Edge {
    covers(moved.runs, edge) == covers(ink.runs, edge.before(shift))
  }
}

fn Run.shifted(self, shift: Shift) -> Run {
  along = @axis.position(shift.right, shift.up)
  offset = @offset + @axis.offset(shift.right, shift.up)
  Run { axis: @axis, offset, from: @from + along, to: @to + along }
}

// Finds a shift that lays this ink exactly over the other. A shift keeps the runs in order, so the
// only one to try is the one that brings the first runs together.
pub fn Ink.shift_onto(self, other: Ink) -> Shift? {
  claim if result is some(shift) { is_shifted(self, shift, other) }
  claim if result is none {
    every shift: Shift { not is_shifted(self, shift, other) }
  }

  shift = if @runs.first() is some(mine) and other.runs.first() is some(theirs) {
    (x1, y1) = mine.ends().0
    (x2, y2) = theirs.ends().0
    Shift { right: x2 - x1, up: y2 - y1 }
  } else {
    Shift {}
  }

  moved = @shifted(shift)
  prove every fitting: Shift {
    if is_shifted(self, fitting, other) { moved == other }
  } by {
    first_runs_fix_the_shift(self, fitting, other)
    same_edges_make_same_ink(moved, other)
  }

  if moved == other { shift } else { none }
}
