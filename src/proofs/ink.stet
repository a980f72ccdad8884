// Steps toward the claims about ink. They promise a child nothing by themselves.
part of ink

pub proof fn same_edges_make_same_ink(a: Ink, b: Ink) {
  require every edge: Edge { covers(a.runs, edge) == covers(b.runs, edge) }
  claim a == b

  prove every run in a.runs { b.runs.has(run) } by { has_same_run(a, b, run) }
  prove every run in b.runs { a.runs.has(run) } by { has_same_run(b, a, run) }
}

pub spec fn Run.edge(self, at: Int) -> Edge { Edge { axis: @axis, offset: @offset, at } }

// The run of b that covers this run's first edge can't start or end anywhere else, since each ink
// is blank just beyond the ends of its runs.
proof fn has_same_run(a: Ink, b: Ink, run: Run) {
  require every edge: Edge { covers(a.runs, edge) == covers(b.runs, edge) }
  require a.runs.has(run)
  claim b.runs.has(run)

  is_blank_beyond(a, run)
  prove every other in b.runs {
    if other.covers(run.edge(run.from)) { other == run }
  } by {
    is_blank_beyond(b, other)
  }
}

proof fn is_blank_beyond(ink: Ink, run: Run) {
  require ink.runs.has(run)
  claim not covers(ink.runs, run.edge(run.from - 1)) and not covers(ink.runs, run.edge(run.to))
}

// Each ink's first edge is its least, and a shift keeps edges in order, so it takes one to the
// other.
proof fn first_runs_fix_the_shift(ink: Ink, shift: Shift, moved: Ink) {
  require is_shifted(ink, shift, moved)
  claim ink.runs.is_empty() == moved.runs.is_empty()
  claim if ink.runs.first() is some(first) and moved.runs.first() is some(moved_first) {
    moved_first.edge(moved_first.from).before(shift) == first.edge(first.from)
  }

  if ink.runs.first() is some(first) {
    start = first.edge(first.from)
    prove after(start, shift).before(shift) == start
  }

  if moved.runs.first() is some(first) {
    prove covers(ink.runs, first.edge(first.from).before(shift))
  }
}

spec fn after(edge: Edge, shift: Shift) -> Edge {
  back = edge.before(shift)
  Edge { ..edge, offset: 2 * edge.offset - back.offset, at: 2 * edge.at - back.at }
}
