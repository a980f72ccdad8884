import ./sketches { Scribble, Small, steps_along, steps_of, stroke, strokes_of }

test "strokes that overlap or meet become one run" {
  ink = Ink.of([stroke(5, 1, 3, 1), stroke(0, 1, 2, 1), stroke(1, 1, 3, 1), stroke(4, 1, 5, 1)])
  expect ink.runs == [Run { axis: :level, offset: 1, from: 0, to: 5 }]
}

test "a gap, a corner or a crossing keeps runs apart" {
  expect Ink.of([stroke(0, 0, 1, 0), stroke(2, 0, 3, 0)]).runs.size == 2
  expect Ink.of([stroke(0, 0, 1, 0), stroke(1, 0, 1, 1)]).runs.size == 2
  expect Ink.of([stroke(0, 0, 1, 1), stroke(0, 1, 1, 0)]).runs.size == 2
}

expect Ink.of([stroke(2, 2, 2, 2)]) == Ink.of([])

test "the runs are as long as the steps that were walked" (scribbles: List<Scribble>) {
  strokes = strokes_of(scribbles)
  expect Ink.of(strokes).runs.sum(run => run.steps()) == steps_of(strokes).size
}

test "drawing a step at a time leaves the same ink" (scribbles: List<Scribble>) {
  strokes = strokes_of(scribbles)
  steps = steps_of(strokes).map(step => stroke(step.x2, step.y2, step.x1, step.y1))
  expect Ink.of(steps.reversed()) == Ink.of(strokes)
}

test "a dashed line lacks just its gaps" {
  solid = Ink.of([stroke(0, 0, 0, 9)])
  dashed = Ink.of([stroke(0, -2, 0, 2), stroke(0, 4, 0, 5), stroke(1, 0, 1, 9)])
  expect solid.without(dashed).map(run => run.ends()) == [((0, 2), (0, 4)), ((0, 5), (0, 9))]
  expect dashed.without(solid).map(run => run.ends()) == [((0, -2), (0, 0)), ((1, 0), (1, 9))]
}

test "what's lacking matches the model, in as few pieces as can be" (
  a: List<Scribble>,
  b: List<Scribble>,
) {
  pieces = Ink.of(strokes_of(a)).without(Ink.of(strokes_of(b)))
  expect steps_along(pieces) == steps_of(strokes_of(a)).difference(steps_of(strokes_of(b)))
  expect merged(pieces) == pieces
}

test "a shifted drawing is found again" (scribbles: List<Scribble>, right: Small, up: Small) {
  strokes = strokes_of(scribbles)
  moved = strokes.map(s => stroke(s.from.x + right, s.from.y + up, s.to.x + right, s.to.y + up))
  ink = Ink.of(strokes)
  expect ink.shifted(Shift { right, up }) == Ink.of(moved)
  expected = if ink.runs.is_empty() { Shift {} } else { Shift { right, up } }
  expect ink.shift_onto(Ink.of(moved)) == expected
}

test "no shift fits another shape or a blank drawing" {
  line = Ink.of([stroke(0, 0, 2, 0)])
  for other in [Ink.of([stroke(0, 0, 3, 0)]), Ink.of([stroke(0, 0, 0, 2)]), Ink.of([])] {
    expect line.shift_onto(other) is none and other.shift_onto(line) is none
  }
}
