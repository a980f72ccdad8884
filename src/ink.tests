import ./sketches { Scribble, steps_of, stroke, strokes_of }

test "strokes that overlap or meet become one run" {
  ink = Ink.of([stroke(5, 1, 3, 1), stroke(0, 1, 2, 1), stroke(1, 1, 3, 1), stroke(4, 1, 5, 1)])
  expect ink.runs == [Run { axis: :level, offset: 1, from: 0, to: 5 }]
}

test "a gap, a corner or a crossing keeps runs apart" {
  expect Ink.of([stroke(0, 0, 1, 0), stroke(2, 0, 3, 0)]).runs.size == 2
  expect Ink.of([stroke(0, 0, 1, 0), stroke(1, 0, 1, 1)]).runs.size == 2
  expect Ink.of([stroke(0, 0, 1, 1), stroke(0, 1, 1, 0)]).runs.size == 2
}

expect Ink.of([stroke(2, 2, 2, 2)]) == Ink.of([])

test "the runs are as long as the steps that were walked" (scribbles: List<Scribble>) {
  strokes = strokes_of(scribbles)
  expect Ink.of(strokes).runs.sum(run => run.to - run.from) == steps_of(strokes).size
}

test "drawing a step at a time leaves the same ink" (scribbles: List<Scribble>) {
  strokes = strokes_of(scribbles)
  steps = steps_of(strokes).map(step => stroke(step.x2, step.y2, step.x1, step.y1))
  expect Ink.of(steps.reversed()) == Ink.of(strokes)
}
