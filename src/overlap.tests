import ./grid { Stroke }
import ./sketches { Scribble, most_shared, steps_along, steps_of, stroke, strokes_of }

fn shared_steps(wanted: Ink, shift: Shift, drawn: Ink) -> Int {
  steps_along(wanted.shifted(shift).runs).intersection(steps_along(drawn.runs)).size
}

// The search has to find the best shift with nothing to go on, and when only the best will do.
fn expect_best_is_found(a: [Stroke], b: [Stroke]) {
  (wanted, drawn) = (Ink.of(a), Ink.of(b))
  most = most_shared(steps_of(a), steps_of(b))
  expect best_shift(wanted, drawn, most) is none
  if most == 0 { return }
  for to_beat in [0, most - 1] {
    expect best_shift(wanted, drawn, to_beat) is some(shift)
      and shared_steps(wanted, shift, drawn) == most
  }
}

test "no shift overlaps more than the one that's found" (a: List<Scribble>, b: List<Scribble>) {
  expect_best_is_found(strokes_of(a), strokes_of(b))
}

test "a small star is found inside a large one, where no ends line up" {
  var small = List<Stroke>(), large = List<Stroke>()
  for (dx, dy) in [(1, 0), (0, 1), (1, 1), (1, -1)] {
    if each(false, true) { continue }
    small.push(stroke(-dx, -dy, dx, dy))
    large.push(stroke(5 - 3 * dx, -8 - 3 * dy, 5 + 6 * dx, -8 + 6 * dy))
  }

  expect_best_is_found(small, large)
}

test "a drawing as wide as the grid is searched like a small one" (
  a: List<Scribble>,
  b: List<Scribble>,
) {
  scale = grid.max_coordinate / 7  // A scribble stays within 7 squares of the start.
  [wanted, drawn] = [a, b].map(scribbles => Ink.of(strokes_of(scribbles).map(s => {
    stroke(s.from.x * scale, s.from.y * scale, s.to.x * scale, s.to.y * scale)
  }))) else panic("there are two")

  // A finer grid has more shifts, so it may do better.
  most = scale * most_shared(steps_of(strokes_of(a)), steps_of(strokes_of(b)))
  moved = wanted.shifted(best_shift(wanted, drawn, 0) else Shift {})
  expect moved.runs.sum(run => run.steps()) - moved.without(drawn).sum(run => run.steps()) >= most
}
