import ./grid { Stroke }
import ./sketches {
  Scribble, Steps, enlarged, most_shared, steps_along, steps_of, stroke, strokes_of,
}

fn shared_steps(wanted: Ink, shift: Shift, drawn: Ink) -> Int {
  steps_along(wanted.shifted(shift).runs).intersection(steps_along(drawn.runs)).size
}

fn ample_room() -> Room {
  far = 2 * grid.max_coordinate
  Room { least: Shift { right: -far, up: -far }, most: Shift { right: far, up: far } }
}

// The search has to find the best shift with nothing to go on, and when only the best will do.
fn expect_best_is_found(a: [Stroke], b: [Stroke]) {
  (wanted, drawn) = (Ink.of(a), Ink.of(b))
  most = most_shared(steps_of(a), steps_of(b))
  expect best_shift(wanted, drawn, ample_room(), most) == Found {}
  if most == 0 { return }
  for to_beat in [0, most - 1] {
    expect best_shift(wanted, drawn, ample_room(), to_beat).shift is some(shift)
      and shared_steps(wanted, shift, drawn) == most
  }
}

test "no shift overlaps more than the one that's found" (a: List<Scribble>, b: List<Scribble>) {
  expect_best_is_found(strokes_of(a), strokes_of(b))
}

test "a small star is found inside a large one, where no ends line up" {
  var small = List<Stroke>(), large = List<Stroke>()
  for (dx, dy) in [(1, 0), (0, 1), (1, 1), (1, -1)] {
    if each(false, true) { continue }
    small.push(stroke(-dx, -dy, dx, dy))
    large.push(stroke(5 - 3 * dx, -8 - 3 * dy, 5 + 6 * dx, -8 + 6 * dy))
  }

  expect_best_is_found(small, large)
}

test "a drawing as wide as the grid is searched like a small one" (
  a: List<Scribble>,
  b: List<Scribble>,
) {
  (wanted, drawn) = (Ink.of(enlarged(strokes_of(a))), Ink.of(enlarged(strokes_of(b))))

  // A finer grid has more shifts, so it may do better.
  most = sketches.scale * most_shared(steps_of(strokes_of(a)), steps_of(strokes_of(b)))
  moved = wanted.shifted(best_shift(wanted, drawn, ample_room(), 0).shift else Shift {})
  expect moved.runs.sum(run => run.steps()) - moved.without(drawn).sum(run => run.steps()) >= most
}

test "in a tight room, the best shift inside it is found" (
  a: List<Scribble>,
  b: List<Scribble>,
  sides: (Steps, Steps, Steps, Steps),
) {
  (wanted, drawn) = (Ink.of(strokes_of(a)), Ink.of(strokes_of(b)))
  (left, down, right, up) = sides
  room = Room { least: Shift { right: -left, up: -down }, most: Shift { right, up } }
  var most = 0
  for x in -left..=right {
    for y in -down..=up {
      most = max(most, shared_steps(wanted, Shift { right: x, up: y }, drawn))
    }
  }

  expect best_shift(wanted, drawn, room, most) == Found {}
  if most == 0 { return }
  expect best_shift(wanted, drawn, room, most - 1).shift is some(shift)
    and room.nearest(shift) == shift
    and shared_steps(wanted, shift, drawn) == most
}

test "however few crossings are tried, the best shift is found or the search says it was cut short" (
  a: List<Scribble>,
  b: List<Scribble>,
  crossings_to_try: Steps,
) {
  (wanted, drawn) = (Ink.of(strokes_of(a)), Ink.of(strokes_of(b)))
  found = best_shift(wanted, drawn, ample_room(), 0, crossings_to_try)
  most = most_shared(steps_of(strokes_of(a)), steps_of(strokes_of(b)))
  expect found.search is :cut_short
    or shared_steps(wanted, found.shift else Shift {}, drawn) == most
}

test "a search that needs just the crossings that it's allowed isn't cut short" {
  wanted = Ink.of([stroke(0, 0, 1, 0), stroke(5, 5, 5, 6)])
  drawn = Ink.of([stroke(0, 0, 1, 0), stroke(9, 9, 9, 10)])
  expect best_shift(wanted, drawn, ample_room(), 0, crossings_to_try: 1).search is :complete
  expect best_shift(wanted, drawn, ample_room(), 0, crossings_to_try: 0).search is :cut_short
}
