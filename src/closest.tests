import ./sketches { Scribble, Small, anywhere, stroke, strokes_of }

fn flag() -> List<Stroke> { [stroke(0, 0, 0, 5), stroke(0, 5, 2, 3), stroke(2, 3, 0, 3)] }

test "a stray line doesn't drag the answer off the rest of the drawing" {
  drawn = Ink.of([stroke(9, 9, 4, 9), stroke(4, 9, 6, 11), stroke(-20, -20, 20, -20)])
  expect place(flag(), anywhere(), drawn).placement
    == Placement { turn: :quarter, shift: Shift { right: 9, up: 9 } }
}

test "the answer is moved only as the exercise permits" {
  drawn = Ink.of([stroke(0, 0, -5, 0), stroke(7, 0, 7, 4)])
  expect place(flag(), Leeway {}, drawn).placement == Placement {}
  expect place(flag(), Leeway { turns: [:quarter] }, drawn).placement
    == Placement { turn: :quarter }
  expect place(flag(), Leeway { may_shift: true }, drawn).placement
    == Placement { shift: Shift { right: 7, up: 0 } }
}

test "a cross with long arms is matched at its middle" {
  drawn = Ink.of([stroke(2, 5, 8, 5), stroke(5, 2, 5, 8)])
  expect place([stroke(-1, 0, 1, 0), stroke(0, -1, 0, 1)], anywhere(), drawn).placement
    == Placement { shift: Shift { right: 5, up: 5 } }
}

test "one forgotten stroke is never made to look worse" (
  scribbles: List<Scribble>,
  forgotten: Scribble,
  turn: Turn,
  right: Small,
  up: Small,
) {
  answer = strokes_of(scribbles + [forgotten])
  intended = Placement { turn, shift: Shift { right, up } }
  drawn = intended.ink(strokes_of(scribbles))
  found = place(answer, anywhere(), drawn).placement
  expect missing_steps(found.ink(answer), drawn) <= missing_steps(intended.ink(answer), drawn)
}

test "a tie still goes to the smaller turn when each drawing has 100 lines" {
  // The added dashes are diagonal in the answer and level in the drawing, so they help neither
  // turn.
  answer = [stroke(0, 0, 6, 0), stroke(4, 0, 4, -2)]
    + List.filled_by(98, i => stroke(100 + 3 * i, 0, 101 + 3 * i, 1))
  drawing = [stroke(0, 0, 1, 0), stroke(1, 0, 1, 5), stroke(1, 4, -2, 4)]
    + List.filled_by(97, i => stroke(100, 9 * i, 101, 9 * i))
  expect place(answer, Leeway { may_shift: true, turns: [:quarter] }, Ink.of(drawing)).placement
    == Placement { shift: Shift { right: -3, up: 4 } }
}

test "the search is cut short only past a million pairs of lines" {
  (lines, search) = each((1000, Search.complete), (1001, Search.cut_short))
  answer = List.filled_by(1000, i => stroke(2 * i, 0, 2 * i + 1, 0))
  drawn = Ink.of(List.filled_by(lines, i => stroke(2 * i, 0, 2 * i, 1)))
  expect place(answer, Leeway { may_shift: true }, drawn).search == search
}
