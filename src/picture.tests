import ./grid
import ./ink { Ink }
import ./sketches { Scribble, stroke, strokes_of }

test "each piece is drawn in its own class, the right way up" {
  // The frame is 4 squares of 65 pixels, from (-1, 3) at its top left.
  base = Ink.of([stroke(0, 0, 2, 0)]).runs
  side = Ink.of([stroke(0, 0, 0, 2)]).runs
  tip = Ink.of([stroke(1, 0, 2, 0)]).runs
  text = svg(base, side, tip, "").into_text()
  expect text.contains(`class="drawn" d="M65.0 195.0L195.0 195.0"`)
  expect text.contains(`class="missing" d="M65.0 195.0L65.0 65.0"`)
  expect text.contains(`class="extra" d="M130.0 195.0L195.0 195.0"`)
  expect text.contains(`cx="65.0" cy="195.0"`)
}

test "nothing touches the frame's edge" (scribbles: List<Scribble>) {
  runs = Ink.of(strokes_of(scribbles)).runs
  frame = Frame.around(runs)
  for run in runs {
    for (x, y) in [run.ends().0, run.ends().1] {
      expect 0 < x - frame.left < frame.squares and 0 < frame.top - y < frame.squares
    }
  }
}

test "the widest drawing has no grid lines, and a blank one has a frame" {
  widest = Ink.of([stroke(-grid.max_coordinate, 0, grid.max_coordinate, 0)]).runs
  expect svg(widest, [], [], "").text().contains(`class="grid" d=""`)
  expect svg([], [], [], "").text().contains(`cx="130.0" cy="130.0"`)
}
