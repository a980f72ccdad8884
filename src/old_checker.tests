// These call the real Python module. Its own tests are in test/pen_checker_test.py.
import ./grid { Point }

test "segments arrive as strokes" {
  expect OldChecker.trace_moves("forward 2 left 135 back 3 forward 0") == [
    Stroke { from: Point { x: 0, y: 0 }, to: Point { x: 2, y: 0 } },
    Stroke { from: Point { x: 2, y: 0 }, to: Point { x: 5, y: -3 } },
    Stroke { from: Point { x: 5, y: -3 }, to: Point { x: 5, y: -3 } },
  ]
}

test "both languages agree on where the grid ends" {
  strokes = OldChecker.trace_moves("back {grid.max_coordinate}")
  expect strokes.map(stroke => stroke.to) == [Point { x: -grid.max_coordinate, y: 0 }]
  expect OldChecker.trace_moves("back {grid.max_coordinate + 1}") fails BadMoves {
    reason: "the pen runs off the grid",
  }
}

test "the old checker minds the order of strokes" {
  square = "repeat 4 [forward 2 left 90]"
  expect OldChecker.accepts(square, square)
  expect not OldChecker.accepts(square, "left 90 repeat 4 [forward 2 right 90]")
  expect OldChecker.accepts(square, "jump") fails BadMoves { reason: "\"jump\" isn't a command" }
}

test "any text is either traced or refused" (moves: Text) {
  _ = OldChecker.trace_moves(moves) catch e { expect not e.reason.is_empty() }
}
