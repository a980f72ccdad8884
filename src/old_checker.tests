// These call the real Python module. Its own tests are in test/pen_checker_test.py.
import ./grid { Point }
import ./sketches { Scribble, moves_for, stroke, strokes_of }

test "segments arrive as strokes" {
  expect OldChecker.trace_moves("forward 2 left 135 back 3 forward 0") == [
    Stroke { from: Point { x: 0, y: 0 }, to: Point { x: 2, y: 0 } },
    Stroke { from: Point { x: 2, y: 0 }, to: Point { x: 5, y: -3 } },
    Stroke { from: Point { x: 5, y: -3 }, to: Point { x: 5, y: -3 } },
  ]
}

test "both languages agree on where the grid ends" {
  strokes = OldChecker.trace_moves("back {grid.max_coordinate}")
  expect strokes.map(stroke => stroke.to) == [Point { x: -grid.max_coordinate, y: 0 }]
  expect OldChecker.trace_moves("back {grid.max_coordinate + 1}") fails BadMoves {
    reason: "the pen runs off the grid",
  }
}

test "the old checker minds the order of strokes" {
  square = "repeat 4 [forward 2 left 90]"
  expect OldChecker.accepts(square, square)
  expect not OldChecker.accepts(square, "left 90 repeat 4 [forward 2 right 90]")
  expect OldChecker.accepts(square, "jump") fails BadMoves { reason: "\"jump\" isn't a command" }
}

test "any text is either traced or refused" (moves: Text) {
  _ = OldChecker.trace_moves(moves) catch e { expect not e.reason.is_empty() }
}

test "any strokes are traced as they were drawn" (scribbles: List<Scribble>) {
  strokes = strokes_of(scribbles)
  expect OldChecker.trace_moves(moves_for(strokes)) == strokes
}

// That an accepted drawing still passes is proved for equal strokes. The tests below hold the old
// checker to accepting no others.

test "a line that ends in the right place isn't enough" {
  expect not OldChecker.accepts("forward 2", "penup forward 1 pendown forward 1")
}

test "of all short programs, it accepts just those with the answer's strokes" {
  commands = ["", "forward 1", "forward 2", "back 1", "left 90", "penup forward 1 pendown"]
  var by_moves = Map<Text, List<Stroke>>()
  for first in commands {
    for second in commands {
      for last in ["", "forward 0", "forward 1"] {
        moves = "{first} {second} {last}"
        by_moves[moves] = OldChecker.trace_moves(moves)
      }
    }
  }

  for answer, wanted in by_moves {
    for moves, drawn in by_moves {
      expect OldChecker.accepts(answer, moves) == (drawn == wanted)
    }
  }
}

// Returns what a child might draw in place of the stroke. Each keeps something about it the same.
fn near_misses(right: Stroke) -> List<List<Stroke>> {
  Stroke { from, to } = right
  [
    [],
    [right, right],
    [Stroke { from: to, to: from }],
    [stroke(to.x - 1, to.y, to.x, to.y)],
    [stroke(to.x, to.y - 1, to.x, to.y)],
    [stroke(from.x, from.y, from.x + 1, from.y)],
    [stroke(from.x, from.y, from.x, from.y + 1)],
    [stroke(from.x + 1, from.y, to.x + 1, to.y)],
    [stroke(from.x, from.y + 1, to.x, to.y + 1)],
    [stroke(-from.x, from.y, -to.x, to.y)],
    [stroke(from.x, -from.y, to.x, -to.y)],
  ]
}

test "it notices a slip in any one stroke" (
  earlier: List<Scribble>,
  slipped: Scribble,
  later: List<Scribble>,
) {
  right = strokes_of([slipped])[0]
  answer = moves_for(strokes_of(earlier + [slipped] + later))
  expect OldChecker.accepts(answer, answer.upper_ascii())
  for wrong in near_misses(right) {
    moves = moves_for(strokes_of(earlier) + wrong + strokes_of(later))
    expect OldChecker.accepts(answer, moves) == (wrong == [right])
  }
}

test "it notices a slip in the middle of a long drawing" {
  half = "repeat 5000 [forward 1]"
  answer = "{half} forward 2 {half}"
  expect not OldChecker.accepts(answer, "{half} penup forward 1 pendown forward 1 {half}")
}
