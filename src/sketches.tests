// Small generated drawings, and a slow and obvious model of the ink that they leave.
import ./grid { Point, Stroke }
import ./ink { Run }
import ./placement { Leeway }

// The grid is tiny, so that strokes often overlap, meet and cross.
pub type Small = Int where -3 <= it <= 3
pub type Unit = Int where -1 <= it <= 1
pub type Steps = Int where 0 <= it <= 4
pub data Scribble { x: Small, y: Small, dx: Unit, dy: Unit, steps: Steps }

pub fn stroke(x1: Int, y1: Int, x2: Int, y2: Int) -> Stroke {
  Stroke { from: Point { x: x1, y: y1 }, to: Point { x: x2, y: y2 } }
}

pub fn strokes_of(scribbles: [Scribble]) -> List<Stroke> {
  scribbles.map(s => stroke(s.x, s.y, s.x + s.dx * s.steps, s.y + s.dy * s.steps))
}

// A scribble stays within 7 squares of the start, so this takes it to the edge of the grid.
pub const scale = grid.max_coordinate / 7

pub fn enlarged(strokes: [Stroke]) -> List<Stroke> {
  strokes.map(s => stroke(s.from.x * scale, s.from.y * scale, s.to.x * scale, s.to.y * scale))
}

pub fn anywhere() -> Leeway {
  Leeway { may_shift: true, turns: [:quarter, :half, :three_quarters] }
}

// A step between neighboring points, with the lesser point first.
pub data Step { x1: Int, y1: Int, x2: Int, y2: Int }

pub fn step(x1: Int, y1: Int, x2: Int, y2: Int) -> Step {
  if (x1, y1) < (x2, y2) {
    Step { x1, y1, x2, y2 }
  } else {
    Step { x1: x2, y1: y2, x2: x1, y2: y1 }
  }
}

pub fn walk(x1: Int, y1: Int, x2: Int, y2: Int) -> List<Step> {
  dx = (x2 - x1).sign()
  dy = (y2 - y1).sign()
  List.filled_by(max((x2 - x1).abs(), (y2 - y1).abs()), i => {
    step(x1 + i * dx, y1 + i * dy, x1 + (i + 1) * dx, y1 + (i + 1) * dy)
  })
}

pub fn steps_of(strokes: [Stroke]) -> Set<Step> {
  Set.of(strokes.flat_map(s => walk(s.from.x, s.from.y, s.to.x, s.to.y)))
}

pub fn steps_along(runs: [Run]) -> Set<Step> {
  Set.of(runs.flat_map(run => {
    ((x1, y1), (x2, y2)) = run.ends()
    walk(x1, y1, x2, y2)
  }))
}

pub fn strokes_along(steps: Set<Step>) -> List<Stroke> {
  steps.map(s => stroke(s.x1, s.y1, s.x2, s.y2))
}

// Most of these pages cut some scribbles, and the largest holds them all.
pub type SmallReach = Int where 1 <= it <= 7

pub fn on_page(steps: Set<Step>, reach: Int) -> Set<Step> {
  steps.filter(s => [s.x1, s.y1, s.x2, s.y2].all(n => -reach <= n <= reach))
}

// Returns the most steps that any shift of `wanted` has in common with `drawn`.
pub fn most_shared(wanted: Set<Step>, drawn: Set<Step>) -> Int {
  var by_shift = Map<(Int, Int), Int>()
  for a in wanted {
    for b in drawn {
      shift = (b.x1 - a.x1, b.y1 - a.y1)
      if shift == (b.x2 - a.x2, b.y2 - a.y2) { by_shift.increment(shift) }
    }
  }

  by_shift.values().max() else 0
}

// Returns moves that draw just these strokes. The pen faces right again after each one.
pub fn moves_for(strokes: [Stroke]) -> Text {
  var moves = "", at = Point { x: 0, y: 0 }
  for Stroke { from, to } in strokes {
    moves.add("penup forward {from.x - at.x} left 90 forward {from.y - at.y} right 90 pendown ")
    degrees = heading((to.x - from.x).sign(), (to.y - from.y).sign())
    steps = max((to.x - from.x).abs(), (to.y - from.y).abs())
    moves.add("left {degrees} forward {steps} right {degrees} ")
    at = to
  }

  moves
}

table heading(dx: Int, dy: Int) -> Int {
  1  | 1  => 45
  0  | 1  => 90
  -1 | 1  => 135
  -1 | 0  => 180
  -1 | -1 => 225
  0  | -1 => 270
  1  | -1 => 315
  _  | _  => 0
}
