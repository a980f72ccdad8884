// Points on the grid, and the strokes that a pen makes between them.

pub const max_coordinate = 1_000_000_000  // The old tracer refuses to go further.

pub type Coordinate = Int where -max_coordinate <= it <= max_coordinate

// The pen starts at (0, 0), and y grows upward.
pub data Point { x: Coordinate, y: Coordinate }

// One move with the pen down. It's level, upright or diagonal, and may have no length.
pub data Stroke { from: Point, to: Point }
  where from.x == to.x or from.y == to.y or (to.x - from.x).abs() == (to.y - from.y).abs()

pub data Shift { right: Int = 0, up: Int = 0 }

// All the shifts between two corners. Not moving at all is always one of them.
pub data Room { least: Shift, most: Shift }
  where least.right <= 0 <= most.right and least.up <= 0 <= most.up

pub fn Room.nearest(self, shift: Shift) -> Shift {
  Shift {
    right: shift.right.clamp(@least.right, @most.right),
    up: shift.up.clamp(@least.up, @most.up),
  }
}

// The four ways that a grid line can lie. A line is named by its axis and its offset, and a point
// on it by its position.
pub type Axis = level | upright | rising | falling

pub table Axis.offset(self, x: Int, y: Int) -> Int {
  :level   | _ | _ => y
  :upright | _ | _ => x
  :rising  | _ | _ => y - x
  :falling | _ | _ => y + x
}

pub fn Axis.position(self, x: Int, y: Int) -> Int {
  if self is :upright { y } else { x }
}

// Returns the x and y of a position on a line.
pub fn Axis.point(self, offset: Int, position: Int) -> (Int, Int) {
  claim @offset(result.0, result.1) == offset and @position(result.0, result.1) == position

  match self {
    :level => (position, offset)
    :upright => (offset, position)
    :rising => (position, offset + position)
    :falling => (position, offset - position)
  }
}

pub fn Stroke.axis(self) -> Axis {
  if @from.y == @to.y { return :level }
  if @from.x == @to.x { return :upright }
  if @to.x - @from.x == @to.y - @from.y { :rising } else { :falling }
}

// The rest says what a drawing is, for claims: the set of edges that its strokes go along. It
// shares no arithmetic with the code above.

pub spec data Spot { x: Int, y: Int }

pub spec fn Spot.is_on_grid(self) -> Bool {
  -max_coordinate <= @x <= max_coordinate and -max_coordinate <= @y <= max_coordinate
}

pub spec fn Room.has(self, shift: Shift) -> Bool {
  @least.right <= shift.right <= @most.right and @least.up <= shift.up <= @most.up
}

// One step between neighboring points, which is a square's side or diagonal. It goes from position
// `at` on its line to the next.
pub spec data Edge { axis: Axis, offset: Int, at: Int }

pub spec fn Edge.spot(self, position: Int) -> Spot {
  match @axis {
    :level => Spot { x: position, y: @offset }
    :upright => Spot { x: @offset, y: position }
    :rising => Spot { x: position, y: @offset + position }
    :falling => Spot { x: position, y: @offset - position }
  }
}

pub spec fn Point.spot(self) -> Spot { Spot { x: @x, y: @y } }

// Whether a stroke from `a` to `b` passes through the spot.
pub spec fn is_between(spot: Spot, a: Spot, b: Spot) -> Bool {
  (a.x <= spot.x <= b.x or b.x <= spot.x <= a.x)
    and (a.y <= spot.y <= b.y or b.y <= spot.y <= a.y)
    and (if b.x - a.x == b.y - a.y { spot.x - a.x == spot.y - a.y })
    and (if b.x - a.x == a.y - b.y { spot.x - a.x == a.y - spot.y })
}

pub spec fn Edge.lies_between(self, a: Spot, b: Spot) -> Bool {
  is_between(@spot(@at), a, b) and is_between(@spot(@at + 1), a, b)
}

// The edge with which a straight line from `a` to `b` starts.
pub spec fn first_edge(a: Spot, b: Spot) -> Edge {
  x = if b.x < a.x { a.x - 1 } else { a.x }
  if a.x == b.x {
    Edge { axis: :upright, offset: a.x, at: if b.y < a.y { a.y - 1 } else { a.y } }
  } else if a.y == b.y {
    Edge { axis: :level, offset: a.y, at: x }
  } else if b.x - a.x == b.y - a.y {
    Edge { axis: :rising, offset: a.y - a.x, at: x }
  } else {
    Edge { axis: :falling, offset: a.y + a.x, at: x }
  }
}

pub spec fn draws(strokes: [Stroke], edge: Edge) -> Bool {
  any stroke in strokes { edge.lies_between(stroke.from.spot(), stroke.to.spot()) }
}

// The edge that the shift brings to this one.
pub spec fn Edge.before(self, shift: Shift) -> Edge {
  match @axis {
    :level => Edge { ..self, offset: @offset - shift.up, at: @at - shift.right }
    :upright => Edge { ..self, offset: @offset - shift.right, at: @at - shift.up }
    :rising => Edge { ..self, offset: @offset - shift.up + shift.right, at: @at - shift.right }
    :falling => Edge { ..self, offset: @offset - shift.up - shift.right, at: @at - shift.right }
  }
}
