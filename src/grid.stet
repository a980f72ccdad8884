// Points on the grid, and the strokes that a pen makes between them.

pub const max_coordinate = 1_000_000_000  // The old tracer refuses to go further.

pub type Coordinate = Int where -max_coordinate <= it <= max_coordinate

// The pen starts at (0, 0), and y grows upward.
pub data Point { x: Coordinate, y: Coordinate }

// One move with the pen down. It's level, upright or diagonal, and may have no length.
pub data Stroke { from: Point, to: Point }
  where from.x == to.x or from.y == to.y or (to.x - from.x).abs() == (to.y - from.y).abs()
