// Where a model answer may be laid on the grid.
part proofs/placement

import ./grid { Edge, Point, Room, Shift, Spot, Stroke, draws }
import ./ink { Ink, covers }
import ./pages { Page }

// A turn to the left, about the pen's starting point.
pub table Turn   | degrees: Int {
  unturned       | 0
  quarter        | 90
  half           | 180
  three_quarters | 270
}

// The answer is turned first, and then shifted.
pub data Placement { turn: Turn = :unturned, shift: Shift = Shift {} }

// What an exercise permits, besides the answer just as it's drawn.
pub data Leeway { may_shift: Bool = false, turns: List<Turn> = [] }

pub fn Leeway.permits_turn(self, turn: Turn) -> Bool { turn is :unturned or @turns.has(turn) }

fn Turn.point(self, point: Point) -> Point {
  match self {
    :unturned => point
    :quarter => Point { x: -point.y, y: point.x }
    :half => Point { x: -point.x, y: -point.y }
    :three_quarters => Point { x: point.y, y: -point.x }
  }
}

// Returns the ink of the turned answer, which is ready to shift.
pub fn Turn.ink(self, answer: [Stroke]) -> Ink {
  claim every shift: Shift, edge: Edge {
    covers(result.runs, edge.before(shift)) == Placement { turn: self, shift }.draws(answer, edge)
  }

  turned = answer.map(stroke => Stroke { from: @point(stroke.from), to: @point(stroke.to) })
  prove every shift: Shift, edge: Edge {
    every i in 0..answer.size {
      edge.before(shift).lies_between(turned[i].from.spot(), turned[i].to.spot())
        == edge.lies_between(
          Placement { turn: self, shift }.spot(answer[i].from),
          Placement { turn: self, shift }.spot(answer[i].to),
        )
    }
  }

  Ink.of(turned)
}

// Returns the shifts that keep the turned answer on the page.
pub fn Turn.room(self, answer: [Stroke], page: Page) -> Room {
  proved require Placement {}.is_on_page(answer, page)
  claim every shift: Shift {
    answer.is_empty()
      or result.has(shift) == Placement { turn: self, shift }.is_on_page(answer, page)
  }

  far: Int = page.reach
  var left = far, bottom = far, right = -far, top = -far
  for stroke in answer {
    (from, to) = (@point(stroke.from), @point(stroke.to))
    (left, right) = (min(left, min(from.x, to.x)), max(right, max(from.x, to.x)))
    (bottom, top) = (min(bottom, min(from.y, to.y)), max(top, max(from.y, to.y)))
  }

  Room {
    least: Shift { right: -far - left, up: -far - bottom },
    most: Shift { right: far - right, up: far - top },
  }
}

pub fn Placement.ink(self, answer: [Stroke]) -> Ink {
  claim every edge: Edge { covers(result.runs, edge) == @draws(answer, edge) }

  @turn.ink(answer).shifted(@shift)
}

// Finds a permitted placement in which the answer is exactly what was drawn, by the least turn.
pub fn exact(answer: [Stroke], leeway: Leeway, drawn: Ink) -> Placement? {
  claim if result is some(found) { leeway.permits(found) and found.fits(answer, drawn) }
  claim if result is some(found) {
    every other: Placement {
      if leeway.permits(other) and other.fits(answer, drawn) {
        found.turn.degrees <= other.turn.degrees
      }
    }
  }

  claim if result is none {
    every other: Placement { not (leeway.permits(other) and other.fits(answer, drawn)) }
  }

  for turn in Turn.all {
    if not leeway.permits_turn(turn) { continue }
    if exact_shift(answer, turn, leeway.may_shift, drawn) is some(shift) {
      return Placement { turn, shift }
    }
  }

  none
}

fn exact_shift(answer: [Stroke], turn: Turn, may_shift: Bool, drawn: Ink) -> Shift? {
  claim if result is some(shift) {
    (may_shift or shift == Shift {}) and Placement { turn, shift }.fits(answer, drawn)
  }

  claim if result is none {
    every shift: Shift {
      if may_shift or shift == Shift {} { not Placement { turn, shift }.fits(answer, drawn) }
    }
  }

  turned = turn.ink(answer)
  if may_shift { return turned.shift_onto(drawn) }
  prove if ink.is_shifted(turned, Shift {}, drawn) { turned == drawn } by {
    ink.same_edges_make_same_ink(turned, drawn)
  }

  if turned == drawn { Shift {} } else { none }
}

// The rest says what a placement means, for claims. It's written apart from the code above, so that
// one slip can't change both.

pub spec fn Leeway.permits(self, placement: Placement) -> Bool {
  (placement.turn is :unturned or @turns.has(placement.turn))
    and (@may_shift or (placement.shift.right == 0 and placement.shift.up == 0))
}

// Where a point ends up.
spec fn Placement.spot(self, point: Point) -> Spot {
  (cos, sin) = match @turn.degrees {
    0 => (1, 0)
    90 => (0, 1)
    180 => (-1, 0)
    else => (0, -1)
  }

  Spot {
    x: point.x * cos - point.y * sin + @shift.right,
    y: point.x * sin + point.y * cos + @shift.up,
  }
}

// Whether the answer goes along this edge, once it's placed.
pub spec fn Placement.draws(self, answer: [Stroke], edge: Edge) -> Bool {
  any stroke in answer { edge.lies_between(@spot(stroke.from), @spot(stroke.to)) }
}

pub spec fn Placement.is_on_page(self, answer: [Stroke], page: Page) -> Bool {
  every stroke in answer {
    page.has_spot(@spot(stroke.from)) and page.has_spot(@spot(stroke.to))
  }
}

// Whether the placed answer and the ink are the same drawing.
pub spec fn Placement.fits(self, answer: [Stroke], drawn: Ink) -> Bool {
  every edge: Edge { @draws(answer, edge) == covers(drawn.runs, edge) }
}
