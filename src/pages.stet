// The part of the grid that the children can see.
import ./grid { Edge, Point, Spot, Stroke, draws, first_edge, max_coordinate }

pub type Reach = Int where 1 <= it <= max_coordinate

// It reaches this many squares each way from the pen's start, edges included.
pub data Page { reach: Reach = max_coordinate }

// A step of ink is on the page if both its ends are.
pub spec fn Page.has(self, edge: Edge) -> Bool {
  @has_spot(edge.spot(edge.at)) and @has_spot(edge.spot(edge.at + 1))
}

pub spec fn Page.has_spot(self, spot: Spot) -> Bool {
  -@reach <= spot.x <= @reach and -@reach <= spot.y <= @reach
}

pub spec fn Page.shows(self, strokes: [Stroke], edge: Edge) -> Bool {
  draws(strokes, edge) and @has(edge)
}

// Returns the parts of the strokes that are on the page.
pub fn Page.crop(self, strokes: [Stroke]) -> List<Stroke> {
  claim every edge: Edge { draws(result, edge) == @shows(strokes, edge) }
  claim every stroke in result {
    @has_spot(stroke.from.spot()) and @has_spot(stroke.to.spot())
  }

  claim if @reach == max_coordinate { result == strokes }

  if @reach == max_coordinate { return copy strokes }  // The pen can't leave this page.
  strokes.filter_map(stroke => @crop_stroke(stroke))
}

// Returns none unless at least one step is on the page.
fn Page.crop_stroke(self, stroke: Stroke) -> Stroke? {
  claim every edge: Edge {
    (result is some(kept) and edge.lies_between(kept.from.spot(), kept.to.spot()))
      == (edge.lies_between(stroke.from.spot(), stroke.to.spot()) and @has(edge))
  }

  claim if result is some(kept) { @has_spot(kept.from.spot()) and @has_spot(kept.to.spot()) }

  axis = stroke.axis()
  offset = axis.offset(stroke.from.x, stroke.from.y)
  start = axis.position(stroke.from.x, stroke.from.y)
  end = axis.position(stroke.to.x, stroke.to.y)

  // These are the first and last positions at which the stroke's line is on the page.
  (first, last) = match axis {
    :level | :upright => if offset.abs() > @reach { return none } else { (-@reach, @reach) }
    :rising => (-@reach - min(offset, 0), @reach - max(offset, 0))
    :falling => (-@reach + max(offset, 0), @reach + min(offset, 0))
  }

  (from, to) = (max(first, min(start, end)), min(last, max(start, end)))
  if from >= to { return none }
  ((x1, y1), (x2, y2)) = (axis.point(offset, from), axis.point(offset, to))
  Stroke { from: Point { x: x1, y: y1 }, to: Point { x: x2, y: y2 } }
}

// Whether any of the strokes' ink is on the page.
pub fn Page.shows_ink(self, strokes: [Stroke]) -> Bool {
  claim result == any edge: Edge { @shows(strokes, edge) }

  kept = @crop(strokes)
  prove every stroke in kept {
    if stroke.from != stroke.to {
      draws(kept, first_edge(stroke.from.spot(), stroke.to.spot()))
    }
  }

  kept.any(stroke => stroke.from != stroke.to)
}

// Whether any of the strokes' ink is off the page.
pub fn Page.hides_ink(self, strokes: [Stroke]) -> Bool {
  claim result == any edge: Edge { draws(strokes, edge) and not @has(edge) }

  // If an end of a stroke is off the page, so is the step that leads to it.
  prove every stroke in strokes {
    (from, to) = (stroke.from.spot(), stroke.to.spot())
    if from != to {
      draws(strokes, first_edge(from, to))
        and draws(strokes, first_edge(to, from))
        and (if @has(first_edge(from, to)) { @has_spot(from) })
        and (if @has(first_edge(to, from)) { @has_spot(to) })
    }
  }

  strokes.any(stroke => {
    stroke.from != stroke.to and not (@has_point(stroke.from) and @has_point(stroke.to))
  })
}

fn Page.has_point(self, point: Point) -> Bool { max(point.x.abs(), point.y.abs()) <= @reach }
