// Steps toward the claims about a placed answer. They promise a child nothing by themselves.
part of placement

pub proof fn leaves_ink(answer: [Stroke], place: Placement) {
  require any edge: Edge { draws(answer, edge) }
  claim any edge: Edge { place.draws(answer, edge) }

  prove every stroke in answer {
    (from, to) = (place.spot(stroke.from), place.spot(stroke.to))
    if stroke.from != stroke.to { place.draws(answer, grid.first_edge(from, to)) }
  }
}

// The edge of the answer that ends up on this one.
pub spec fn Placement.source(self, edge: Edge) -> Edge {
  grid.first_edge(@source_spot(edge.spot(edge.at)), @source_spot(edge.spot(edge.at + 1)))
}

spec fn Placement.source_spot(self, spot: Spot) -> Spot {
  (x, y) = (spot.x - @shift.right, spot.y - @shift.up)
  match @turn {
    :unturned => Spot { x, y }
    :quarter => Spot { x: y, y: -x }
    :half => Spot { x: -x, y: -y }
    :three_quarters => Spot { x: -y, y: x }
  }
}

pub proof fn draws_its_source(answer: [Stroke], place: Placement, edge: Edge) {
  claim place.draws(answer, edge) == draws(answer, place.source(edge))
}
