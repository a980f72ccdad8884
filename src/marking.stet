// The new comparison of a drawing with the model answer.
part promises/marking

import ./closest
import ./grid { Edge, Stroke, draws }
import ./ink { Ink, Run, covers }
import ./overlap { Search }
import ./pages { Page }
import ./placement { Leeway, Placement }

pub type Mark = passed(Placement) | failed(Difference)

// How a drawing differs from the placed answer. The pieces lie where the child drew.
pub data Difference {
  placement: Placement,
  missing: List<Run>,
  extra: List<Run>,
  search: Search,  // If it was cut short, a closer place may exist.
}

pub fn mark(answer: [Stroke], leeway: Leeway, drawing: [Stroke], page: Page = Page {}) -> Mark {
  spec asked = page.crop(answer)

  // A drawing passes if it looks like the answer's part on the page, in a permitted place, and only
  // then.
  claim if result is :passed(found) {
    leeway.permits(found) and is_same(asked, found, drawing, page)
  }

  // If it fits in several places, the smallest left turn is the one that's reported.
  claim every place: Placement {
    if leeway.permits(place) and is_same(asked, place, drawing, page) {
      result is :passed(found) and found.turn.degrees <= place.turn.degrees
    }
  }

  // A failing drawing comes with at least one piece.
  claim if result is :failed(difference) { difference.missing.size + difference.extra.size > 0 }

  // The pieces are just what's missing and what's extra, against a permitted placement.
  claim if result is :failed(difference) {
    leeway.permits(difference.placement) and every edge: Edge {
      wanted = difference.placement.draws(asked, edge)
      covers(difference.missing, edge) == (wanted and not page.shows(drawing, edge))
        and covers(difference.extra, edge) == (page.shows(drawing, edge) and not wanted)
    }
  }

  // The child can see every piece.
  claim if result is :failed(difference) {
    every edge: Edge {
      if covers(difference.missing, edge) or covers(difference.extra, edge) { page.has(edge) }
    }
  }

  // The pen can reach every missing piece.
  claim if result is :failed(difference) {
    every edge: Edge {
      if covers(difference.missing, edge) {
        edge.spot(edge.at).is_on_grid() and edge.spot(edge.at + 1).is_on_grid()
      }
    }
  }

  mark_ink(answer, leeway, Ink.of(page.crop(drawing)), page)
}

// This sees only the ink on the page, so not even its choice of pieces can depend on how the pen
// moved.
fn mark_ink(answer: [Stroke], leeway: Leeway, drawn: Ink, page: Page) -> Mark {
  // The answer is cropped before it's shifted, or a shift off the page would match a blank one.
  asked = page.crop(answer)
  if placement.exact(asked, leeway, drawn) is some(found) { return :passed(found) }

  found = closest.place(asked, leeway, drawn, page)
  wanted = found.placement.ink(asked)
  :failed(Difference {
    placement: found.placement,
    missing: wanted.without(drawn),
    extra: drawn.without(wanted),
    search: found.search,
  })
}

// Whether all of the placed answer, and nothing else, is what the page shows of the drawing.
pub spec fn is_same(answer: [Stroke], place: Placement, drawing: [Stroke], page: Page) -> Bool {
  every edge: Edge { place.draws(answer, edge) == page.shows(drawing, edge) }
}
