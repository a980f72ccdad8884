// What a child can count on from the new mark, beyond the claims on `mark` itself.
part of marking

// Two drawings that look the same on the page get the same mark, down to the pieces. That covers
// any order, any direction, retracing, breaking a stroke into shorter ones and ink off the page.
pub proof fn only_the_edges_matter(
  answer: [Stroke],
  leeway: Leeway,
  a: [Stroke],
  b: [Stroke],
  page: Page,
) {
  require every edge: Edge { page.shows(a, edge) == page.shows(b, edge) }
  claim if mark(answer, leeway, a, page) returns first
      and mark(answer, leeway, b, page) returns second {
    first == second
  }

  ink.same_edges_make_same_ink(Ink.of(page.crop(a)), Ink.of(page.crop(b)))
}

// The same promise in terms of strokes alone, so that it doesn't rest on what an edge is.
pub proof fn order_direction_and_repeats_never_matter(
  answer: [Stroke],
  leeway: Leeway,
  a: [Stroke],
  b: [Stroke],
  page: Page,
) {
  require every stroke in a { has_either_way(b, stroke) }
  require every stroke in b { has_either_way(a, stroke) }
  claim if mark(answer, leeway, a, page) returns first
      and mark(answer, leeway, b, page) returns second {
    first == second
  }

  only_the_edges_matter(answer, leeway, a, b, page)
}

pub spec fn has_either_way(strokes: [Stroke], stroke: Stroke) -> Bool {
  any other in strokes {
    other == stroke or (other.from == stroke.to and other.to == stroke.from)
  }
}

// A child who adds the missing pieces and rubs out the extra ones passes, however it's drawn.
pub proof fn mending_passes(
  answer: [Stroke],
  leeway: Leeway,
  drawing: [Stroke],
  mended: [Stroke],
  page: Page,
) {
  claim if mark(answer, leeway, drawing, page) returns :failed(pieces)
      and is_mended(drawing, pieces, mended)
      and mark(answer, leeway, mended, page) returns given {
    given is :passed(_)
  }
}

pub spec fn is_mended(drawing: [Stroke], pieces: Difference, mended: [Stroke]) -> Bool {
  every edge: Edge {
    draws(mended, edge)
      == ((draws(drawing, edge) or covers(pieces.missing, edge)) and not covers(pieces.extra, edge))
  }
}

// The old checker accepts just the drawings whose strokes are the answer's, one for one.
pub proof fn exact_match_still_passes(
  answer: [Stroke],
  leeway: Leeway,
  drawing: [Stroke],
  page: Page,
) {
  require drawing == answer
  claim if mark(answer, leeway, drawing, page) returns given { given is :passed(_) }

  prove is_same(page.crop(answer), Placement {}, drawing, page)
}

// In every exercise that's accepted, the whole answer passes in any permitted place on the page.
pub proof fn whole_answer_passes(
  answer: [Stroke],
  leeway: Leeway,
  place: Placement,
  drawing: [Stroke],
  page: Page,
) {
  require not (leeway.may_shift and page.hides_ink(answer))
  require leeway.permits(place) and is_same(answer, place, drawing, page)
  claim if mark(answer, leeway, drawing, page) returns given { given is :passed(_) }

  // A turn keeps the page where it is, so cropping can't have taken anything from this answer.
  asked = page.crop(answer)
  prove every edge: Edge { place.draws(asked, edge) == place.draws(answer, edge) } by {
    placement.draws_its_source(answer, place, edge)
  }
}

// However the answer may be shifted, a blank page can't pass if any of the answer is on the page.
pub proof fn blank_page_fails(answer: [Stroke], leeway: Leeway, drawing: [Stroke], page: Page) {
  require any edge: Edge { page.shows(answer, edge) }
  require every edge: Edge { not page.shows(drawing, edge) }
  claim if mark(answer, leeway, drawing, page) returns given { given is :failed(_) }

  prove every place: Placement { not is_same(page.crop(answer), place, drawing, page) } by {
    placement.leaves_ink(page.crop(answer), place)
  }
}
