import ./sketches { Scribble, SmallReach, enlarged, on_page, steps_of, stroke, strokes_of }

fn cropped(x1: Int, y1: Int, x2: Int, y2: Int) -> List<Stroke> {
  Page { reach: 3 }.crop([stroke(x1, y1, x2, y2)])
}

test "a line along the edge counts, and one that crosses it counts as far as the edge" {
  expect cropped(3, -3, 3, 3) == [stroke(3, -3, 3, 3)]
  expect cropped(-9, 3, 9, 3) == [stroke(-3, 3, 3, 3)]
  expect cropped(0, 0, 0, 4) == [stroke(0, 0, 0, 3)]
  expect cropped(-5, 0, 0, 5) == [stroke(-3, 2, -2, 3)]
  expect cropped(0, 5, 5, 0) == [stroke(2, 3, 3, 2)]
}

test "a line that touches the page at one point, or misses it, leaves nothing" {
  expect cropped(1, 5, 5, 1) == [] and cropped(3, 0, 9, 0) == []
  expect cropped(-9, 4, 9, 4) == [] and cropped(0, 7, 7, 0) == []
}

test "a stroke of no length has no ink to hide" {
  expect not Page { reach: 3 }.hides_ink([stroke(9, 9, 9, 9)])
}

test "cropping keeps just the steps with both ends on the page" (
  scribbles: List<Scribble>,
  reach: SmallReach,
) {
  (page, strokes) = (Page { reach }, strokes_of(scribbles))
  kept = on_page(steps_of(strokes), reach)
  expect steps_of(page.crop(strokes)) == kept
  expect page.hides_ink(strokes) == (kept != steps_of(strokes))
}

test "a drawing as wide as the grid is cropped like a small one" (
  scribbles: List<Scribble>,
  reach: SmallReach,
) {
  strokes = strokes_of(scribbles)
  expect Page { reach: reach * sketches.scale }.crop(enlarged(strokes))
    == enlarged(Page { reach }.crop(strokes))
}
