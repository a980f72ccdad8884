import ./sketches { anywhere, stroke }

// An L, which no turn or mirror leaves the same.
fn letter() -> List<Stroke> { [stroke(0, 2, 0, 0), stroke(0, 0, 1, 0)] }

test "turns go to the left" {
  expect Turn.quarter.ink(letter()) == Ink.of([stroke(-2, 0, 0, 0), stroke(0, 0, 0, 1)])
  expect Turn.half.ink(letter()) == Ink.of([stroke(0, -2, 0, 0), stroke(0, 0, -1, 0)])
  expect Turn.three_quarters.ink(letter()) == Ink.of([stroke(2, 0, 0, 0), stroke(0, 0, 0, -1)])
}

test "a shift and a turn each need their own permission" {
  may_shift = each(false, true)
  listed = each(Turn.all)
  placement = Placement { turn: each(Turn.all), shift: each(Shift {}, Shift { right: 5, up: -7 }) }
  is_permitted = (may_shift or placement.shift.up == 0)
    and (placement.turn == listed or placement.turn is :unturned)
  found = exact(letter(), Leeway { may_shift, turns: [listed] }, placement.ink(letter()))
  expect found == if is_permitted { placement } else { none }
}

test "a mirror image or a larger copy never fits" {
  expect exact(letter(), anywhere(), Ink.of([stroke(0, 2, 0, 0), stroke(0, 0, -1, 0)])) is none
  expect exact(letter(), anywhere(), Ink.of([stroke(0, 4, 0, 0), stroke(0, 0, 2, 0)])) is none
}
