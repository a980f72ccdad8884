import ./grid { Shift }
import ./placement { Turn }
import ./remarking { Marked }
import ./sketches {
  Scribble, Small, SmallReach, Step, most_shared, on_page, step, steps_along, steps_of, stroke,
  strokes_along, strokes_of,
}
import ./summary

fn square() -> List<Stroke> {
  [stroke(0, 0, 2, 0), stroke(2, 0, 2, 2), stroke(2, 2, 0, 2), stroke(0, 2, 0, 0)]
}

fn pieces(result: Mark) -> (List<((Int, Int), (Int, Int))>, List<((Int, Int), (Int, Int))>) {
  :failed(difference) = result else return ([], [])
  (difference.missing.map(run => run.ends()), difference.extra.map(run => run.ends()))
}

test "a square passes in every order and direction" {
  var left = square(), drawing = List<Stroke>()
  while not left.is_empty() {
    side = left.remove(each(0..left.size))
    drawing.push(each(side, Stroke { from: side.to, to: side.from }))
  }

  expect mark(square(), Leeway {}, drawing) == :passed(Placement {})
}

test "a short side is missing a piece, and a long one has an extra piece" {
  drawing = [stroke(0, 0, 3, 0), stroke(2, 0, 2, 2), stroke(2, 2, 0, 2), stroke(0, 2, 0, 1)]
  expect pieces(mark(square(), Leeway {}, drawing)) == ([((0, 0), (0, 1))], [((2, 0), (3, 0))])
}

test "a blank page matches only a blank answer" {
  leeway = Leeway { may_shift: each(false, true), turns: [:half] }
  expect mark([], leeway, [stroke(1, 1, 1, 1)]) == :passed(Placement {})
  expect mark(square(), leeway, []) is :failed(d) and d.missing.size == 4 and d.extra.is_empty()
  expect mark([], leeway, square()) is :failed(d) and d.missing.is_empty() and d.extra.size == 4
}

test "opposite corners of the grid don't overflow" {
  far = grid.max_coordinate
  leeway = Leeway { may_shift: true, turns: Turn.all.map(turn => turn) }
  answer = [stroke(-far, -far, 1 - far, 1 - far)]
  expect mark(answer, leeway, [stroke(far, far, far - 1, far - 1)])
    == :passed(Placement { shift: Shift { right: 2 * far - 1, up: 2 * far - 1 } })
  cross = [stroke(-far, -far, far, far), stroke(-far, far, far, -far)]
  expect mark(answer, leeway, cross) is :failed(_) and mark(cross, leeway, answer) is :failed(_)
}

// The model moves single steps, a quarter turn at a time.
fn placed(steps: Set<Step>, place: Placement) -> Set<Step> {
  var moved = steps.keys()
  for _ in 0..place.turn.degrees / 90 { moved = moved.map(s => step(-s.y1, s.x1, -s.y2, s.x2)) }
  Shift { right, up } = place.shift
  Set.of(moved.map(s => step(s.x1 + right, s.y1 + up, s.x2 + right, s.y2 + up)))
}

// It tries every shift that brings one step of the answer to the start of any step that was drawn.
fn model_passes(answer: Set<Step>, leeway: Leeway, drawn: Set<Step>) -> Bool {
  for turn in leeway.turns + [Turn.unturned] {
    turned = placed(answer, Placement { turn })
    if turned == drawn { return true }
    if not leeway.may_shift or turned.is_empty() { continue }
    for target in drawn {
      shift = Shift { right: target.x1 - turned.key_at(0).x1, up: target.y1 - turned.key_at(0).y1 }
      if placed(turned, Placement { shift }) == drawn { return true }
    }
  }

  false
}

// A child's drawing is the answer, perhaps moved, with a few steps forgotten and a few slips added.
data Variation { turn: Turn, shift: (Small, Small)?, forgotten: sketches.Steps, slip: Scribble? }

fn Variation.at(self, answer: [Stroke]) -> List<Stroke> {
  (right, up) = @shift else (0, 0)
  steps = placed(steps_of(answer), Placement { turn: @turn, shift: Shift { right, up } })
  var drawing = copy strokes_along(steps)[min(@forgotten, steps.size)..]
  if @slip is some(slip) { drawing.append(strokes_of([slip])) }
  drawing
}

test "marks and pieces match the model" (
  scribbles: List<Scribble>,
  leeway: Leeway,
  variation: Variation,
) {
  answer = strokes_of(scribbles)
  drawing = variation.at(answer)
  drawn = steps_of(drawing)
  result = mark(answer, leeway, drawing)
  expect (result is :passed(_)) == model_passes(steps_of(answer), leeway, drawn)
  match result {
    :passed(place) => expect placed(steps_of(answer), place) == drawn
    :failed(difference) => {
      wanted = placed(steps_of(answer), difference.placement)
      expect steps_along(difference.missing) == wanted.difference(drawn)
      expect steps_along(difference.extra) == drawn.difference(wanted)
      expect model_passes(steps_of(answer), leeway, wanted)
    }
  }
}

test "a failing drawing isn't turned when a shift fits as well" {
  answer = [stroke(0, 0, 6, 0), stroke(6, 0, 4, 0), stroke(4, 0, 4, -2)]
  drawing = [stroke(0, 0, 1, 0), stroke(1, 0, 1, 5), stroke(1, 5, 1, 4), stroke(1, 4, -2, 4)]
  :failed(difference) =
    mark(answer, Leeway { may_shift: true, turns: [:quarter] }, drawing) else panic("it passed")
  expect difference.placement == Placement { shift: Shift { right: -3, up: 4 } }
  expect steps_along(difference.missing).size == 3
}

// Returns the least turn that leaves the fewest steps missing, and how many that is.
fn model_closest(answer: Set<Step>, leeway: Leeway, drawn: Set<Step>) -> (Turn, Int) {
  fits = (leeway.turns + [Turn.unturned]).map(turn => {
    turned = placed(answer, Placement { turn })
    shared = if leeway.may_shift {
      most_shared(turned, drawn)
    } else {
      turned.intersection(drawn).size
    }

    (turn, answer.size - shared)
  })

  fits.min_by(((turn, missing)) => (missing, turn.degrees)) else panic("there's always one turn")
}

fn notes_on(given: Mark) -> Text {
  summary.notes(:marked(Marked {
    drawing: [],
    has_ink_off_page: false,
    passed_before: false,
    mark: given,
  }))
}

fn expect_closest(answer: [Stroke], leeway: Leeway, drawing: [Stroke]) {
  given = mark(answer, leeway, drawing)
  expect not notes_on(given).contains("closer")
  reported = match given {
    :passed(place) => (place.turn, 0)
    :failed(difference) => (difference.placement.turn, steps_along(difference.missing).size)
  }

  expect reported == model_closest(steps_of(answer), leeway, steps_of(drawing))
}

test "the closest place is reported, and in a tie, the smallest left turn" (
  wanted: List<Scribble>,
  scribbles: List<Scribble>,
  turns: List<Turn>,
) {
  for leeway in [Leeway { turns }, Leeway { may_shift: true, turns }] {
    expect_closest(strokes_of(wanted), leeway, strokes_of(scribbles))
  }
}

// A few repeats make hundreds of lines that all look alike: a motif, along each side of a square.
data Border { motif: Scribble, per_side: Repeats }
type Repeats = Int where 30 <= it <= 60
type Tenths = Int where 0 <= it <= 4

fn Border.strokes(self, times_longer: Int = 1) -> List<Stroke> {
  per_side = times_longer * @per_side
  corner = 3 * per_side
  var side = strokes_of([@motif]).flat_map(s => List.filled_by(per_side, i => {
    stroke(s.from.x - corner + 6 * i, s.from.y - corner, s.to.x - corner + 6 * i, s.to.y - corner)
  }))

  var all = List<Stroke>()
  for _ in 0..4 {
    all.extend(side)
    side = side.map(s => stroke(-s.from.y, s.from.x, -s.to.y, s.to.x))
  }

  all
}

test "any stretch of a long pattern is shown against the closest place too" (
  border: Border,
  left_out: (Tenths, Tenths),
  variation: Variation,
  turn: Turn,
) {
  answer = border.strokes()
  drawing =
    variation.at(answer[answer.size * left_out.0 / 10..answer.size * (10 - left_out.1) / 10])
  expect_closest(answer, Leeway { may_shift: true, turns: [turn] }, drawing)
}

test "however long a pattern is, right lines are never called extra without a word" (
  border: Border,
  left_out: (Tenths, Tenths),
  turn: Turn,
  shift: (Small, Small),
) {
  answer = border.strokes(times_longer: 20)
  stretch = answer[answer.size * left_out.0 / 10..answer.size * (10 - left_out.1) / 10]
  drawing = Variation { turn, shift, forgotten: 1, slip: none }.at(stretch)
  notes = notes_on(mark(answer, Leeway { may_shift: true, turns: [turn] }, drawing))
  expect not notes.contains("extra") or notes.ends_with("a closer place may exist")
}

test "a shift can't excuse a part of the answer by taking it off the page" {
  (leeway, page) = (Leeway { may_shift: true }, Page { reach: 5 })
  line = [stroke(0, 0, 4, 0)]
  expect pieces(mark(line, leeway, [stroke(3, 1, 7, 1)], page)) == ([((1, 1), (3, 1))], [])
  for blank in [[stroke(6, 0, 10, 0)], [stroke(0, 0, 0, 0)]] {
    expect pieces(mark(line, leeway, blank, page)) == ([((0, 0), (4, 0))], [])
  }
}

test "of an answer that runs off the page, only the part on it is asked for" {
  (leeway, page) = (Leeway { may_shift: each(false, true) }, Page { reach: 5 })
  line = [stroke(0, 0, 8, 0)]
  expect mark(line, leeway, [stroke(0, 0, each(5, 8, 99), 0)], page) == :passed(Placement {})
  expect pieces(mark(line, leeway, [stroke(0, 0, 4, 0)], page)) == ([((4, 0), (5, 0))], [])
  expect mark([stroke(6, 0, 8, 0)], leeway, [], page) == :passed(Placement {})
}

// Like model_closest, but it tries each shift that leaves all the answer's steps on the page.
fn model_closest_on_page(
  answer: Set<Step>,
  leeway: Leeway,
  drawn: Set<Step>,
  reach: Int,
) -> (Turn, Int) {
  most = if leeway.may_shift { 2 * reach } else { 0 }
  var best = (Turn.unturned, answer.size)
  for turn in Turn.all {
    if turn is not :unturned and not leeway.turns.has(turn) { continue }
    for right in -most..=most {
      for up in -most..=most {
        wanted = placed(answer, Placement { turn, shift: Shift { right, up } })
        missing = wanted.difference(drawn).size
        if missing < best.1 and on_page(wanted, reach) == wanted { best = (turn, missing) }
      }
    }
  }

  best
}

fn expect_modeled_on_page(answer: [Stroke], leeway: Leeway, drawing: [Stroke], reach: SmallReach) {
  (whole, drawn) = (steps_of(answer), on_page(steps_of(drawing), reach))
  asked = on_page(whole, reach)
  result = mark(answer, leeway, drawing, Page { reach })
  expect (result is :passed(_)) == model_passes(asked, leeway, drawn)
  is_refused = leeway.may_shift and asked != whole
  if not is_refused and model_passes(whole, leeway, drawn) { expect result is :passed(_) }
  match result {
    :passed(place) => expect placed(asked, place) == drawn
    :failed(difference) => {
      (wanted, missing) = (placed(asked, difference.placement), steps_along(difference.missing))
      expect missing == wanted.difference(drawn) and on_page(missing, reach) == missing
      expect steps_along(difference.extra) == drawn.difference(wanted)
      expect (difference.placement.turn, missing.size)
        == model_closest_on_page(asked, leeway, drawn, reach)
    }
  }

  lookalike = strokes_along(drawn)
  expect mark(answer, leeway, lookalike, Page { reach }) == result
}

test "on a page, marks, pieces and the closest place match the model" (
  wanted: List<Scribble>,
  leeway: Leeway,
  variation: Variation,
  scribbles: List<Scribble>,
  reach: SmallReach,
) {
  answer = strokes_of(wanted)
  for drawing in [variation.at(answer), strokes_of(scribbles)] {
    expect_modeled_on_page(answer, leeway, drawing, reach)
  }
}
