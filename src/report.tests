// These read the report back as a teacher would, from the listed pieces and the picture's pixels.
import ./exercises { Exercise }
import ./grid { Stroke }
import ./old_checker { OldChecker }
import ./pages { Page, Reach }
import ./placement { Leeway }
import ./reading { between }
import ./register { Register }
import ./remarking { results_of }
import ./sketches {
  Scribble, SmallReach, enlarged, moves_for, on_page, steps_of, stroke, strokes_along, strokes_of,
}

fn report_for(
  answer: [Stroke],
  leeway: Leeway,
  drawing: [Stroke],
  reach: Reach = grid.max_coordinate,
) -> Text {
  answer_moves = moves_for(answer)
  task = Exercise {
    answer_moves,
    answer: OldChecker.trace_moves(answer_moves),
    leeway,
    page: Page { reach },
  }

  results = results_of(Map.of_pairs([("task", task)]), [("Ann", "task", moves_for(drawing))])
  render(View.of_attempts(results)).into_text()
}

fn numbers(text: Str) -> List<F64> {
  text.split_in(ascii_set(" ,()MLto")).filter_map(word => word.to_float())
}

fn whole(number: F64) -> Int { number.round().to_int() else panic("not a coordinate") }

fn listed(html: Str, kind: Str) -> List<Stroke> {
  between(html, "<li>{kind}: ", "</li>").map(item => {
    [x1, y1, x2, y2] = numbers(item).map(number => whole(number)) else panic("not two points")
    stroke(x1, y1, x2, y2)
  })
}

fn picture_of(html: Str) -> Text { between(html, `role="img"`, "</svg>")[0] }

fn path_of(html: Str, class: Str) -> Text {
  between(picture_of(html), "class=\"{class}\" d=\"", `"`)[0]
}

// Counts squares from the dot that marks the pen's start.
fn pictured(html: Str, class: Str) -> List<Stroke> {
  square = 260.0 / F64(path_of(html, "grid").count("V") + 1)
  start_x = numbers(between(picture_of(html), `cx="`, `"`)[0])[0]
  start_y = numbers(between(picture_of(html), `cy="`, `"`)[0])[0]
  pixels = numbers(path_of(html, class))
  expect pixels.all(pixel => 0.0 < pixel < 260.0)
  pixels.chunks(4).map(ends => {
    stroke(
      whole((ends[0] - start_x) / square),
      whole((start_y - ends[1]) / square),
      whole((ends[2] - start_x) / square),
      whole((start_y - ends[3]) / square),
    )
  })
}

fn has_passed(html: Str) -> Bool { between(html, "<h2>", "</h2>")[0].ends_with("passes") }

test "every piece is listed and drawn" {
  answer = [stroke(0, 0, 5, 0)]
  drawing = [stroke(1, 0, 2, 0), stroke(3, 0, 4, 0), stroke(0, 1, 0, 2), stroke(2, 3, 3, 2)]
  html = report_for(answer, Leeway {}, drawing)
  missing = [stroke(0, 0, 1, 0), stroke(2, 0, 3, 0), stroke(4, 0, 5, 0)]
  expect listed(html, "Missing") == missing and pictured(html, "missing") == missing
  expect listed(html, "Extra") == drawing[2..] and pictured(html, "extra") == drawing[2..]
  expect html.contains("<p>3 missing pieces, 2 extra pieces</p>")
}

test "a child who mends just what the report shows then passes" (
  wanted: List<Scribble>,
  scribbles: List<Scribble>,
  leeway: Leeway,
) {
  answer = strokes_of(wanted)
  drawn = steps_of(strokes_of(scribbles))
  html = report_for(answer, leeway, strokes_of(scribbles))
  missing = listed(html, "Missing")
  extra = listed(html, "Extra")
  expect has_passed(html) == (missing.is_empty() and extra.is_empty())
  expect steps_of(pictured(html, "drawn")) == drawn
  expect pictured(html, "missing") == missing and pictured(html, "extra") == extra

  // Nothing is asked for that's there already, or blamed that wasn't drawn.
  expect not drawn.has_any(steps_of(missing)) and drawn.has_all(steps_of(extra))

  mended = strokes_along(drawn.difference(steps_of(extra))) + missing
  expect has_passed(report_for(answer, leeway, mended))
}

test "a card shows no ink that's off the page, and mending what it shows passes" (
  wanted: List<Scribble>,
  scribbles: List<Scribble>,
  leeway: Leeway,
  reach: SmallReach,
) {
  (answer, drawing) = (strokes_of(wanted), strokes_of(scribbles))
  drawn = steps_of(drawing)
  seen = on_page(drawn, reach)
  html = report_for(answer, leeway, drawing, reach)
  (missing, extra) = (listed(html, "Missing"), listed(html, "Extra"))
  expect steps_of(pictured(html, "drawn")) == seen and seen.has_all(steps_of(extra))
  expect pictured(html, "missing") == missing and pictured(html, "extra") == extra
  expect html.contains("ignoring ink off the page</p>") == (seen != drawn)

  // The ink off the page doesn't even change the picture's scale.
  lookalike = strokes_along(seen)
  expect picture_of(report_for(answer, leeway, lookalike, reach)) == picture_of(html)

  mended = strokes_along(drawn.difference(steps_of(extra))) + missing
  expect has_passed(report_for(answer, leeway, mended, reach))
}

test "the report's style makes each kind of line visible, in a color of its own" {
  colors = ["grid", "drawn", "missing", "extra"].map(class => {
    between(head.text(), ".{class} \{ stroke: #", ";")[0]
  })

  expect Set.of(colors).size == 4

  // The pieces are painted last, so the drawing can't hide them.
  html = report_for([stroke(0, 0, 1, 0)], Leeway {}, [])
  expect between(picture_of(html), `<path class="`, `"`) == ["grid", "drawn", "extra", "missing"]
}

test "a drawing as wide as the grid is marked and shown, like a small one" (
  wanted: List<Scribble>,
  scribbles: List<Scribble>,
  leeway: Leeway,
) {
  (answer, drawing) = (strokes_of(wanted), strokes_of(scribbles))
  html = report_for(enlarged(answer), leeway, enlarged(drawing))
  expect has_passed(html) == has_passed(report_for(answer, leeway, drawing))
  for (kind, class) in [("Missing", "missing"), ("Extra", "extra")] {
    pixels = numbers(path_of(html, class))
    expect pixels.size == 4 * listed(html, kind).size and pixels.all(pixel => 0.0 < pixel < 260.0)
  }
}

test "at the grid's edge, the missing piece is one that the pen can reach" {
  edge = grid.max_coordinate
  html =
    report_for([stroke(0, 0, 5, 0)], Leeway { may_shift: true }, [stroke(edge - 2, 0, edge, 0)])
  expect listed(html, "Missing") == [stroke(edge - 5, 0, edge - 2, 0)]
}

test "the dot at the pen's start doesn't hide a square's last step" {
  sides = [stroke(0, 0, 100, 0), stroke(100, 0, 100, 100), stroke(100, 100, 0, 100)]
  (class, last_y) = each(("missing", 1), ("extra", -1))
  html = report_for(sides + [stroke(0, 100, 0, 0)], Leeway {}, sides + [stroke(0, 100, 0, last_y)])

  // The piece is small enough to fit under the dot, so it shows only if it's painted later.
  [_, y1, _, y2] = numbers(path_of(html, class)) else panic("not one piece")
  expect (y2 - y1).abs() < 2.5
  expect between(picture_of(html), `class="start"`, "</svg>")[0].contains("class=\"{class}\"")
}

test "an entry's card has the attempt that counts, its pieces and the other attempts' lines" {
  by_name = exercises.read_all(`[{"name": "line", "answer": "forward 10"}]`)
  OldChecker.accepts.answer_next(true)  // Only a fault in the old checker can lose Ann her credit.
  results = results_of(by_name, [
    ("Ann", "line", "forward 1"),
    ("Bo", "line", "forward 10"),
    ("Cy", "line", "forward 5 forward 5"),
    ("Di", "line", "hop"),
    ("Ed", "line", "forward 2"),
    ("Ed", "line", "penup forward 1 pendown forward 8 left 90 forward 3"),
    ("Bo", "line", "forward 9"),
    ("Ed", "line", "hop"),
  ])

  register = Register.of(results.attempts, ["line"])
  html = render(View.of_entries(register.in_order(), [])).into_text()
  expect between(html, "<h2>", "</h2>")
    == ["Loses credit", "No credit yet", "Not marked", "Gains credit", "Keeps credit"]
  expect between(html, "<h3>", " ") == ["Ann", "Ed", "Di", "Cy", "Bo"]
  expect between(html, ", line ", "<") == ["1", "6", "4", "3", "2"]
  expect between(html, "<p>Other ", "<") == ["attempts: lines 5, 8", "attempt: line 7"]

  eds = between(html, "<article>", "</article>")[1]
  (missing, extra) = ([stroke(0, 0, 1, 0), stroke(9, 0, 10, 0)], [stroke(9, 0, 9, 3)])
  expect listed(eds, "Missing") == missing and pictured(eds, "missing") == missing
  expect listed(eds, "Extra") == extra and pictured(eds, "extra") == extra
}
