import ./pages { Page }
import ./placement { Leeway }
import ./sketches
import ./summary
import ./view { View }

// Marks each pupil, exercise and moves, as if they'd been saved on lines 1, 2, 3 and so on.
pub fn results_of(by_name: Map<Text, Exercise>, work: [(Str, Str, Str)]) -> Results {
  var results = Results.new()
  for at, (pupil, task, moves) in work {
    results.add(by_name, at + 1, json.encode(Submission { pupil, exercise: task, moves }))
  }

  results
}

fn exercise(answer_moves: Str, leeway: Leeway = Leeway {}) -> Exercise {
  Exercise { answer_moves, answer: OldChecker.trace_moves(answer_moves), leeway }
}

test "each kind of work gets its change" {
  square = exercise("repeat 4 [forward 2 left 90]")
  expect remark(square, "repeat 4 [forward 2 right 270]").change() == :still_passes
  expect remark(square, "left 90 repeat 9 [forward 2 right 90]").change() == :now_passes
  expect remark(square, "repeat 3 [forward 2 left 90]").change() == :still_fails
  expect remark(square, "repeat 999999999 [forward 2 left 90]")
    == :not_run("the program makes more than 100,000 moves")
}

test "bad lines and broken programs don't stop the rest" {
  by_name: Map<Text, Exercise> = Map.of_pairs([("dash", exercise("forward 2"))])
  var results = Results.new()
  results.add(by_name, 1, `{"pupil": "Ann", "exercise": "dash"}`)
  results.add(by_name, 2, `{"pupil": "Bo", "exercise": "dot", "moves": ""}`)
  results.add(by_name, 3, `{"pupil": "Cy", "exercise": "dash", "moves": "hop"}`)
  results.add(by_name, 4, `{"pupil": "Di", "exercise": "dash", "moves": "forward 2", "term": 3}`)
  expect results.skipped.map(skipped => skipped.line) == [1, 2]
  expect results.attempts.map(attempt => (attempt.line, attempt.outcome.change()))
    == [(3, Change.not_marked), (4, Change.still_passes)]
}

test "a damaged line is marked or skipped" (position: u8, new_byte: u8?) {
  var source = copy `{"pupil": "Di", "exercise": "dash", "moves": "repeat 2 [forward 1]"}`.bytes
  at = Int(position) % source.size
  if new_byte is some(byte) { source[at] = byte } else { source.truncate(at) }
  var results = Results.new()
  results.add(Map.of_pairs([("dash", exercise("forward 2"))]), 1, source)
  expect results.attempts.size + results.skipped.size == 1
}

type Move = forward(sketches.Small) | left(sketches.Small) | penup | pendown

// Two spellings of the same moves, which the old checker can't tell apart.
fn spelled(moves: [Move], is_backward: Bool) -> Text {
  words: List<Text> = moves.map(move => match move {
    :forward(n) => if is_backward { "back {-n}" } else { "forward {n}" }
    :left(n) => if is_backward { "right {-45 * n}" } else { "left {45 * n}" }
    :penup => "penup"
    :pendown => "pendown"
  })

  words.join(" ")
}

test "what the real old checker accepts still passes" (
  answer: List<Move>,
  more: List<Move>,
  leeway: Leeway,
) {
  task = exercise(spelled(answer, false), leeway)
  expect remark(task, spelled(answer, true)).change() == :still_passes
  expect remark(task, spelled(answer + more, true)).change() != :now_fails
  expect remark(task, spelled(more, true)).change() != :now_fails
}

test "what the real old checker accepts still passes, however little of it is on the page" (
  answer: List<Move>,
  leeway: Leeway,
  reach: sketches.SmallReach,
) {
  task = Exercise { ..exercise(spelled(answer, false), leeway), page: Page { reach } }
  expect remark(task, spelled(answer, true)).change() == :still_passes
}

test "if the old checker ever accepts a wrong drawing, the teacher is told" {
  by_name: Map<Text, Exercise> = Map.of_pairs([("dash", exercise("forward 2"))])
  var results = Results.new()
  OldChecker.accepts.answer_next(true)
  results.add(by_name, 1, `{"pupil": "Ann", "exercise": "dash", "moves": "forward 1"}`)
  expect summary.totals(View.of_attempts(results))
    == "Still passes: 0. Now passes: 0. Still fails: 0. Now fails: 1. Not marked: 0."
}

test "three sides of a dashed square, drawn elsewhere, have no extra pieces" {
  side = "repeat 40 [forward 1 penup forward 1 pendown] left 90"
  dashed = exercise("repeat 4 [{side}]", Leeway { may_shift: true })
  unfinished = "penup forward 7 pendown left 90 repeat 3 [{side}]"
  expect summary.notes(remark(dashed, unfinished))
    == "40 missing pieces, allowing a shift of (-73, 0)"
}
