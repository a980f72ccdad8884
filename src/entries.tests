import ./exercises
import ./old_checker { OldChecker }
import ./remarking { results_of }

// Returns the line that counts, and how the entry's marks compare.
fn verdict(attempts: [Text], answer: Str = "forward 10") -> (Int, Change) {
  by_name = exercises.read_all("[\{\"name\": \"task\", \"answer\": \"{answer}\"}]")
  results = results_of(by_name, attempts.map(moves => ("Ann"[..], "task"[..], moves[..])))
  by_names = gather(results.attempts)
  entry = by_names[("Ann", "task")]
  expect entry.attempts.size == attempts.size
  (entry.counted().line, entry.change())
}

test "the earliest pass counts, and the old mark may be another attempt's" {
  expect verdict(["forward 9", "forward 5 forward 5", "hop", "forward 10"]) == (2, :still_passes)
  expect verdict(["forward 5 forward 5", "forward 4 forward 6", "forward 9"]) == (1, :now_passes)
}

test "without a pass, the fewest steps missing count, then the fewest extra, then the latest" {
  expect verdict(["penup forward 1 pendown forward 8", "forward 5"]) == (1, :still_fails)
  expect verdict(["forward 16", "forward 9"]) == (1, :still_fails)
  expect verdict(["back 1 forward 12", "forward 13"]) == (1, :still_fails)
  expect verdict(["forward 9", "penup forward 1 pendown forward 9", "forward 2"])
    == (2, :still_fails)
}

test "a blank page counts only if nothing was drawn, and unmarked work only if nothing was marked" {
  blank = each("", "penup forward 10", "forward 0")
  expect verdict([blank, "left 90 forward 10", blank, "hop"]) == (2, :still_fails)
  expect verdict(["", blank, "forward"]) == (2, :still_fails)
  expect verdict(["forward", "fowrard 10"]) == (2, :not_marked)
}

test "a blank page counts if that's the answer" {
  expect verdict(["forward 1", "forward 0", "forward 2"], answer: "") == (2, :now_passes)
}

test "if the old checker ever accepts a wrong drawing, the entry loses credit" {
  OldChecker.accepts.answer_next(true)
  expect verdict(["forward 1", "forward 9"]) == (2, :now_fails)
}
