import ./exercises { Exercise }
import ./placement { Leeway }
import ./remarking { results_of }

// Any text, including wide, invisible and control characters, as if a key had been held down.
data Name { part: Text, times: Times }
type Times = Int where 0 <= it <= 500

fn Name.text(self) -> Text { @part.repeat(@times) }

test "a row has its own names in full, and is never long because of another's" (
  names: List<(Name, Name)>,
) {
  blank = Exercise { answer_moves: "", answer: [], leeway: Leeway {} }
  spelled = names.map(((pupil, task)) => (pupil.text(), task.text()))
  by_name = Map.of(spelled, ((_, task)) => (task, blank))
  results = results_of(by_name, spelled.map(((pupil, task)) => (pupil[..], task[..], ""[..])))

  printed = text(View.of_attempts(results))
  lines = printed.lines()
  expect lines.size == names.size + 3
  for at, attempt in results.attempts {
    (line, work) = (lines[at + 1], attempt.submission)
    expect line.trim_start().starts_with("{attempt.line}  ") and line.ends_with("pass  pass")
    expect line.char_count() <= work.pupil.char_count() + work.exercise.char_count() + 300
    for name in [work.pupil, work.exercise] {
      expect line.contains(unicode.format_table([[name]], []).trim())
    }
  }
}
