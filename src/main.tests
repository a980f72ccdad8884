// Runs the real main, and the real Python module, on a simulated machine. The tests that do so are
// in end_to_end/, with a file for each subject, and these are the helpers that they share.
import json
import server/scenarios { read_file, write_file }
import ./remarking { Submission }

pub const sample_exercises: [u8] = embed "../sample/exercises.json"
pub const sample_submissions: [u8] = embed "../sample/submissions.jsonl"

pub fn with_tool(scene: fn()) {
  files = [("exercises", sample_exercises), ("work", sample_submissions)]
  scenarios.run(main, autostart: false, files: files, scene)
}

pub const just_a_line = `[{"name": "line", "answer": "forward 10"}]`

// Generated work has few pupils, so that they often have several attempts.
pub table Pupil  | spelling: Str {
  zed            | "Zed"
  ada            | "Ada"
  lower_case_ada | "ada"
}

// Each attempt is a pupil, an exercise and the moves.
pub fn write_work(attempts: [(Str, Str, Str)]) {
  lines = attempts.map(((pupil, exercise, moves)) => {
    json.encode(Submission { pupil, exercise, moves })
  })

  write_file("work", lines.join("\n"))
}

pub fn saved_report() -> Text { read_file("report") else panic("there's no report") }

pub fn saved_gradebook() -> Text { read_file("marks") else panic("there's no gradebook") }
