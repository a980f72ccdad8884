// These tests run the real main, and the real Python module, on a simulated machine.
import server/scenarios { CommandResult, run_command, write_file }

const sample_exercises: [u8] = embed "../sample/exercises.json"
const sample_submissions: [u8] = embed "../sample/submissions.jsonl"

fn with_tool(scene: fn()) {
  files = [("exercises", sample_exercises), ("work", sample_submissions)]
  scenarios.run(main, autostart: false, files: files, scene)
}

const sample_output = `
  Line  Pupil  Exercise  Old   New   Notes
     1  Ada    square    pass  pass
     2  Ben    square    fail  pass
     3  Chloé  square    fail  fail  1 missing piece, 1 extra piece
     4  Dev    house     fail  pass  allowing a shift of (0, -4)
     5  Ema    house     fail  fail  1 missing piece, 2 extra pieces, allowing a shift of (0, -4)
     6  Finn   flag      fail  pass  allowing a 270° left turn
     7  Gus    flag      fail  fail  1 missing piece, 1 extra piece, allowing a shift of (3, -3)
     8  Hana   flag      -     -     "fowrard" isn't a command

  Still passes: 1. Now passes: 3. Still fails: 3. Now fails: 0. Not marked: 1.
  `

test "the sample is marked again" with scenarios {
  with_tool(() => {
    expect run_command("exercises work") == CommandResult { stdout: "{sample_output}\n" }
  })
}

test "skipped lines are named, and the rest are marked" with scenarios {
  with_tool(() => {
    write_file(
      "work",
      `
        {"pupil": "cut sho

        {"pupil": "Ivy", "exercise": "star", "moves": ""}
        {"pupil": "Jo\u001b", "exercise": "square", "moves": ""}
        `,
    )
    expect run_command("exercises work") == CommandResult {
      exit_code: 1,
      stdout: """
        Line  Pupil  Exercise  Old   New   Notes
           4  Jo\u{fffd}    square    fail  fail  4 missing pieces

        Still passes: 0. Now passes: 0. Still fails: 1. Now fails: 0. Not marked: 0. Lines skipped: 2.

        """,
      stderr: """
        fairmark: skipped line 1: must be JSON, but ends too soon
        fairmark: skipped line 3: no exercise is named "star"

        """,
    }
  })
}

test "nothing is marked without both files and sound exercises" with scenarios {
  with_tool(() => {
    missing = CommandResult { exit_code: 2, stderr: "fairmark: \"x\": no such file or folder\n" }
    expect run_command("x work") == missing
    expect run_command("exercises x") == missing
    expect run_command("exercises").exit_code == 2

    write_file("exercises", `[{"name": "a", "answer": "hop"}]`)
    expect run_command("exercises work") == CommandResult {
      exit_code: 2,
      stderr: "fairmark: exercises: the answer to \"a\" can't be drawn: \"hop\" isn't a command\n",
    }
  })
}
