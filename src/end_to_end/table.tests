// The table of attempts, and the report's cards for them. No line of the saved work goes missing.
import server/scenarios { CommandResult, run_command, write_file }
import ../main { sample_submissions, saved_report, with_tool, write_work }
import ../reading { between }

const sample_output = `
  Line  Pupil  Exercise  Old   New   Notes
     1  Ada    square    pass  pass
     2  Ben    square    fail  pass
     3  Chloé  square    fail  fail  1 missing piece, 1 extra piece
     4  Dev    house     fail  pass  allowing a shift of (0, -4)
     5  Ema    house     fail  fail  1 missing piece, 2 extra pieces, allowing a shift of (0, -4)
     6  Finn   flag      fail  pass  allowing a 270° left turn
     7  Gus    flag      fail  fail  1 missing piece, 1 extra piece, allowing a shift of (3, -3)
     8  Hana   flag      -     -     "fowrard" isn't a command

  Still passes: 1. Now passes: 3. Still fails: 3. Now fails: 0. Not marked: 1.
  `

test "the sample is marked again" with scenarios {
  with_tool(() => {
    expect run_command("exercises work") == CommandResult { stdout: "{sample_output}\n" }
  })
}

test "moves may be in capitals or negative, and the Notes say why a program isn't marked"
    with scenarios {
  with_tool(() => {
    write_work([
      ("Ada", "square", "REPEAT 4 [BACK -4 RIGHT -90]"),
      ("Ben", "square", "repeat 33333 [forward 4 left 90]"),
      ("Cy", "square", "repeat 33334 [forward 4 left 90]"),
      ("Dev", "square", "left 60"),
      ("Ema", "square", "forward 1 ]"),
      ("Finn", "square", "repeat 4 [forward 4 forward 0 left 90]"),
      ("Gus", "square", "forward 12345678901"),
    ])
    expect run_command("exercises work") == CommandResult {
      stdout: """
        Line  Pupil  Exercise  Old   New   Notes
           1  Ada    square    pass  pass
           2  Ben    square    fail  pass
           3  Cy     square    -     -     the program makes more than 100,000 moves
           4  Dev    square    -     -     left 60 isn't a multiple of 45 degrees
           5  Ema    square    -     -     a ] has no repeat
           6  Finn   square    fail  pass
           7  Gus    square    -     -     the number after forward is too long

        Still passes: 1. Now passes: 2. Still fails: 0. Now fails: 0. Not marked: 4.

        """,
    }
  })
}

test "of places that fit equally well, the Notes give the smallest turn, with the starts lined up"
    with scenarios {
  with_tool(() => {
    write_file(
      "exercises",
      `
        [{"name": "dash", "answer": "forward 2", "may_shift": true, "turns": [270, 180, 90]},
         {"name": "hook", "answer": "forward 2 left 90 forward 1", "may_shift": true,
          "turns": [90, 180, 270]}]
        `,
    )
    write_work([
      ("Ada", "dash", "penup forward 5 pendown forward 6"),
      ("Ben", "dash", "right 90 forward 2"),
      ("Cy", "dash", "back 2"),
      ("Dev", "dash", "penup forward 5 pendown forward 1"),
      ("Ema", "hook", "forward 2 right 90 forward 1"),
    ])
    expect run_command("exercises work") == CommandResult {
      stdout: """
        Line  Pupil  Exercise  Old   New   Notes
           1  Ada    dash      fail  fail  1 extra piece, allowing a shift of (5, 0)
           2  Ben    dash      fail  pass  allowing a 90° left turn and a shift of (0, -2)
           3  Cy     dash      fail  pass  allowing a shift of (-2, 0)
           4  Dev    dash      fail  fail  1 missing piece, allowing a shift of (5, 0)
           5  Ema    hook      fail  fail  1 missing piece, 1 extra piece

        Still passes: 0. Now passes: 2. Still fails: 3. Now fails: 0. Not marked: 0.

        """,
    }
  })
}

test "skipped lines are named, and the rest are marked" with scenarios {
  with_tool(() => {
    write_file(
      "work",
      `
        {"pupil": "cut sho

        {"pupil": "Ivy", "exercise": "star", "moves": ""}
        {"pupil": "Jo\u001b", "exercise": "square", "moves": ""}
        `,
    )
    expect run_command("exercises work") == CommandResult {
      exit_code: 1,
      stdout: """
        Line  Pupil  Exercise  Old   New   Notes
           4  Jo\u{fffd}    square    fail  fail  4 missing pieces

        Still passes: 0. Now passes: 0. Still fails: 1. Now fails: 0. Not marked: 0. Lines skipped: 2.

        """,
      stderr: """
        fairmark: skipped line 1: must be JSON, but ends too soon
        fairmark: skipped line 3: no exercise is named "star"

        """,
    }
  })
}

test "in a file from Windows, an unknown field is ignored and a missing one isn't" with scenarios {
  lines: List<Str> = [
    `{"pupil": "Ada", "exercise": "square", "moves": "repeat 4 [forward 4 left 90]", "term": 3}`,
    "",
    " \t",
    `{"pupil": "Ben", "exercise": "square"}`,
    `{"pupil": "Cy", "exercise": "square", "moves": "forward 4"}`,
  ]

  with_tool(() => {
    write_file("work", "\u{feff}" + lines.join("\r\n"))
    expect run_command("exercises work") == CommandResult {
      exit_code: 1,
      stdout: """
        Line  Pupil  Exercise  Old   New   Notes
           1  Ada    square    pass  pass
           5  Cy     square    fail  fail  3 missing pieces

        Still passes: 1. Now passes: 0. Still fails: 1. Now fails: 0. Not marked: 0. Lines skipped: 1.

        """,
      stderr: "fairmark: skipped line 4: \"moves\": is needed\n",
    }
  })
}

test "nothing is marked without both files and sound exercises" with scenarios {
  with_tool(() => {
    missing = CommandResult { exit_code: 2, stderr: "fairmark: \"x\": no such file or folder\n" }
    expect run_command("x work") == missing
    expect run_command("exercises x") == missing
    expect run_command("exercises").exit_code == 2

    write_file("exercises", `[{"name": "a", "answer": "hop"}]`)
    expect run_command("exercises work") == CommandResult {
      exit_code: 2,
      stderr: "fairmark: exercises: the answer to \"a\" can't be drawn: \"hop\" isn't a command\n",
    }
  })
}

test "one very long name doesn't pad the other rows" with scenarios {
  with_tool(() => {
    held_key = "a".repeat(5000)
    stuck = "\{\"pupil\": \"{held_key}\", \"exercise\": \"square\", \"moves\": \"\"}"
    write_file("work", concat([sample_submissions, stuck]))
    printed = run_command("exercises work").stdout.lines().map(line => copy line)
    expect printed[1] == "   1  Ada    square    pass  pass"
    expect printed[9] == "   9  {held_key}  square  fail  fail  4 missing pieces"
  })
}

test "the report draws all the work, and lists the pieces" with scenarios {
  with_tool(() => {
    expect run_command("exercises work --report report")
      == CommandResult { stdout: "{sample_output}\n" }
    html = saved_report()
    expect html.count("<article>") == 8 and html.count(`role="img"`) == 7

    // Chloé's card is the first.
    card = html.cut_text("</article>").0
    expect card.contains("<h2>Still fails</h2>") and card.contains("Chloé")
    expect card.contains("<li>Missing: (0, 0) to (0, 2)</li><li>Extra: (4, 0) to (5, 0)</li>")
    expect card.contains(`class="missing" d="M37.1 185.7L37.1 111.4"`)
    expect card.contains(`class="extra" d="M185.7 185.7L222.9 185.7"`)
  })
}

test "a child can't put markup in the report" with scenarios {
  with_tool(() => {
    write_file(
      "work",
      `
        {"pupil": "\"><script>", "exercise": "square", "moves": ""}
        {"pupil": "Kit", "exercise": "square", "moves": "</pre><script>"}
        {"pupil": "Lu", "exercise": "<script>", "moves": ""}
        `,
    )
    expect run_command("exercises work --report report").exit_code == 1
    expect not saved_report().contains("<script") and saved_report().contains("Skipped line 3")
  })
}

// The same moves get other marks in each exercise, so work can't be sent to the wrong one unseen.
const two_exercises = `
  [{"name": "dash", "answer": "forward 2"},
   {"name": "Dash", "answer": "left 90 forward 2", "turns": [270]}]
  `

table Work     | exercise: Str | moves: Str            | marks: Str  | section: Str {
  exact        | "dash"        | "forward 2"           | "pass pass" | "Still passes"
  other_exact  | "Dash"        | "left 90 forward 2"   | "pass pass" | "Still passes"
  split        | "dash"        | "forward 1 forward 1" | "fail pass" | "Now passes"
  turned       | "Dash"        | "forward 2"           | "fail pass" | "Now passes"
  wrong_turn   | "dash"        | "left 90 forward 2"   | "fail fail" | "Still fails"
  nothing      | "Dash"        | ""                    | "fail fail" | "Still fails"
  misspelled   | "dash"        | "hop"                 | "- -"       | "Not marked"
  off_the_grid | "Dash"        | "back 9999999999"     | "- -"       | "Not marked"
}

type Line = work(Work) | blank | spaces | cut_short | not_text | unknown_exercise

// Every line has the same pupil, so only its number tells it apart.
fn Line.source(self) -> List<u8> {
  match self {
    :work(work) => submission(work.exercise, work.moves)
    :blank => []
    :spaces => concat([" \t"])
    :cut_short => copy submission("dash", "forward 2")[..20]
    :not_text => [0xff, 0]
    :unknown_exercise => submission("DASH", "forward 2")
  }
}

fn submission(exercise: Str, moves: Str) -> List<u8> {
  concat(["\{\"pupil\": \"Ann\", \"exercise\": \"{exercise}\", \"moves\": \"{moves}\"}"])
}

test "each line of an archive is accounted for, once and under its own number" (
  lines: List<Line>,
  is_from_windows: Bool,
  has_last_newline: Bool,
) with scenarios {
  var rows = List<Text>(), skipped = List<Text>(), cards = List<(Text, Text)>()
  for at, line in lines {
    match line {
      :work(work) => {
        rows.push("{at + 1} Ann {work.exercise} {work.marks}")
        cards.push((work.section, "Ann <small>{work.exercise}, line {at + 1}"))
      }
      :blank | :spaces => {}
      :cut_short | :not_text | :unknown_exercise => skipped.push("{at + 1}")
    }
  }

  newline = concat([if is_from_windows { "\r\n" } else { "\n" }])
  var archive = concat([if is_from_windows { "\u{feff}" } else { "" }])
  archive.append(lines.map(line => line.source()).join(newline))
  if has_last_newline { archive.append(newline) }

  with_tool(() => {
    write_file("exercises", two_exercises)
    write_file("work", archive)
    ran = run_command("exercises work --report report")
    expect ran.exit_code == if skipped.is_empty() { 0 } else { 1 }
    expect between(ran.stderr, "skipped line ", ":") == skipped
    expect between(saved_report(), "Skipped line ", ":") == skipped

    (printed, some(totals)) = ran.stdout.cut_text("\n\n") else panic("there are no totals")
    expect printed.lines()[1..].map(row => row.words().list()[..5].join(" ")) == rows

    var sections = List<(Text, List<Text>)>()
    for title in ["Now fails", "Still fails", "Not marked", "Now passes", "Still passes"] {
      headings = cards.filter(card => card.0 == title).map(card => card.1)
      expect totals.contains("{title}: {headings.size}.")
      if not headings.is_empty() { sections.push((title, headings)) }
    }

    expect sections == between(saved_report(), "<h2>", "</section>").map(section => {
      (copy section.cut('<').0, between(section, "<h3>", "</small>"))
    })
  })
}
