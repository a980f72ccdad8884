// These tests run the real main, and the real Python module, on a simulated machine.
import file_details
import io
import json
import random
import sim
import server/scenarios {
  CommandResult, check_all_or_nothing, read_file, read_file_bytes, run_command, write_file,
}
import ./grid { Stroke }
import ./reading { between }
import ./remarking { Submission }
import ./sketches { Scribble, SmallReach, moves_for, on_page, steps_of, stroke, strokes_of }

const sample_exercises: [u8] = embed "../sample/exercises.json"
const sample_submissions: [u8] = embed "../sample/submissions.jsonl"

fn with_tool(scene: fn()) {
  files = [("exercises", sample_exercises), ("work", sample_submissions)]
  scenarios.run(main, autostart: false, files: files, scene)
}

const sample_output = `
  Line  Pupil  Exercise  Old   New   Notes
     1  Ada    square    pass  pass
     2  Ben    square    fail  pass
     3  Chloé  square    fail  fail  1 missing piece, 1 extra piece
     4  Dev    house     fail  pass  allowing a shift of (0, -4)
     5  Ema    house     fail  fail  1 missing piece, 2 extra pieces, allowing a shift of (0, -4)
     6  Finn   flag      fail  pass  allowing a 270° left turn
     7  Gus    flag      fail  fail  1 missing piece, 1 extra piece, allowing a shift of (3, -3)
     8  Hana   flag      -     -     "fowrard" isn't a command

  Still passes: 1. Now passes: 3. Still fails: 3. Now fails: 0. Not marked: 1.
  `

test "the sample is marked again" with scenarios {
  with_tool(() => {
    expect run_command("exercises work") == CommandResult { stdout: "{sample_output}\n" }
  })
}

test "skipped lines are named, and the rest are marked" with scenarios {
  with_tool(() => {
    write_file(
      "work",
      `
        {"pupil": "cut sho

        {"pupil": "Ivy", "exercise": "star", "moves": ""}
        {"pupil": "Jo\u001b", "exercise": "square", "moves": ""}
        `,
    )
    expect run_command("exercises work") == CommandResult {
      exit_code: 1,
      stdout: """
        Line  Pupil  Exercise  Old   New   Notes
           4  Jo\u{fffd}    square    fail  fail  4 missing pieces

        Still passes: 0. Now passes: 0. Still fails: 1. Now fails: 0. Not marked: 0. Lines skipped: 2.

        """,
      stderr: """
        fairmark: skipped line 1: must be JSON, but ends too soon
        fairmark: skipped line 3: no exercise is named "star"

        """,
    }
  })
}

test "nothing is marked without both files and sound exercises" with scenarios {
  with_tool(() => {
    missing = CommandResult { exit_code: 2, stderr: "fairmark: \"x\": no such file or folder\n" }
    expect run_command("x work") == missing
    expect run_command("exercises x") == missing
    expect run_command("exercises").exit_code == 2

    write_file("exercises", `[{"name": "a", "answer": "hop"}]`)
    expect run_command("exercises work") == CommandResult {
      exit_code: 2,
      stderr: "fairmark: exercises: the answer to \"a\" can't be drawn: \"hop\" isn't a command\n",
    }
  })
}

fn saved_report() -> Text { read_file("page") else panic("there's no report") }

test "the report draws all the work, and lists the pieces" with scenarios {
  with_tool(() => {
    expect run_command("exercises work --report page")
      == CommandResult { stdout: "{sample_output}\n" }
    page = saved_report()
    expect page.count("<article>") == 8 and page.count(`role="img"`) == 7

    // Chloé's card is the first.
    card = page.cut_text("</article>").0
    expect card.contains("<h2>Still fails</h2>") and card.contains("Chloé")
    expect card.contains("<li>Missing: (0, 0) to (0, 2)</li><li>Extra: (4, 0) to (5, 0)</li>")
    expect card.contains(`class="missing" d="M37.1 185.7L37.1 111.4"`)
    expect card.contains(`class="extra" d="M185.7 185.7L222.9 185.7"`)
  })
}

test "a child can't put markup in the report" with scenarios {
  with_tool(() => {
    write_file(
      "work",
      `
        {"pupil": "\"><script>", "exercise": "square", "moves": ""}
        {"pupil": "Kit", "exercise": "square", "moves": "</pre><script>"}
        {"pupil": "Lu", "exercise": "<script>", "moves": ""}
        `,
    )
    expect run_command("exercises work --report page").exit_code == 1
    expect not saved_report().contains("<script") and saved_report().contains("Skipped line 3")
  })
}

test "the report never overwrites an input" with scenarios {
  input = each("exercises", "work", "class")
  with_tool(() => {
    write_file("class", "[]")
    before = read_file(input)
    expect run_command("exercises work --class class --report ./{input}") == CommandResult {
      exit_code: 2,
      stderr: "fairmark: the report would overwrite ./{input}, which is an input\n",
    }

    expect read_file(input) == before
  })
}

test "whatever fails, the report is the old one or the new one" with scenarios {
  with_tool(() => {
    write_file("page", "last term's report")
    check_all_or_nothing("exercises work --report page")
  })
}

// The same moves get other marks in each exercise, so work can't be sent to the wrong one unseen.
const two_exercises = `
  [{"name": "dash", "answer": "forward 2"},
   {"name": "Dash", "answer": "left 90 forward 2", "turns": [270]}]
  `

table Work     | exercise: Str | moves: Str            | marks: Str  | section: Str {
  exact        | "dash"        | "forward 2"           | "pass pass" | "Still passes"
  other_exact  | "Dash"        | "left 90 forward 2"   | "pass pass" | "Still passes"
  split        | "dash"        | "forward 1 forward 1" | "fail pass" | "Now passes"
  turned       | "Dash"        | "forward 2"           | "fail pass" | "Now passes"
  wrong_turn   | "dash"        | "left 90 forward 2"   | "fail fail" | "Still fails"
  nothing      | "Dash"        | ""                    | "fail fail" | "Still fails"
  misspelled   | "dash"        | "hop"                 | "- -"       | "Not marked"
  off_the_grid | "Dash"        | "back 9999999999"     | "- -"       | "Not marked"
}

type Line = work(Work) | blank | spaces | cut_short | not_text | unknown_exercise

// Every line has the same pupil, so only its number tells it apart.
fn Line.source(self) -> List<u8> {
  match self {
    :work(work) => submission(work.exercise, work.moves)
    :blank => []
    :spaces => concat([" \t"])
    :cut_short => copy submission("dash", "forward 2")[..20]
    :not_text => [0xff, 0]
    :unknown_exercise => submission("DASH", "forward 2")
  }
}

fn submission(exercise: Str, moves: Str) -> List<u8> {
  concat(["\{\"pupil\": \"Ann\", \"exercise\": \"{exercise}\", \"moves\": \"{moves}\"}"])
}

test "each line of an archive is accounted for, once and under its own number" (
  lines: List<Line>,
  is_from_windows: Bool,
  has_last_newline: Bool,
) with scenarios {
  var rows = List<Text>(), skipped = List<Text>(), cards = List<(Text, Text)>()
  for at, line in lines {
    match line {
      :work(work) => {
        rows.push("{at + 1} Ann {work.exercise} {work.marks}")
        cards.push((work.section, "Ann <small>{work.exercise}, line {at + 1}"))
      }
      :blank | :spaces => {}
      :cut_short | :not_text | :unknown_exercise => skipped.push("{at + 1}")
    }
  }

  newline = concat([if is_from_windows { "\r\n" } else { "\n" }])
  var archive = concat([if is_from_windows { "\u{feff}" } else { "" }])
  archive.append(lines.map(line => line.source()).join(newline))
  if has_last_newline { archive.append(newline) }

  with_tool(() => {
    write_file("exercises", two_exercises)
    write_file("work", archive)
    ran = run_command("exercises work --report page")
    expect ran.exit_code == if skipped.is_empty() { 0 } else { 1 }
    expect between(ran.stderr, "skipped line ", ":") == skipped
    expect between(saved_report(), "Skipped line ", ":") == skipped

    (printed, some(totals)) = ran.stdout.cut_text("\n\n") else panic("there are no totals")
    expect printed.lines()[1..].map(row => row.words().list()[..5].join(" ")) == rows

    var sections = List<(Text, List<Text>)>()
    for title in ["Now fails", "Still fails", "Not marked", "Now passes", "Still passes"] {
      headings = cards.filter(card => card.0 == title).map(card => card.1)
      expect totals.contains("{title}: {headings.size}.")
      if not headings.is_empty() { sections.push((title, headings)) }
    }

    expect sections == between(saved_report(), "<h2>", "</section>").map(section => {
      (copy section.cut('<').0, between(section, "<h3>", "</small>"))
    })
  })
}

test "one very long name doesn't pad the other rows" with scenarios {
  with_tool(() => {
    held_key = "a".repeat(5000)
    stuck = "\{\"pupil\": \"{held_key}\", \"exercise\": \"square\", \"moves\": \"\"}"
    write_file("work", concat([sample_submissions, stuck]))
    printed = run_command("exercises work").stdout.lines().map(line => copy line)
    expect printed[1] == "   1  Ada    square    pass  pass"
    expect printed[9] == "   9  {held_key}  square  fail  fail  4 missing pieces"
  })
}

const just_a_line = `[{"name": "line", "answer": "forward 10"}]`

// Each attempt is a pupil, an exercise and the moves.
fn write_work(attempts: [(Str, Str, Str)]) {
  lines = attempts.map(((pupil, exercise, moves)) => {
    json.encode(Submission { pupil, exercise, moves })
  })

  write_file("work", lines.join("\n"))
}

test "by pupil, there's a row for each entry, in the exercises' order" with scenarios {
  with_tool(() => {
    write_work([
      ("Ben", "flag", "forward 6 right 135 forward 3 right 135 forward 3"),
      ("Ada", "square", "left 90 repeat 4 [forward 4 right 90]"),
      ("Ben", "square", "repeat 3 [forward 4 left 90]"),
      ("Ada", "square", "repeat 4 [forward 4 left 90]"),
      ("Ben", "square", "left 90 repeat 4 [forward 4 right 90]"),
      ("Ada", "flag", "left 90 forward 6"),
      ("Ben", "square", "fowrard 4"),
      ("Ben", "square", "forward 4"),
    ])
    expect run_command("exercises work --by-pupil") == CommandResult {
      stdout: """
        Line  Pupil  Exercise  Tries  Old   New   Notes
           5  Ben    square        4  fail  pass
           1  Ben    flag          1  fail  pass  allowing a 270° left turn
           2  Ada    square        2  pass  pass
           6  Ada    flag          1  fail  fail  2 missing pieces

        Keeps credit: 1. Gains credit: 2. No credit yet: 1. Loses credit: 0. Not marked: 0.

        """,
    }
  })
}

test "by pupil, the closest failing attempt is shown" with scenarios {
  with_tool(() => {
    write_file("exercises", just_a_line)
    write_work([
      ("Ada", "line", "penup forward 1 pendown forward 8"),
      ("Ada", "line", "forward 5"),
      ("Ben", "line", "forward 16"),
      ("Ben", "line", "forward 9"),
      ("Cy", "line", "back 1 forward 12"),
      ("Cy", "line", "forward 13"),
      ("Dev", "line", "forward 9"),
      ("Dev", "line", "penup forward 1 pendown forward 9"),
      ("Dev", "line", "forward 2"),
    ])
    expect run_command("exercises work --by-pupil") == CommandResult {
      stdout: """
        Line  Pupil  Exercise  Tries  Old   New   Notes
           1  Ada    line          2  fail  fail  2 missing pieces
           3  Ben    line          2  fail  fail  1 extra piece
           5  Cy     line          2  fail  fail  2 extra pieces
           8  Dev    line          3  fail  fail  1 missing piece

        Keeps credit: 0. Gains credit: 0. No credit yet: 4. Loses credit: 0. Not marked: 0.

        """,
    }
  })
}

test "by pupil, blank and unmarked attempts are shown last of all" with scenarios {
  with_tool(() => {
    write_file("exercises", just_a_line)
    write_work([
      ("Ada", "line", "left 90 forward 10"),
      ("Ada", "line", "penup forward 10"),
      ("Ada", "line", "hop"),
      ("Ben", "line", ""),
      ("Ben", "line", "forward 0"),
      ("Ben", "line", "forward"),
      ("Cy", "line", "forward"),
      ("Cy", "line", "fowrard 10"),
    ])
    expect run_command("exercises work --by-pupil") == CommandResult {
      stdout: """
        Line  Pupil  Exercise  Tries  Old   New   Notes
           1  Ada    line          3  fail  fail  1 missing piece, 1 extra piece
           5  Ben    line          3  fail  fail  1 missing piece
           8  Cy     line          2  -     -     "fowrard" isn't a command

        Keeps credit: 0. Gains credit: 0. No credit yet: 2. Loses credit: 0. Not marked: 1.

        """,
    }
  })
}

test "by pupil, Tries is aligned right, and a very long name pads no other row" with scenarios {
  with_tool(() => {
    held_key = "a".repeat(61)
    write_work(
      List.filled(12, ("Ada"[..], "square"[..], "hop"[..])) + [(held_key[..], "square"[..], ""[..])]
    )
    expect run_command("exercises work --by-pupil").stdout.lines()[..3] == [
      "Line  Pupil  Exercise  Tries  Old  New  Notes",
      `  12  Ada    square       12  -    -    "hop" isn't a command`,
      "  13  {held_key}  square  1  fail  fail  4 missing pieces",
    ]
  })
}

const square_and_line = `
  [{"name": "square", "answer": "repeat 4 [forward 4 left 90]"},
   {"name": "line", "answer": "forward 10"}]
  `

test "by pupil, a skipped line belongs to no entry" with scenarios {
  with_tool(() => {
    write_file("exercises", square_and_line)
    write_file(
      "work",
      `
        {"pupil": "Ben", "exercise": "circle", "moves": "repeat 4 [forward 4 left 90]"}
        {"pupil": "Ada", "exercise": "line", "moves": "forward 9"}

        {"pupil": "Ada", "exercise": "line", "moves": "forw
        {"pupil": "Ben", "exercise": "square", "moves": "repeat 4 [forward 4 left 90]"}
        {"pupil": "Ada", "exercise": "line", "moves": "forward 4 forward 6"}
        `,
    )
    totals = "Keeps credit: 1. Gains credit: 1. No credit yet: 0. Loses credit: 0. Not marked: 0. "
      + "Lines skipped: 2."
    expect run_command("exercises work --by-pupil --report page") == CommandResult {
      exit_code: 1,
      stdout: """
        Line  Pupil  Exercise  Tries  Old   New   Notes
           6  Ada    line          2  fail  pass
           5  Ben    square        1  pass  pass

        {totals}

        """,
      stderr: run_command("exercises work").stderr,
    }

    expect saved_report().contains("<p>{totals}</p>")
    expect between(saved_report(), "Skipped line ", ":") == ["1", "4"]
  })
}

test "the class comes first in the entries only, and each other pupil gets one warning"
    with scenarios {
  with_tool(() => {
    write_file("exercises", just_a_line)
    write_file("class", `["Cy", "Ada", "Ben"]`)
    write_work([
      ("Ben", "line", "forward 10"),
      ("ada", "line", "forward 5 forward 5"),
      ("Ada", "line", "forward 9"),
      ("ada", "line", "hop"),
    ])
    warning = "fairmark: \"ada\" isn't on the class list\n"
    expect run_command("exercises work --class class")
      == CommandResult { stdout: run_command("exercises work").stdout, stderr: warning }
    expect run_command("exercises work --class class --by-pupil") == CommandResult {
      stdout: """
        Line  Pupil  Exercise  Tries  Old   New   Notes
           3  Ada    line          1  fail  fail  1 missing piece
           1  Ben    line          1  pass  pass
           2  ada    line          2  fail  pass

        Keeps credit: 1. Gains credit: 1. No credit yet: 1. Loses credit: 0. Not marked: 0.

        """,
      stderr: warning,
    }
  })
}

test "a class list that can't be used stops the run" with scenarios {
  with_tool(() => {
    command = "exercises work --by-pupil --class class --report page"
    expect run_command(command)
      == CommandResult { exit_code: 2, stderr: "fairmark: \"class\": no such file or folder\n" }

    write_file("class", `["Ada", "Ben", "Ada"]`)
    expect run_command(command) == CommandResult {
      exit_code: 2,
      stderr: "fairmark: class: \"Ada\" is on the class list twice\n",
    }

    for malformed in ["", "null", `"Ada"`, `{"Ada": 1}`, `["Ada", 1]`, `["Ada", null]`, `["Ada"`] {
      write_file("class", malformed)
      ran = run_command(command)
      expect ran.exit_code == 2 and ran.stdout == "" and ran.stderr.starts_with("fairmark: class: ")
    }

    expect read_file("page") is none
  })
}

fn saved_gradebook() -> Text { read_file("marks") else panic("there's no gradebook") }

test "the options combine, and the gradebook replaces an older one" with scenarios {
  with_tool(() => {
    write_file("exercises", square_and_line)
    write_file("class", `["Lee, Jo", "Chloé"]`)
    write_file("marks", "last term's gradebook")
    write_work([
      ("=1+1", "line", "forward 10"),
      ("Chloé", "line", "forward 7"),
      ("=1+1", "square", "repeat 4 [forward 4 left 90"),
      ("Chloé", "square", "left 90 repeat 4 [forward 4 right 90]"),
      ("Chloé", "square", "forward 4"),
    ])
    ran = run_command("exercises work --by-pupil --class class --gradebook marks --report page")
    expect ran == CommandResult {
      stdout: """
        Line  Pupil  Exercise  Tries  Old   New   Notes
           4  Chloé  square        2  fail  pass
           2  Chloé  line          1  fail  fail  1 missing piece
           3  =1+1   square        1  -     -     a repeat has no ]
           1  =1+1   line          1  pass  pass

        Keeps credit: 1. Gains credit: 1. No credit yet: 1. Loses credit: 0. Not marked: 1.

        """,
      stderr: "fairmark: \"=1+1\" isn't on the class list\n",
    }

    expect saved_report().count("<article>") == 4
    expect saved_gradebook()
      == "\u{feff}Pupil,square,line,Total\r\n\"Lee, Jo\",,,0\r\nChloé,1,0,1\r\n'=1+1,?,1,1\r\n"
  })
}

test "the gradebook follows the class list, and the table of attempts doesn't" with scenarios {
  with_tool(() => {
    write_file("exercises", just_a_line)
    write_file("class", `["Ada", "Ben"]`)
    write_work([
      ("Ben", "line", "forward 10"),
      ("ada", "line", "forward 5 forward 5"),
      ("Ada", "line", "forward 9"),
    ])
    expect run_command("exercises work --class class --gradebook marks") == CommandResult {
      stdout: """
        Line  Pupil  Exercise  Old   New   Notes
           1  Ben    line      pass  pass
           2  ada    line      fail  pass
           3  Ada    line      fail  fail  1 missing piece

        Still passes: 1. Now passes: 1. Still fails: 1. Now fails: 0. Not marked: 0.

        """,
      stderr: "fairmark: \"ada\" isn't on the class list\n",
    }

    expect saved_gradebook() == "\u{feff}Pupil,line,Total\r\nAda,0,0\r\nBen,1,1\r\nada,1,1\r\n"
  })
}

test "nothing is written if the gradebook names an input or the report" with scenarios {
  (name, role) = each(
    ("exercises", "an input"),
    ("work", "an input"),
    ("class", "an input"),
    ("page", "the report"),
  )
  with_tool(() => {
    write_file("class", "[]")
    before = read_file(name)
    expect run_command("exercises work --class class --report page --gradebook ./{name}")
      == CommandResult {
        exit_code: 2,
        stderr: "fairmark: the gradebook would overwrite ./{name}, which is {role}\n",
      }

    expect read_file(name) == before and read_file("page") is none
  })
}

test "a gradebook that can't be saved is lost output" with scenarios {
  path = each("nowhere/marks", "work/marks")
  with_tool(() => {
    ran = run_command("exercises work --gradebook {path}")
    expect ran.exit_code == 3 and ran.stderr.starts_with("fairmark: the gradebook wasn't saved: ")
  })
}

test "a report path that goes through a file is blamed on the report" with scenarios {
  with_tool(() => {
    expect run_command("exercises work --report exercises/page --gradebook marks")
      == CommandResult {
        exit_code: 3,
        stderr: "fairmark: the report wasn't saved: \"exercises/page\": it isn't a folder\n",
      }

    expect read_file("marks") is none
  })
}

test "a gradebook path that goes through a file doesn't stop the report" with scenarios {
  with_tool(() => {
    expect run_command("exercises work --report page --gradebook exercises/marks")
      == CommandResult {
        exit_code: 3,
        stderr: "fairmark: the gradebook wasn't saved: \"exercises/marks\": it isn't a folder\n",
      }

    expect read_file("page") is some(page) and page.count("<article>") == 8
  })
}

table Destination  | prefix: Str   | can_save: Bool {
  new_file         | ""            | true
  older_file       | "older-"      | true
  missing_folder   | "nowhere/"    | false
  via_missing      | "nowhere/../" | false
  inside_file      | "exercises/"  | false
  via_file         | "work/../"    | false
  via_link_to_file | "link/"       | false
  via_loop         | "loop/"       | false
}

fn any_file_has(names: [Str], text: Str) -> Bool {
  names.any(name => read_file(name) is some(saved) and saved.contains(text))
}

test "wherever the outputs go, they're saved in order, and the first that fails is named"
    with scenarios {
  // A report whose own path is a loop is refused with 2, before anything is read.
  for_page = each(Destination.all.filter(destination => destination is not :via_loop))
  for_marks = each(Destination.all)
  (page, marks) = ("{for_page.prefix}page", "{for_marks.prefix}marks")
  with_tool(() => {
    for name in ["older-page", "older-marks"] { write_file(name, "last term's") }
    file_details.make_symlink("work", "link")
    file_details.make_symlink("loop", "loop")
    ran = run_command("exercises work --report {page} --gradebook {marks}")

    saves_both = for_page.can_save and for_marks.can_save
    expect ran.exit_code == if saves_both { 0 } else { 3 }
    if not saves_both {
      (output, path) = if for_page.can_save { ("gradebook", marks) } else { ("report", page) }
      expect ran.stderr.starts_with("fairmark: the {output} wasn't saved: \"{path}\": ")
    }

    expect any_file_has(["page", "older-page"], "<article>") == for_page.can_save
    expect any_file_has(["marks", "older-marks"], "Pupil,") == saves_both
    expect read_file_bytes("exercises") == sample_exercises
    expect read_file_bytes("work") == sample_submissions
  })
}

test "a lookup that fails never lets the gradebook overwrite an input or the report"
    with scenarios {
  name = each("work", "page")
  call = each(0..40)
  with_tool(() => {
    scenarios.main_host().edit_disk(disk => { disk.failing_calls = [call] })
    ran = run_command("exercises work --report page --gradebook {name}")
    scenarios.main_host().edit_disk(disk => { disk.failing_calls = [] })
    expect ran.exit_code is 2 | 3 and not any_file_has(["work", "page"], "Pupil,")
  })
}

test "whatever fails, the gradebook is the old one or the new one" with scenarios {
  with_tool(() => {
    write_file("marks", "last term's gradebook")
    check_all_or_nothing("exercises work --gradebook marks")
  })
}

test "ink off the page is ignored, but only in an exercise that gives its page" with scenarios {
  with_tool(() => {
    write_file(
      "exercises",
      `
        [{"name": "horizon", "answer": "forward 10 back 20", "page": 10},
         {"name": "line", "answer": "forward 10 back 20"}]
        `,
    )
    write_work([
      ("Ada", "horizon", "forward 10 back 20"),
      ("Ben", "horizon", "forward 50 back 100"),
      ("Cy", "horizon", "forward 11"),
      ("Dev", "horizon", "forward 10 back 19"),
      ("Ben", "line", "forward 50 back 100"),
    ])
    expect run_command("exercises work") == CommandResult {
      stdout: """
        Line  Pupil  Exercise  Old   New   Notes
           1  Ada    horizon   pass  pass
           2  Ben    horizon   fail  pass  ignoring ink off the page
           3  Cy     horizon   fail  fail  1 missing piece, ignoring ink off the page
           4  Dev    horizon   fail  fail  1 missing piece
           5  Ben    line      fail  fail  2 extra pieces

        Still passes: 1. Now passes: 1. Still fails: 3. Now fails: 0. Not marked: 0.

        """,
    }
  })
}

test "the page includes its edges, and the pen may leave it and come back" with scenarios {
  with_tool(() => {
    write_file(
      "exercises",
      `[{"name": "square", "answer": "repeat 4 [forward 4 left 90]", "page": 4}]`,
    )
    write_work([
      ("Ada", "square", "repeat 4 [forward 4 left 90] forward 5"),
      ("Ben", "square", "repeat 4 [forward 4 left 90] forward 4 right 90 forward 2"),
      ("Cy", "square", "repeat 4 [forward 4 left 90] forward 5 right 90 forward 2"),
      (
        "Dev",
        "square",
        "repeat 4 [forward 4 left 90] forward 6 left 90 forward 2 left 90 forward 3",
      ),
      (
        "Ema",
        "square",
        "repeat 4 [forward 4 left 90] penup forward 9 pendown forward 0 penup back 9",
      ),
    ])
    expect run_command("exercises work") == CommandResult {
      stdout: """
        Line  Pupil  Exercise  Old   New   Notes
           1  Ada    square    fail  pass  ignoring ink off the page
           2  Ben    square    fail  fail  1 extra piece
           3  Cy     square    fail  pass  ignoring ink off the page
           4  Dev    square    fail  fail  1 extra piece, ignoring ink off the page
           5  Ema    square    fail  pass

        Still passes: 0. Now passes: 3. Still fails: 2. Now fails: 0. Not marked: 0.

        """,
    }
  })
}

test "a diagonal counts as far as the edge, and the limit on distance still holds" with scenarios {
  with_tool(() => {
    write_file("exercises", `[{"name": "ray", "answer": "left 45 forward 3", "page": 3}]`)
    write_work([
      ("Ada", "ray", "left 45 forward 1000000000"),
      ("Ben", "ray", "left 45 forward 3 penup right 45 back 8 pendown right 45 forward 4"),
      (
        "Cy",
        "ray",
        "left 45 forward 3 penup right 45 back 8 right 90 forward 2 left 135 pendown forward 4",
      ),
      (
        "Dev",
        "ray",
        "left 45 forward 3 penup right 45 back 8 right 90 forward 3 left 135 pendown forward 5",
      ),
      ("Ema", "ray", "left 45 forward 1000000001"),
    ])
    expect run_command("exercises work") == CommandResult {
      stdout: """
        Line  Pupil  Exercise  Old   New   Notes
           1  Ada    ray       fail  pass  ignoring ink off the page
           2  Ben    ray       fail  fail  1 extra piece, ignoring ink off the page
           3  Cy     ray       fail  pass  ignoring ink off the page
           4  Dev    ray       fail  fail  1 extra piece, ignoring ink off the page
           5  Ema    ray       -     -     the pen runs off the grid

        Still passes: 0. Now passes: 2. Still fails: 2. Now fails: 0. Not marked: 1.

        """,
    }
  })
}

test "the page combines with shifts and turns" with scenarios {
  with_tool(() => {
    write_file(
      "exercises",
      `
        [{"name": "flag", "answer": "left 90 forward 6 right 135 forward 3 right 135 forward 3",
          "may_shift": true, "turns": [90, 180, 270], "page": 10}]
        `,
    )
    write_work([
      (
        "Ada",
        "flag",
        "penup forward 4 pendown forward 20 penup back 14 pendown right 135 forward 3 right 135 forward 3",
      ),
      (
        "Ben",
        "flag",
        "penup forward 2 pendown left 90 forward 6 right 135 forward 3 penup forward 20 pendown forward 5",
      ),
      (
        "Cy",
        "flag",
        "penup forward 2 pendown left 90 forward 6 right 135 forward 3 right 135 forward 3",
      ),
    ])
    expect run_command("exercises work --report page") == CommandResult {
      stdout: """
        Line  Pupil  Exercise  Old   New   Notes
           1  Ada    flag      fail  pass  allowing a 270° left turn and a shift of (4, 0), ignoring ink off the page
           2  Ben    flag      fail  fail  1 missing piece, allowing a shift of (2, 0), ignoring ink off the page
           3  Cy     flag      fail  pass  allowing a shift of (2, 0)

        Still passes: 0. Now passes: 2. Still fails: 1. Now fails: 0. Not marked: 0.

        """,
    }

    expect between(saved_report(), "<p>1 missing piece", "</p>")
      == [", allowing a shift of (2, 0), ignoring ink off the page"]
  })
}

test "by pupil, ink off the page plays no part in choosing the attempt that counts" with scenarios {
  with_tool(() => {
    write_file("exercises", `[{"name": "line", "answer": "forward 10", "page": 10}]`)
    write_work([
      ("Ada", "line", "penup forward 1 pendown forward 40"),
      ("Ada", "line", "back 2 forward 11"),
      ("Ben", "line", "left 90 forward 10"),
      ("Ben", "line", "penup forward 10 pendown forward 1"),
      ("Cy", "line", "forward 9"),
      ("Cy", "line", "forward 99"),
      ("Cy", "line", "forward 10"),
    ])
    expect run_command("exercises work --by-pupil --gradebook marks") == CommandResult {
      stdout: """
        Line  Pupil  Exercise  Tries  Old   New   Notes
           1  Ada    line          2  fail  fail  1 missing piece, ignoring ink off the page
           3  Ben    line          2  fail  fail  1 missing piece, 1 extra piece
           6  Cy     line          3  pass  pass  ignoring ink off the page

        Keeps credit: 1. Gains credit: 0. No credit yet: 2. Loses credit: 0. Not marked: 0.

        """,
    }

    expect saved_gradebook() == "\u{feff}Pupil,line,Total\r\nAda,0,0\r\nBen,0,0\r\nCy,1,1\r\n"
  })
}

test "a page may reach one square or a billion" with scenarios {
  with_tool(() => {
    write_file(
      "exercises",
      `
        [{"name": "small", "answer": "forward 1", "page": 1},
         {"name": "large", "answer": "forward 1", "page": 1000000000}]
        `,
    )
    write_work([("Ada", "small", "forward 2"), ("Ada", "large", "forward 2")])
    expect run_command("exercises work") == CommandResult {
      stdout: """
        Line  Pupil  Exercise  Old   New   Notes
           1  Ada    small     fail  pass  ignoring ink off the page
           2  Ada    large     fail  fail  1 extra piece

        Still passes: 0. Now passes: 1. Still fails: 1. Now fails: 0. Not marked: 0.

        """,
    }
  })
}

test "a page that's out of range or not whole stops the run" with scenarios {
  (listed, reason) = each(
    (`[{"name": "line", "answer": "", "page": 0}]`, "must be 1 to 1000000000"),
    (`[{"name": "line", "answer": "forward 1", "page": 2.5}]`, "must be a whole number"),
  )
  with_tool(() => {
    write_file("exercises", listed)
    write_work([("Ada", "line", "forward 1")])
    expect run_command("exercises work")
      == CommandResult { exit_code: 2, stderr: "fairmark: exercises: \"[0].page\": {reason}\n" }
  })
}

test "an exact copy of an answer that runs off the page keeps its credit" with scenarios {
  with_tool(() => {
    write_file("exercises", `[{"name": "line", "answer": "forward 50", "page": 10}]`)
    write_work([
      ("Ada", "line", "forward 50"),
      ("Ben", "line", "forward 10"),
      ("Cy", "line", "forward 9"),
    ])
    expect run_command("exercises work --by-pupil").stdout.lines()[1..4] == [
      "   1  Ada    line          1  pass  pass  ignoring ink off the page",
      "   2  Ben    line          1  fail  pass",
      "   3  Cy     line          1  fail  fail  1 missing piece",
    ]
  })
}

test "an answer with ink, but none on its page, stops the run even if nobody attempted it"
    with scenarios {
  answer = each(
    "penup forward 20 pendown repeat 4 [forward 4 left 90]",
    "penup forward 10 pendown forward 5",
  )
  attempted = each("faraway", "square")
  with_tool(() => {
    write_file(
      "exercises",
      """
        [\{"name": "square", "answer": "repeat 4 [forward 4 left 90]"},
         \{"name": "faraway", "answer": "{answer}", "page": 10}]
        """,
    )
    write_work([("Ada", attempted, "")])
    expect run_command("exercises work --gradebook marks") == CommandResult {
      exit_code: 2,
      stderr: "fairmark: exercises: the answer to \"faraway\" runs off the page, "
        + "and has no ink on it\n",
    }

    expect read_file("marks") is none
  })
}

test "an answer that's partly off its page gets one warning, even if nobody attempted it"
    with scenarios {
  with_tool(() => {
    write_file(
      "exercises",
      `
        [{"name": "corner", "answer": "repeat 4 [forward 40 left 90]", "page": 10},
         {"name": "untried", "answer": "forward 11", "turns": [90], "page": 10}]
        `,
    )
    write_work([
      ("Ada", "corner", "repeat 4 [forward 40 left 90]"),
      ("Ben", "corner", "forward 10 back 10 left 90 forward 10"),
      ("Cy", "corner", ""),
    ])
    expect run_command("exercises work") == CommandResult {
      stdout: """
        Line  Pupil  Exercise  Old   New   Notes
           1  Ada    corner    pass  pass  ignoring ink off the page
           2  Ben    corner    fail  pass
           3  Cy     corner    fail  fail  2 missing pieces

        Still passes: 1. Now passes: 1. Still fails: 1. Now fails: 0. Not marked: 0.

        """,
      stderr: """
        fairmark: the answer to "corner" runs off the page, so only its part on the page is asked for
        fairmark: the answer to "untried" runs off the page, so only its part on the page is asked for

        """,
    }
  })
}

test "an answer that may shift stops the run if any of its ink is off the page" with scenarios {
  is_attempted = each(true, false)
  with_tool(() => {
    write_file(
      "exercises",
      `[{"name": "roomy", "answer": "repeat 4 [forward 12 left 90]", "page": 10, "may_shift": true}]`,
    )
    centered = "penup back 6 right 90 forward 6 left 90 pendown"
    write_work([
      ("Ada", "roomy", "{centered} repeat 3 [forward 12 left 90] forward 11"),
      ("Ben", "roomy", "forward 10 back 10 left 90 forward 10"),
    ])
    if not is_attempted { write_work([]) }
    expect run_command("exercises work") == CommandResult {
      exit_code: 2,
      stderr: "fairmark: exercises: the answer to \"roomy\" runs off the page, "
        + "which isn't allowed with may_shift\n",
    }
  })
}

test "a blank answer, ink along the edge and moves that draw nothing don't run off the page"
    with scenarios {
  with_tool(() => {
    write_file(
      "exercises",
      `
        [{"name": "blank", "answer": "penup forward 20 pendown forward 0",
          "page": 10, "may_shift": true},
         {"name": "edge", "answer": "repeat 4 [forward 10 left 90] penup forward 30 pendown forward 0",
          "page": 10, "may_shift": true}]
        `,
    )
    write_work([
      ("Ada", "blank", ""),
      ("Ben", "blank", "forward 1"),
      ("Ada", "edge", "penup back 6 pendown repeat 4 [forward 10 left 90]"),
      ("Ben", "edge", "penup back 6 pendown repeat 3 [forward 10 left 90] forward 9"),
    ])
    expect run_command("exercises work") == CommandResult {
      stdout: """
        Line  Pupil  Exercise  Old   New   Notes
           1  Ada    blank     fail  pass
           2  Ben    blank     fail  fail  1 extra piece
           3  Ada    edge      fail  pass  allowing a shift of (-6, 0)
           4  Ben    edge      fail  fail  1 missing piece, allowing a shift of (-6, 0)

        Still passes: 0. Now passes: 2. Still fails: 2. Now fails: 0. Not marked: 0.

        """,
    }
  })
}

fn write_task(answer: [Stroke], may_shift: Bool, reach: Int) {
  write_file(
    "exercises",
    """
      [\{"name": "task", "answer": "{moves_for(answer)}", "may_shift": {may_shift}, "page": {reach}}]
      """,
  )
}

test "the teacher is told of any answer that's cut by its page, and a blank page earns nothing" (
  scribbles: List<Scribble>,
  may_shift: Bool,
  reach: SmallReach,
) with scenarios {
  answer = strokes_of(scribbles)
  (whole, seen) = (steps_of(answer), on_page(steps_of(answer), reach))
  with_tool(() => {
    write_task(answer, may_shift, reach)
    write_work([("Ada", "task", "")])
    ran = run_command("exercises work --gradebook marks")
    told = if seen == whole { 0 } else { 1 }
    expect ran.stderr.lines().size == told and ran.stderr.count(`"task" runs off the page`) == told

    if seen != whole and (may_shift or seen.is_empty()) {
      expect ran.exit_code == 2 and ran.stdout == "" and read_file("marks") is none
    } else {
      expect ran.exit_code == 0
      expect saved_gradebook().lines()[1] == if whole.is_empty() { "Ada,1,1" } else { "Ada,0,0" }
    }
  })
}

test "no line of an unfinished answer is called extra, if the whole would fit on the page" (
  scribbles: List<Scribble>,
  reach: SmallReach,
) with scenarios {
  steps = steps_of(strokes_of(scribbles)).keys()
  (xs, ys) = (steps.flat_map(s => [s.x1, s.x2]), steps.flat_map(s => [s.y1, s.y2]))

  // The child works in the page's bottom left corner, and leaves out one step.
  (right, up) = (-reach - (xs.min() else return), -reach - (ys.min() else return))
  whole = steps.map(s => stroke(s.x1 + right, s.y1 + up, s.x2 + right, s.y2 + up))
  if on_page(steps_of(whole), reach) != steps_of(whole) { return }
  with_tool(() => {
    write_task(strokes_of(scribbles), true, reach)
    write_work([("Ada", "task", moves_for(whole[1..]))])
    ran = run_command("exercises work")
    expect ran.exit_code == 2
      or (ran.stdout.contains("fail  1 missing piece") and not ran.stdout.contains("extra"))
  })
}

fn dashed_sides(sides: Int, dashes: Int) -> Text {
  "repeat {sides} [repeat {dashes} [forward 1 penup forward 1 pendown] left 90]"
}

test "the Notes say when the search for the closest place was cut short, and only then"
    with scenarios {
  with_tool(() => {
    write_file(
      "exercises",
      """
        [\{"name": "dashes", "answer": "{dashed_sides(4, 300)}", "may_shift": true},
         \{"name": "turned", "answer": "{dashed_sides(4, 300)}", "turns": [90]},
         \{"name": "short", "answer": "{dashed_sides(4, 25)}", "may_shift": true}]
        """,
    )
    write_work([
      ("Ada", "dashes", "left 90 {dashed_sides(3, 300)}"),
      ("Ben", "dashes", "left 90 {dashed_sides(4, 300)}"),
      ("Ada", "turned", "left 90 {dashed_sides(3, 300)}"),
      ("Ada", "short", "left 90 {dashed_sides(3, 25)}"),
    ])
    expect run_command("exercises work --report page") == CommandResult {
      stdout: """
        Line  Pupil  Exercise  Old   New   Notes
           1  Ada    dashes    fail  fail  900 missing pieces, 600 extra pieces, allowing a shift of (-599, 600), a closer place may exist
           2  Ben    dashes    fail  pass  allowing a shift of (-600, 0)
           3  Ada    turned    fail  fail  300 missing pieces, allowing a 90° left turn
           4  Ada    short     fail  fail  25 missing pieces, allowing a shift of (-50, 0)

        Still passes: 0. Now passes: 1. Still fails: 3. Now fails: 0. Not marked: 0.

        """,
    }

    expect saved_report().count("a closer place may exist") == 1
  })
}

test "by pupil, a short search is noted too, just before the ink off the page" with scenarios {
  with_tool(() => {
    write_file(
      "exercises",
      """
        [\{"name": "dashes", "answer": "{dashed_sides(4, 300)}", "may_shift": true, "page": 2000}]
        """,
    )
    write_work([
      ("Ada", "dashes", "left 90 {dashed_sides(3, 300)} penup forward 5000 pendown forward 1"),
      ("Ada", "dashes", ""),
    ])
    notes = "900 missing pieces, 600 extra pieces, allowing a shift of (-599, 600), "
      + "a closer place may exist, ignoring ink off the page"
    expect run_command("exercises work --by-pupil --report page") == CommandResult {
      stdout: """
        Line  Pupil  Exercise  Tries  Old   New   Notes
           1  Ada    dashes        2  fail  fail  {notes}

        Keeps credit: 0. Gains credit: 0. No credit yet: 1. Loses credit: 0. Not marked: 0.

        """,
    }

    expect saved_report().contains("<p>{notes}</p>")
  })
}

// Both answers are "forward 4". They're listed against the alphabet's order.
const two_lines = `[{"name": "b", "answer": "forward 4"}, {"name": "a", "answer": "forward 4"}]`

// `missing` and `extra` are steps, counted by hand.
table Attempt     | moves: Str                          | before: Str | now: Str | missing: Int | extra: Int {
  exact           | "forward 4"                         | "pass"      | "pass"   | 0            | 0
  split           | "forward 1 forward 3"               | "fail"      | "pass"   | 0            | 0
  too_long        | "forward 7"                         | "fail"      | "fail"   | 0            | 3
  both_ends_over  | "back 1 forward 6"                  | "fail"      | "fail"   | 0            | 2
  too_short       | "forward 1"                         | "fail"      | "fail"   | 3            | 0
  both_ends_short | "penup forward 1 pendown forward 2" | "fail"      | "fail"   | 2            | 0
  wrong_way       | "back 1"                            | "fail"      | "fail"   | 4            | 1
  blank           | "forward 0"                         | "fail"      | "fail"   | 4            | 0
  misspelled      | "hop"                               | "-"         | "-"      | 0            | 0
}

table Pupil      | spelling: Str {
  zed            | "Zed"
  ada            | "Ada"
  lower_case_ada | "ada"
}

type Task = b | a | unknown
data Saved { pupil: Pupil, task: Task, attempt: Attempt }

// What follows is a slow model, from the ticket's words. An entry is its attempts, with their
// lines.
fn best_mark(marks: [Str]) -> Str {
  if marks.has("pass") { "pass" } else if marks.has("fail") { "fail" } else { "-" }
}

fn line_that_counts(tries: [(Int, Attempt)]) -> Int {
  if tries.first_where(((_, attempt)) => attempt.now == "pass") is some((line, _)) { return line }
  marked = tries.filter(((_, attempt)) => attempt.now != "-")
  inked = marked.filter(((_, attempt)) => attempt is not :blank)
  choices = if inked.is_empty() { marked } else { inked }
  closest = choices.min_by(((line, attempt)) => (attempt.missing, attempt.extra, -line))
  (closest else tries[tries.size - 1]).0
}

table heading_and_cell(before: Str, now: Str) -> (Str, Str) {
  "pass" | "pass" => ("Keeps credit", "1")
  "fail" | "pass" => ("Gains credit", "1")
  "fail" | "fail" => ("No credit yet", "0")
  _      | _      => ("Not marked", "?")
}

// A card is its heading, and then the line that counts followed by the others.
data Expected { rows: List<Text> = [], cards: List<(Text, List<Int>)> = [], book: Text }

fn modeled(work: [Saved], class: [Pupil]) -> Expected {
  var expected = Expected { book: "\u{feff}Pupil,b,a,Total\r\n" }
  attempting = work.filter(saved => saved.task is not :unknown).map(saved => saved.pupil)
  for pupil in Set.of(class + attempting) {
    var cells = List<Text>()
    for task in [Task.b, :a] {
      var tries = List<(Int, Attempt)>()
      for at, saved in work {
        if saved.pupil == pupil and saved.task == task { tries.push((at + 1, saved.attempt)) }
      }

      if tries.is_empty() {
        cells.push("")
        continue
      }

      before = best_mark(tries.map(((_, attempt)) => attempt.before))
      now = best_mark(tries.map(((_, attempt)) => attempt.now))
      (heading, cell) = heading_and_cell(before, now)
      counted = line_that_counts(tries)
      others = tries.map(((line, _)) => line).filter(line => line != counted)
      expected.rows.push("{counted} {pupil.spelling} {task.name} {tries.size} {before} {now}")
      expected.cards.push((heading, [counted] + others))
      cells.push(cell)
    }

    expected.book.add("{pupil.spelling},{cells.join(",")},{cells.count(cell => cell == "1")}\r\n")
  }

  expected
}

fn write_saved(work: [Saved]) {
  write_work(work.map(saved => (saved.pupil.spelling, saved.task.name[..], saved.attempt.moves)))
}

fn lines_on(card: Str) -> List<Int> {
  words = between(card, "line", "<").join(" ")
  words.split_in(ascii_set("s, ")).filter_map(word => word.to_int())
}

test "the table, the report and the gradebook agree with a plain model, in any order" (
  work: List<Saved>,
  listed: List<Pupil>,
  seed: u64,
) with scenarios {
  class = Set.of(listed).keys()
  expected = modeled(work, class)
  with_tool(() => {
    write_file("exercises", two_lines)
    write_file("class", json.encode(class.map(pupil => "{pupil.spelling}")))
    write_saved(work)
    ran = run_command("exercises work --by-pupil --class class --report page --gradebook marks")
    expect ran.exit_code == if work.any(saved => saved.task is :unknown) { 1 } else { 0 }
    expect saved_gradebook() == expected.book

    others = work.filter(saved => saved.task is not :unknown and not class.has(saved.pupil))
    expect between(ran.stderr, `fairmark: "`, `" isn't on the class list`)
      == Set.of(others.map(saved => "{saved.pupil.spelling}")).keys()

    (printed, some(totals)) = ran.stdout.cut_text("\n\n") else panic("there are no totals")
    expect printed.lines()[1..].map(row => row.words().list()[..6].join(" ")) == expected.rows
    expect saved_report().contains("<p>{totals.trim()}</p>")

    var cards = List<(Text, List<Int>)>()
    for title in ["Loses credit", "No credit yet", "Not marked", "Gains credit", "Keeps credit"] {
      section = expected.cards.filter(card => card.0 == title)
      expect totals.contains("{title}: {section.size}.")
      cards.append(section)
    }

    expect cards == between(saved_report(), "<h2>", "</section>").flat_map(section => {
      between(section, "<h3>", "<details>").map(card => (copy section.cut('<').0, lines_on(card)))
    })

    var shuffled = copy work, rng = random.new(seed)
    rng.shuffle(edit shuffled)
    write_saved(shuffled)
    _ = run_command("exercises work --class class --gradebook marks")
    expect saved_gradebook().lines().sorted() == expected.book.lines().sorted()
  })
}

// What another program may do to the submissions. `cp` rewrites them in place.
type Meddling = rewrite | rename_over | add_lines
type FewPupils = List<Pupil> where it.size <= 6

// The lines are long, so that a few take several reads. They're all as long as each other, so that
// a mix of two versions has no damaged line to give it away.
fn padded_work(pupils: [Pupil]) -> Text {
  lines = pupils.map(pupil => {
    line = json.encode(Submission { pupil: pupil.spelling, exercise: "line", moves: "forward 10" })
    "{line.pad_end(4095)}\n"
  })

  lines.join("")
}

fn marked_pupils(ran: CommandResult) -> List<Text> {
  ran.stdout.cut_text("\n\n").0.lines()[1..].map(row => copy row.words().list()[1])
}

// Runs the tool on `first`, and meddles just before the given file operation. Returns false if the
// run had ended by then.
fn expect_one_version(first: [Pupil], meddling: Meddling, other: [Pupil], operation: Int) -> Bool {
  second = if meddling is :add_lines { first + other } else { copy other }
  write_file("work", padded_work(first))
  write_file("marks", "last term's gradebook")
  (ran, meddled) = sim.pause_at_file_operation(
    operation,
    1m,
    () => run_command("exercises work --gradebook marks"),
    _ => match meddling {
      :rewrite | :add_lines => write_file("work", padded_work(second))
      :rename_over => io.save("work", padded_work(second))
    },
  )

  if meddling is :rewrite and ran.exit_code == 2 {
    expect ran.stdout == "" and ran.stderr.contains("changed")
    expect saved_gradebook() == "last term's gradebook"
  } else {
    expect ran.exit_code == 0
    versions = [copy first, second].map(version => version.map(pupil => "{pupil.spelling}"))
    expect versions.has(marked_pupils(ran))
    expect saved_gradebook().lines()[1..].map(row => copy row)
      == Set.of(marked_pupils(ran)).map(pupil => "{pupil},1,1")
  }

  meddled is not none
}

test "whenever the submissions change, one whole version is marked, or a rewrite stops the run" (
  first: FewPupils,
  meddling: Meddling,
  other: FewPupils,
) with scenarios {
  with_tool(() => {
    write_file("exercises", just_a_line)
    var operation = 1
    while expect_one_version(first, meddling, other, operation) { operation += 1 }
  })
}

test "a longer version of the submissions isn't cut to the old one's size" with scenarios {
  with_tool(() => {
    write_file("exercises", just_a_line)
    var operation = 1
    while expect_one_version([:ada], :rewrite, [:zed, :zed], operation) { operation += 1 }
  })
}
