// Entries and their credit: `--by-pupil`, the class list and what the gradebook says.
import server/scenarios { CommandResult, read_file, run_command, write_file }
import ../main { just_a_line, saved_gradebook, saved_report, with_tool, write_work }
import ../reading { between }

const square_and_line = `
  [{"name": "square", "answer": "repeat 4 [forward 4 left 90]"},
   {"name": "line", "answer": "forward 10"}]
  `

test "by pupil, there's a row for each entry, in the exercises' order" with scenarios {
  with_tool(() => {
    write_work([
      ("Ben", "flag", "forward 6 right 135 forward 3 right 135 forward 3"),
      ("Ada", "square", "left 90 repeat 4 [forward 4 right 90]"),
      ("Ben", "square", "repeat 3 [forward 4 left 90]"),
      ("Ada", "square", "repeat 4 [forward 4 left 90]"),
      ("Ben", "square", "left 90 repeat 4 [forward 4 right 90]"),
      ("Ada", "flag", "left 90 forward 6"),
      ("Ben", "square", "fowrard 4"),
      ("Ben", "square", "forward 4"),
    ])
    expect run_command("exercises work --by-pupil") == CommandResult {
      stdout: """
        Line  Pupil  Exercise  Tries  Old   New   Notes
           5  Ben    square        4  fail  pass
           1  Ben    flag          1  fail  pass  allowing a 270° left turn
           2  Ada    square        2  pass  pass
           6  Ada    flag          1  fail  fail  2 missing pieces

        Keeps credit: 1. Gains credit: 2. No credit yet: 1. Loses credit: 0. Not marked: 0.

        """,
    }
  })
}

test "by pupil, the closest failing attempt is shown" with scenarios {
  with_tool(() => {
    write_file("exercises", just_a_line)
    write_work([
      ("Ada", "line", "penup forward 1 pendown forward 8"),
      ("Ada", "line", "forward 5"),
      ("Ben", "line", "forward 16"),
      ("Ben", "line", "forward 9"),
      ("Cy", "line", "back 1 forward 12"),
      ("Cy", "line", "forward 13"),
      ("Dev", "line", "forward 9"),
      ("Dev", "line", "penup forward 1 pendown forward 9"),
      ("Dev", "line", "forward 2"),
    ])
    expect run_command("exercises work --by-pupil") == CommandResult {
      stdout: """
        Line  Pupil  Exercise  Tries  Old   New   Notes
           1  Ada    line          2  fail  fail  2 missing pieces
           3  Ben    line          2  fail  fail  1 extra piece
           5  Cy     line          2  fail  fail  2 extra pieces
           8  Dev    line          3  fail  fail  1 missing piece

        Keeps credit: 0. Gains credit: 0. No credit yet: 4. Loses credit: 0. Not marked: 0.

        """,
    }
  })
}

test "by pupil, blank and unmarked attempts are shown last of all" with scenarios {
  with_tool(() => {
    write_file("exercises", just_a_line)
    write_work([
      ("Ada", "line", "left 90 forward 10"),
      ("Ada", "line", "penup forward 10"),
      ("Ada", "line", "hop"),
      ("Ben", "line", ""),
      ("Ben", "line", "forward 0"),
      ("Ben", "line", "forward"),
      ("Cy", "line", "forward"),
      ("Cy", "line", "fowrard 10"),
    ])
    expect run_command("exercises work --by-pupil") == CommandResult {
      stdout: """
        Line  Pupil  Exercise  Tries  Old   New   Notes
           1  Ada    line          3  fail  fail  1 missing piece, 1 extra piece
           5  Ben    line          3  fail  fail  1 missing piece
           8  Cy     line          2  -     -     "fowrard" isn't a command

        Keeps credit: 0. Gains credit: 0. No credit yet: 2. Loses credit: 0. Not marked: 1.

        """,
    }
  })
}

test "by pupil, Tries is aligned right, and a very long name pads no other row" with scenarios {
  with_tool(() => {
    held_key = "a".repeat(61)
    write_work(
      List.filled(12, ("Ada"[..], "square"[..], "hop"[..])) + [(held_key[..], "square"[..], ""[..])]
    )
    expect run_command("exercises work --by-pupil").stdout.lines()[..3] == [
      "Line  Pupil  Exercise  Tries  Old  New  Notes",
      `  12  Ada    square       12  -    -    "hop" isn't a command`,
      "  13  {held_key}  square  1  fail  fail  4 missing pieces",
    ]
  })
}

test "by pupil, a name of 60 characters is lined up, and one of 61 isn't" with scenarios {
  (sixty, longer) = ("a".repeat(60), "b".repeat(61))
  with_tool(() => {
    write_work([
      ("Ada", "square", "repeat 4 [forward 4 left 90]"),
      (sixty, "square", "forward 4"),
      (longer, "square", "forward 4"),
      (longer, "square", ""),
    ])
    expect run_command("exercises work --by-pupil") == CommandResult {
      stdout: """
        Line  {"Pupil".pad_end(60)}  Exercise  Tries  Old   New   Notes
           1  {"Ada".pad_end(60)}  square        1  pass  pass
           2  {sixty}  square        1  fail  fail  3 missing pieces
           3  {longer}  square  2  fail  fail  3 missing pieces

        Keeps credit: 1. Gains credit: 0. No credit yet: 2. Loses credit: 0. Not marked: 0.

        """,
    }
  })
}

test "by pupil, a skipped line belongs to no entry" with scenarios {
  with_tool(() => {
    write_file("exercises", square_and_line)
    write_file(
      "work",
      `
        {"pupil": "Ben", "exercise": "circle", "moves": "repeat 4 [forward 4 left 90]"}
        {"pupil": "Ada", "exercise": "line", "moves": "forward 9"}

        {"pupil": "Ada", "exercise": "line", "moves": "forw
        {"pupil": "Ben", "exercise": "square", "moves": "repeat 4 [forward 4 left 90]"}
        {"pupil": "Ada", "exercise": "line", "moves": "forward 4 forward 6"}
        `,
    )
    totals = "Keeps credit: 1. Gains credit: 1. No credit yet: 0. Loses credit: 0. Not marked: 0. "
      + "Lines skipped: 2."
    expect run_command("exercises work --by-pupil --report report") == CommandResult {
      exit_code: 1,
      stdout: """
        Line  Pupil  Exercise  Tries  Old   New   Notes
           6  Ada    line          2  fail  pass
           5  Ben    square        1  pass  pass

        {totals}

        """,
      stderr: run_command("exercises work").stderr,
    }

    expect saved_report().contains("<p>{totals}</p>")
    expect between(saved_report(), "Skipped line ", ":") == ["1", "4"]
  })
}

test "the class comes first in the entries only, and each other pupil gets one warning"
    with scenarios {
  with_tool(() => {
    write_file("exercises", just_a_line)
    write_file("class", `["Cy", "Ada", "Ben"]`)
    write_work([
      ("Ben", "line", "forward 10"),
      ("ada", "line", "forward 5 forward 5"),
      ("Ada", "line", "forward 9"),
      ("ada", "line", "hop"),
    ])
    warning = "fairmark: \"ada\" isn't on the class list\n"
    expect run_command("exercises work --class class")
      == CommandResult { stdout: run_command("exercises work").stdout, stderr: warning }
    expect run_command("exercises work --class class --by-pupil") == CommandResult {
      stdout: """
        Line  Pupil  Exercise  Tries  Old   New   Notes
           3  Ada    line          1  fail  fail  1 missing piece
           1  Ben    line          1  pass  pass
           2  ada    line          2  fail  pass

        Keeps credit: 1. Gains credit: 1. No credit yet: 1. Loses credit: 0. Not marked: 0.

        """,
      stderr: warning,
    }
  })
}

test "a class list that can't be used stops the run" with scenarios {
  with_tool(() => {
    command = "exercises work --by-pupil --class class --report report"
    expect run_command(command)
      == CommandResult { exit_code: 2, stderr: "fairmark: \"class\": no such file or folder\n" }

    write_file("class", `["Ada", "Ben", "Ada"]`)
    expect run_command(command) == CommandResult {
      exit_code: 2,
      stderr: "fairmark: class: \"Ada\" is on the class list twice\n",
    }

    for malformed in ["", "null", `"Ada"`, `{"Ada": 1}`, `["Ada", 1]`, `["Ada", null]`, `["Ada"`] {
      write_file("class", malformed)
      ran = run_command(command)
      expect ran.exit_code == 2 and ran.stdout == "" and ran.stderr.starts_with("fairmark: class: ")
    }

    expect read_file("report") is none
  })
}

test "the options combine, and the gradebook replaces an older one" with scenarios {
  with_tool(() => {
    write_file("exercises", square_and_line)
    write_file("class", `["Lee, Jo", "Chloé"]`)
    write_file("marks", "last term's gradebook")
    write_work([
      ("=1+1", "line", "forward 10"),
      ("Chloé", "line", "forward 7"),
      ("=1+1", "square", "repeat 4 [forward 4 left 90"),
      ("Chloé", "square", "left 90 repeat 4 [forward 4 right 90]"),
      ("Chloé", "square", "forward 4"),
    ])
    ran = run_command("exercises work --by-pupil --class class --gradebook marks --report report")
    expect ran == CommandResult {
      stdout: """
        Line  Pupil  Exercise  Tries  Old   New   Notes
           4  Chloé  square        2  fail  pass
           2  Chloé  line          1  fail  fail  1 missing piece
           3  =1+1   square        1  -     -     a repeat has no ]
           1  =1+1   line          1  pass  pass

        Keeps credit: 1. Gains credit: 1. No credit yet: 1. Loses credit: 0. Not marked: 1.

        """,
      stderr: "fairmark: \"=1+1\" isn't on the class list\n",
    }

    expect saved_report().count("<article>") == 4
    expect saved_gradebook()
      == "\u{feff}Pupil,square,line,Total\r\n\"Lee, Jo\",,,0\r\nChloé,1,0,1\r\n'=1+1,?,1,1\r\n"
  })
}

test "the gradebook follows the class list, and the table of attempts doesn't" with scenarios {
  with_tool(() => {
    write_file("exercises", just_a_line)
    write_file("class", `["Ada", "Ben"]`)
    write_work([
      ("Ben", "line", "forward 10"),
      ("ada", "line", "forward 5 forward 5"),
      ("Ada", "line", "forward 9"),
    ])
    expect run_command("exercises work --class class --gradebook marks") == CommandResult {
      stdout: """
        Line  Pupil  Exercise  Old   New   Notes
           1  Ben    line      pass  pass
           2  ada    line      fail  pass
           3  Ada    line      fail  fail  1 missing piece

        Still passes: 1. Now passes: 1. Still fails: 1. Now fails: 0. Not marked: 0.

        """,
      stderr: "fairmark: \"ada\" isn't on the class list\n",
    }

    expect saved_gradebook() == "\u{feff}Pupil,line,Total\r\nAda,0,0\r\nBen,1,1\r\nada,1,1\r\n"
  })
}

test "with no work yet, the table and the report are empty, and the gradebook has the class"
    with scenarios {
  with_tool(() => {
    write_file("exercises", `[{"name": "square", "answer": "repeat 4 [forward 4 left 90]"}]`)
    write_file("class", `["Ada", "Ben"]`)
    write_work([])
    totals = "Keeps credit: 0. Gains credit: 0. No credit yet: 0. Loses credit: 0. Not marked: 0."
    expect run_command("exercises work --by-pupil --class class --report report --gradebook marks")
      == CommandResult { stdout: "Line  Pupil  Exercise  Tries  Old  New  Notes\n\n{totals}\n" }
    expect saved_report().ends_with("<p>{totals}</p>\n</html>\n")
    expect saved_gradebook() == "\u{feff}Pupil,square,Total\r\nAda,,0\r\nBen,,0\r\n"
  })
}
