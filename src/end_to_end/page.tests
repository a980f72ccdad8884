// An exercise's page: ink that's off it, and answers that run off it.
import server/scenarios { CommandResult, read_file, run_command, write_file }
import ../grid { Stroke }
import ../main { saved_gradebook, saved_report, with_tool, write_work }
import ../reading { between }
import ../sketches { Scribble, SmallReach, moves_for, on_page, steps_of, stroke, strokes_of }

test "ink off the page is ignored, but only in an exercise that gives its page" with scenarios {
  with_tool(() => {
    write_file(
      "exercises",
      `
        [{"name": "horizon", "answer": "forward 10 back 20", "page": 10},
         {"name": "line", "answer": "forward 10 back 20"}]
        `,
    )
    write_work([
      ("Ada", "horizon", "forward 10 back 20"),
      ("Ben", "horizon", "forward 50 back 100"),
      ("Cy", "horizon", "forward 11"),
      ("Dev", "horizon", "forward 10 back 19"),
      ("Ben", "line", "forward 50 back 100"),
    ])
    expect run_command("exercises work") == CommandResult {
      stdout: """
        Line  Pupil  Exercise  Old   New   Notes
           1  Ada    horizon   pass  pass
           2  Ben    horizon   fail  pass  ignoring ink off the page
           3  Cy     horizon   fail  fail  1 missing piece, ignoring ink off the page
           4  Dev    horizon   fail  fail  1 missing piece
           5  Ben    line      fail  fail  2 extra pieces

        Still passes: 1. Now passes: 1. Still fails: 3. Now fails: 0. Not marked: 0.

        """,
    }
  })
}

test "the page includes its edges, and the pen may leave it and come back" with scenarios {
  with_tool(() => {
    write_file(
      "exercises",
      `[{"name": "square", "answer": "repeat 4 [forward 4 left 90]", "page": 4}]`,
    )
    write_work([
      ("Ada", "square", "repeat 4 [forward 4 left 90] forward 5"),
      ("Ben", "square", "repeat 4 [forward 4 left 90] forward 4 right 90 forward 2"),
      ("Cy", "square", "repeat 4 [forward 4 left 90] forward 5 right 90 forward 2"),
      (
        "Dev",
        "square",
        "repeat 4 [forward 4 left 90] forward 6 left 90 forward 2 left 90 forward 3",
      ),
      (
        "Ema",
        "square",
        "repeat 4 [forward 4 left 90] penup forward 9 pendown forward 0 penup back 9",
      ),
    ])
    expect run_command("exercises work") == CommandResult {
      stdout: """
        Line  Pupil  Exercise  Old   New   Notes
           1  Ada    square    fail  pass  ignoring ink off the page
           2  Ben    square    fail  fail  1 extra piece
           3  Cy     square    fail  pass  ignoring ink off the page
           4  Dev    square    fail  fail  1 extra piece, ignoring ink off the page
           5  Ema    square    fail  pass

        Still passes: 0. Now passes: 3. Still fails: 2. Now fails: 0. Not marked: 0.

        """,
    }
  })
}

test "a diagonal counts as far as the edge, and the limit on distance still holds" with scenarios {
  with_tool(() => {
    write_file("exercises", `[{"name": "ray", "answer": "left 45 forward 3", "page": 3}]`)
    write_work([
      ("Ada", "ray", "left 45 forward 1000000000"),
      ("Ben", "ray", "left 45 forward 3 penup right 45 back 8 pendown right 45 forward 4"),
      (
        "Cy",
        "ray",
        "left 45 forward 3 penup right 45 back 8 right 90 forward 2 left 135 pendown forward 4",
      ),
      (
        "Dev",
        "ray",
        "left 45 forward 3 penup right 45 back 8 right 90 forward 3 left 135 pendown forward 5",
      ),
      ("Ema", "ray", "left 45 forward 1000000001"),
    ])
    expect run_command("exercises work") == CommandResult {
      stdout: """
        Line  Pupil  Exercise  Old   New   Notes
           1  Ada    ray       fail  pass  ignoring ink off the page
           2  Ben    ray       fail  fail  1 extra piece, ignoring ink off the page
           3  Cy     ray       fail  pass  ignoring ink off the page
           4  Dev    ray       fail  fail  1 extra piece, ignoring ink off the page
           5  Ema    ray       -     -     the pen runs off the grid

        Still passes: 0. Now passes: 2. Still fails: 2. Now fails: 0. Not marked: 1.

        """,
    }
  })
}

test "the page combines with shifts and turns" with scenarios {
  with_tool(() => {
    write_file(
      "exercises",
      `
        [{"name": "flag", "answer": "left 90 forward 6 right 135 forward 3 right 135 forward 3",
          "may_shift": true, "turns": [90, 180, 270], "page": 10}]
        `,
    )
    write_work([
      (
        "Ada",
        "flag",
        "penup forward 4 pendown forward 20 penup back 14 pendown right 135 forward 3 right 135 forward 3",
      ),
      (
        "Ben",
        "flag",
        "penup forward 2 pendown left 90 forward 6 right 135 forward 3 penup forward 20 pendown forward 5",
      ),
      (
        "Cy",
        "flag",
        "penup forward 2 pendown left 90 forward 6 right 135 forward 3 right 135 forward 3",
      ),
    ])
    expect run_command("exercises work --report report") == CommandResult {
      stdout: """
        Line  Pupil  Exercise  Old   New   Notes
           1  Ada    flag      fail  pass  allowing a 270° left turn and a shift of (4, 0), ignoring ink off the page
           2  Ben    flag      fail  fail  1 missing piece, allowing a shift of (2, 0), ignoring ink off the page
           3  Cy     flag      fail  pass  allowing a shift of (2, 0)

        Still passes: 0. Now passes: 2. Still fails: 1. Now fails: 0. Not marked: 0.

        """,
    }

    expect between(saved_report(), "<p>1 missing piece", "</p>")
      == [", allowing a shift of (2, 0), ignoring ink off the page"]
  })
}

test "by pupil, ink off the page plays no part in choosing the attempt that counts" with scenarios {
  with_tool(() => {
    write_file("exercises", `[{"name": "line", "answer": "forward 10", "page": 10}]`)
    write_work([
      ("Ada", "line", "penup forward 1 pendown forward 40"),
      ("Ada", "line", "back 2 forward 11"),
      ("Ben", "line", "left 90 forward 10"),
      ("Ben", "line", "penup forward 10 pendown forward 1"),
      ("Cy", "line", "forward 9"),
      ("Cy", "line", "forward 99"),
      ("Cy", "line", "forward 10"),
    ])
    expect run_command("exercises work --by-pupil --gradebook marks") == CommandResult {
      stdout: """
        Line  Pupil  Exercise  Tries  Old   New   Notes
           1  Ada    line          2  fail  fail  1 missing piece, ignoring ink off the page
           3  Ben    line          2  fail  fail  1 missing piece, 1 extra piece
           6  Cy     line          3  pass  pass  ignoring ink off the page

        Keeps credit: 1. Gains credit: 0. No credit yet: 2. Loses credit: 0. Not marked: 0.

        """,
    }

    expect saved_gradebook() == "\u{feff}Pupil,line,Total\r\nAda,0,0\r\nBen,0,0\r\nCy,1,1\r\n"
  })
}

test "a page may reach one square or a billion" with scenarios {
  with_tool(() => {
    write_file(
      "exercises",
      `
        [{"name": "small", "answer": "forward 1", "page": 1},
         {"name": "large", "answer": "forward 1", "page": 1000000000}]
        `,
    )
    write_work([("Ada", "small", "forward 2"), ("Ada", "large", "forward 2")])
    expect run_command("exercises work") == CommandResult {
      stdout: """
        Line  Pupil  Exercise  Old   New   Notes
           1  Ada    small     fail  pass  ignoring ink off the page
           2  Ada    large     fail  fail  1 extra piece

        Still passes: 0. Now passes: 1. Still fails: 1. Now fails: 0. Not marked: 0.

        """,
    }
  })
}

test "a page that's out of range or not whole stops the run" with scenarios {
  (listed, reason) = each(
    (`[{"name": "line", "answer": "", "page": 0}]`, "must be 1 to 1000000000"),
    (`[{"name": "line", "answer": "forward 1", "page": 2.5}]`, "must be a whole number"),
  )
  with_tool(() => {
    write_file("exercises", listed)
    write_work([("Ada", "line", "forward 1")])
    expect run_command("exercises work")
      == CommandResult { exit_code: 2, stderr: "fairmark: exercises: \"[0].page\": {reason}\n" }
  })
}

test "an exact copy of an answer that runs off the page keeps its credit" with scenarios {
  with_tool(() => {
    write_file("exercises", `[{"name": "line", "answer": "forward 50", "page": 10}]`)
    write_work([
      ("Ada", "line", "forward 50"),
      ("Ben", "line", "forward 10"),
      ("Cy", "line", "forward 9"),
    ])
    expect run_command("exercises work --by-pupil").stdout.lines()[1..4] == [
      "   1  Ada    line          1  pass  pass  ignoring ink off the page",
      "   2  Ben    line          1  fail  pass",
      "   3  Cy     line          1  fail  fail  1 missing piece",
    ]
  })
}

test "an answer with ink, but none on its page, stops the run even if nobody attempted it"
    with scenarios {
  answer = each(
    "penup forward 20 pendown repeat 4 [forward 4 left 90]",
    "penup forward 10 pendown forward 5",
  )
  attempted = each("faraway", "square")
  with_tool(() => {
    write_file(
      "exercises",
      """
        [\{"name": "square", "answer": "repeat 4 [forward 4 left 90]"},
         \{"name": "faraway", "answer": "{answer}", "page": 10}]
        """,
    )
    write_work([("Ada", attempted, "")])
    expect run_command("exercises work --gradebook marks") == CommandResult {
      exit_code: 2,
      stderr: "fairmark: exercises: the answer to \"faraway\" runs off the page, "
        + "and has no ink on it\n",
    }

    expect read_file("marks") is none
  })
}

test "an answer that's partly off its page gets one warning, even if nobody attempted it"
    with scenarios {
  with_tool(() => {
    write_file(
      "exercises",
      `
        [{"name": "corner", "answer": "repeat 4 [forward 40 left 90]", "page": 10},
         {"name": "untried", "answer": "forward 11", "turns": [90], "page": 10}]
        `,
    )
    write_work([
      ("Ada", "corner", "repeat 4 [forward 40 left 90]"),
      ("Ben", "corner", "forward 10 back 10 left 90 forward 10"),
      ("Cy", "corner", ""),
    ])
    expect run_command("exercises work") == CommandResult {
      stdout: """
        Line  Pupil  Exercise  Old   New   Notes
           1  Ada    corner    pass  pass  ignoring ink off the page
           2  Ben    corner    fail  pass
           3  Cy     corner    fail  fail  2 missing pieces

        Still passes: 1. Now passes: 1. Still fails: 1. Now fails: 0. Not marked: 0.

        """,
      stderr: """
        fairmark: the answer to "corner" runs off the page, so only its part on the page is asked for
        fairmark: the answer to "untried" runs off the page, so only its part on the page is asked for

        """,
    }
  })
}

test "an answer that may shift stops the run if any of its ink is off the page" with scenarios {
  is_attempted = each(true, false)
  with_tool(() => {
    write_file(
      "exercises",
      `[{"name": "roomy", "answer": "repeat 4 [forward 12 left 90]", "page": 10, "may_shift": true}]`,
    )
    centered = "penup back 6 right 90 forward 6 left 90 pendown"
    write_work([
      ("Ada", "roomy", "{centered} repeat 3 [forward 12 left 90] forward 11"),
      ("Ben", "roomy", "forward 10 back 10 left 90 forward 10"),
    ])
    if not is_attempted { write_work([]) }
    expect run_command("exercises work") == CommandResult {
      exit_code: 2,
      stderr: "fairmark: exercises: the answer to \"roomy\" runs off the page, "
        + "which isn't allowed with may_shift\n",
    }
  })
}

test "a blank answer, ink along the edge and moves that draw nothing don't run off the page"
    with scenarios {
  with_tool(() => {
    write_file(
      "exercises",
      `
        [{"name": "blank", "answer": "penup forward 20 pendown forward 0",
          "page": 10, "may_shift": true},
         {"name": "edge", "answer": "repeat 4 [forward 10 left 90] penup forward 30 pendown forward 0",
          "page": 10, "may_shift": true}]
        `,
    )
    write_work([
      ("Ada", "blank", ""),
      ("Ben", "blank", "forward 1"),
      ("Ada", "edge", "penup back 6 pendown repeat 4 [forward 10 left 90]"),
      ("Ben", "edge", "penup back 6 pendown repeat 3 [forward 10 left 90] forward 9"),
    ])
    expect run_command("exercises work") == CommandResult {
      stdout: """
        Line  Pupil  Exercise  Old   New   Notes
           1  Ada    blank     fail  pass
           2  Ben    blank     fail  fail  1 extra piece
           3  Ada    edge      fail  pass  allowing a shift of (-6, 0)
           4  Ben    edge      fail  fail  1 missing piece, allowing a shift of (-6, 0)

        Still passes: 0. Now passes: 2. Still fails: 2. Now fails: 0. Not marked: 0.

        """,
    }
  })
}

fn write_task(answer: [Stroke], may_shift: Bool, reach: Int) {
  write_file(
    "exercises",
    """
      [\{"name": "task", "answer": "{moves_for(answer)}", "may_shift": {may_shift}, "page": {reach}}]
      """,
  )
}

test "the teacher is told of any answer that's cut by its page, and a blank page earns nothing" (
  scribbles: List<Scribble>,
  may_shift: Bool,
  reach: SmallReach,
) with scenarios {
  answer = strokes_of(scribbles)
  (whole, seen) = (steps_of(answer), on_page(steps_of(answer), reach))
  with_tool(() => {
    write_task(answer, may_shift, reach)
    write_work([("Ada", "task", "")])
    ran = run_command("exercises work --gradebook marks")
    told = if seen == whole { 0 } else { 1 }
    expect ran.stderr.lines().size == told and ran.stderr.count(`"task" runs off the page`) == told

    if seen != whole and (may_shift or seen.is_empty()) {
      expect ran.exit_code == 2 and ran.stdout == "" and read_file("marks") is none
    } else {
      expect ran.exit_code == 0
      expect saved_gradebook().lines()[1] == if whole.is_empty() { "Ada,1,1" } else { "Ada,0,0" }
    }
  })
}

test "no line of an unfinished answer is called extra, if the whole would fit on the page" (
  scribbles: List<Scribble>,
  reach: SmallReach,
) with scenarios {
  steps = steps_of(strokes_of(scribbles)).keys()
  (xs, ys) = (steps.flat_map(s => [s.x1, s.x2]), steps.flat_map(s => [s.y1, s.y2]))

  // The child works in the page's bottom left corner, and leaves out one step.
  (right, up) = (-reach - (xs.min() else return), -reach - (ys.min() else return))
  whole = steps.map(s => stroke(s.x1 + right, s.y1 + up, s.x2 + right, s.y2 + up))
  if on_page(steps_of(whole), reach) != steps_of(whole) { return }
  with_tool(() => {
    write_task(strokes_of(scribbles), true, reach)
    write_work([("Ada", "task", moves_for(whole[1..]))])
    ran = run_command("exercises work")
    expect ran.exit_code == 2
      or (ran.stdout.contains("fail  1 missing piece") and not ran.stdout.contains("extra"))
  })
}
