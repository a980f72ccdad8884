// What the teacher is told when the search for the closest place is cut short.
import server/scenarios { CommandResult, run_command, write_file }
import ../main { saved_report, with_tool, write_work }

fn dashed_sides(sides: Int, dashes: Int) -> Text {
  "repeat {sides} [repeat {dashes} [forward 1 penup forward 1 pendown] left 90]"
}

test "the Notes say when the search for the closest place was cut short, and only then"
    with scenarios {
  with_tool(() => {
    write_file(
      "exercises",
      """
        [\{"name": "dashes", "answer": "{dashed_sides(4, 300)}", "may_shift": true},
         \{"name": "turned", "answer": "{dashed_sides(4, 300)}", "turns": [90]},
         \{"name": "short", "answer": "{dashed_sides(4, 25)}", "may_shift": true}]
        """,
    )
    write_work([
      ("Ada", "dashes", "left 90 {dashed_sides(3, 300)}"),
      ("Ben", "dashes", "left 90 {dashed_sides(4, 300)}"),
      ("Ada", "turned", "left 90 {dashed_sides(3, 300)}"),
      ("Ada", "short", "left 90 {dashed_sides(3, 25)}"),
    ])
    expect run_command("exercises work --report report") == CommandResult {
      stdout: """
        Line  Pupil  Exercise  Old   New   Notes
           1  Ada    dashes    fail  fail  900 missing pieces, 600 extra pieces, allowing a shift of (-599, 600), a closer place may exist
           2  Ben    dashes    fail  pass  allowing a shift of (-600, 0)
           3  Ada    turned    fail  fail  300 missing pieces, allowing a 90° left turn
           4  Ada    short     fail  fail  25 missing pieces, allowing a shift of (-50, 0)

        Still passes: 0. Now passes: 1. Still fails: 3. Now fails: 0. Not marked: 0.

        """,
    }

    expect saved_report().count("a closer place may exist") == 1
  })
}

test "by pupil, a short search is noted too, just before the ink off the page" with scenarios {
  with_tool(() => {
    write_file(
      "exercises",
      """
        [\{"name": "dashes", "answer": "{dashed_sides(4, 300)}", "may_shift": true, "page": 2000}]
        """,
    )
    write_work([
      ("Ada", "dashes", "left 90 {dashed_sides(3, 300)} penup forward 5000 pendown forward 1"),
      ("Ada", "dashes", ""),
    ])
    notes = "900 missing pieces, 600 extra pieces, allowing a shift of (-599, 600), "
      + "a closer place may exist, ignoring ink off the page"
    expect run_command("exercises work --by-pupil --report report") == CommandResult {
      stdout: """
        Line  Pupil  Exercise  Tries  Old   New   Notes
           1  Ada    dashes        2  fail  fail  {notes}

        Keeps credit: 0. Gains credit: 0. No credit yet: 1. Loses credit: 0. Not marked: 0.

        """,
    }

    expect saved_report().contains("<p>{notes}</p>")
  })
}
