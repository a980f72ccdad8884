// Where the report and the gradebook may be saved, and what happens when they can't be.
import file_details
import server/scenarios {
  CommandResult, check_all_or_nothing, read_file, read_file_bytes, run_command, write_file,
}
import ../main { sample_exercises, sample_submissions, with_tool, write_work }

test "the report never overwrites an input" with scenarios {
  input = each("exercises", "work", "class")
  with_tool(() => {
    write_file("class", "[]")
    before = read_file(input)
    expect run_command("exercises work --class class --report ./{input}") == CommandResult {
      exit_code: 2,
      stderr: "fairmark: the report would overwrite ./{input}, which is an input\n",
    }

    expect read_file(input) == before
  })
}

test "nothing is written if the gradebook names an input or the report" with scenarios {
  (name, role) = each(
    ("exercises", "an input"),
    ("work", "an input"),
    ("class", "an input"),
    ("report", "the report"),
  )
  with_tool(() => {
    write_file("class", "[]")
    before = read_file(name)
    expect run_command("exercises work --class class --report report --gradebook ./{name}")
      == CommandResult {
        exit_code: 2,
        stderr: "fairmark: the gradebook would overwrite ./{name}, which is {role}\n",
      }

    expect read_file(name) == before and read_file("report") is none
  })
}

test "the report's path is checked before the exercises are read, and the gradebook's after"
    with scenarios {
  (option, message) = each(
    ("--report", "the report would overwrite ./work, which is an input"),
    ("--gradebook", `exercises: the answer to "square" can't be drawn: "hop" isn't a command`),
  )
  with_tool(() => {
    write_file("exercises", `[{"name": "square", "answer": "hop"}]`)
    expect run_command("exercises work {option} ./work")
      == CommandResult { exit_code: 2, stderr: "fairmark: {message}\n" }
    expect read_file_bytes("work") == sample_submissions
  })
}

test "a gradebook is refused before the warnings about the work, but fails to save after them"
    with scenarios {
  with_tool(() => {
    write_file("exercises", `[{"name": "line", "answer": "forward 11", "page": 10}]`)
    write_file("class", "[]")
    write_work([("Ada", "line", ""), ("Ben", "star", "")])
    command = "exercises work --class class --gradebook"
    runs_off = `the answer to "line" runs off the page, so only its part on the page is asked for`
    expect run_command("{command} work").stderr == """
      fairmark: {runs_off}
      fairmark: the gradebook would overwrite work, which is an input

      """

    expect run_command("{command} work/marks").stderr == """
      fairmark: {runs_off}
      fairmark: skipped line 2: no exercise is named "star"
      fairmark: "Ada" isn't on the class list
      fairmark: the gradebook wasn't saved: "work/marks": it isn't a folder

      """
  })
}

test "a report path that loops is refused at the start" with scenarios {
  with_tool(() => {
    file_details.make_symlink("loop", "loop")
    ran = run_command("exercises work --report loop --gradebook marks")
    expect ran.exit_code == 2 and ran.stdout == "" and ran.stderr.starts_with(`fairmark: "loop": `)
    expect read_file("marks") is none
  })
}

test "a gradebook that can't be saved is lost output" with scenarios {
  path = each("nowhere/marks", "work/marks")
  with_tool(() => {
    ran = run_command("exercises work --gradebook {path}")
    expect ran.exit_code == 3 and ran.stderr.starts_with("fairmark: the gradebook wasn't saved: ")
  })
}

test "a report path that goes through a file is blamed on the report" with scenarios {
  with_tool(() => {
    expect run_command("exercises work --report exercises/report --gradebook marks")
      == CommandResult {
        exit_code: 3,
        stderr: "fairmark: the report wasn't saved: \"exercises/report\": it isn't a folder\n",
      }

    expect read_file("marks") is none
  })
}

test "a gradebook path that goes through a file doesn't stop the report" with scenarios {
  with_tool(() => {
    expect run_command("exercises work --report report --gradebook exercises/marks")
      == CommandResult {
        exit_code: 3,
        stderr: "fairmark: the gradebook wasn't saved: \"exercises/marks\": it isn't a folder\n",
      }

    expect read_file("report") is some(report) and report.count("<article>") == 8
  })
}

table Destination  | prefix: Str   | can_save: Bool {
  new_file         | ""            | true
  older_file       | "older-"      | true
  missing_folder   | "nowhere/"    | false
  via_missing      | "nowhere/../" | false
  inside_file      | "exercises/"  | false
  via_file         | "work/../"    | false
  via_link_to_file | "link/"       | false
  via_loop         | "loop/"       | false
}

fn any_file_has(names: [Str], text: Str) -> Bool {
  names.any(name => read_file(name) is some(saved) and saved.contains(text))
}

test "wherever the outputs go, they're saved in order, and the first that fails is named"
    with scenarios {
  // A report whose own path is a loop is refused with 2, before anything is read.
  for_report = each(Destination.all.filter(destination => destination is not :via_loop))
  for_marks = each(Destination.all)
  (report, marks) = ("{for_report.prefix}report", "{for_marks.prefix}marks")
  with_tool(() => {
    for name in ["older-report", "older-marks"] { write_file(name, "last term's") }
    file_details.make_symlink("work", "link")
    file_details.make_symlink("loop", "loop")
    ran = run_command("exercises work --report {report} --gradebook {marks}")

    saves_both = for_report.can_save and for_marks.can_save
    expect ran.exit_code == if saves_both { 0 } else { 3 }
    if not saves_both {
      (output, path) = if for_report.can_save { ("gradebook", marks) } else { ("report", report) }
      expect ran.stderr.starts_with("fairmark: the {output} wasn't saved: \"{path}\": ")
    }

    expect any_file_has(["report", "older-report"], "<article>") == for_report.can_save
    expect any_file_has(["marks", "older-marks"], "Pupil,") == saves_both
    expect read_file_bytes("exercises") == sample_exercises
    expect read_file_bytes("work") == sample_submissions
  })
}

test "a lookup that fails never lets the gradebook overwrite an input or the report"
    with scenarios {
  name = each("work", "report")
  call = each(0..40)
  with_tool(() => {
    scenarios.main_host().edit_disk(disk => { disk.failing_calls = [call] })
    ran = run_command("exercises work --report report --gradebook {name}")
    scenarios.main_host().edit_disk(disk => { disk.failing_calls = [] })
    expect ran.exit_code is 2 | 3 and not any_file_has(["work", "report"], "Pupil,")
  })
}

test "whatever fails, the report is the old one or the new one" with scenarios {
  with_tool(() => {
    write_file("report", "last term's report")
    check_all_or_nothing("exercises work --report report")
  })
}

test "whatever fails, the gradebook is the old one or the new one" with scenarios {
  with_tool(() => {
    write_file("marks", "last term's gradebook")
    check_all_or_nothing("exercises work --gradebook marks")
  })
}
