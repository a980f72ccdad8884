// Submissions that another program changes while they're being marked.
import io
import json
import sim
import server/scenarios { CommandResult, run_command, write_file }
import ../main { Pupil, just_a_line, saved_gradebook, with_tool }
import ../remarking { Submission }

// What another program may do to the submissions. `cp` rewrites them in place.
type Meddling = rewrite | rename_over | add_lines
type FewPupils = List<Pupil> where it.size <= 6

// The lines are long, so that a few take several reads. They're all as long as each other, so that
// a mix of two versions has no damaged line to give it away.
fn padded_work(pupils: [Pupil]) -> Text {
  lines = pupils.map(pupil => {
    line = json.encode(Submission { pupil: pupil.spelling, exercise: "line", moves: "forward 10" })
    "{line.pad_end(4095)}\n"
  })

  lines.join("")
}

fn marked_pupils(ran: CommandResult) -> List<Text> {
  ran.stdout.cut_text("\n\n").0.lines()[1..].map(row => copy row.words().list()[1])
}

// Runs the tool on `first`, and meddles just before the given file operation. Returns false if the
// run had ended by then.
fn expect_one_version(first: [Pupil], meddling: Meddling, other: [Pupil], operation: Int) -> Bool {
  second = if meddling is :add_lines { first + other } else { copy other }
  write_file("work", padded_work(first))
  write_file("marks", "last term's gradebook")
  (ran, meddled) = sim.pause_at_file_operation(
    operation,
    1m,
    () => run_command("exercises work --gradebook marks"),
    _ => match meddling {
      :rewrite | :add_lines => write_file("work", padded_work(second))
      :rename_over => io.save("work", padded_work(second))
    },
  )

  if meddling is :rewrite and ran.exit_code == 2 {
    expect ran.stdout == "" and ran.stderr.contains("changed")
    expect saved_gradebook() == "last term's gradebook"
  } else {
    expect ran.exit_code == 0
    versions = [copy first, second].map(version => version.map(pupil => "{pupil.spelling}"))
    expect versions.has(marked_pupils(ran))
    expect saved_gradebook().lines()[1..].map(row => copy row)
      == Set.of(marked_pupils(ran)).map(pupil => "{pupil},1,1")
  }

  meddled is not none
}

test "whenever the submissions change, one whole version is marked, or a rewrite stops the run" (
  first: FewPupils,
  meddling: Meddling,
  other: FewPupils,
) with scenarios {
  with_tool(() => {
    write_file("exercises", just_a_line)
    var operation = 1
    while expect_one_version(first, meddling, other, operation) { operation += 1 }
  })
}

test "a longer version of the submissions isn't cut to the old one's size" with scenarios {
  with_tool(() => {
    write_file("exercises", just_a_line)
    var operation = 1
    while expect_one_version([:ada], :rewrite, [:zed, :zed], operation) { operation += 1 }
  })
}
