// Compares the entries of generated terms with a slow model of the rules in NOTES.md.
import json
import random
import server/scenarios { run_command, write_file }
import ../main { Pupil, saved_gradebook, saved_report, with_tool, write_work }
import ../reading { between }

// Both answers are "forward 4". They're listed against the alphabet's order.
const two_lines = `[{"name": "b", "answer": "forward 4"}, {"name": "a", "answer": "forward 4"}]`

// `missing` and `extra` are steps, counted by hand.
table Program     | moves: Str                          | before: Str | now: Str | missing: Int | extra: Int {
  exact           | "forward 4"                         | "pass"      | "pass"   | 0            | 0
  split           | "forward 1 forward 3"               | "fail"      | "pass"   | 0            | 0
  too_long        | "forward 7"                         | "fail"      | "fail"   | 0            | 3
  both_ends_over  | "back 1 forward 6"                  | "fail"      | "fail"   | 0            | 2
  too_short       | "forward 1"                         | "fail"      | "fail"   | 3            | 0
  both_ends_short | "penup forward 1 pendown forward 2" | "fail"      | "fail"   | 2            | 0
  wrong_way       | "back 1"                            | "fail"      | "fail"   | 4            | 1
  blank           | "forward 0"                         | "fail"      | "fail"   | 4            | 0
  misspelled      | "hop"                               | "-"         | "-"      | 0            | 0
}

type Task = b | a | unknown
data Saved { pupil: Pupil, task: Task, program: Program }

// The model shares no code with the program. To it, an entry is its attempts, with their lines.
fn best_mark(marks: [Str]) -> Str {
  if marks.has("pass") { "pass" } else if marks.has("fail") { "fail" } else { "-" }
}

fn line_that_counts(tries: [(Int, Program)]) -> Int {
  if tries.first_where(((_, program)) => program.now == "pass") is some((line, _)) { return line }
  marked = tries.filter(((_, program)) => program.now != "-")
  inked = marked.filter(((_, program)) => program is not :blank)
  choices = if inked.is_empty() { marked } else { inked }
  closest = choices.min_by(((line, program)) => (program.missing, program.extra, -line))
  (closest else tries[tries.size - 1]).0
}

table heading_and_cell(before: Str, now: Str) -> (Str, Str) {
  "pass" | "pass" => ("Keeps credit", "1")
  "fail" | "pass" => ("Gains credit", "1")
  "fail" | "fail" => ("No credit yet", "0")
  _      | _      => ("Not marked", "?")
}

// A card is its heading, and then the line that counts followed by the others.
data Expected { rows: List<Text> = [], cards: List<(Text, List<Int>)> = [], book: Text }

fn modeled(work: [Saved], class: [Pupil]) -> Expected {
  var expected = Expected { book: "\u{feff}Pupil,b,a,Total\r\n" }
  attempting = work.filter(saved => saved.task is not :unknown).map(saved => saved.pupil)
  for pupil in Set.of(class + attempting) {
    var cells = List<Text>()
    for task in [Task.b, :a] {
      var tries = List<(Int, Program)>()
      for at, saved in work {
        if saved.pupil == pupil and saved.task == task { tries.push((at + 1, saved.program)) }
      }

      if tries.is_empty() {
        cells.push("")
        continue
      }

      before = best_mark(tries.map(((_, program)) => program.before))
      now = best_mark(tries.map(((_, program)) => program.now))
      (heading, cell) = heading_and_cell(before, now)
      counted = line_that_counts(tries)
      others = tries.map(((line, _)) => line).filter(line => line != counted)
      expected.rows.push("{counted} {pupil.spelling} {task.name} {tries.size} {before} {now}")
      expected.cards.push((heading, [counted] + others))
      cells.push(cell)
    }

    expected.book.add("{pupil.spelling},{cells.join(",")},{cells.count(cell => cell == "1")}\r\n")
  }

  expected
}

fn write_saved(work: [Saved]) {
  write_work(work.map(saved => (saved.pupil.spelling, saved.task.name[..], saved.program.moves)))
}

fn lines_on(card: Str) -> List<Int> {
  words = between(card, "line", "<").join(" ")
  words.split_in(ascii_set("s, ")).filter_map(word => word.to_int())
}

test "the table, the report and the gradebook agree with a plain model, in any order" (
  work: List<Saved>,
  listed: List<Pupil>,
  seed: u64,
) with scenarios {
  class = Set.of(listed).keys()
  expected = modeled(work, class)
  with_tool(() => {
    write_file("exercises", two_lines)
    write_file("class", json.encode(class.map(pupil => "{pupil.spelling}")))
    write_saved(work)
    ran = run_command("exercises work --by-pupil --class class --report report --gradebook marks")
    expect ran.exit_code == if work.any(saved => saved.task is :unknown) { 1 } else { 0 }
    expect saved_gradebook() == expected.book

    others = work.filter(saved => saved.task is not :unknown and not class.has(saved.pupil))
    expect between(ran.stderr, `fairmark: "`, `" isn't on the class list`)
      == Set.of(others.map(saved => "{saved.pupil.spelling}")).keys()

    (printed, some(totals)) = ran.stdout.cut_text("\n\n") else panic("there are no totals")
    expect printed.lines()[1..].map(row => row.words().list()[..6].join(" ")) == expected.rows
    expect saved_report().contains("<p>{totals.trim()}</p>")

    var cards = List<(Text, List<Int>)>()
    for title in ["Loses credit", "No credit yet", "Not marked", "Gains credit", "Keeps credit"] {
      section = expected.cards.filter(card => card.0 == title)
      expect totals.contains("{title}: {section.size}.")
      cards.append(section)
    }

    expect cards == between(saved_report(), "<h2>", "</section>").flat_map(section => {
      between(section, "<h3>", "<details>").map(card => (copy section.cut('<').0, lines_on(card)))
    })

    var shuffled = copy work, rng = random.new(seed)
    rng.shuffle(edit shuffled)
    write_saved(shuffled)
    _ = run_command("exercises work --class class --gradebook marks")
    expect saved_gradebook().lines().sorted() == expected.book.lines().sorted()
  })
}
