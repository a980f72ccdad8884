// Each pupil's credit for each exercise, as CSV for a spreadsheet.
part promises/gradebook

import csv
import unicode
import ./register { Register }

// Without this, Excel misreads letters that aren't ASCII.
const byte_order_mark = "\u{feff}"

pub fn text(register: Register) -> Text {
  // The writer for people would also quote cells that don't need it, and change a name's middle.
  var out = csv.Writer.for_programs(',')
  out.write_row(["Pupil"] + register.exercises.map(name => name_cell(name)) + ["Total"])
  for pupil in register.pupils { out.write_row(pupil_row(register, pupil)) }
  "{byte_order_mark}{out.take_text()}"
}

fn pupil_row(register: Register, pupil: Str) -> List<Text> {
  marks = register.exercises.map(exercise => mark_cell(register, pupil, exercise))
  [name_cell(pupil)] + marks + ["{marks.count(mark => mark == "1")}"]
}

fn mark_cell(register: Register, pupil: Str, exercise: Str) -> Text {
  entry = register.by_names.get((pupil, exercise)) else return ""
  match entry.change() {
    :still_passes | :now_passes => "1"
    :still_fails | :now_fails => "0"
    :not_marked => "?"
  }
}

fn name_cell(name: Str) -> Text {
  if could_run_as_formula(name) { "'{name}" } else { name }
}

// Some spreadsheets trim a cell first, and some accept the full-width signs.
fn could_run_as_formula(name: Str) -> Bool {
  name.chars.first() is some('\t' | '\r' | '\n')
    or unicode.trim(name).chars.first() is some('=' | '+' | '-' | '@' | '＝' | '＋' | '－' | '＠')
}
