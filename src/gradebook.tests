test name_cell {
  "Ada"        => "Ada"
  ""           => ""
  "Anne-Marie" => "Anne-Marie"
  "ada@school" => "ada@school"
  "'t Hart"    => "'t Hart"
  " Ada"       => " Ada"
  "=1+1"       => "'=1+1"
  "+Ada"       => "'+Ada"
  "-Ada"       => "'-Ada"
  "@Ada"       => "'@Ada"
  "＝1+1"      => "'＝1+1"
  "  =1+1"     => "'  =1+1"
  "\tAda"      => "'\tAda"
  "\r=1+1"     => "'\r=1+1"
}

test "any names read back whole, and no cell starts a formula" (
  pupils: List<Text>,
  exercises: List<Text>,
) {
  class = Set.of(pupils)
  saved = text(Register.of([], exercises, class))
  expect saved.starts_with("\u{feff}Pupil,") and saved.ends_with("\r\n")

  rows = csv.rows(saved, ',')
  expect rows.size == class.size + 1 and rows.all(row => row.size == exercises.size + 2)
  cells = copy rows[0][1..=exercises.size] + rows[1..].map(row => row[0])
  for at, name in exercises + class.keys() {
    expect cells[at] == name or cells[at] == "'{name}"
    expect cells[at].get(0) is not some('=' | '+' | '-' | '@')
  }
}
