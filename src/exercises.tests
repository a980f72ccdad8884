import ./sketches { stroke }

fn refusal(source: Str) -> Text {
  _ = read_all(source) catch problem { return problem.message() }
  "accepted"
}

test "an exercise permits only what it lists" {
  by_name = read_all(`
    [{"name": "dash", "answer": "forward 2"},
     {"name": "free", "answer": "", "may_shift": true, "turns": [90, 270]}]
    `)
  expect by_name["dash"]
    == Exercise { answer_moves: "forward 2", answer: [stroke(0, 0, 2, 0)], leeway: Leeway {} }
  expect by_name["free"].leeway == Leeway { may_shift: true, turns: [:quarter, :three_quarters] }
}

test "a mistake in the list is explained" {
  expect refusal(`[{"name": "a", "answer": ""}, {"name": "a", "answer": ""}]`)
    == `two exercises are named "a"`
  expect refusal(`[{"name": "a", "answer": "left"}]`)
    == `the answer to "a" can't be drawn: left needs a whole number`
  expect refusal(`[{"name": "a", "answer": "", "turns": [45]}]`)
    == `"[0].turns[0]": must be 0, 90, 180 or 270`
  expect refusal(`[{"name": "a", "answer": "", "may_shfit": true}]`)
    == `"[0]": line 1: may_shfit isn't allowed here. Did you mean may_shift?`
}

test "a page is a whole number from 1 to a billion" {
  for reach in [1, 1_000_000_000] {
    expect read_all("[\{\"name\": \"a\", \"answer\": \"\", \"page\": {reach}}]")["a"].page
      == Page { reach }
  }

  for bad in [
    "0",
    "-1",
    "1000000001",
    "99999999999999999999",
    "2.5",
    "10.0",
    "1e1",
    `"10"`,
    "null",
  ] {
    expect refusal("[\{\"name\": \"a\", \"answer\": \"\", \"page\": {bad}}]")
      .starts_with(`"[0].page": `)
  }
}
