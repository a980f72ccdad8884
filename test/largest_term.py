#!/usr/bin/env python3
"""Runs the built program on 100,000 attempts, with every option. Half of them are in one entry."""

import csv
import json
import os
import re
import subprocess

exercises = [f"line {n}" for n in range(200)]
pupils = [f"pupil{n}" for n in range(25_000)]
listed, others = pupils[:4_999:-1], pupils[:5_000]

work = [(pupil, exercises[n % 200], "forward 1 forward 3") for n, pupil in enumerate(pupils)]
work += [(pupil, exercise, "hop") for pupil, exercise, _ in work]
work += [("stuck", exercises[0], "forward 3")] * 50_000

with open("exercises.json", "w") as file:
    json.dump([{"name": name, "answer": "forward 4"} for name in exercises], file)
with open("class.json", "w") as file:
    json.dump(listed, file)
with open("work.jsonl", "w") as file:
    for pupil, exercise, moves in work:
        print(json.dumps({"pupil": pupil, "exercise": exercise, "moves": moves}), file=file)

options = "--by-pupil --class class.json --report report.html --gradebook marks.csv".split()
command = [os.environ["PROGRAM"], "exercises.json", "work.jsonl", *options]
ran = subprocess.run(command, check=True, capture_output=True, text=True)

in_order = listed + others + ["stuck"]
lines = ran.stdout.splitlines()
assert [line.split()[1] for line in lines[1:-2]] == in_order
assert lines[-3].split()[:7] == ["100000", "stuck", "line", "0", "50000", "fail", "fail"]
assert lines[-1] == (
    "Keeps credit: 0. Gains credit: 25000. No credit yet: 1. Loses credit: 0. Not marked: 0."
), lines[-1]
assert re.findall(r'"(.*)" isn\'t on the class list', ran.stderr) == others + ["stuck"]

with open("report.html") as file:
    named = re.findall(r"(?:, |Other attempts?: )lines? ([0-9, ]+)<", file.read())
assert sorted(int(line) for line in ", ".join(named).split(", ")) == list(range(1, 100_001))

with open("marks.csv", encoding="utf-8-sig", newline="") as file:
    header, *rows = csv.reader(file)
assert header == ["Pupil", *exercises, "Total"]
assert [row[0] for row in rows] == in_order
assert rows.pop() == ["stuck", "0"] + [""] * 199 + ["0"]
for pupil, *cells, total in rows:
    assert cells[int(pupil.removeprefix("pupil")) % 200] == "".join(cells) == total == "1"
