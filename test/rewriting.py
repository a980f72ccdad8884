#!/usr/bin/env python3
"""Changes the submissions while the built program is marking them, and feeds it them by a pipe."""

import json
import os
import subprocess
import time

pupils = [f"p{n:05}" for n in range(8_000)]
command = [os.environ["PROGRAM"], "exercises.json", "--gradebook", "marks.csv"]

with open("exercises.json", "w") as file:
    json.dump([{"name": "square", "answer": "repeat 4 [forward 4 left 90]"}], file)


def work(names):
    attempt = {"exercise": "square", "moves": "repeat 100 [forward 4 left 90]"}
    return "".join(json.dumps({"pupil": name} | attempt) + "\n" for name in names)


def write(path, text, mode="w"):
    with open(path, mode) as file:
        file.write(text)


def credited():
    with open("marks.csv") as file:
        return sorted(row.split(",")[0] for row in file if row.endswith(",1,1\n"))


def run_during(change):
    write("work.jsonl", work(pupils))
    write("marks.csv", "last term's gradebook")
    pipe = subprocess.PIPE
    with subprocess.Popen([*command, "work.jsonl"], stdout=pipe, stderr=pipe, text=True) as running:
        time.sleep(1)
        change()
        out, err = running.communicate()
    return running.returncode, out, err


code, out, err = run_during(lambda: write("work.jsonl", work(reversed(pupils))))
if code == 2:
    assert out == "" and "changed" in err, err
    with open("marks.csv") as file:
        assert file.read() == "last term's gradebook"
else:
    assert code == 0 and credited() == pupils, (code, len(credited()))


def add_then_rename():
    write("work.jsonl", work(pupils[:1]), "a")
    write("sorted.jsonl", work(reversed(pupils)))
    os.rename("sorted.jsonl", "work.jsonl")


code, _, err = run_during(add_then_rename)
assert code == 0 and credited() == pupils, err

# This is more than a pipe holds at once.
few = pupils[:1_000]
subprocess.run([*command, "/dev/stdin"], input=work(few).encode(), check=True, capture_output=True)
assert credited() == few
