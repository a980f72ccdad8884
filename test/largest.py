#!/usr/bin/env python3
"""Runs the built program on the longest programs that can be traced, and on a large archive."""

import collections
import json
import os
import random
import re
import subprocess


def check_pieces(card):
    """However many pieces a card counts, it lists and draws them all."""
    for kind in ["missing", "extra"]:
        counted = re.search(rf"([0-9,]+) {kind} piece", card)
        count = int(counted[1].replace(",", "")) if counted else 0
        path = re.search(rf'class="{kind}" d="([^"]*)"', card)
        assert card.count(f"<li>{kind.title()}: ") == count
        assert (path[1].count("M") if path else 0) == count


def run(exercises, submissions):
    with open("exercises.json", "w") as file:
        json.dump(exercises, file)
    with open("work.jsonl", "w") as file:
        for exercise, moves in submissions:
            print(json.dumps({"pupil": "Ann", "exercise": exercise, "moves": moves}), file=file)
    command = [os.environ["PROGRAM"], "exercises.json", "work.jsonl", "--report", "report.html"]
    lines = subprocess.run(command, check=True, capture_output=True, text=True).stdout.splitlines()
    with open("report.html") as file:
        cards = file.read().split("<article>")[1:]
    assert len(cards) == len(submissions)
    for card in cards:
        check_pieces(card)
    return [" ".join(line.split()[3:]) for line in lines[1:-2]], lines[-1]


def exercise(name, answer):
    return {"name": name, "answer": answer, "may_shift": True, "turns": [90, 180, 270]}


closer = "a closer place may exist"

# 100,000 moves, which leave 50,000 runs that can't be merged.
stairs = "forward 1 left 90 forward 2 right 90 "
wide = "forward 1000000000 back 2000000000"
rows, _ = run(
    [exercise("stairs", stairs * 25_000), exercise("wide", wide)],
    [
        ("stairs", stairs * 25_000),
        ("stairs", "right 90 " + stairs * 24_999 + "forward 1 left 90 forward 2"),
        ("stairs", stairs * 24_999 + "forward 1 left 90 forward 3"),
        ("stairs", stairs * 25_000 + "forward 1"),
        ("wide", "left 90 " + wide),
        ("wide", wide + " left 90 forward 1"),
        ("wide", "repeat 1 [" * 200_000 + "]" * 200_000),
        ("wide", stairs * 25_000),
    ],
)
assert rows == [
    "pass pass",
    "fail pass allowing a 270° left turn",
    f"fail fail 1 extra piece, {closer}",
    "- - the program makes more than 100,000 moves",
    "fail pass allowing a 90° left turn",
    "fail fail 1 extra piece",
    "- - the program makes more than 100,000 moves",
    # The best that one straight line can do is to cover a riser, which is two steps long.
    # The line spans the grid, so it can't move along its own length.
    "fail fail 2 missing pieces, 49,999 extra pieces, "
    "allowing a 90° left turn and a shift of (1, 0)",
], rows

# The same, on a page that cuts the stairs after 10,000 risers and hides the ends of the wide line.
# An answer that may shift has to fit its page, so "flight" is just that much of the stairs.
rows, _ = run(
    [
        exercise("stairs", stairs * 25_000) | {"page": 20_000, "may_shift": False},
        exercise("flight", stairs * 10_000 + "forward 1") | {"page": 20_000},
        exercise("wide", wide) | {"page": 999_999_999, "may_shift": False},
    ],
    [
        ("stairs", stairs * 25_000),
        ("flight", "right 90 " + stairs * 10_000 + "forward 1"),
        ("flight", stairs * 9_999 + "forward 1 left 90 forward 1000000"),
        ("stairs", stairs * 25_000 + "forward 1"),
        ("wide", "left 90 " + wide),
        ("wide", wide + " left 90 forward 1"),
        ("wide", "left 45 " + wide),
    ],
)
ignoring = "ignoring ink off the page"
assert rows == [
    f"pass pass {ignoring}",
    # What's on the page starts and ends with a tread, so it's the same either way up.
    "fail pass allowing a 90° left turn and a shift of (20000, -10001)",
    f"fail fail 1 missing piece, {closer}, {ignoring}",
    "- - the program makes more than 100,000 moves",
    f"fail pass allowing a 90° left turn, {ignoring}",
    f"fail pass {ignoring}",
    f"fail fail 1 missing piece, 1 extra piece, {ignoring}",
], rows


# The slowest search that tries every crossing: 100 lines each, half of them upright, and no two
# shifts alike.
def scattered(seed):
    rng = random.Random(seed)
    hops = [rng.randrange(10**6) for _ in range(200)]
    return " ".join(
        f"penup forward {ahead} left 90 forward {aside} pendown forward 5"
        for ahead, aside in zip(hops[::2], hops[1::2])
    )


rows, _ = run([exercise("dashes", scattered(1))], [("dashes", scattered(2))])
assert rows[0].startswith("fail fail ") and closer not in rows[0], rows


# 1,000 single steps, each an (x, y, degrees). They start on even squares, so none of them join.
def specks(seed, across):
    rng = random.Random(seed)
    starts = rng.sample(range((across // 2) ** 2), 1000)
    return [(n % (across // 2) * 2, n // (across // 2) * 2, 45 * rng.randrange(4)) for n in starts]


def moves_for(steps):
    return " ".join(
        f"penup forward {x} left 90 forward {y} right 90 left {degrees} pendown forward 1 "
        f"penup back 1 right {degrees} back {x} left 90 back {y} right 90"
        for x, y, degrees in steps
    )


# At the limits of the full search, no shift is better than the one that's found.
wanted, drawn = specks(1, 300), specks(2, 300)
shifts = collections.Counter((u - x, v - y) for x, y, a in wanted for u, v, b in drawn if a == b)
left = 1000 - max(shifts.values())
unturned = {"name": "specks", "answer": moves_for(wanted), "may_shift": True}
rows, _ = run([unturned], [("specks", moves_for(drawn))])
assert rows[0].startswith(f"fail fail {left} missing pieces, {left} extra pieces"), rows
assert closer not in rows[0], rows

# Spread over the grid, they have billions of crossings, so the search has to stop early.
far_apart = exercise("specks", moves_for(specks(1, 10**6)))
rows, _ = run([far_apart], [("specks", moves_for(specks(2, 10**6)))])
assert rows[0].startswith("fail fail 999 missing pieces, 999 extra pieces"), rows
assert rows[0].endswith(closer), rows

square = "repeat 4 [forward 4 left 90]"
attempts = [square, "repeat 4 [back 4 left 90]", "repeat 3 [forward 4 right 90]", "hop"]
_, totals = run([exercise("square", square)], [("square", moves) for moves in attempts] * 25_000)
assert totals == (
    "Still passes: 25000. Now passes: 25000. Still fails: 25000. Now fails: 0. Not marked: 25000."
), totals
