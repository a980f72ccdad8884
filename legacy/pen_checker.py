"""The school's older drawing checker.

A program steers a pen around a grid. The pen starts at (0, 0), down, and facing right, and y grows
upward. A diagonal step goes to the opposite corner of a square.

    forward N, back N     move N steps
    left D, right D       turn by D degrees, which is a multiple of 45
    penup, pendown        lift or lower the pen
    repeat N [ ... ]      run the commands in the brackets N times

A drawing is correct if it has the model answer's segments, in the same order and direction.
"""

import re

MAX_MOVES = 100_000  # Each time around a repeat counts as a move too.
MAX_COORDINATE = 1_000_000_000

# Counterclockwise from "right", in turns of 45 degrees.
HEADINGS = [(1, 0), (1, 1), (0, 1), (-1, 1), (-1, 0), (-1, -1), (0, -1), (1, -1)]


class MoveError(Exception):
    """A program can't be run. The message is meant for its author."""


def read_number(command, words):
    # Python refuses to convert thousands of digits, and no move has a use for more than ten.
    word = next(words, "")
    if not re.fullmatch(r"-?[0-9]+", word):
        raise MoveError(f"{command} needs a whole number")
    if len(word.lstrip("-")) > 10:
        raise MoveError(f"the number after {command} is too long")
    return int(word)


def parse(program):
    """Returns (command, argument) pairs. A repeat's argument is its count and its own pairs."""
    words = iter(re.findall(r"[\[\]]|[^\s\[\]]+", program.lower()))
    blocks = [[]]
    for word in words:
        if word in ("forward", "back"):
            steps = read_number(word, words)
            blocks[-1].append(("move", steps if word == "forward" else -steps))
        elif word in ("left", "right"):
            degrees = read_number(word, words)
            if degrees % 45 != 0:
                raise MoveError(f"{word} {degrees} isn't a multiple of 45 degrees")
            blocks[-1].append(("turn", degrees // 45 if word == "left" else -degrees // 45))
        elif word in ("penup", "pendown"):
            blocks[-1].append(("pen", word == "pendown"))
        elif word == "repeat":
            count, body = read_number(word, words), []
            if count < 0 or next(words, "") != "[":
                raise MoveError("repeat needs a count of 0 or more, and then [")
            if count > 0:
                blocks[-1].append(("repeat", (count, body)))
            blocks.append(body)
        elif word == "]":
            if len(blocks) == 1:
                raise MoveError("a ] has no repeat")
            blocks.pop()
        else:
            raise MoveError(f'"{word}" isn\'t a command')
    if len(blocks) > 1:
        raise MoveError("a repeat has no ]")
    return blocks[0]


def unroll(commands):
    """Yields the commands in the order that they run, with every repeat written out."""
    pending, moves = commands[::-1], 0
    while pending:
        command, argument = pending.pop()
        moves += 1
        if moves > MAX_MOVES:
            raise MoveError(f"the program makes more than {MAX_MOVES:,} moves")
        if command == "repeat":
            count, body = argument
            if count > 1:
                pending.append(("repeat", (count - 1, body)))
            pending.extend(reversed(body))
        else:
            yield command, argument


def trace(program):
    """Returns a segment, ((x, y), (x, y)), for each move that's made with the pen down."""
    x, y, heading, is_down, segments = 0, 0, 0, True, []
    for command, argument in unroll(parse(program)):
        if command == "turn":
            heading = (heading + argument) % 8
        elif command == "pen":
            is_down = argument
        else:
            start, (dx, dy) = (x, y), HEADINGS[heading]
            x, y = x + dx * argument, y + dy * argument
            if max(abs(x), abs(y)) > MAX_COORDINATE:
                raise MoveError("the pen runs off the grid")
            if is_down:
                segments.append((start, (x, y)))
    return segments


def check(answer, program):
    """Says whether the program draws the answer's segments, one for one."""
    return trace(program) == trace(answer)
