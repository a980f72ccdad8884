"""The Python side of old_checker.stet."""
from __future__ import annotations

import pen_checker

# stet writes this package.
from stet import BadMoves, Point, Stroke


def trace_moves(moves: str) -> list[Stroke]:
    try:
        return [Stroke(Point(*start), Point(*end)) for start, end in pen_checker.trace(moves)]
    except pen_checker.MoveError as error:
        raise BadMoves(str(error))


def accepts(answer: str, moves: str) -> bool:
    try:
        return pen_checker.check(answer, moves)
    except pen_checker.MoveError as error:
        raise BadMoves(str(error))
