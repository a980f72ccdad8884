# Same Drawing, Fair Mark

Marks children's pen drawings by what ends up on the page, so a square earns credit in any stroke
order. It marks saved work again, sets each new mark beside the old checker's, and draws the missing
and extra pieces for the teacher.

The school's older Python module, legacy/pen_checker.py, still traces the moves and gives the old
mark. Only its comparison is replaced.

## Running it
Building needs Python 3.11 or later and a C compiler. Keep tmp/main.foreign beside the program.

    stet build
    tmp/main sample/exercises.json sample/submissions.jsonl --report tmp/report.html

That saves a page with a picture of each drawing, and prints:

    Line  Pupil  Exercise  Old   New   Notes
       1  Ada    square    pass  pass
       2  Ben    square    fail  pass
       3  Chloé  square    fail  fail  1 missing piece, 1 extra piece
       4  Dev    house     fail  pass  allowing a shift of (0, -4)
       5  Ema    house     fail  fail  1 missing piece, 2 extra pieces, allowing a shift of (0, -4)
       6  Finn   flag      fail  pass  allowing a 270° left turn
       7  Gus    flag      fail  fail  1 missing piece, 1 extra piece, allowing a shift of (3, -3)
       8  Hana   flag      -     -     "fowrard" isn't a command

    Still passes: 1. Now passes: 3. Still fails: 3. Now fails: 0. Not marked: 1.

It exits with 0 whatever the marks are, 1 if it skipped a damaged line or one for an unknown
exercise, 2 if it can't use its arguments, its files or an exercise, and 3 if output was lost.

## The files
**Exercises** are a JSON list. Each has a `name` and the `answer`'s moves. `"may_shift": true`
accepts the drawing anywhere on the grid, and `"turns": [90, 180, 270]` accepts it turned left by
any angle that's listed, about the pen's start.

**Submissions** have a JSON object on each line, with `pupil`, `exercise` and `moves`.

**Moves** are `forward N`, `back N`, `left D`, `right D`, `penup`, `pendown` and `repeat N [ … ]`.
D is a multiple of 45, and a diagonal step crosses one square. The pen starts at (0, 0), down and
facing right, and y grows upward. A program that has a mistake, makes over 100,000 moves or goes
over a billion squares from the start isn't marked.

## What's proved
The proofs cover runs that finish. They start from the strokes that the old tracer returns, and from
what the JSON reader makes of a line. So they promise no mark to a program that the tracer refuses,
even one that passes the move limit just by retracing a correct drawing.

**The mark,** for any strokes (src/marking.stet):
- Stroke order, direction, retracing and splitting a stroke never change the mark or its pieces.
- A drawing whose strokes are the answer's, one for one, passes. That the old checker accepts no
  others is only tested.
- A drawing passes if it's the answer, shifted or turned as permitted, and only then. The smallest
  left turn that fits is the one that's reported.
- A failing drawing has at least one missing or extra piece.
- The pieces are exactly how the drawing differs from the answer in one permitted place. The pen can
  reach every missing one, and adding those and rubbing out the extra ones gives strokes that pass.

**The search for that place** (src/closest.stet) is proved only against the permitted turns with no
shift: none of those has fewer steps missing, and no smaller one has as few. Counting those steps, how
the place compares with other shifts, and that the mark uses this search, are only tested.

**The saved work** (src/exercises.stet, src/remarking.stet):
- Each exercise's name leads to its own answer, shifts and turns. That a sound list of exercises is
  accepted is only tested.
- A line that's a submission to a known exercise gets one result, with that line's number. Both
  marks are for its own moves and its own exercise, and it's "not marked" only if the old tracer
  refuses it.
- Any other line that's handed over for marking is recorded as skipped, with its number. No line
  changes an earlier one's result.

**The report** (src/report.stet, src/picture.stet):
- It has a card for every result, and a notice for every skipped line.
- A failing drawing's card has an entry in its list and a line in its picture for every piece. How
  one entry or line is written is only tested, and so is that the card shows no other pieces.
- Nothing else in the picture is painted over the pieces.

## What's checked on every call
That the old tracer's strokes are straight and on the grid.

## What's only tested
- The Python module. That it accepts only the answer's strokes is tried on all pairs of a set of
  short programs, and on slips in one stroke of a generated drawing. If it ever accepted a drawing
  that fails, the summary would count that under "Now fails".
- Splitting the submissions into numbered lines, the table, the totals, the report's headings and
  the exit code. Generated archives of good, broken and damaged lines are followed through to each.
- The coordinates, pixels and colors of the pieces. A test reads them back from the page, mends the
  drawing by them, and marks it again. No test opens the page in a browser.
- That a failing drawing is shown against the closest shift, with a tie going to the smallest left
  turn. That's compared with trying every shift on small drawings, on long patterns and on one
  drawing of 1,000 lines. Past the limits in NOTES.md, not every shift is tried, so correct lines
  may be shown as extra. That never affects who passes.
- That a run ends without an overflow or a crash. That's tried on drawings as wide as the grid, at
  the move limit, on very deep repeats and on 100,000 submissions.
