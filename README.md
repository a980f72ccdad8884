# Same Drawing, Fair Mark

Marks children's pen drawings by what ends up on the page, so a square earns credit in any stroke
order. It marks saved work again, sets each new mark beside the old checker's, and draws the missing
and extra pieces for the teacher.

The school's older Python module, legacy/pen_checker.py, still traces the moves and gives the old
mark. Only its comparison is replaced.

## Running it
Building needs Python 3.11 or later and a C compiler. Keep tmp/main.foreign beside the program.

    stet build
    tmp/main sample/exercises.json sample/submissions.jsonl --report tmp/report.html

That saves a page with a picture of each drawing, and prints:

    Line  Pupil  Exercise  Old   New   Notes
       1  Ada    square    pass  pass
       2  Ben    square    fail  pass
       3  Chloé  square    fail  fail  1 missing piece, 1 extra piece
       4  Dev    house     fail  pass  allowing a shift of (0, -4)
       5  Ema    house     fail  fail  1 missing piece, 2 extra pieces, allowing a shift of (0, -4)
       6  Finn   flag      fail  pass  allowing a 270° left turn
       7  Gus    flag      fail  fail  1 missing piece, 1 extra piece, allowing a shift of (3, -3)
       8  Hana   flag      -     -     "fowrard" isn't a command

    Still passes: 1. Now passes: 3. Still fails: 3. Now fails: 0. Not marked: 1.

It exits with 0 whatever the marks are, 1 if it skipped a damaged line or one for an unknown
exercise, 2 if it can't use its arguments, its files or an exercise, and 3 if output was lost.

## The files
**Exercises** are a JSON list. Each has a `name` and the `answer`'s moves. `"may_shift": true`
accepts the drawing anywhere on the grid, and `"turns": [90, 180, 270]` accepts it turned left by
any angle that's listed, about the pen's start.

**Submissions** have a JSON object on each line, with `pupil`, `exercise` and `moves`.

**Moves** are `forward N`, `back N`, `left D`, `right D`, `penup`, `pendown` and `repeat N [ … ]`.
D is a multiple of 45, and a diagonal step crosses one square. The pen starts at (0, 0), down and
facing right, and y grows upward. A program that has a mistake, makes over 100,000 moves or goes
over a billion squares from the start isn't marked.

## What's proved
These hold for any traced strokes, whenever a mark is given (src/marking.stet):
- Stroke order, direction, retracing and splitting a stroke never change the mark or its pieces.
- A drawing whose strokes are the answer's, one for one, passes.
- A drawing passes if it's the answer, shifted or turned as permitted, and only then.
- A failing drawing has at least one missing or extra piece.
- The pieces are exactly how the drawing differs from the answer in one permitted place.

Also, each line that's handed over for marking adds one result or one skipped line.

## What's only tested
- The Python module, including that it accepts only strokes that are the answer's, one for one.
  That its strokes are straight and on the grid is checked on every call.
- Reading the files, passing the right exercise to the marking, the table and the pictures.
- That the answer is laid close to a failing drawing. That's a search among likely places, so there
  may be a closer one. It affects which pieces are shown, and never who passes.
- That marking ends without an overflow, which is tried at the grid's corners and the move limit.
