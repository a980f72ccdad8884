# Same Drawing, Fair Mark

Children at a coding school solve exercises by steering a pen around a grid. The school's old
checker passed a drawing only if its strokes came in the same order as the model answer's. This
program marks the saved work again by what ends up on the page, so a square earns credit in any
stroke order. It sets each new mark beside the old one, and draws the missing and extra pieces for
the teacher.

## Marking saved work
You need two files. The first lists the exercises, each with a model answer. This is
sample/exercises.json:

    [
      {"name": "square", "answer": "repeat 4 [forward 4 left 90]"},
      {"name": "house", "may_shift": true,
       "answer": "repeat 4 [forward 4 left 90] left 90 forward 4 right 45 forward 2 right 90 forward 2"},
      {"name": "flag", "may_shift": true, "turns": [90, 180, 270],
       "answer": "left 90 forward 6 right 135 forward 3 right 135 forward 3"}
    ]

The second holds the submissions, with one attempt on each line. These are the first three of the
eight in sample/submissions.jsonl:

    {"pupil": "Ada", "exercise": "square", "moves": "repeat 4 [forward 4 left 90]"}
    {"pupil": "Ben", "exercise": "square", "moves": "left 90 repeat 6 [forward 2 forward 2 right 90]"}
    {"pupil": "Chloé", "exercise": "square", "moves": "forward 5 back 1 repeat 2 [left 90 forward 4] left 90 forward 2"}

Build the program and run it from this folder. Building needs Stet, Python 3.11 or later and a C
compiler. If you move the program, keep tmp/main.foreign beside it.

    stet build
    tmp/main sample/exercises.json sample/submissions.jsonl --report tmp/report.html

That saves a report, which has a card with a picture for each drawing, and prints this table:

    Line  Pupil  Exercise  Old   New   Notes
       1  Ada    square    pass  pass
       2  Ben    square    fail  pass
       3  Chloé  square    fail  fail  1 missing piece, 1 extra piece
       4  Dev    house     fail  pass  allowing a shift of (0, -4)
       5  Ema    house     fail  fail  1 missing piece, 2 extra pieces, allowing a shift of (0, -4)
       6  Finn   flag      fail  pass  allowing a 270° left turn
       7  Gus    flag      fail  fail  1 missing piece, 1 extra piece, allowing a shift of (3, -3)
       8  Hana   flag      -     -     "fowrard" isn't a command

    Still passes: 1. Now passes: 3. Still fails: 3. Now fails: 0. Not marked: 1.

Ben drew his square the other way around, so he now passes. The Old column comes from running the
old checker on the moves again.

The program exits with 0 whatever the marks are, 1 if it skipped a damaged line or one for an
unknown exercise, 2 if it can't use its arguments, its files or an exercise, and 3 if output was
lost. But sending the table to the same file as an output, as in `--gradebook out > out`, loses the
table without a warning.

## Writing exercises
The moves are `forward N`, `back N`, `left D`, `right D`, `penup`, `pendown` and `repeat N [ … ]`.
D is a multiple of 45, and a diagonal step crosses one square. The pen starts at (0, 0), down and
facing right, and y grows upward. A program that has a mistake, makes over 100,000 moves or goes
over a billion squares from the start isn't marked.

Besides its `name` and its `answer`, an exercise may have any of these:

- `"may_shift": true` accepts the drawing anywhere on the grid.
- `"turns": [90, 180, 270]` accepts it turned left by any angle that's listed, about the pen's
  start. Those three are the only turns.
- `"page": 10` says that the children see only 10 squares each way from the pen's start, edges
  included. It can be a whole number from 1 to 1,000,000,000.

A failing drawing is compared with the answer in the closest permitted place. For a very large one,
past the limits in NOTES.md, the search for a shift may be cut short. Correct lines may then be
shown as extra, and the Notes say "a closer place may exist". That never affects who passes.

Ink off the page is left out of the new mark, the pieces, the picture and the choice of the attempt
that counts, and the Notes end with "ignoring ink off the page". So a correct shape that's shifted
over the page's edge can fail.

If the answer itself runs off the page, you get a warning, and only its part on the page is asked
for. The exercise is refused if none of the answer's ink is on the page. With `may_shift`, it's
refused if any of its ink is off the page, since nobody can tell how much was meant. You're told
even if nobody attempted it.

## Credit and the gradebook
Children retry, so all of one pupil's attempts at one exercise make an *entry*, which has credit if
any of them passes. These options combine with each other and with `--report`:

- `--by-pupil` gives each entry one row in the table and one card in the report, and the totals say
  who keeps, gains or still lacks credit. The attempt that counts, and is shown, is the earliest
  pass, or else the closest try. NOTES.md has the exact rule.
- `--gradebook FILE` saves CSV for a spreadsheet, with a row for each pupil and a column for each
  exercise. A cell is 1 for credit, 0 for a fail, ? if no attempt could be marked, and empty for no
  attempt. Total counts the 1s. A name that could run as a formula gets an apostrophe in front. A
  name such as `007` goes in as it is, so a spreadsheet may read it as a number.
- `--class FILE` reads a JSON list of names, such as `["Lee, Jo", "Chloé"]`, which have to match
  exactly. It puts those pupils first in the entries and the gradebook, in the list's order, and
  warns of each other pupil. A pupil with no attempts has only a gradebook row.

## If the submissions change during a run
The submissions may come from a file or through a pipe. A file is read whole before the marking
starts, so lines that are added later, or another file that's renamed over it, are left for the next
run. If what was read has been changed in place by the end of the marking, as by `cp`, the run says
so, writes nothing and exits with 2.

A rewrite that's only part done when the file is read can't always be noticed. If it emptied the
file first, the rest looks like added lines, and only the part that was there is marked. The same
goes for one that stalls until the marking is over, and for a pipe whose writer stops early or is
itself reading a file that changes. So let a copy finish before you start, or rename it into place.

## What's proved
The proofs cover runs that finish. They start from the strokes that the old checker traces and from
what the JSON reader makes of a line, and stop short of the words and numbers that you read. They
promise no mark to a program that can't be traced, even a correct one that goes over the move limit
just by retracing.

- Two drawings that look the same on the page get the same mark and pieces, whatever the order and
  direction of their strokes, and however those are split or retraced.
- A drawing passes exactly when its ink on the page is the answer's part on the page, shifted or
  turned as permitted. If several turns fit, the smallest left turn is chosen.
- A drawing with the answer's own strokes, one for one, always passes and earns its 1.
- In an exercise that isn't refused, the whole answer passes in every permitted place on the page,
  and a blank page fails if the answer has any ink.
- A failing drawing has at least one piece. The pieces are all on the page, and are exactly how it
  differs from the answer's part on the page, in one permitted place. Mending them gives a pass.
- By its own count of the missing steps, the search finds a place at least as close as any permitted
  turn of the unshifted answer. It's never cut short without `may_shift`.
- Each line that isn't blank is recorded under its own number, as skipped or as an attempt. An
  attempt is marked by its own moves and its own exercise, unless it can't be traced.
- Every attempt is in just one entry, which has the best old mark and the best new mark of its
  attempts. If any of them passes, the earliest pass counts.
- A gradebook cell is 1 exactly when one of that pupil's attempts at that exercise passes, and empty
  exactly when there were none. Reordering the work or adding to it never takes a 1 away.
- The report has a card for every attempt or entry, and a notice for every skipped line. A failing
  card lists and draws every piece, and nothing else is painted over them.

That the traced strokes are straight and on the grid is checked on every call.

## What's only tested
Everything else is only tested. No test opens the report in a browser or the gradebook in a
spreadsheet.

- Tests on short programs and on slips in one stroke check that the old checker accepts only the
  answer's own strokes. Keeping all old credit rests on that, and a loss would be counted under "Now
  fails" or "Loses credit".
- Tests check that the mark uses the search, that it counts steps correctly, and that the Notes say
  when it was cut short. That it finds the closest shift, with the smallest turn, is tried on small
  drawings and pages, on long patterns and on one drawing of 1,000 lines.
- Tests cover reading the files: accepting sound exercises, the class list, the warnings, numbering
  the lines, leaving out blank ones, and marking one whole version of the submissions.
- Tests cover the choice among failing or unmarked attempts, the order of pupils and entries, and
  that the table, the report and the gradebook agree.
- Tests read back the table, the totals and the exit code, and the gradebook's rows, Total, quotes,
  apostrophes and choice between 0 and ?.
- Tests read back the report's words, numbers and colors. They check that each piece is in the right
  place, that there are no others, and that a passing drawing's ink is shown.
- Tests check that the outputs are saved, and never over an input or each other.
- Tests look for overflows and crashes on the widest drawings, the longest and deepest programs, and
  100,000 submissions.

## Changing the program
The old checker is legacy/pen_checker.py, which still traces the moves and gives the old mark. The
rest is in src/, starting from `run` in main.stet. NOTES.md has the rules that a change has to keep.

A claim about one function stands at its top. Other promises to a child are in src/promises/, and
the lemmas that are only steps toward them are in src/proofs/. A module's tests are beside it,
src/end_to_end/ tests the whole command with a file for each subject, and the scripts in test/ run
the built program. To check everything, run `stet prove --thorough` and then
`stet test --thorough --scripts`.
