# Same Drawing, Fair Mark

Marks children's pen drawings by what ends up on the page, so a square earns credit in any stroke
order. It marks saved work again, sets each new mark beside the old checker's, and draws the missing
and extra pieces for the teacher.

The school's older Python module, legacy/pen_checker.py, still traces the moves and gives the old
mark. Only its comparison is replaced.

## Running it
Building needs Python 3.11 or later and a C compiler. Keep tmp/main.foreign beside the program.

    stet build
    tmp/main sample/exercises.json sample/submissions.jsonl --report tmp/report.html

That saves a page with a picture of each drawing, and prints:

    Line  Pupil  Exercise  Old   New   Notes
       1  Ada    square    pass  pass
       2  Ben    square    fail  pass
       3  Chloé  square    fail  fail  1 missing piece, 1 extra piece
       4  Dev    house     fail  pass  allowing a shift of (0, -4)
       5  Ema    house     fail  fail  1 missing piece, 2 extra pieces, allowing a shift of (0, -4)
       6  Finn   flag      fail  pass  allowing a 270° left turn
       7  Gus    flag      fail  fail  1 missing piece, 1 extra piece, allowing a shift of (3, -3)
       8  Hana   flag      -     -     "fowrard" isn't a command

    Still passes: 1. Now passes: 3. Still fails: 3. Now fails: 0. Not marked: 1.

It exits with 0 whatever the marks are, 1 if it skipped a damaged line or one for an unknown
exercise, 2 if it can't use its arguments, its files or an exercise, and 3 if output was lost.

## Credit and the gradebook
Children retry, so all of one pupil's attempts at one exercise make an *entry*, which has credit if
any of them passes. These options combine with each other and with `--report`:

- `--by-pupil` gives each entry one row in the table and one card in the report, and the totals say
  who keeps, gains or still lacks credit. The attempt that's shown is the earliest pass, or else the
  closest try. NOTES.md has the exact rule.
- `--gradebook FILE` saves CSV for a spreadsheet, with a row for each pupil and a column for each
  exercise. A cell is 1 for credit, 0 for a fail, ? if no attempt could be marked, and empty for no
  attempt. Total counts the 1s. A name that could run as a formula gets an apostrophe in front.
- `--class FILE` puts the class first in the entries and the gradebook, in the list's order, and
  warns of each other pupil. A pupil with no attempts has only a gradebook row.

## The files
**Exercises** are a JSON list. Each has a `name` and the `answer`'s moves. `"may_shift": true`
accepts the drawing anywhere on the grid, and `"turns": [90, 180, 270]` accepts it turned left by
any angle that's listed, about the pen's start. A failing drawing is compared with the answer in the
closest permitted place. For a very large one, the search for a shift may be cut short, and the
Notes then say "a closer place may exist".

`"page": 10` says that the children see only 10 squares each way from the pen's start, edges
included. It can be from 1 to 1,000,000,000. Ink off the page is then left out of the new mark, the
pieces, the picture and the choice of the attempt that counts, and the Notes end with "ignoring ink
off the page".

If the answer itself runs off the page, you get a warning, and only its part on the page is asked
for. The exercise is refused if none of the answer's ink is on the page. With `may_shift`, it's
refused if any of its ink is off the page, since nobody can tell how much was meant. You're told
even if nobody attempted it.

**Submissions** have a JSON object on each line, with `pupil`, `exercise` and `moves`. They may come
through a pipe. A file is read whole before the marking starts, so lines that are added later, or
another file that's renamed over it, are left for the next run. If what was read has been changed in
place by the end of the marking, as by `cp`, the run says so, writes nothing and exits with 2.

A rewrite that's only part done when the file is read can't always be noticed. If it emptied the
file first, the rest looks like added lines, and only the part that was there is marked. The same
goes for one that stalls until the marking is over, and for a pipe whose writer stops early or is
itself reading a file that changes. So let a copy finish before you start, or rename it into place.

**The class** is a JSON list of names, such as `["Lee, Jo", "Chloé"]`. Names have to match exactly.

**Moves** are `forward N`, `back N`, `left D`, `right D`, `penup`, `pendown` and `repeat N [ … ]`.
D is a multiple of 45, and a diagonal step crosses one square. The pen starts at (0, 0), down and
facing right, and y grows upward. A program that has a mistake, makes over 100,000 moves or goes
over a billion squares from the start isn't marked.

## What's proved
The proofs cover runs that finish. They start from the strokes that the old tracer returns, and from
what the JSON reader makes of a line. So they promise no mark to a program that the tracer refuses,
even one that goes over the move limit just by retracing a correct drawing. They stop short of what
you read: the words and numbers in the table and on the cards, such as names, marks and Notes, are
only tested, and so is saving the files.

**The mark,** for any strokes and any page (src/marking.stet, src/pages.stet):
- Stroke order, direction, retracing and splitting a stroke never change the mark or its pieces.
  Nor does ink off the page: two drawings that look the same on it get the same mark and pieces.
- A drawing whose strokes are the answer's, one for one, passes, even if they run off the page. That
  the old checker accepts no others is only tested.
- A drawing passes if its ink on the page is the answer's part on the page, shifted or turned as
  permitted, and only then. So a correct shape that's shifted over the page's edge can fail. If
  several turns fit, the smallest left turn is chosen.
- In any exercise that isn't refused, the whole answer passes in every permitted place on the page.
- A blank page never passes if any of the answer is on the page, whatever shifts are permitted.
- A failing drawing has at least one missing or extra piece.
- The pieces are exactly how the ink on the page differs from the answer's part on the page, laid in
  one permitted place.
- Every piece is on the page, and the pen can reach every missing one. Adding the missing pieces and
  rubbing out the extra ones gives strokes that pass.

**The search for the closest place** (src/closest.stet), where a failing drawing is compared:
- No permitted turn of the unshifted answer has fewer steps missing, and no smaller one has as few.
  That no other shift is closer is only tested. So are counting the steps, and that the mark uses
  this search.
- The search is never cut short without `may_shift`.

**The saved work** (src/exercises.stet, src/remarking.stet):
- Each exercise's name leads to its own answer, shifts, turns and page. That a sound list of
  exercises is accepted is only tested.
- In every exercise that's accepted, a blank page fails if the answer has any ink, and an answer
  that may shift has no ink off its page. The warning about other answers is only tested.
- A line that's a submission to a known exercise gets one result, with that line's number. Both
  marks are for its own moves and its own exercise, and it's "not marked" only if the old tracer
  refuses it.
- Any other line, unless it's blank, is recorded as skipped, with its number. No line changes an
  earlier one's result.
- A result keeps just the ink that's on the page, and records whether any was off it.

**Credit** (src/entries.stet, src/register.stet, src/gradebook.stet):
- Every attempt is in just one entry, the one for its own pupil and exercise. Putting the entries in
  order loses and repeats none.
- An entry's old mark is pass exactly when one of its attempts passed the old checker, its new mark
  is pass exactly when one passes now, and it's "not marked" exactly when none was marked.
- The attempt that counts is one of the entry's own, and has the entry's new mark. If any passes,
  it's the earliest pass. The choice among failing or unmarked attempts is only tested.
- The gradebook's cell for a pupil and an exercise is 1 exactly when one of that pupil's own
  attempts at it passes, and is empty exactly when there were none. Reordering the work or adding to
  it never takes a 1 away. The choice between 0 and ?, laying the cells out in rows, and Total, are
  only tested.
- An attempt whose strokes are the answer's, one for one, always earns its 1. So no old credit is
  lost if the old checker accepts no others, which is only tested.

**The report** (src/report.stet, src/picture.stet):
- It has a card for every result, or with `--by-pupil` for every entry, and a notice for every
  skipped line. A failing entry's card draws the attempt that counts.
- A failing drawing's card lists and draws every piece, and nothing else is painted over the pieces.
  That each is written and placed correctly, that there are no others, and that a passing drawing's
  card shows its ink, are only tested.

## What's checked on every call
That the old tracer's strokes are straight and on the grid.

## What's only tested
- The Python module. That it accepts only the answer's strokes is tried on all pairs of a set of
  short programs, and on slips in one stroke of a generated drawing. If it ever accepted a drawing
  that fails, the summary would count that under "Now fails" or "Loses credit".
- Splitting the submissions into numbered lines and leaving out the blank ones, the table, the
  totals, the report's headings and the exit code. Generated archives of good, broken and damaged
  lines are followed through to each.
- That one whole version of the submissions is marked. Generated files are rewritten, added to or
  renamed over before each of the run's file operations, and a real one during a real run.
- That the table of entries, the report and the gradebook agree, the order of the pupils and the
  entries, the other attempts' line numbers and the class warnings. Generated terms are compared
  with a plain model of the rules.
- Reading the class list, and the gradebook's quotes and apostrophes. No test opens it in a
  spreadsheet.
- That no output overwrites an input or the other output, which is tried through real links.
- The coordinates, pixels and colors of the pieces. A test reads them back from the page, mends the
  drawing by them, and marks it again. No test opens the page in a browser.
- That a failing drawing is shown against the closest shift, with a tie going to the smallest left
  turn. That's compared with trying every shift on small drawings and pages, on long patterns and on
  one drawing of 1,000 lines. Past the limits in NOTES.md, not every shift is tried, so correct
  lines may be shown as extra. That never affects who passes.
- That the Notes say when a closer place may exist, and never do within the limits. That's tried on
  each side of both limits, and on generated patterns and searches.
- That a run ends without an overflow or a crash. That's tried on drawings as wide as the grid, at
  the move limit, on very deep repeats and on 100,000 submissions.
