# Notes

## Open questions
None.

## Rules that must always hold
1. Two marked drawings that look the same on the page get the same new mark and the same pieces. So
   the order of my strokes, their direction and going over a line again never change my mark.
   (Work that's over the move limit has no mark, and retracing counts toward that limit.)
2. If the old checker accepted my drawing as an exact match, it still passes, so I never lose credit
   that the old checker gave me.
3. I pass if I drew the model answer, shifted or turned as the exercise permits, and only then.
   (If there's a page, what I drew is my ink on it, and the answer's own part on it will do.)
4. A blank page never earns credit for an answer that has ink.
5. If my drawing fails, I'm shown at least one missing or extra piece, and none that's off the page.
   Adding the missing ones and rubbing out the extra ones gives a drawing that passes.
6. My failing drawing is compared at the closest place, or its Notes say that a closer one may
   exist.
7. No saved work silently drops out of the comparison, and rewriting it during a run never silently
   costs me credit. (README.md gives the limit, for a rewrite that can't be noticed.)
8. One child's broken program doesn't stop the others from being marked.
9. I have credit exactly when one of my own attempts at that exercise passes, whatever order the
   work was saved in.
10. Every attempt is counted in exactly one entry, and the table, the report and the gradebook agree
    about it.

## Other rules that a user would notice

### Moves and marks
- Commands may be in either case, a distance or an angle may be negative, and a number has at most
  ten digits. Each time around a `repeat` counts as a move.
- A mirror image or a different size never counts as the same drawing.
- A move of no length leaves no ink, on or off the page, though the old checker counts it as a
  segment.
- A blank model answer is allowed, and only a blank page matches it.
- The closest place is the permitted one that leaves the fewest steps missing, among those that are
  wholly on the page. A tie goes to the smallest left turn.
- Every shift is searched for up to 100 straight lines in each of the answer and the drawing, and
  for up to 1,000 each if neither is over 300 squares across. (What counts is the two numbers
  multiplied.) Beyond that, a closer place or a smaller turn may be overlooked. If the search was
  cut short for any permitted turn, the Notes say so even if nothing is missing. That comes last,
  but before "ignoring ink off the page".

### The page
- `page` is written with no point or exponent. Without it, the page is the whole grid.
- A step of ink is on the page if both its ends are.
- Ink off the page still counts for the old mark, and for the limits on moves and distance.

### The input files
- Blank lines and unknown fields in the submissions are ignored. An unknown field or a repeated name
  in the exercises stops the run, and so does a class list that's malformed or repeats a name.
- If several exercises are refused, only the first is named.
- An answer that's partly off its page gets one warning, and so does each pupil who isn't on the
  class list. Neither changes the exit code.
- Pupils' and exercises' names have to match exactly, wherever they're given.

### Entries
- A skipped line belongs to no entry, so it gives its pupil no place in the order, no row and no
  warning.
- An entry's old mark is pass if any attempt passed the old checker, else fail if any was marked,
  else "-". Its new mark goes likewise.
- The attempt that counts is the earliest that passes now. Else it's the marked one with the fewest
  steps missing, then the fewest steps extra, then the latest. Else it's the latest. But a blank
  page, which is one with no ink on it, counts only if it passes or every marked attempt is blank.
- Pupils who aren't on the class list come in the order of their first attempts. Each pupil's
  entries are in the exercise list's order.
- With `--by-pupil`, Line and Notes are those of the attempt that counts, and Tries includes
  unmarked attempts.

### The outputs
- The table prints names in full. A row with one of over 60 characters isn't lined up with the
  others.
- The report shows failing work first. With `--by-pupil`, its headings are Loses credit, No credit
  yet, Not marked, Gains credit and Keeps credit, in that order. One with no cards is left out.
- The gradebook is in UTF-8, with a byte order mark, CR LF line endings and quotes only where
  needed. Skipped lines don't stop it from being saved.
- A pupil's or an exercise's name could run as a formula if it starts with a tab or a line break, or
  if its first character after any spaces is =, +, - or @, even in full-width form.
- The report and the gradebook each replace an older one. If either names an input or the other, by
  any path, the run exits with 2 and writes nothing.
- The report is saved first, then the gradebook, and then the table is printed. The first of them
  that fails stops the run with 3, and is the one that's named. But a report path that can't even be
  looked up, such as a link that loops, is refused with 2 at the start.
