# Notes

## Open questions
None.

## Rules that must always hold
1. The order of my strokes, their direction and going over a line again never change my mark.
   (Work that's over the move limit has no mark, and retracing counts toward that limit.)
2. If the old checker accepted my drawing as an exact match, it still passes.
3. If my drawing fails, I'm shown at least one missing or extra piece.
4. I pass if I drew the model answer, shifted or turned as the exercise permits, and only then.
   (If there's a page, what I drew is my ink on it, and the answer's own part on it will do.)
5. The pieces are true: adding the missing ones and rubbing out the extra ones gives a drawing
   that passes.
6. No saved work silently drops out of the comparison, and one child's broken program doesn't stop
   the others from being marked.
7. I have credit exactly when one of my own attempts at that exercise passes, whatever order the
   work was saved in.
8. I never lose credit that the old checker gave me.
9. Every attempt is counted in exactly one entry, and the table, the report and the gradebook agree
   about it.
10. Two marked drawings that look the same on the page get the same new mark and the same pieces.
11. Ink that's off the page is never shown to me as an extra piece.
12. A blank page never earns credit for an answer that has ink.
13. Rewriting the saved work while it's being marked never silently costs me credit.
    (README.md gives the limit, for a rewrite that can't be noticed.)
14. My failing drawing is compared at the closest place, or its Notes say that a closer one may
    exist.

## Other rules that a user would notice
- Saved work holds only the moves, so its old mark is worked out again by the old checker.
- As a square, `repeat 33333 [forward 4 left 90]` passes, and `repeat 33334` is over the move limit.
- A turn is a quarter, half or three-quarter turn. A mirror image or a different size never counts
  as the same drawing.
- A move of no length draws nothing for the new mark, though the old checker counts it as a segment.
- A blank model answer is allowed, and only a blank page matches it.
- A failing drawing is compared with the answer in the permitted place that leaves the fewest steps
  missing, among those that the pen can reach and that are wholly on the page.
- Where several placements fit equally well, the smallest left turn is the one that's reported.
- For a failing drawing, the two rules above have a limit. Every shift is searched for up to 100
  straight lines in each of the answer and the drawing, and for up to 1,000 each if neither is over
  300 squares across. (What counts is the two numbers multiplied.) Beyond that, a closer place or a
  smaller turn may be overlooked. Who passes is never affected.
- If the search was cut short for any permitted turn, the Notes say "a closer place may exist", even
  if nothing is missing. That comes last, but before "ignoring ink off the page".
- Commands may be in either case, a distance or an angle may be negative, and a number has at most
  ten digits. Each time around a `repeat` counts as a move.
- A pupil's attempts are marked one by one, and are told apart by their line numbers.
- Blank lines and unknown fields in the submissions are ignored. An unknown field or a repeated name
  in the exercises stops the run. Exercise names have to match exactly.
- Names are printed in full. A row with one of over 60 characters isn't lined up with the others.
- The report shows failing work first. It replaces an older report, but never one of the inputs.

### The page
- An exercise's `page` is a whole number from 1 to 1,000,000,000, written with no point or exponent.
  Anything else stops the run with 2. With no `page`, the page is the whole grid.
- It reaches that far left, right, up and down from the pen's start, edges included. A step of ink
  is on it if both its ends are.
- A child's ink off the page is ignored for the new mark, the pieces, the picture and the attempt
  that counts, but not for the old mark or the limits on moves and distance.
- Where any was ignored, the Notes end with "ignoring ink off the page". A move with the pen up, or
  of no length, leaves none to ignore.
- A shift never excuses a part of the answer by taking it off the page. So a drawing that's shifted
  partly off the page fails, and every missing piece is on the page.
- An answer with ink off its page stops the run with 2 if it has none on the page, or if it may
  shift. Otherwise it gets one warning, which doesn't change the exit code, and its part on the page
  is what's turned and compared. Both come as the exercises are read, even if nobody attempted that
  one, and only the first refusal is reported.

### Entries
- All of one pupil's attempts at one exercise make an entry. Names match exactly. A skipped line
  belongs to no entry, so it gives its pupil no place in the order, no row and no warning.
- An entry's old mark is pass if any attempt passed the old checker, else fail if any was marked,
  else "-". Its new mark goes likewise, and a pass is credit.
- The attempt that counts is the earliest that passes now. Else it's the marked one with the fewest
  steps missing, then the fewest steps extra, then the latest. Else it's the latest.
- A blank page, which is one with no ink on it, counts only if it passes or every marked attempt is
  blank.
- Pupils on the class list come first, in its order, and the others in the order of their first
  attempts. Each one's entries are in the exercise list's order.
- With `--by-pupil`, Line and Notes are those of the attempt that counts, and Tries includes
  unmarked attempts. The report's headings are Loses credit, No credit yet, Not marked, Gains credit
  and Keeps credit, in that order, and one with no cards is left out.
- Each pupil who isn't on the class list gets one warning, which doesn't change the exit code. A
  list that's unreadable or malformed, or repeats a name, stops the run with 2.

### The gradebook
- It's CSV in UTF-8, with a byte order mark, CR LF line endings and quotes only where needed.
- A pupil's or an exercise's name gets an apostrophe in front if it starts with a tab or a line
  break, or if its first character after any spaces is =, +, - or @, even in full-width form.
- It replaces an older gradebook, and skipped lines don't stop it. If it names an input or the
  report by any path, or the report names the class list, the run exits with 2 and writes nothing.
- The report is saved first, then the gradebook, and then the table is printed. The first of them
  that fails stops the run with 3, and is the one that's named. But a report path that can't even be
  looked up, such as a link that loops, is refused with 2 at the start.
