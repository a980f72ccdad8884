# Notes

## Open questions
- **What did the school's module and files look like?** The brief doesn't say, so the pen's
  commands and both file formats were made up here. Saved work holds only the moves, and its old
  mark is worked out again by the old checker.
- **Should a runaway program get a mark?** The old tracer stops after 100,000 moves, or when the
  pen is over 1,000,000,000 squares from its start, so that one `repeat` can't hang the whole run.
  Such work is "not marked", even if all that it did was retrace a correct drawing: as a square,
  `repeat 33333 [forward 4 left 90]` passes, and `repeat 33334` gets no mark. The brief says both
  that retracing never changes the mark and that the old tracing is kept, and here the second won.
  The alternative is a tracer that skips the laps of a `repeat` once they only retrace.
- **What is a turn?** Here it's a quarter, half or three-quarter turn, since no other maps the grid
  onto itself. Unless shifts are allowed too, it's about the pen's starting point. A mirror image
  or a different size never counts as the same drawing.
- **Does a huge failing drawing have to be shown against the closest shift?** Searching every shift
  is too slow for thousands of lines. It's done for up to 100 straight lines in each of the answer
  and the drawing, and for up to 1,000 each if neither is over 300 squares across. (What counts is
  the two numbers multiplied.) Beyond that, a closer place or a smaller turn may be overlooked,
  without warning: three sides of a square of 1,200 dashes can be shown with 600 extra pieces,
  though it has none at the right shift. Who passes is never affected, and mending the pieces still
  passes. The alternatives are a much slower run, or a note beside each such drawing.

## Rules that must always hold
1. The order of my strokes, their direction and going over a line again never change my mark.
   (Work that's over the move limit has no mark, which is an open question.)
2. If the old checker accepted my drawing as an exact match, it still passes.
3. If my drawing fails, I'm shown at least one missing or extra piece.
4. I pass if I drew the model answer, shifted or turned as the exercise permits, and only then.
5. The pieces are true: adding the missing ones and rubbing out the extra ones gives a drawing
   that passes.
6. No saved work silently drops out of the comparison, and one child's broken program doesn't stop
   the others from being marked.

## Other rules that a user would notice
- A move of no length draws nothing for the new mark, though the old checker counts it as a segment.
- A blank model answer is allowed, and only a blank page matches it.
- A failing drawing is compared with the answer in the permitted place that leaves the fewest steps
  missing, among those that the pen can reach.
- Where several placements fit equally well, the smallest left turn is the one that's reported. For
  huge failing drawings, this and the rule above have a limit, which is an open question.
- Commands may be in either case, a distance or an angle may be negative, and a number has at most
  ten digits. Each time around a `repeat` counts as a move.
- A pupil's attempts are marked one by one, and are told apart by their line numbers.
- Blank lines and unknown fields in the submissions are ignored. An unknown field or a repeated name
  in the exercises stops the run. Exercise names have to match exactly.
- Names are printed in full. A row with one of over 60 characters isn't lined up with the others.
- The report shows failing work first. It replaces an older report, but never one of the inputs.
