# Reviews

## 2027-01-07, at 42f14b7
**No bug found.** Five cases that NOTES.md allows could hurt a child or a teacher, and are listed
below for the owner to decide.

### What was tried, on the built program
- About 61,000 random attempts, with and without pages, shifts and turns, against a separate model
  that works a step at a time and tries every shift. Nearly 1,000 were for answers of 20 to 100
  strokes. The new marks, the note on ignored ink, the listed pieces, the closest place, the attempt
  that counts and the gradebook's cells all agreed.
- Pages of 1 and a billion squares, bad values of `page`, and drawings as wide as the grid.
- Names and moves with markup, formulas, control characters and other scripts. Repeated keys, byte
  order marks, CR LF, UTF-16, a file cut short, the same work twice, and the gradebook as input.
- Outputs that name an input or each other through hard, soft and dangling links, a pipe as input, a
  full disk, and an interrupt, which left the older gradebook as it was.
- 100,000 attempts in one entry or from as many pupils (4 s), a million nested repeats (5 s) and a
  70 MB program (17 s). Failing spirals, fractals and runaway repeats took at most 1 s each.
- Not tried: the report in a browser, or the gradebook in a spreadsheet.

### For the owner to decide, worst first
1. **A page that's too small for the answer gives credit, without warning.** With `"page": 10` and
   the answer `repeat 4 [forward 40 left 90]`, the L shape `forward 10 back 10 left 90 forward 10`
   passes. With the answer `penup forward 20 pendown repeat 4 [forward 4 left 90]`, an empty program
   passes. Both get a 1 in the gradebook, and nothing says that the answer was cut, so a mistyped
   page goes unnoticed. Should such an exercise be refused, or warned of?
2. **Correct lines are called extra if the answer fits the page only when it's shifted.** Take
   `"page": 10`, `"may_shift": true` and the answer `repeat 4 [forward 12 left 90]`. The whole
   square passes when it's centered. One step short of that is
   `penup back 6 right 90 forward 6 left 90 pendown repeat 3 [forward 12 left 90] forward 11`.
   It gets "1 missing piece, 4 extra pieces", though adding the missing step alone passes. The extra
   pieces are over half of the square. With `--by-pupil`, an L with a stray step counts ahead of it.
3. **A correct shape shifted over the edge fails.** Take `"page": 10`, `"may_shift": true` and
   the answer `repeat 4 [forward 4 left 90]`. `penup forward 7 pendown repeat 4 [forward 4 left 90]`
   gets "4 missing pieces, 1 extra piece", and the extra one is the square's left side. With no page
   it's a pass, so giving a page can take credit away. Should a shape have to be wholly in sight?
4. **Past the search's limit, correct lines are called extra, without warning.** Take
   `"may_shift": true` and the answer
   `repeat 4 [repeat 300 [forward 1 penup forward 1 pendown] left 90]`. Three correct sides are
   `left 90 repeat 3 [repeat 300 [forward 1 penup forward 1 pendown] left 90]`. They get 900 missing
   pieces and 600 extra, where a shift of (-600, 0) leaves 300 missing and none extra. With 250
   dashes a side, the right place is found. Should the Notes say when the search was cut short?
5. **Retracing a correct drawing can leave it unmarked.** `repeat 33334 [forward 4 left 90]` is over
   the move limit, so it earns no credit as a square. The owner has already said that this stands.
