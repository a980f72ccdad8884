# Reviews

## 2027-01-07, at 42f14b7
**No bug found.** Five cases that NOTES.md allows could hurt a child or a teacher, and are listed
below for the owner to decide.

### What was tried, on the built program
- About 61,000 random attempts, with and without pages, shifts and turns, against a separate model
  that works a step at a time and tries every shift. Nearly 1,000 were for answers of 20 to 100
  strokes. The new marks, the note on ignored ink, the listed pieces, the closest place, the attempt
  that counts and the gradebook's cells all agreed.
- Pages of 1 and a billion squares, bad values of `page`, and drawings as wide as the grid.
- Names and moves with markup, formulas, control characters and other scripts. Repeated keys, byte
  order marks, CR LF, UTF-16, a file cut short, the same work twice, and the gradebook as input.
- Outputs that name an input or each other through hard, soft and dangling links, a pipe as input, a
  full disk, and an interrupt, which left the older gradebook as it was.
- 100,000 attempts in one entry or from as many pupils (4 s), a million nested repeats (5 s) and a
  70 MB program (17 s). Failing spirals, fractals and runaway repeats took at most 1 s each.
- Not tried: the report in a browser, or the gradebook in a spreadsheet.

### For the owner to decide, worst first
1. **A page that's too small for the answer gives credit, without warning.** With `"page": 10` and
   the answer `repeat 4 [forward 40 left 90]`, the L shape `forward 10 back 10 left 90 forward 10`
   passes. With the answer `penup forward 20 pendown repeat 4 [forward 4 left 90]`, an empty program
   passes. Both get a 1 in the gradebook, and nothing says that the answer was cut, so a mistyped
   page goes unnoticed. Should such an exercise be refused, or warned of?
2. **Correct lines are called extra if the answer fits the page only when it's shifted.** Take
   `"page": 10`, `"may_shift": true` and the answer `repeat 4 [forward 12 left 90]`. The whole
   square passes when it's centered. One step short of that is
   `penup back 6 right 90 forward 6 left 90 pendown repeat 3 [forward 12 left 90] forward 11`.
   It gets "1 missing piece, 4 extra pieces", though adding the missing step alone passes. The extra
   pieces are over half of the square. With `--by-pupil`, an L with a stray step counts ahead of it.
3. **A correct shape shifted over the edge fails.** Take `"page": 10`, `"may_shift": true` and
   the answer `repeat 4 [forward 4 left 90]`. `penup forward 7 pendown repeat 4 [forward 4 left 90]`
   gets "4 missing pieces, 1 extra piece", and the extra one is the square's left side. With no page
   it's a pass, so giving a page can take credit away. Should a shape have to be wholly in sight?
4. **Past the search's limit, correct lines are called extra, without warning.** Take
   `"may_shift": true` and the answer
   `repeat 4 [repeat 300 [forward 1 penup forward 1 pendown] left 90]`. Three correct sides are
   `left 90 repeat 3 [repeat 300 [forward 1 penup forward 1 pendown] left 90]`. They get 900 missing
   pieces and 600 extra, where a shift of (-600, 0) leaves 300 missing and none extra. With 250
   dashes a side, the right place is found. Should the Notes say when the search was cut short?
5. **Retracing a correct drawing can leave it unmarked.** `repeat 33334 [forward 4 left 90]` is over
   the move limit, so it earns no credit as a square. The owner has already said that this stands.

## 2027-01-07, a second review, at dcbc029
**Two bugs found.** The first loses credit without warning, but only if the submissions are
rewritten during a run. The second is small. The five cases above are still for the owner.

### Bugs, worst first
1. **If the submissions are rewritten in place during a run, saved work silently drops out.**
   Here the file is sorted while it's being marked, so it has the same 8,000 passing attempts before
   and after. The run takes about 6 s, and the `cp` has to come within it.

       echo '[{"name": "sq", "answer": "repeat 4 [forward 4 left 90]"}]' > ex.json
       seq -f '{"pupil": "p%05g", "exercise": "sq", "moves": "repeat 100 [forward 4 left 90]"}' \
         8000 > work.jsonl
       sort -r work.jsonl > sorted.jsonl
       (sleep 1; cp sorted.jsonl work.jsonl) &
       tmp/main ex.json work.jsonl --gradebook marks.csv

   - **The right answer** is a gradebook with a 1 for all 8,000 pupils, as either version of the
     file gives. NOTES.md says that no saved work silently drops out (rule 6), and that credit
     doesn't depend on the order of the work (rule 7). It would also do to stop with 2 and keep the
     older gradebook, as the program does if the file is emptied during a run.
   - **The program** exited with 0, gave no warning and printed "Now passes: 8000". But it saved a
     gradebook of 6,129 pupils, with no row for p08000 and 1,870 others. That happened 3 times of 3.
   - **Lines of uneven length lose work too.** I made 40 terms of 20,000 ordinary attempts, and
     copied a sorted file over each halfway through its 3 s run. In 21, it exited with 0 and no
     warning, and the gradebook lacked 800 to 950 of about 4,550 credits. One of those also gave a
     credit that neither version of the file earns. In 18 it exited with 1, and the four of those
     that I looked at named one skipped line, but lost as much. Only one run stopped with 2.
2. **A bad path for the report is blamed on the gradebook, and one for the gradebook stops the
   report.** It takes a path that goes through a file as if that were a folder. In sample/, run
   `../tmp/main exercises.json submissions.jsonl` with the options below. NOTES.md says that the
   report is saved first, and that the first output that fails stops the run. Both rightly exit
   with 3.
   - `--report exercises.json/r.html --gradebook g.csv` should say that the report wasn't saved, as
     it does without `--gradebook`. It says `the gradebook wasn't saved: "exercises.json/r.html"`.
   - `--report r.html --gradebook exercises.json/g.csv` should save r.html and then fail, as it does
     if the gradebook's folder is missing. It saves nothing.

### What else was tried, on the built program
- Submissions that were renamed over, deleted, emptied or added to during a run. Twelve runs saving
  the same outputs at once, a pause, a hangup, and killing the Python process. None left a partial
  gradebook. A line that's added during a run is left for the next one.
- Options in any order, odd file names, pipes for all three inputs, closed streams, an empty
  environment, a decoy pen_checker.py, and the program moved or reached through a link.
- Unknown fields that are deep, huge or look like the known ones, wrong types in both files, joined
  lines, and Unicode's other spaces and line breaks in names and moves.
- 408 failing drawings of up to 5,000 strokes, at and near the search's limits, on tight pages and
  at the grid's edge. Each had the fewest steps missing and the smallest turn, by a model that tries
  every shift.
- Hundreds of runaway repeats in one run, which took 0.1 to 0.3 s each.
- Still not tried: a browser or a spreadsheet, since this machine has neither. I only read the
  pictures' coordinates and the gradebook's bytes.

### For the owner to decide
1. **A piece can be too small to see.** For the answer `repeat 4 [forward 10000 left 90]`, take
   `repeat 3 [forward 10000 left 90] forward 9999`. The missing step is listed, but it's drawn as a
   dashed line of no length, `M14.5 245.5L14.5 245.5`. Someone should check that a browser shows it.
2. **A spreadsheet may misread a name.** The pupils `007` and `7` are saved as they are, so both may
   show as 7. `a;=1+1` gets no quotes or apostrophe, so a spreadsheet that splits at semicolons may
   run the formula. Should such names be protected too?
3. **`--gradebook out > out` loses the table and exits with 0,** and so does `--report out > out`.
   Should that be refused, as it is when the report and the gradebook are one file?
