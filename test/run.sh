#!/bin/sh
# Runs the built program, $PROGRAM, on the sample. It starts in an empty folder.
set -eu
cp "$(dirname "$0")"/../sample/* .

"$PROGRAM" exercises.json submissions.jsonl > out
test "$(tail -n 1 out)" = \
  'Still passes: 1. Now passes: 3. Still fails: 3. Now fails: 0. Not marked: 1.'

code=0
"$PROGRAM" exercises.json submissions.jsonl > /dev/full 2> err || code=$?
test "$code" = 3
grep -q 'the output is incomplete' err
