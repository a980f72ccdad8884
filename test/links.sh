#!/bin/sh
# Tries the outputs through real links and folders. $PROGRAM starts in an empty folder.
set -eu
cp "$(dirname "$0")"/../sample/* .
echo '["Ada"]' > class.json
mkdir -p term/week
ln -s term/week week
ln -s submissions.jsonl soft
ln class.json hard
ln -s new dangling
ln -s dangling further
ln -s loop loop
echo 'an old report' > report
ln report report-too

files() { ls -R . && cksum exercises.json submissions.jsonl class.json report; }

# The program has to exit with the given code, and change no file.
stops_with() {
  expected=$1
  shift
  before=$(files)
  code=0
  "$PROGRAM" exercises.json submissions.jsonl --class class.json "$@" > /dev/null 2>&1 || code=$?
  if [ "$code" != "$expected" ] || [ "$(files)" != "$before" ]; then
    echo "$*: expected $expected and no change, and got $code" >&2
    exit 1
  fi
}

stops_with 2 --report new --gradebook soft
stops_with 2 --report new --gradebook hard
stops_with 2 --report new --gradebook term/../exercises.json
stops_with 2 --report hard --gradebook new
stops_with 2 --report report --gradebook report-too
stops_with 2 --report new --gradebook "$PWD/new"
stops_with 2 --report term/new --gradebook week/../new
stops_with 2 --report term/week/new --gradebook week/new
stops_with 2 --report new --gradebook dangling
stops_with 2 --report further --gradebook new
stops_with 2 --report further --gradebook dangling
stops_with 3 --gradebook term
stops_with 3 --gradebook loop
stops_with 3 --gradebook /dev/full

# A gradebook that can't be saved doesn't stop the report, and takes nothing else's place.
inputs=$(cksum exercises.json submissions.jsonl)
for bad in loop soft/marks soft/ soft/../soft nowhere/../soft nowhere/../saved saved/../saved; do
  code=0
  "$PROGRAM" exercises.json submissions.jsonl --report saved --gradebook "$bad" 2> err || code=$?
  test "$code" = 3
  grep -q "the gradebook wasn't saved" err
  grep -q '<article>' saved
  test "$(cksum exercises.json submissions.jsonl)" = "$inputs"
  rm saved
done

# A link to somewhere else is followed.
"$PROGRAM" exercises.json submissions.jsonl --report week/new --gradebook further > /dev/null
grep -q '^Ada,1,,,1' new
grep -q '<article>' term/week/new

# The report may still be a pipe, which has no name to compare.
"$PROGRAM" exercises.json submissions.jsonl --report /dev/fd/3 --gradebook marks 3>&1 > /dev/null \
  | cat > piped
cmp piped term/week/new
cmp marks new
