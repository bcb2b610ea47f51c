#!/bin/sh
# Tries --work with real locks, kills and failing writes.
set -eu
sample=$(dirname "$0")/../sample

# Becomes a sitting on the sample week, with this work file.
sitting() { exec "$PROGRAM" "$sample/log.csv" "$sample/receipts.csv" --top-speed 65 --work "$1"; }

# Expects a sitting with this work file to exit with this code, and to say or report this text.
expect_sitting() {
  code=0
  (sitting "$1") > out 2> err || code=$?
  [ "$code" = "$2" ] && cat out err | grep -qF -- "$3" ||
    { echo "$1: expected $2 and '$3', but got $code: $(cat out err)"; exit 1; }
  [ "$code" != 2 ] || [ ! -s out ]
}

wait_for_text() {
  for _ in $(seq 300); do ! grep -qsF -- "$2" "$1" || return 0; sleep 0.1; done
  echo "'$2' never appeared in $1"
  exit 1
}

# The session waits for its remark for as long as this script holds the pipe open.
printf 'a\nx\nr\n' > answers
mkfifo typed
(sitting week.work) < typed > /dev/null 2> dialogue &
running=$!
exec 3> typed
cat answers >&3
wait_for_text dialogue 'Remark (or nothing for none)>'

# A running session holds its file under every name.
cp week.work before
ln week.work hard
ln -s week.work soft
for name in week.work hard soft; do
  expect_sitting "$name" 2 "$name: it's in use" < answers
done
cmp before week.work

# A kill lets go of it, and loses no finished command.
kill -9 "$running"
wait "$running" 2> /dev/null || true
expect_sitting soft 0 'Receipt 3 of 6' < /dev/null

mkdir folder
mkfifo pipe
: > empty
head -c -1 week.work > short
expect_sitting folder 2 "folder: it can't be opened" < /dev/null
expect_sitting pipe 2 "pipe: it can't be opened" < /dev/null
expect_sitting missing/week.work 2 "missing/week.work: it can't be created" < /dev/null
expect_sitting empty 2 "empty: it's empty" < /dev/null
expect_sitting short 2 "short: it's cut short" < /dev/null

# This remark is past the limit on a file's size, so only a part of it is written.
printf 'r\n%020000d\na\n' 0 > answers
(ulimit -f 8; code=0; (sitting week.work) < answers 2> err || code=$?; echo "exit $code") | cat > failed
grep -q "the work wasn't saved: week.work" err
grep -q 'Remark: 000' failed
grep -qx 'Matched pairs (1)' failed
grep -qx 'exit 1' failed
echo a | expect_sitting week.work 0 'Matched pairs (2)'
[ "$(grep -c Remark out)" = 0 ]
