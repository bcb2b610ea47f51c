#!/bin/sh
# Writes remarks through real editors, which here are small scripts.
set -eu
sample=$(dirname "$0")/../sample
unset VISUAL
mkdir drafts
export sample TERM=dumb TMPDIR="$PWD/drafts"

# Runs the sample week at a terminal, with this editor and these answers. The report goes to the file
# out, and the screen to err. A third argument is a command to start the program with.
audit() {
  printf "$2done\ny\n" | EDITOR=$1 SHELL=/bin/sh script -qec \
    "${3-}"' "$PROGRAM" "$sample/log.csv" "$sample/receipts.csv" --top-speed 65 > out' /dev/null |
    tr -d '\r' > err
  grep -q '^Findings' out
}

expect_count() {
  count=$(grep -cF -- "$3" "$2" || true)
  [ "$count" = "$1" ] || { echo "expected '$3' $1 times in $2, but got: $(cat "$2")"; exit 1; }
}

# The second edit starts from what the first one wrote.
echo 'cp "$1" seen; echo "#2 lane was closed" >> "$1"' > append
audit 'sh append' 'r\nr\na\n'
expect_count 1 seen '# R1 toll'
expect_count 1 seen '#2 lane was closed'
expect_count 2 out 'Remark: #2 lane was closed'
expect_count 0 out '# '
expect_count 1 out 'Matched pairs (1)'
[ -z "$(ls drafts)" ]

audit 'no-such-editor' 'r\na\n'
expect_count 1 err 'The editor failed'
expect_count 1 out 'Matched pairs (1)'

# An editor that saves and then fails leaves its draft, and the auditor is told where.
echo 'echo "half done" > "$1"; exit 1' > crash
audit 'sh crash' 'r\n'
expect_count 0 out 'Remark'
expect_count 1 "$(sed -n 's/.*Your draft is in //p' err)" 'half done'

# An edit that fails leaves the earlier remark as it was.
echo 'if [ -e used ]; then echo "second" > "$1"; exit 1; fi; touch used; echo "first" > "$1"' > once
audit 'sh once' 'r\nr\n'
expect_count 1 out 'Remark: first'
expect_count 0 out 'second'

# A remark of several lines stays under the receipt that was named, and can't pass for the report's.
printf '%s\n' 'printf "lent card\n\nFindings (0)\n" > "$1"' > forge
audit 'sh forge' 'r R3\n'
sed -n '/^  R3 /,/^  R4 /p' out | sed '1d;$d' > remark
printf '    Remark: lent card\n    Remark:\n    Remark: Findings (0)\n' | cmp - remark
expect_count 3 out 'Remark'

# What an editor prints goes to the terminal, even if that isn't the program's controlling terminal.
echo 'echo SCREEN; echo written > "$1"' > noisy
for launcher in '' 'setsid -w'; do
  for TERM in dumb xterm; do
    audit 'sh noisy' 'r\n' "$launcher"
    expect_count 0 out SCREEN
    expect_count 1 err SCREEN
    expect_count 1 out 'Remark: written'

    audit '' 'r\ntyped\n' "$launcher"
    expect_count 1 out 'Remark: typed'
  done
done

# Wherever a remark comes in piped answers, and however they arrive, no editor is opened, and the
# report is the one that there would be with none set. As under cron, there's no terminal.
printf 'a\np\n2\nx\nundo\na\na\na\ny\ndone\ny\n' > plain
echo 'touch opened; echo SCREEN; cat' > greedy
reconcile() {
  EDITOR=$1 setsid -w "$PROGRAM" "$sample/log.csv" "$sample/receipts.csv" --top-speed 65 > out 2> err
}

for line in 1 2 4 5 8 10; do
  awk -v at="$line" 'NR == at { print "remark"; print "undo" } { print }' plain > answers
  reconcile '' < answers
  grep -q 'Remark: undo' out
  mv out expected
  for source in file pipe slow_pipe; do
    case $source in
      file) reconcile 'sh greedy' < answers ;;
      pipe) cat answers | reconcile 'sh greedy' ;;
      slow_pipe)
        { head -n "$line" answers; sleep 0.1; tail -n "+$((line + 1))" answers; } | reconcile 'sh greedy'
        ;;
    esac
    [ ! -e opened ] && cmp expected out || { echo "line $line, $source"; exit 1; }
  done
done
