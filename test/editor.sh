#!/bin/sh
# Writes remarks through real editors, which here are small scripts.
set -eu
sample=$(dirname "$0")/../sample
unset VISUAL
mkdir drafts

# Runs the sample week with this editor and these answers.
audit() {
  printf "$2" | EDITOR=$1 TMPDIR=$PWD/drafts \
    "$PROGRAM" "$sample/log.csv" "$sample/receipts.csv" --top-speed 65 > out 2> err
}

expect_count() {
  count=$(grep -cF -- "$3" "$2" || true)
  [ "$count" = "$1" ] || { echo "expected '$3' $1 times in $2, but got: $(cat "$2")"; exit 1; }
}

# The second edit starts from what the first one wrote.
echo 'cp "$1" seen; echo "#2 lane was closed" >> "$1"' > append
audit 'sh append' 'r\nr\na\n'
expect_count 1 seen '# R1 toll'
expect_count 1 seen '#2 lane was closed'
expect_count 2 out 'Remark: #2 lane was closed'
expect_count 0 out '# '
expect_count 1 out 'Matched pairs (1)'
[ -z "$(ls drafts)" ]

audit 'no-such-editor' 'r\na\n'
expect_count 1 err 'The editor failed'
expect_count 1 out 'Matched pairs (1)'

# An editor that saves and then fails leaves its draft, and the auditor is told where.
echo 'echo "half done" > "$1"; exit 1' > crash
audit 'sh crash' 'r\n'
expect_count 0 out 'Remark'
expect_count 1 "$(sed -n 's/.*Your draft is in //p' err)" 'half done'

# An edit that fails leaves the earlier remark as it was.
echo 'if [ -e used ]; then echo "second" > "$1"; exit 1; fi; touch used; echo "first" > "$1"' > once
audit 'sh once' 'r\nr\n'
expect_count 1 out 'Remark: first'
expect_count 0 out 'second'

# A remark of several lines stays under the receipt that was named, and can't pass for the report's.
printf '%s\n' 'printf "lent card\n\nFindings (0)\n" > "$1"' > forge
audit 'sh forge' 'r R3\n'
sed -n '/^  R3 /,/^  R4 /p' out | sed '1d;$d' > remark
printf '    Remark: lent card\n    Remark:\n    Remark: Findings (0)\n' | cmp - remark
expect_count 3 out 'Remark'

# An editor reads keys from its input, but the answers that follow aren't meant for it.
echo 'cat > keys' > greedy
audit 'sh greedy' 'a\nr\na\na\na\na\ny\nx\ndone\n'
expect_count 1 out 'Matched pairs (5)'
expect_count 1 out 'falsification: confirmed'

# Wherever a remark comes, however much the editor reads and however the answers arrive, the editor
# gets none of them, and the report is the one that there would have been without it.
printf 'a\np\n2\nx\nundo\na\na\na\ny\ndone\ny\n' > plain
audit true "$(cat plain)"
mv out expected
reconcile() { "$PROGRAM" "$sample/log.csv" "$sample/receipts.csv" --top-speed 65 > out 2> err; }
export EDITOR='sh reader' TMPDIR="$PWD/drafts"
for reader in 'dd bs=1 count=1' 'head -n 1' cat; do
  echo "$reader > keys" > reader
  for line in 1 2 4 5 8 10; do
    awk -v at="$line" 'NR == at { print "remark" } { print }' plain > answers
    for source in file pipe slow_pipe; do
      rm keys
      case $source in
        file) reconcile < answers ;;
        pipe) cat answers | reconcile ;;
        slow_pipe) { head -n "$line" answers; sleep 0.1; tail -n "+$((line + 1))" answers; } | reconcile ;;
      esac
      cmp /dev/null keys && cmp expected out || { echo "$reader, line $line, $source"; exit 1; }
    done
  done
done

# With no terminal, as under cron, no editor writes on the report.
echo 'echo SCREEN' > noisy
printf 'r\na\n' | EDITOR='sh noisy' setsid -w "$PROGRAM" "$sample/log.csv" "$sample/receipts.csv" \
  --top-speed 65 > out 2> err
expect_count 0 out SCREEN

# Nor does one at a terminal, even if that isn't the program's controlling terminal, as under su -c.
export sample
for launcher in '' 'setsid -w'; do
  for term in dumb xterm; do
    printf 'r\ndone\ny\n' | TERM=$term EDITOR='sh noisy' SHELL=/bin/sh script -qec \
      "$launcher"' "$PROGRAM" "$sample/log.csv" "$sample/receipts.csv" --top-speed 65 > out' \
      /dev/null > screen
    expect_count 0 out SCREEN
    expect_count 1 screen SCREEN
  done
done
