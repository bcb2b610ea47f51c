#!/bin/sh
# Audits a week far busier than any real one: a change of status each minute, and 504 receipts.
set -eu

# Odd minutes are off duty. Every receipt is from 30 seconds into one, when 65 mph covers less than
# a mile, and every second receipt is from 6 miles north of where the truck was logged.
awk '
  function at(minute, second) {
    return sprintf("2027-01-%02dT%02d:%02d:%02dZ", 4 + minute / 1440, minute / 60 % 24, minute % 60, second)
  }
  BEGIN {
    print "driver,entry,status,start,end,place,latitude,longitude" > "log.csv"
    print "driver,receipt,kind,time,place,latitude,longitude" > "receipts.csv"
    for (m = 0; m < 10080; m++) {
      print "D,E" m "," (m % 2 ? "off_duty" : "driving") "," at(m, 0) "," at(m + 1, 0) ",,40,-90" > "log.csv"
      if (m % 20 != 1) continue
      is_far = m % 40 == 1
      print "D,R" m ",toll," at(m, 30) ",," (is_far ? 40.1 : 40) ",-90" > "receipts.csv"
      print (is_far ? "accept\nyes" : "accept") > "answers"
    }
  }'

"$PROGRAM" log.csv receipts.csv --top-speed 65 < answers > out 2> err
grep -qx 'Matched pairs (504)' out
grep -qx 'Unexplained receipts (0)' out
[ "$(grep -c 'Possible falsification: confirmed' out)" = 252 ]
[ "$(grep -c 'Note: off duty' out)" = 252 ]

# Each receipt is with the entry of its own minute, which has the same number.
[ "$(awk '/^  R/ { number = substr($1, 2) } /^    -> / && $2 == "E" number' out | wc -l)" -eq 504 ]

# Each far receipt is out of reach of the next entry too.
[ "$(grep -c '^    6 miles from where E[0-9]* began, 30 s before it was logged' out)" = 252 ]

# With the receipts a month late, none is covered or flagged, so the first yes isn't a command.
sed 's/2027-01-/2027-02-/' receipts.csv > late.csv
code=0
{ yes unexplained | head -n 500; cat answers; } |
  "$PROGRAM" log.csv late.csv --top-speed 65 > out 2> err || code=$?
[ "$code" = 1 ]
grep -q "line 502: That isn't a command" err
grep -qx 'Matched pairs (1)' out
grep -qx 'Not covered by the log (504)' out

# The same answers in two sittings give the same report. The late receipts set every decision aside,
# and destroy none.
"$PROGRAM" log.csv receipts.csv --top-speed 65 < answers > expected 2> err
sitting() { "$PROGRAM" log.csv "$1" --top-speed "$2" --work week.work > out 2> err; }
head -n 300 answers | sitting receipts.csv 65
tail -n +301 answers | sitting receipts.csv 65
cmp expected out
sitting late.csv 65 < /dev/null
[ "$(grep -c ': the receipt has changed$' out)" = 504 ]
sitting receipts.csv 66 < /dev/null
[ "$(grep -c 'with its flag confirmed: its flag has changed$' out)" = 252 ]
grep -qx 'Matched pairs (252)' out
sitting receipts.csv 65 < /dev/null
cmp expected out

# Skips bring up all 504 receipts in turn, across sittings too. After two whole rounds, the same
# answers still give the same report.
rm week.work
yes skip | head -n 700 | sitting receipts.csv 65
mv err skipped
{ yes skip | head -n 308; cat answers; } | sitting receipts.csv 65
cmp expected out
tail -n +2 receipts.csv | cut -d , -f 2 > round
cat round round > rounds
sed -n 's/ is skipped\.$//p' skipped err | cmp rounds -
