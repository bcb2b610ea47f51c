import ./decisions { Review }
import ./exports
import ./fixtures { sample_log, sample_receipts, sample_week }

test "a report on a week that was partly reviewed" {
  var partial = Audit.new(sample_week(), 65)
  receipts = partial.week.receipts.ids()
  entries = partial.week.entries.ids()
  partial.decide(receipts[0], entries[1], :unreviewed)
  partial.decide(receipts[1], entries[2], :unreviewed)
  partial.decide(receipts[2], none, :unreviewed)
  partial.decide(receipts[4], entries[5], :confirmed)
  expect render(partial) == """
    Receipt audit for Dana Ruiz
    Top speed 65 mph. Times are UTC-06:00.

    Matched pairs (3)
      R1 toll, Mon 2027-01-04 07:40, Dixon IL
        -> E2 driving, Mon 2027-01-04 06:30 to 09:15, Joliet IL (1 mile off)
      R2 fuel, Mon 2027-01-04 09:25, Walcott IA
        -> E3 on duty, Mon 2027-01-04 09:15 to 09:45, Walcott IA (fits)
      R5 fuel, Mon 2027-01-04 22:15, Kearney NE
        -> E6 sleeper, Mon 2027-01-04 21:00 to Tue 2027-01-05 05:00, Omaha NE (169 miles off)

    Unexplained receipts (3)
      R3 weigh, Mon 2027-01-04 14:10, Avoca IA
      R4 fuel, Mon 2027-01-04 16:30, Gretna NE (not reviewed)
      R6 toll, Mon 2027-01-11 03:00, Topeka KS (not reviewed)

    Findings (2)
      Possible falsification: confirmed by the auditor
        Receipt R5 fuel, Mon 2027-01-04 22:15, Kearney NE
        Entry E6 sleeper, Mon 2027-01-04 21:00 to Tue 2027-01-05 05:00, Omaha NE
        169 miles from the logged location, 1 h 15 min after it was logged; 65 mph covers 81 miles
      Note: off duty, but within reach
        Receipt R4 fuel, Mon 2027-01-04 16:30, Gretna NE
        Entry E5 off duty, Mon 2027-01-04 15:00 to 21:00, Omaha NE
        20 miles from the logged location, 1 h 30 min after it was logged; 65 mph covers 97 miles

    Not covered by the log (1)
      R6 toll, Mon 2027-01-11 03:00, Topeka KS

    """
}

test "no decision hides a flag, or moves it to another entry" {
  var hiding = Audit.new(sample_week(), 65)
  review = each(Review.all)
  entry = if each(true, false) { some(hiding.week.entries.id_at(6)) } else { none }
  hiding.decide(hiding.week.receipts.id_at(4), entry, review)
  answer = if review is :unreviewed { "not reviewed" } else { "{review.name} by the auditor" }
  expect render(hiding).contains(
    "Possible falsification: {answer}\n"
      + "    Receipt R5 fuel, Mon 2027-01-04 22:15, Kearney NE\n    Entry E6 sleeper"
  )
}

test "the next entry's name can't break the second gap's line" {
  log = sample_log.replace("E7", "\"E\n7\"")
  receipts = sample_receipts.replace("2027-01-04T22:15", "2027-01-05T04:59")
  expect render(Audit.new(exports.read_week(log, receipts), 65)).contains(
    "\n    169 miles from where E\u{fffd}7 began, 1 min before it was logged; 65 mph covers 1 mile\n"
  )
}
