// Flags, notes, the question about a flag, and receipts that the log doesn't cover.
import server/scenarios
import ../fixtures { night_in_omaha }
import ./machine { answer, answer_at, command_line, log_of, outcome, receipts_of, with_exports }

test "a receipt that nobody reviewed is unexplained, and its flag is still reported"
    with scenarios {
  with_exports(() => {
    result = answer("")
    expect result.stdout.contains("Matched pairs (0)\n\nUnexplained receipts (6)\n")
    expect result.stdout.contains("Findings (2)\n  Possible falsification: not reviewed\n")
  })
}

test "a flag needs a yes or a no, and is asked about again after an undo" with scenarios {
  with_exports(() => {
    expect answer("a;a;a;a;x;;no").stdout.contains("falsification: dismissed")
    expect answer_at(:plain_terminal, "a;a;a;a;x;;a;no").stdout.contains("falsification: dismissed")
    expect answer("a;a;a;a;a;y;undo").stdout.contains("falsification: not reviewed")
    expect answer("a;a;a;a;a;n;undo;a;y").stdout.contains("falsification: confirmed")
  })
}

test "a match is kept if the input ends at the question about its flag" with scenarios {
  with_exports(() => {
    result = answer("x;x;x;x;a")
    expect outcome(result) == "R5=E6 R1 R2 R3 R4 R6"
    expect result.stdout.contains("falsification: not reviewed")
  })
}

test "a receipt that the truck couldn't get back from is flagged" with scenarios {
  receipts = """
    Dana Ruiz,R1,fuel,2027-01-05T04:59:00-06:00,Ogallala NE,41.128,-101.72
    """
  with_exports(log_of(night_in_omaha), receipts_of(receipts), () => {
    result = answer("r;Card was lent.;x;y;done")
    expect result.stdout == """
      Receipt audit for Dana Ruiz
      Top speed 65 mph. Times are UTC-06:00.

      Matched pairs (0)

      Unexplained receipts (1)
        R1 fuel, Tue 2027-01-05 04:59, Ogallala NE
          Remark: Card was lent.

      Findings (1)
        Possible falsification: confirmed by the auditor
          Receipt R1 fuel, Tue 2027-01-05 04:59, Ogallala NE
          Entry E2 sleeper, Mon 2027-01-04 21:00 to Tue 2027-01-05 05:00, Omaha NE
          300 miles from the logged location, 7 h 59 min after it was logged; 65 mph covers 518 miles
          300 miles from where E3 began, 1 min before it was logged; 65 mph covers 1 mile
          Remark: Card was lent.

      """
  })
}

test "the second gap has a line exactly when it's out of reach" with scenarios {
  receipts = """
    Dana Ruiz,R1,fuel,2027-01-05T04:40:00-06:00,Gretna NE,41.09,-96.25
    Dana Ruiz,R2,toll,2027-01-05T04:40:01-06:00,Gretna NE,41.09,-96.25
    Dana Ruiz,R3,fuel,2027-01-05T01:00:00-06:00,Ogallala NE,41.128,-101.72
    Dana Ruiz,R4,weigh,2027-01-05T04:59:59-06:00,Omaha NE,41.26,-95.935
    """
  with_exports(log_of(night_in_omaha), receipts_of(receipts), () => {
    result = answer("x;n;a;a;y;a;done", command_line(top_speed: 60))
    expect result.stdout == """
      Receipt audit for Dana Ruiz
      Top speed 60 mph. Times are UTC-06:00.

      Matched pairs (3)
        R1 fuel, Tue 2027-01-05 04:40, Gretna NE
          -> E2 sleeper, Mon 2027-01-04 21:00 to Tue 2027-01-05 05:00, Omaha NE (20 miles off)
        R2 toll, Tue 2027-01-05 04:40:01, Gretna NE
          -> E2 sleeper, Mon 2027-01-04 21:00 to Tue 2027-01-05 05:00, Omaha NE (20 miles off)
        R4 weigh, Tue 2027-01-05 04:59:59, Omaha NE
          -> E2 sleeper, Mon 2027-01-04 21:00 to Tue 2027-01-05 05:00, Omaha NE (fits)

      Unexplained receipts (1)
        R3 fuel, Tue 2027-01-05 01:00, Ogallala NE

      Findings (4)
        Possible falsification: dismissed by the auditor
          Receipt R3 fuel, Tue 2027-01-05 01:00, Ogallala NE
          Entry E2 sleeper, Mon 2027-01-04 21:00 to Tue 2027-01-05 05:00, Omaha NE
          300 miles from the logged location, 4 h after it was logged; 60 mph covers 240 miles
          300 miles from where E3 began, 4 h before it was logged; 60 mph covers 240 miles
        Possible falsification: confirmed by the auditor
          Receipt R2 toll, Tue 2027-01-05 04:40:01, Gretna NE
          Entry E2 sleeper, Mon 2027-01-04 21:00 to Tue 2027-01-05 05:00, Omaha NE
          20 miles from the logged location, 7 h 40 min 1 s after it was logged; 60 mph covers 460 miles
          20 miles from where E3 began, 19 min 59 s before it was logged; 60 mph covers 19 miles
        Note: off duty, but within reach
          Receipt R1 fuel, Tue 2027-01-05 04:40, Gretna NE
          Entry E2 sleeper, Mon 2027-01-04 21:00 to Tue 2027-01-05 05:00, Omaha NE
          20 miles from the logged location, 7 h 40 min after it was logged; 60 mph covers 460 miles
        Note: off duty, but within reach
          Receipt R4 weigh, Tue 2027-01-05 04:59:59, Omaha NE
          Entry E2 sleeper, Mon 2027-01-04 21:00 to Tue 2027-01-05 05:00, Omaha NE
          0 miles from the logged location, 7 h 59 min 59 s after it was logged; 60 mph covers 479 miles

      """
  })
}

test "another week's receipts don't look like a clean audit" with scenarios {
  receipts = """
    Dana Ruiz,R1,fuel,2027-01-18T22:15:00-06:00,Kearney NE,40.67,-99.084
    Dana Ruiz,R2,toll,2027-01-18T16:30:00-06:00,,41.09,-96.25
    """
  with_exports(log_of(night_in_omaha), receipts_of(receipts), () => {
    result = answer("x")
    expect result.stdout == """
      Receipt audit for Dana Ruiz
      Top speed 65 mph. Times are UTC-06:00.

      Matched pairs (0)

      Unexplained receipts (2)
        R2 toll, Mon 2027-01-18 16:30
        R1 fuel, Mon 2027-01-18 22:15, Kearney NE (not reviewed)

      Findings (0)

      Not covered by the log (2)
        R2 toll, Mon 2027-01-18 16:30
        R1 fuel, Mon 2027-01-18 22:15, Kearney NE

      """
  })
}

test "a hole in the log covers no receipt, and a second gap runs across it" with scenarios {
  entries = """
    Dana Ruiz,E1,off_duty,2027-01-04T18:00:00-06:00,2027-01-05T04:00:00-06:00,Omaha NE,41.257,-95.935
    Dana Ruiz,E2,sleeper,2027-01-05T06:00:00-06:00,2027-01-05T16:00:00-06:00,North Platte NE,41.124,-100.765
    """
  receipts = """
    Dana Ruiz,R1,fuel,2027-01-05T02:00:00-06:00,Omaha NE,41.257,-95.935
    Dana Ruiz,R2,fuel,2027-01-05T03:00:00-06:00,Omaha NE,41.257,-95.935
    Dana Ruiz,R3,toll,2027-01-05T04:00:00-06:00,York NE,40.868,-97.592
    Dana Ruiz,R4,fuel,2027-01-05T15:59:00-06:00,Omaha NE,41.257,-95.935
    """
  with_exports(log_of(entries), receipts_of(receipts), () => {
    result = answer("a;a;y;r;Not logged.;p E1;x")
    expect result.stdout == """
      Receipt audit for Dana Ruiz
      Top speed 65 mph. Times are UTC-06:00.

      Matched pairs (3)
        R1 fuel, Tue 2027-01-05 02:00, Omaha NE
          -> E1 off duty, Mon 2027-01-04 18:00 to Tue 2027-01-05 04:00, Omaha NE (fits)
        R2 fuel, Tue 2027-01-05 03:00, Omaha NE
          -> E1 off duty, Mon 2027-01-04 18:00 to Tue 2027-01-05 04:00, Omaha NE (fits)
        R3 toll, Tue 2027-01-05 04:00, York NE
          -> E1 off duty, Mon 2027-01-04 18:00 to Tue 2027-01-05 04:00, Omaha NE (90 miles off)
          Remark: Not logged.

      Unexplained receipts (1)
        R4 fuel, Tue 2027-01-05 15:59, Omaha NE

      Findings (3)
        Possible falsification: confirmed by the auditor
          Receipt R2 fuel, Tue 2027-01-05 03:00, Omaha NE
          Entry E1 off duty, Mon 2027-01-04 18:00 to Tue 2027-01-05 04:00, Omaha NE
          0 miles from the logged location, 9 h after it was logged; 65 mph covers 585 miles
          251 miles from where E2 began, 3 h before it was logged; 65 mph covers 195 miles
        Note: off duty, but within reach
          Receipt R1 fuel, Tue 2027-01-05 02:00, Omaha NE
          Entry E1 off duty, Mon 2027-01-04 18:00 to Tue 2027-01-05 04:00, Omaha NE
          0 miles from the logged location, 8 h after it was logged; 65 mph covers 520 miles
        Note: off duty, but within reach
          Receipt R4 fuel, Tue 2027-01-05 15:59, Omaha NE
          Entry E2 sleeper, Tue 2027-01-05 06:00 to 16:00, North Platte NE
          251 miles from the logged location, 9 h 59 min after it was logged; 65 mph covers 648 miles

      Not covered by the log (1)
        R3 toll, Tue 2027-01-05 04:00, York NE

      """
  })
}
