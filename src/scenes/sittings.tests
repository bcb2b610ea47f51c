// Going on with an audit, when the exports or the top speed may have changed.
import server/scenarios { write_file }
import ../fixtures { corrected_log, corrected_receipts, sample_log }
import ./machine { answer, command_line, kept_report, kept_sample, only_receipts, with_exports }

test "an audit goes on through corrected exports and another top speed" with scenarios {
  with_exports(() => {
    write_file("log2.csv", corrected_log)
    write_file("receipts2.csv", corrected_receipts)

    first = answer("r;Billed by plate.;a;a;p E5;r R5;Driver asked to explain.;done;y", kept_sample)
    expect first.stdout == """
      Receipt audit for Dana Ruiz
      Top speed 65 mph. Times are UTC-06:00.

      Matched pairs (3)
        R1 toll, Mon 2027-01-04 07:40, Dixon IL
          -> E2 driving, Mon 2027-01-04 06:30 to 09:15, Joliet IL (1 mile off)
          Remark: Billed by plate.
        R2 fuel, Mon 2027-01-04 09:25, Walcott IA
          -> E3 on duty, Mon 2027-01-04 09:15 to 09:45, Walcott IA (fits)
        R3 weigh, Mon 2027-01-04 14:10, Avoca IA
          -> E5 off duty, Mon 2027-01-04 15:00 to 21:00, Omaha NE (50 min and 35 miles off)

      Unexplained receipts (3)
        R4 fuel, Mon 2027-01-04 16:30, Gretna NE (not reviewed)
        R5 fuel, Mon 2027-01-04 22:15, Kearney NE (not reviewed)
          Remark: Driver asked to explain.
        R6 toll, Mon 2027-01-11 03:00, Topeka KS (not reviewed)

      Findings (2)
        Possible falsification: not reviewed
          Receipt R5 fuel, Mon 2027-01-04 22:15, Kearney NE
          Entry E6 sleeper, Mon 2027-01-04 21:00 to Tue 2027-01-05 05:00, Omaha NE
          169 miles from the logged location, 1 h 15 min after it was logged; 65 mph covers 81 miles
          Remark: Driver asked to explain.
        Note: off duty, but within reach
          Receipt R4 fuel, Mon 2027-01-04 16:30, Gretna NE
          Entry E5 off duty, Mon 2027-01-04 15:00 to 21:00, Omaha NE
          20 miles from the logged location, 1 h 30 min after it was logged; 65 mph covers 97 miles

      Not covered by the log (1)
        R6 toll, Mon 2027-01-11 03:00, Topeka KS

      """

    // The undo reaches into the first sitting, and the bad line keeps the last one from being read.
    broken_off = answer("u;a;a;a;y;x;oops;u", kept_sample, exit_code: 1)
    expect broken_off.stderr.contains("line 7")
    expect broken_off.stdout == """
      Receipt audit for Dana Ruiz
      Top speed 65 mph. Times are UTC-06:00.

      Matched pairs (5)
        R1 toll, Mon 2027-01-04 07:40, Dixon IL
          -> E2 driving, Mon 2027-01-04 06:30 to 09:15, Joliet IL (1 mile off)
          Remark: Billed by plate.
        R2 fuel, Mon 2027-01-04 09:25, Walcott IA
          -> E3 on duty, Mon 2027-01-04 09:15 to 09:45, Walcott IA (fits)
        R3 weigh, Mon 2027-01-04 14:10, Avoca IA
          -> E4 driving, Mon 2027-01-04 09:45 to 15:00, Walcott IA (1 mile off)
        R4 fuel, Mon 2027-01-04 16:30, Gretna NE
          -> E5 off duty, Mon 2027-01-04 15:00 to 21:00, Omaha NE (20 miles off)
        R5 fuel, Mon 2027-01-04 22:15, Kearney NE
          -> E6 sleeper, Mon 2027-01-04 21:00 to Tue 2027-01-05 05:00, Omaha NE (169 miles off)
          Remark: Driver asked to explain.

      Unexplained receipts (1)
        R6 toll, Mon 2027-01-11 03:00, Topeka KS

      Findings (2)
        Possible falsification: confirmed by the auditor
          Receipt R5 fuel, Mon 2027-01-04 22:15, Kearney NE
          Entry E6 sleeper, Mon 2027-01-04 21:00 to Tue 2027-01-05 05:00, Omaha NE
          169 miles from the logged location, 1 h 15 min after it was logged; 65 mph covers 81 miles
          Remark: Driver asked to explain.
        Note: off duty, but within reach
          Receipt R4 fuel, Mon 2027-01-04 16:30, Gretna NE
          Entry E5 off duty, Mon 2027-01-04 15:00 to 21:00, Omaha NE
          20 miles from the logged location, 1 h 30 min after it was logged; 65 mph covers 97 miles

      Not covered by the log (1)
        R6 toll, Mon 2027-01-11 03:00, Topeka KS

      """

    // Only R2's and R4's decisions still stand, so the undo takes back R4's.
    corrected =
      answer("u;a", command_line(log: "log2.csv", receipts: "receipts2.csv", work: "week.work"))
    expect corrected.stderr.contains("Avoca IA\n  R3 was matched to E4: the receipt has changed\n")
    expect corrected.stdout == """
      Receipt audit for Dana Ruiz
      Top speed 65 mph. Times are UTC-06:00.

      Matched pairs (2)
        R7 toll, Mon 2027-01-04 07:05, Aurora IL
          -> E2 driving, Mon 2027-01-04 06:30 to 09:15, Joliet IL (5 miles off)
        R2 fuel, Mon 2027-01-04 09:25, Walcott IA
          -> E3 on duty, Mon 2027-01-04 09:15 to 09:45, Walcott IA (fits)

      Unexplained receipts (4)
        R3 weigh, Mon 2027-01-04 14:20, Avoca IA (not reviewed)
        R4 fuel, Mon 2027-01-04 16:30, Gretna NE (not reviewed)
        R5 fuel, Mon 2027-01-04 22:15, Kearney NE (not reviewed)
          Remark: Driver asked to explain.
        R6 toll, Mon 2027-01-11 03:00, Topeka KS (not reviewed)

      Findings (1)
        Note: off duty, but within reach
          Receipt R4 fuel, Mon 2027-01-04 16:30, Gretna NE
          Entry E5 off duty, Mon 2027-01-04 15:00 to 21:00, Omaha NE
          20 miles from the logged location, 1 h 30 min after it was logged; 65 mph covers 97 miles

      Decisions set aside (4)
        R1 was matched to E2: the receipt is gone
        R3 was matched to E4: the receipt has changed
        R5 was matched to E6, with its flag confirmed: the log has changed
        R6 was unexplained: the log has changed

      """

    // The old exports bring back what was set aside. The undo takes back R6's, which was the
    // latest.
    restored = answer("u;a", kept_sample)
    expect restored.stdout == """
      Receipt audit for Dana Ruiz
      Top speed 65 mph. Times are UTC-06:00.

      Matched pairs (5)
        R1 toll, Mon 2027-01-04 07:40, Dixon IL
          -> E2 driving, Mon 2027-01-04 06:30 to 09:15, Joliet IL (1 mile off)
          Remark: Billed by plate.
        R2 fuel, Mon 2027-01-04 09:25, Walcott IA
          -> E3 on duty, Mon 2027-01-04 09:15 to 09:45, Walcott IA (fits)
        R3 weigh, Mon 2027-01-04 14:10, Avoca IA
          -> E4 driving, Mon 2027-01-04 09:45 to 15:00, Walcott IA (1 mile off)
        R4 fuel, Mon 2027-01-04 16:30, Gretna NE
          -> E5 off duty, Mon 2027-01-04 15:00 to 21:00, Omaha NE (20 miles off)
        R5 fuel, Mon 2027-01-04 22:15, Kearney NE
          -> E6 sleeper, Mon 2027-01-04 21:00 to Tue 2027-01-05 05:00, Omaha NE (169 miles off)
          Remark: Driver asked to explain.

      Unexplained receipts (1)
        R6 toll, Mon 2027-01-11 03:00, Topeka KS (not reviewed)

      Findings (2)
        Possible falsification: confirmed by the auditor
          Receipt R5 fuel, Mon 2027-01-04 22:15, Kearney NE
          Entry E6 sleeper, Mon 2027-01-04 21:00 to Tue 2027-01-05 05:00, Omaha NE
          169 miles from the logged location, 1 h 15 min after it was logged; 65 mph covers 81 miles
          Remark: Driver asked to explain.
        Note: off duty, but within reach
          Receipt R4 fuel, Mon 2027-01-04 16:30, Gretna NE
          Entry E5 off duty, Mon 2027-01-04 15:00 to 21:00, Omaha NE
          20 miles from the logged location, 1 h 30 min after it was logged; 65 mph covers 97 miles

      Not covered by the log (1)
        R6 toll, Mon 2027-01-11 03:00, Topeka KS

      Decisions set aside (1)
        R7 was matched to E2: the receipt is gone

      """

    // R5's old decision is replaced, though the new one is undone.
    slower = answer("a;n;x;n;u", command_line(top_speed: 10, work: "week.work"))
    expect slower.stdout == """
      Receipt audit for Dana Ruiz
      Top speed 10 mph. Times are UTC-06:00.

      Matched pairs (4)
        R1 toll, Mon 2027-01-04 07:40, Dixon IL
          -> E2 driving, Mon 2027-01-04 06:30 to 09:15, Joliet IL (1 mile off)
          Remark: Billed by plate.
        R2 fuel, Mon 2027-01-04 09:25, Walcott IA
          -> E3 on duty, Mon 2027-01-04 09:15 to 09:45, Walcott IA (fits)
        R3 weigh, Mon 2027-01-04 14:10, Avoca IA
          -> E4 driving, Mon 2027-01-04 09:45 to 15:00, Walcott IA (1 mile off)
        R4 fuel, Mon 2027-01-04 16:30, Gretna NE
          -> E5 off duty, Mon 2027-01-04 15:00 to 21:00, Omaha NE (20 miles off)

      Unexplained receipts (2)
        R5 fuel, Mon 2027-01-04 22:15, Kearney NE (not reviewed)
          Remark: Driver asked to explain.
        R6 toll, Mon 2027-01-11 03:00, Topeka KS (not reviewed)

      Findings (2)
        Possible falsification: dismissed by the auditor
          Receipt R4 fuel, Mon 2027-01-04 16:30, Gretna NE
          Entry E5 off duty, Mon 2027-01-04 15:00 to 21:00, Omaha NE
          20 miles from the logged location, 1 h 30 min after it was logged; 10 mph covers 15 miles
        Possible falsification: not reviewed
          Receipt R5 fuel, Mon 2027-01-04 22:15, Kearney NE
          Entry E6 sleeper, Mon 2027-01-04 21:00 to Tue 2027-01-05 05:00, Omaha NE
          169 miles from the logged location, 1 h 15 min after it was logged; 10 mph covers 12 miles
          169 miles from where E7 began, 6 h 45 min before it was logged; 10 mph covers 67 miles
          Remark: Driver asked to explain.

      Not covered by the log (1)
        R6 toll, Mon 2027-01-11 03:00, Topeka KS

      Decisions set aside (1)
        R7 was matched to E2: the receipt is gone

      """

    last = answer("", kept_sample)
    expect last.stdout == """
      Receipt audit for Dana Ruiz
      Top speed 65 mph. Times are UTC-06:00.

      Matched pairs (3)
        R1 toll, Mon 2027-01-04 07:40, Dixon IL
          -> E2 driving, Mon 2027-01-04 06:30 to 09:15, Joliet IL (1 mile off)
          Remark: Billed by plate.
        R2 fuel, Mon 2027-01-04 09:25, Walcott IA
          -> E3 on duty, Mon 2027-01-04 09:15 to 09:45, Walcott IA (fits)
        R3 weigh, Mon 2027-01-04 14:10, Avoca IA
          -> E4 driving, Mon 2027-01-04 09:45 to 15:00, Walcott IA (1 mile off)

      Unexplained receipts (3)
        R4 fuel, Mon 2027-01-04 16:30, Gretna NE (not reviewed)
        R5 fuel, Mon 2027-01-04 22:15, Kearney NE (not reviewed)
          Remark: Driver asked to explain.
        R6 toll, Mon 2027-01-11 03:00, Topeka KS (not reviewed)

      Findings (2)
        Possible falsification: not reviewed
          Receipt R5 fuel, Mon 2027-01-04 22:15, Kearney NE
          Entry E6 sleeper, Mon 2027-01-04 21:00 to Tue 2027-01-05 05:00, Omaha NE
          169 miles from the logged location, 1 h 15 min after it was logged; 65 mph covers 81 miles
          Remark: Driver asked to explain.
        Note: off duty, but within reach
          Receipt R4 fuel, Mon 2027-01-04 16:30, Gretna NE
          Entry E5 off duty, Mon 2027-01-04 15:00 to 21:00, Omaha NE
          20 miles from the logged location, 1 h 30 min after it was logged; 65 mph covers 97 miles

      Not covered by the log (1)
        R6 toll, Mon 2027-01-11 03:00, Topeka KS

      Decisions set aside (2)
        R7 was matched to E2: the receipt is gone
        R4 was matched to E5, with its flag dismissed: its flag has changed

      """
  })
}

test "a match to a drive stands if the next entry moves, and is measured on the new route"
    with scenarios {
  with_exports(() => {
    first = answer("a", kept_sample)
    write_file(
      "log.csv",
      sample_log.replace("09:45:00-06:00,Walcott IA,41.618", "09:45:00-06:00,,35"),
    )
    expect kept_report() == answer("p E2").stdout and kept_report() != first.stdout
  })
}

test "a renumbered receipt is a new one, and its remark and skip come back with its old number"
    with scenarios {
  receipts = only_receipts("R1 R2 R3 R5")
  with_exports(receipts: receipts, () => {
    write_file("renumbered.csv", receipts.replace("R1", "R9"))
    expect answer("r;Billed by plate.;s;s;s;a", kept_sample).stdout == """
      Receipt audit for Dana Ruiz
      Top speed 65 mph. Times are UTC-06:00.

      Matched pairs (1)
        R5 fuel, Mon 2027-01-04 22:15, Kearney NE
          -> E6 sleeper, Mon 2027-01-04 21:00 to Tue 2027-01-05 05:00, Omaha NE (169 miles off)

      Unexplained receipts (3)
        R1 toll, Mon 2027-01-04 07:40, Dixon IL (not reviewed)
          Remark: Billed by plate.
        R2 fuel, Mon 2027-01-04 09:25, Walcott IA (not reviewed)
        R3 weigh, Mon 2027-01-04 14:10, Avoca IA (not reviewed)

      Findings (1)
        Possible falsification: not reviewed
          Receipt R5 fuel, Mon 2027-01-04 22:15, Kearney NE
          Entry E6 sleeper, Mon 2027-01-04 21:00 to Tue 2027-01-05 05:00, Omaha NE
          169 miles from the logged location, 1 h 15 min after it was logged; 65 mph covers 81 miles

      """

    renumbered = answer("s;x", command_line(receipts: "renumbered.csv", work: "week.work"))
    expect renumbered.stdout == """
      Receipt audit for Dana Ruiz
      Top speed 65 mph. Times are UTC-06:00.

      Matched pairs (1)
        R5 fuel, Mon 2027-01-04 22:15, Kearney NE
          -> E6 sleeper, Mon 2027-01-04 21:00 to Tue 2027-01-05 05:00, Omaha NE (169 miles off)

      Unexplained receipts (3)
        R9 toll, Mon 2027-01-04 07:40, Dixon IL (not reviewed)
        R2 fuel, Mon 2027-01-04 09:25, Walcott IA
        R3 weigh, Mon 2027-01-04 14:10, Avoca IA (not reviewed)

      Findings (1)
        Possible falsification: not reviewed
          Receipt R5 fuel, Mon 2027-01-04 22:15, Kearney NE
          Entry E6 sleeper, Mon 2027-01-04 21:00 to Tue 2027-01-05 05:00, Omaha NE
          169 miles from the logged location, 1 h 15 min after it was logged; 65 mph covers 81 miles

      """

    expect answer("a", kept_sample).stdout == """
      Receipt audit for Dana Ruiz
      Top speed 65 mph. Times are UTC-06:00.

      Matched pairs (2)
        R1 toll, Mon 2027-01-04 07:40, Dixon IL
          -> E2 driving, Mon 2027-01-04 06:30 to 09:15, Joliet IL (1 mile off)
          Remark: Billed by plate.
        R5 fuel, Mon 2027-01-04 22:15, Kearney NE
          -> E6 sleeper, Mon 2027-01-04 21:00 to Tue 2027-01-05 05:00, Omaha NE (169 miles off)

      Unexplained receipts (2)
        R2 fuel, Mon 2027-01-04 09:25, Walcott IA
        R3 weigh, Mon 2027-01-04 14:10, Avoca IA (not reviewed)

      Findings (1)
        Possible falsification: not reviewed
          Receipt R5 fuel, Mon 2027-01-04 22:15, Kearney NE
          Entry E6 sleeper, Mon 2027-01-04 21:00 to Tue 2027-01-05 05:00, Omaha NE
          169 miles from the logged location, 1 h 15 min after it was logged; 65 mph covers 81 miles

      """
  })
}
