// Skipping a receipt, and the order that receipts then come up in.
import server/scenarios { write_file }
import ../fixtures { corrected_receipts }
import ../model { Source }
import ./machine {
  answer, answer_at, command_line, kept_report, kept_sample, only_receipts, outcome, start,
  with_exports,
}

test "the help and the prompt list skip, which is refused with no receipt open" with scenarios {
  with_exports(() => {
    shown = answer("?").stderr
    expect shown.contains("  s  skip ")
    expect shown.contains("\naccept, pick, unexplained, skip, remark, undo, done>\n")

    typed = answer_at(each(Source.terminal, :plain_terminal), "a;a;a;a;a;y;a;s;u")
    expect typed.stderr.contains("No receipt is open.")
    expect typed.stdout == answer("a;a;a;a;a;y").stdout
  })
}

test "skips bring up each open receipt in turn, ask nothing and leave the report alone"
    with scenarios {
  with_exports(() => {
    result = answer("a;x;r;seen;s;s;s;s;s")
    shown = result.stderr.lines().filter(line => line.starts_with("Receipt "))
    expect shown.map(line => line[8..9]).join(" ") == "1 2 3 3 4 5 6 3 4"
    expect result.stderr.contains("R5 is skipped.\n\nReceipt 6 of 6: R6")
    expect result.stdout == answer("a;x;r;seen").stdout
    expect answer("s;done").stderr.contains("Finish, and list 6 open receipts as unexplained?")
  })
}

test "a flagged receipt is skipped with no question, and is listed as not reviewed" with scenarios {
  with_exports(() => {
    result = answer("a;a;a;a;skip;x;done;y")
    expect result.stderr.contains("R5 is skipped.")
    expect result.stdout == """
      Receipt audit for Dana Ruiz
      Top speed 65 mph. Times are UTC-06:00.

      Matched pairs (4)
        R1 toll, Mon 2027-01-04 07:40, Dixon IL
          -> E2 driving, Mon 2027-01-04 06:30 to 09:15, Joliet IL (1 mile off)
        R2 fuel, Mon 2027-01-04 09:25, Walcott IA
          -> E3 on duty, Mon 2027-01-04 09:15 to 09:45, Walcott IA (fits)
        R3 weigh, Mon 2027-01-04 14:10, Avoca IA
          -> E4 driving, Mon 2027-01-04 09:45 to 15:00, Walcott IA (1 mile off)
        R4 fuel, Mon 2027-01-04 16:30, Gretna NE
          -> E5 off duty, Mon 2027-01-04 15:00 to 21:00, Omaha NE (20 miles off)

      Unexplained receipts (2)
        R5 fuel, Mon 2027-01-04 22:15, Kearney NE (not reviewed)
        R6 toll, Mon 2027-01-11 03:00, Topeka KS

      Findings (2)
        Possible falsification: not reviewed
          Receipt R5 fuel, Mon 2027-01-04 22:15, Kearney NE
          Entry E6 sleeper, Mon 2027-01-04 21:00 to Tue 2027-01-05 05:00, Omaha NE
          169 miles from the logged location, 1 h 15 min after it was logged; 65 mph covers 81 miles
        Note: off duty, but within reach
          Receipt R4 fuel, Mon 2027-01-04 16:30, Gretna NE
          Entry E5 off duty, Mon 2027-01-04 15:00 to 21:00, Omaha NE
          20 miles from the logged location, 1 h 30 min after it was logged; 65 mph covers 97 miles

      Not covered by the log (1)
        R6 toll, Mon 2027-01-11 03:00, Topeka KS

      """
  })
}

test "skipped receipts come up again after the others" with scenarios {
  with_exports(() => {
    result = answer("s;s;a;a;a;y;x;x;a;done")
    expect result.stdout == """
      Receipt audit for Dana Ruiz
      Top speed 65 mph. Times are UTC-06:00.

      Matched pairs (4)
        R2 fuel, Mon 2027-01-04 09:25, Walcott IA
          -> E3 on duty, Mon 2027-01-04 09:15 to 09:45, Walcott IA (fits)
        R3 weigh, Mon 2027-01-04 14:10, Avoca IA
          -> E4 driving, Mon 2027-01-04 09:45 to 15:00, Walcott IA (1 mile off)
        R4 fuel, Mon 2027-01-04 16:30, Gretna NE
          -> E5 off duty, Mon 2027-01-04 15:00 to 21:00, Omaha NE (20 miles off)
        R5 fuel, Mon 2027-01-04 22:15, Kearney NE
          -> E6 sleeper, Mon 2027-01-04 21:00 to Tue 2027-01-05 05:00, Omaha NE (169 miles off)

      Unexplained receipts (2)
        R1 toll, Mon 2027-01-04 07:40, Dixon IL
        R6 toll, Mon 2027-01-11 03:00, Topeka KS

      Findings (2)
        Possible falsification: confirmed by the auditor
          Receipt R5 fuel, Mon 2027-01-04 22:15, Kearney NE
          Entry E6 sleeper, Mon 2027-01-04 21:00 to Tue 2027-01-05 05:00, Omaha NE
          169 miles from the logged location, 1 h 15 min after it was logged; 65 mph covers 81 miles
        Note: off duty, but within reach
          Receipt R4 fuel, Mon 2027-01-04 16:30, Gretna NE
          Entry E5 off duty, Mon 2027-01-04 15:00 to 21:00, Omaha NE
          20 miles from the logged location, 1 h 30 min after it was logged; 65 mph covers 97 miles

      Not covered by the log (1)
        R6 toll, Mon 2027-01-11 03:00, Topeka KS

      """
  })
}

test "skipping a receipt again sends it to the back" with scenarios {
  with_exports(receipts: only_receipts("R1 R2 R5"), () => {
    result = answer("s;s;s;s;x;a;n")
    expect result.stdout == """
      Receipt audit for Dana Ruiz
      Top speed 65 mph. Times are UTC-06:00.

      Matched pairs (1)
        R5 fuel, Mon 2027-01-04 22:15, Kearney NE
          -> E6 sleeper, Mon 2027-01-04 21:00 to Tue 2027-01-05 05:00, Omaha NE (169 miles off)

      Unexplained receipts (2)
        R1 toll, Mon 2027-01-04 07:40, Dixon IL (not reviewed)
        R2 fuel, Mon 2027-01-04 09:25, Walcott IA

      Findings (1)
        Possible falsification: dismissed by the auditor
          Receipt R5 fuel, Mon 2027-01-04 22:15, Kearney NE
          Entry E6 sleeper, Mon 2027-01-04 21:00 to Tue 2027-01-05 05:00, Omaha NE
          169 miles from the logged location, 1 h 15 min after it was logged; 65 mph covers 81 miles

      """
  })
}

test "an undo passes over a skip" with scenarios {
  with_exports(receipts: only_receipts("R1 R2 R3"), () => {
    result = answer("a;s;u;x;a")
    expect result.stdout == """
      Receipt audit for Dana Ruiz
      Top speed 65 mph. Times are UTC-06:00.

      Matched pairs (1)
        R3 weigh, Mon 2027-01-04 14:10, Avoca IA
          -> E4 driving, Mon 2027-01-04 09:45 to 15:00, Walcott IA (1 mile off)

      Unexplained receipts (2)
        R1 toll, Mon 2027-01-04 07:40, Dixon IL
        R2 fuel, Mon 2027-01-04 09:25, Walcott IA (not reviewed)

      Findings (0)

      """
  })
}

test "a skipped receipt that's decided and undone still comes after the others" with scenarios {
  with_exports(receipts: only_receipts("R1 R2 R3"), () => {
    result = answer("s;a;a;a;u R2;u R1;x")
    expect result.stdout == """
      Receipt audit for Dana Ruiz
      Top speed 65 mph. Times are UTC-06:00.

      Matched pairs (1)
        R3 weigh, Mon 2027-01-04 14:10, Avoca IA
          -> E4 driving, Mon 2027-01-04 09:45 to 15:00, Walcott IA (1 mile off)

      Unexplained receipts (2)
        R1 toll, Mon 2027-01-04 07:40, Dixon IL (not reviewed)
        R2 fuel, Mon 2027-01-04 09:25, Walcott IA

      Findings (0)

      """
  })
}

test "skipping the only open receipt shows it again, and with none it's refused" with scenarios {
  with_exports(receipts: only_receipts("R5"), () => {
    result = answer("s;Skip;r;Driver called back.;a;y;s;u", exit_code: 1)
    expect result.stderr.contains("line 7: No receipt is open.")
    expect result.stdout == """
      Receipt audit for Dana Ruiz
      Top speed 65 mph. Times are UTC-06:00.

      Matched pairs (1)
        R5 fuel, Mon 2027-01-04 22:15, Kearney NE
          -> E6 sleeper, Mon 2027-01-04 21:00 to Tue 2027-01-05 05:00, Omaha NE (169 miles off)
          Remark: Driver called back.

      Unexplained receipts (0)

      Findings (1)
        Possible falsification: confirmed by the auditor
          Receipt R5 fuel, Mon 2027-01-04 22:15, Kearney NE
          Entry E6 sleeper, Mon 2027-01-04 21:00 to Tue 2027-01-05 05:00, Omaha NE
          169 miles from the logged location, 1 h 15 min after it was logged; 65 mph covers 81 miles
          Remark: Driver called back.

      """
  })
}

test "skip takes no name" with scenarios {
  with_exports(receipts: only_receipts("R1 R2 R3"), () => {
    result = answer("s;a;skip R3;a", exit_code: 1)
    expect result.stderr.contains("line 3: That isn't a command.")
    expect result.stdout == """
      Receipt audit for Dana Ruiz
      Top speed 65 mph. Times are UTC-06:00.

      Matched pairs (1)
        R2 fuel, Mon 2027-01-04 09:25, Walcott IA
          -> E3 on duty, Mon 2027-01-04 09:15 to 09:45, Walcott IA (fits)

      Unexplained receipts (2)
        R1 toll, Mon 2027-01-04 07:40, Dixon IL (not reviewed)
        R3 weigh, Mon 2027-01-04 14:10, Avoca IA (not reviewed)

      Findings (0)

      """
  })
}

// ## With a work file

test "a later sitting goes on past the receipts that were skipped" with scenarios {
  with_exports(() => {
    for command in "s s a s u x a;n".words() { _ = answer(command, kept_sample) }

    last = answer("s;s;p E1", kept_sample)
    expect outcome(last) == "R2=E1 R5=E6 R1 R3 R4 R6"
    expect last.stdout == answer("s;s;a;s;u;x;a;n;s;s;p E1").stdout
  })
}

test "a skip outlasts a sitting without its receipt, and replaces no decision that's set aside"
    with scenarios {
  with_exports(() => {
    write_file("receipts2.csv", corrected_receipts)
    first = answer("s;a;a", kept_sample)

    // R1 is gone, R7 is new and R3 has changed.
    corrected = answer("s;s", command_line(receipts: "receipts2.csv", work: "week.work"))
    expect corrected.stderr.contains("R3 is skipped.")
    expect corrected.stdout.ends_with("  R3 was matched to E4: the receipt has changed\n")

    expect kept_report() == first.stdout
    expect answer("u;a", kept_sample).stdout == answer("s;a;s;a").stdout
  })
}

test "a kill doesn't lose a skip" with scenarios {
  with_exports(() => {
    session = start(:pipe, kept_sample)
    session.type_lines("s")
    session.process.signal(:kill)
    expect session.process.wait_for_exit(10s) is not none
    expect answer("a", kept_sample).stdout == answer("s;a").stdout
  })
}
