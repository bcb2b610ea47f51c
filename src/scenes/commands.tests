// Accepting, undoing, finishing and asking for help, from a pipe and at a terminal.
import server/scenarios
import ../fixtures { sample_receipts }
import ../model { Source }
import ./machine { answer, answer_at, log_of, outcome, receipts_of, start, with_exports }

test "accepting every proposal matches each receipt to its best entry" with scenarios {
  with_exports(() => {
    result = answer("a;a;a;a;a;y;a;done")
    expect outcome(result) == "R1=E2 R2=E3 R3=E4 R4=E5 R5=E6 R6=E8"
    expect result.stdout.contains("Possible falsification: confirmed by the auditor")
    expect result.stderr.contains(
      "Receipt 2 of 6: R2 fuel, Mon 2027-01-04 09:25, Walcott IA\n  Proposed: E3"
    )
    expect result.stderr.contains("Gretna NE\n  Note: within reach of E5")
    expect result.stderr.contains("Kearney NE\n  POSSIBLE FALSIFICATION of E6")
    expect result.stderr.contains("Topeka KS\n  The log has no entry at this time.")
  })
}

test "a whole session at a terminal gives the report that piped answers do" with scenarios {
  with_exports(() => {
    session = start(:terminal)
    session.wait_for("done>")
    session.press("a\r", "Receipt 2 of 6")
    session.press("p\r", "E4 driving")
    session.press("\u{1b}[B\r", "R2 is matched to E2.")
    session.press("x\r", "Receipt 4 of 6")
    session.press("a\r", "Receipt 5 of 6")
    session.press("a\r", "Confirm the finding")
    session.press("y\r", "Receipt 6 of 6")
    session.press("x\r", "No receipts are left")
    session.send("done\r")
    expect session.report(timeout: 1s) == answer("a;p E2;x;a;a;y;x").stdout
  })
}

test "undoing gives the report that there would have been without the match" with scenarios {
  with_exports(() => {
    expect answer("a;p E2;undo").stdout == answer("a").stdout
    expect answer("a;a;a;a;a;y;a;u;u;u;u;u;u").stdout == answer("").stdout
    expect outcome(answer("a;a;a;undo R1;p E1;a")) == "R1=E1 R2=E3 R3=E4 R4=E5 R5 R6"
  })
}

test "finishing early has to be confirmed" with scenarios {
  with_exports(() => {
    result = answer("done;n;a;done;y;a")
    expect outcome(result) == "R1=E2 R2 R3 R4 R5 R6"
    expect result.stderr.contains("Finish, and list 5 open receipts as unexplained?")
  })
}

test "a command that can't be carried out says why, and changes nothing" with scenarios {
  (command, message) = each(
    ("undo", "There's nothing to undo."),
    ("undo R2", "R2 is still open."),
    ("undo R9", "There's no receipt R9."),
    ("pick E9", "There's no entry E9."),
    ("yes", "That isn't a command."),
    ("skip R2", "That isn't a command."),
  )
  terminal = each(Source.terminal, :plain_terminal)
  with_exports(() => {
    typed = answer_at(terminal, "{command};a")
    expect typed.stderr.contains(message) and typed.stdout == answer("a").stdout

    piped = answer("{command};a", exit_code: 1)
    expect piped.stdout == answer("").stdout
    expect piped.stderr.contains("line 1: {message}")
  })
}

test "asking for help changes nothing" with scenarios {
  with_exports(() => {
    result = answer("?")
    expect result.stderr.contains("x  unexplained") and result.stdout == answer("").stdout
  })
}

test "with no receipts, done asks nothing, and no later line is read" with scenarios {
  with_exports(receipts: "{sample_receipts.lines()[0]}\n", () => {
    expect answer("done;oops").stdout == """
      Receipt audit for Dana Ruiz
      Top speed 65 mph. Times are UTC-06:00.

      Matched pairs (0)

      Unexplained receipts (0)

      Findings (0)

      """
  })
}

test "a tie goes to the entry that covers the receipt's time, and then to the earlier one"
    with scenarios {
  entries = """
    Dana Ruiz,E1,on_duty,2027-01-04T06:00:00-06:00,2027-01-04T07:00:00-06:00,Joliet IL,41.525,-88.082
    Dana Ruiz,E2,on_duty,2027-01-04T09:00:00-06:00,2027-01-04T10:00:00-06:00,Joliet IL,41.525,-88.082
    Dana Ruiz,E3,off_duty,2027-01-04T10:00:00-06:00,2027-01-04T20:00:00-06:00,Joliet IL,41.525,-88.082
    """
  receipts = """
    Dana Ruiz,R1,weigh,2027-01-04T08:00:00-06:00,Joliet IL,41.525,-88.082
    Dana Ruiz,R2,fuel,2027-01-04T10:00:00-06:00,Joliet IL,41.525,-88.082
    Dana Ruiz,R3,toll,2027-01-04T10:00:00-06:00,Joliet IL,41.525,-88.082
    """
  with_exports(log_of(entries), receipts_of(receipts), () => {
    expect answer("r;Wrong truck?;r;;ACCEPT;done;no;a;pick;2;done").stdout == """
      Receipt audit for Dana Ruiz
      Top speed 65 mph. Times are UTC-06:00.

      Matched pairs (3)
        R1 weigh, Mon 2027-01-04 08:00, Joliet IL
          -> E1 on duty, Mon 2027-01-04 06:00 to 07:00, Joliet IL (1 h off)
        R2 fuel, Mon 2027-01-04 10:00, Joliet IL
          -> E3 off duty, Mon 2027-01-04 10:00 to 20:00, Joliet IL (fits)
        R3 toll, Mon 2027-01-04 10:00, Joliet IL
          -> E2 on duty, Mon 2027-01-04 09:00 to 10:00, Joliet IL (fits)

      Unexplained receipts (0)

      Findings (2)
        Note: off duty, but within reach
          Receipt R2 fuel, Mon 2027-01-04 10:00, Joliet IL
          Entry E3 off duty, Mon 2027-01-04 10:00 to 20:00, Joliet IL
          0 miles from the logged location, 0 min after it was logged; 65 mph covers 0 miles
        Note: off duty, but within reach
          Receipt R3 toll, Mon 2027-01-04 10:00, Joliet IL
          Entry E3 off duty, Mon 2027-01-04 10:00 to 20:00, Joliet IL
          0 miles from the logged location, 0 min after it was logged; 65 mph covers 0 miles

      Not covered by the log (1)
        R1 weigh, Mon 2027-01-04 08:00, Joliet IL

      """
  })
}
