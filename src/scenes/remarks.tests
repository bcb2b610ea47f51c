// Writing a remark, and marking it once its receipt has changed. test/editor.sh has real editors.
import exec { Script }
import server/scenarios { write_file }
import ../fixtures { in_february, sample_log }
import ./machine { answer, command_line, kept_sample, only_receipts, outcome, sample, with_exports }

test "with no editor, a remark is typed, and it outlasts an undo" with scenarios {
  with_exports(() => {
    result = answer("remark;plate is smudged;a;undo;r R5;card was lent")
    expect result.stderr.contains("  Remark: plate is smudged\n  Proposed: E2")
    expect result.stdout.contains("Dixon IL (not reviewed)\n    Remark: plate is smudged\n")
    expect result.stdout.contains("65 mph covers 81 miles\n    Remark: card was lent\n")
    expect answer("r;mistake;r;").stdout == answer("").stdout
  })
}

test "a piped remark is the next line, even with an editor set" with scenarios {
  with_exports(() => {
    Exec.register("sh", Script {})
    result = answer("r;a;x", "EDITOR=vi {sample}")
    expect outcome(result) == "R1 R2 R3 R4 R5 R6"
    expect result.stdout.contains("Dixon IL\n    Remark: a\n")
  })
}

test "a remark is marked while its number is another week's receipt" with scenarios {
  receipts = only_receipts("R2 R4 R5")
  with_exports(receipts: receipts, () => {
    write_file("feb-log.csv", in_february(sample_log))
    write_file("feb-receipts.csv", in_february(receipts))
    write_file(
      "again.csv",
      receipts.replace(
        "2027-01-04T22:15:00-06:00,Kearney NE,40.670",
        "2027-01-05T04:15:00+00:00,\"Kearney\nNE\",40.67",
      ),
    )

    january = answer("r R4;Meal stop.;r R5;Driver admits it.;a", kept_sample)
    expect january.stdout == """
      Receipt audit for Dana Ruiz
      Top speed 65 mph. Times are UTC-06:00.

      Matched pairs (1)
        R2 fuel, Mon 2027-01-04 09:25, Walcott IA
          -> E3 on duty, Mon 2027-01-04 09:15 to 09:45, Walcott IA (fits)

      Unexplained receipts (2)
        R4 fuel, Mon 2027-01-04 16:30, Gretna NE (not reviewed)
          Remark: Meal stop.
        R5 fuel, Mon 2027-01-04 22:15, Kearney NE (not reviewed)
          Remark: Driver admits it.

      Findings (2)
        Possible falsification: not reviewed
          Receipt R5 fuel, Mon 2027-01-04 22:15, Kearney NE
          Entry E6 sleeper, Mon 2027-01-04 21:00 to Tue 2027-01-05 05:00, Omaha NE
          169 miles from the logged location, 1 h 15 min after it was logged; 65 mph covers 81 miles
          Remark: Driver admits it.
        Note: off duty, but within reach
          Receipt R4 fuel, Mon 2027-01-04 16:30, Gretna NE
          Entry E5 off duty, Mon 2027-01-04 15:00 to 21:00, Omaha NE
          20 miles from the logged location, 1 h 30 min after it was logged; 65 mph covers 97 miles
          Remark: Meal stop.

      """

    // R4's remark is written again in the same words, and R5 is only decided.
    february = answer(
      "s;r;Meal stop.;a;a;n",
      command_line(log: "feb-log.csv", receipts: "feb-receipts.csv", work: "week.work"),
    )
    expect february.stderr.contains(
      "\n  Remark (the receipt has since changed): Driver admits it.\n"
    )
    expect february.stdout == """
      Receipt audit for Dana Ruiz
      Top speed 65 mph. Times are UTC-06:00.

      Matched pairs (2)
        R4 fuel, Mon 2027-02-01 16:30, Gretna NE
          -> E5 off duty, Mon 2027-02-01 15:00 to 21:00, Omaha NE (20 miles off)
          Remark: Meal stop.
        R5 fuel, Mon 2027-02-01 22:15, Kearney NE
          -> E6 sleeper, Mon 2027-02-01 21:00 to Tue 2027-02-02 05:00, Omaha NE (169 miles off)
          Remark (the receipt has since changed): Driver admits it.

      Unexplained receipts (1)
        R2 fuel, Mon 2027-02-01 09:25, Walcott IA (not reviewed)

      Findings (2)
        Possible falsification: dismissed by the auditor
          Receipt R5 fuel, Mon 2027-02-01 22:15, Kearney NE
          Entry E6 sleeper, Mon 2027-02-01 21:00 to Tue 2027-02-02 05:00, Omaha NE
          169 miles from the logged location, 1 h 15 min after it was logged; 65 mph covers 81 miles
          Remark (the receipt has since changed): Driver admits it.
        Note: off duty, but within reach
          Receipt R4 fuel, Mon 2027-02-01 16:30, Gretna NE
          Entry E5 off duty, Mon 2027-02-01 15:00 to 21:00, Omaha NE
          20 miles from the logged location, 1 h 30 min after it was logged; 65 mph covers 97 miles
          Remark: Meal stop.

      Decisions set aside (1)
        R2 was matched to E3: the receipt has changed

      """

    // January's R5 is back, though it's written another way.
    again = answer("", command_line(receipts: "again.csv", work: "week.work"))
    expect again.stdout == """
      Receipt audit for Dana Ruiz
      Top speed 65 mph. Times are UTC-06:00.

      Matched pairs (1)
        R2 fuel, Mon 2027-01-04 09:25, Walcott IA
          -> E3 on duty, Mon 2027-01-04 09:15 to 09:45, Walcott IA (fits)

      Unexplained receipts (2)
        R4 fuel, Mon 2027-01-04 16:30, Gretna NE (not reviewed)
          Remark (the receipt has since changed): Meal stop.
        R5 fuel, Mon 2027-01-04 22:15, Kearney NE (not reviewed)
          Remark: Driver admits it.

      Findings (2)
        Possible falsification: not reviewed
          Receipt R5 fuel, Mon 2027-01-04 22:15, Kearney NE
          Entry E6 sleeper, Mon 2027-01-04 21:00 to Tue 2027-01-05 05:00, Omaha NE
          169 miles from the logged location, 1 h 15 min after it was logged; 65 mph covers 81 miles
          Remark: Driver admits it.
        Note: off duty, but within reach
          Receipt R4 fuel, Mon 2027-01-04 16:30, Gretna NE
          Entry E5 off duty, Mon 2027-01-04 15:00 to 21:00, Omaha NE
          20 miles from the logged location, 1 h 30 min after it was logged; 65 mph covers 97 miles
          Remark (the receipt has since changed): Meal stop.

      Decisions set aside (2)
        R4 was matched to E5: the receipt has changed
        R5 was matched to E6, with its flag dismissed: the receipt has changed

      """
  })
}
