// The first piped line that can't be used breaks off the session.
import server/scenarios { CommandResult, run_command }
import ../fixtures { night_in_omaha }
import ./machine { answer, as_input, log_of, receipts_of, sample, with_exports }

const three_receipts = """
  Dana Ruiz,R1,fuel,2027-01-04T21:10:00-06:00,Omaha NE,41.257,-95.935
  Dana Ruiz,R2,fuel,2027-01-04T22:15:00-06:00,Kearney NE,40.67,-99.084
  Dana Ruiz,R3,weigh,2027-01-05T10:05:00-06:00,North Platte NE,41.124,-100.765
  """

test "a refused piped command ends the session before a later answer is misplaced" with scenarios {
  with_exports(log_of(night_in_omaha), receipts_of(three_receipts), () => {
    result = answer("a;p E99;p E4;y;done", exit_code: 1)
    expect result.stderr.contains("line 2:")
    expect result.stdout == """
      Receipt audit for Dana Ruiz
      Top speed 65 mph. Times are UTC-06:00.

      Matched pairs (1)
        R1 fuel, Mon 2027-01-04 21:10, Omaha NE
          -> E2 sleeper, Mon 2027-01-04 21:00 to Tue 2027-01-05 05:00, Omaha NE (fits)

      Unexplained receipts (2)
        R2 fuel, Mon 2027-01-04 22:15, Kearney NE (not reviewed)
        R3 weigh, Tue 2027-01-05 10:05, North Platte NE (not reviewed)

      Findings (2)
        Possible falsification: not reviewed
          Receipt R2 fuel, Mon 2027-01-04 22:15, Kearney NE
          Entry E2 sleeper, Mon 2027-01-04 21:00 to Tue 2027-01-05 05:00, Omaha NE
          169 miles from the logged location, 1 h 15 min after it was logged; 65 mph covers 81 miles
        Note: off duty, but within reach
          Receipt R1 fuel, Mon 2027-01-04 21:10, Omaha NE
          Entry E2 sleeper, Mon 2027-01-04 21:00 to Tue 2027-01-05 05:00, Omaha NE
          0 miles from the logged location, 10 min after it was logged; 65 mph covers 10 miles

      """
  })
}

test "a piped answer that's neither yes nor no ends the session, and its receipt stays decided"
    with scenarios {
  with_exports(log_of(night_in_omaha), receipts_of(three_receipts), () => {
    result = answer(";r;Pump 4;a;x;;a;y;a;done", exit_code: 1)
    expect result.stderr.contains("line 7:")
    expect result.stdout == """
      Receipt audit for Dana Ruiz
      Top speed 65 mph. Times are UTC-06:00.

      Matched pairs (1)
        R1 fuel, Mon 2027-01-04 21:10, Omaha NE
          -> E2 sleeper, Mon 2027-01-04 21:00 to Tue 2027-01-05 05:00, Omaha NE (fits)
          Remark: Pump 4

      Unexplained receipts (2)
        R2 fuel, Mon 2027-01-04 22:15, Kearney NE
        R3 weigh, Tue 2027-01-05 10:05, North Platte NE (not reviewed)

      Findings (2)
        Possible falsification: not reviewed
          Receipt R2 fuel, Mon 2027-01-04 22:15, Kearney NE
          Entry E2 sleeper, Mon 2027-01-04 21:00 to Tue 2027-01-05 05:00, Omaha NE
          169 miles from the logged location, 1 h 15 min after it was logged; 65 mph covers 81 miles
        Note: off duty, but within reach
          Receipt R1 fuel, Mon 2027-01-04 21:10, Omaha NE
          Entry E2 sleeper, Mon 2027-01-04 21:00 to Tue 2027-01-05 05:00, Omaha NE
          0 miles from the logged location, 10 min after it was logged; 65 mph covers 10 miles
          Remark: Pump 4

      """
  })
}

test "a piped number that isn't on the menu ends the session" with scenarios {
  with_exports(log_of(night_in_omaha), receipts_of(three_receipts), () => {
    result = answer("p;;p;5;1;done", exit_code: 1)
    expect result.stderr.contains("line 4:")
    expect result.stdout == """
      Receipt audit for Dana Ruiz
      Top speed 65 mph. Times are UTC-06:00.

      Matched pairs (0)

      Unexplained receipts (3)
        R1 fuel, Mon 2027-01-04 21:10, Omaha NE (not reviewed)
        R2 fuel, Mon 2027-01-04 22:15, Kearney NE (not reviewed)
        R3 weigh, Tue 2027-01-05 10:05, North Platte NE (not reviewed)

      Findings (2)
        Possible falsification: not reviewed
          Receipt R2 fuel, Mon 2027-01-04 22:15, Kearney NE
          Entry E2 sleeper, Mon 2027-01-04 21:00 to Tue 2027-01-05 05:00, Omaha NE
          169 miles from the logged location, 1 h 15 min after it was logged; 65 mph covers 81 miles
        Note: off duty, but within reach
          Receipt R1 fuel, Mon 2027-01-04 21:10, Omaha NE
          Entry E2 sleeper, Mon 2027-01-04 21:00 to Tue 2027-01-05 05:00, Omaha NE
          0 miles from the logged location, 10 min after it was logged; 65 mph covers 10 miles

      """
  })
}

pub table Typed | text: Str {
  accept        | "a"
  unexplained   | "x"
  skip          | "s"
  menu          | "p"
  second        | "2"
  pick_e1       | "p E1"
  undo          | "u"
  remark        | "r"
  undo_r2       | "u R2"
  yes           | "y"
  no            | "n"
  done          | "d"
  blank         | ""
}

pub fn as_answers(typed: [Typed]) -> Text { typed.map(line => line.text).join(";") }

// Returns the number of the piped line that standard error blames.
pub fn blamed_line(result: CommandResult) -> Int? {
  rest = try result.stderr.cut_text("reconcile: the session broke off: line ").1
  rest.cut(':').0.to_int()
}

test "whatever is piped, it's used up to the line that's blamed, and no further" (
  typed: List<Typed>,
) with scenarios {
  with_exports(() => {
    result = run_command(sample, input: as_input(as_answers(typed)))
    blamed = blamed_line(result)
    expect result.exit_code == if blamed is none { 0 } else { 1 }
    usable = if blamed is some(line) { typed[..line - 1] } else { typed[..] }
    expect result.stdout == answer(as_answers(usable)).stdout
  })
}
