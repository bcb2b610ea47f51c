// Reading the options and the exports, before the session starts.
import server/scenarios { CommandResult, run_command }
import ../fixtures { night_in_omaha, sample_log }
import ./machine { answer, command_line, log_of, receipts_of, sample, start, with_exports }

test "a file that can't be used is named" with scenarios {
  with_exports(() => {
    expect run_command(command_line(receipts: "x"))
      == CommandResult { exit_code: 2, stderr: "reconcile: x: no such file or folder\n" }
    swapped = answer("", command_line(log: "receipts.csv", receipts: "log.csv"), exit_code: 2)
    expect swapped.stderr.starts_with("reconcile: receipts.csv: line 2: entry: there's no column")
  })
}

test "the auditor has to state a top speed" with scenarios {
  with_exports(() => {
    result = run_command("log.csv receipts.csv {each("", "--top-speed 0", "--top-speed fast")}")
    expect result.exit_code == 2 and result.stdout == "" and result.stderr.contains("--top-speed")
  })
}

test "an unknown position is refused, and doesn't accuse the driver" with scenarios {
  receipts = """
    Dana Ruiz,R1,fuel,2027-01-04T21:10:00-06:00,Greenwich,51.477,0
    Dana Ruiz,R2,fuel,2027-01-04T22:15:00-06:00,Kearney NE,0.000,-0
    """
  with_exports(log_of(night_in_omaha), receipts_of(receipts), () => {
    result = answer("", exit_code: 2)
    expect result.stderr.starts_with("reconcile: receipts.csv: line 3: the position is missing")
    expect result.stdout == ""
  })
}

test "ditto marks after an address of two lines don't hide a receipt and its flag" with scenarios {
  receipts = """
    driver,receipt,kind,time,place,latitude,longitude,notes
    Dana Ruiz,R4,fuel,2027-01-04T16:30:00-06:00,"15010 S Hwy 31
    Gretna NE",41.090,-96.250,"
    Dana Ruiz,R5,fuel,2027-01-04T22:15:00-06:00,Kearney NE,40.670,-99.084,"

    """
  with_exports(receipts: receipts, () => {
    expect run_command(sample) == CommandResult {
      exit_code: 2,
      stderr: "reconcile: receipts.csv: line 2: a quote joins this line to later rows\n",
    }
  })
}

test "ditto marks after an address of two lines don't hide an entry" with scenarios {
  log = sample_log
    .replace("\n", ",\n")
    .replace("longitude,", "longitude,notes")
    .replace("21:00:00-06:00,Omaha NE", "21:00:00-06:00,\"Sapp Bros\nOmaha NE\"")
    .replace("\nDana Ruiz,E6", "\"\nDana Ruiz,E6")
    .replace("\nDana Ruiz,E7", "\"\nDana Ruiz,E7")
  with_exports(log: log, () => {
    expect run_command(sample) == CommandResult {
      exit_code: 2,
      stderr: "reconcile: log.csv: line 6: a quote joins this line to later rows\n",
    }
  })
}

test "a header that swallows the only receipt is refused" with scenarios {
  receipts = """
    driver,receipt,kind,time,place,latitude,longitude,"memo
    Dana Ruiz",R5,fuel,2027-01-04T22:15:00-06:00,Kearney NE,40.670,-99.084,cash

    """
  with_exports(receipts: receipts, () => {
    expect run_command(sample) == CommandResult {
      exit_code: 2,
      stderr: "reconcile: receipts.csv: line 1: a quote joins this line to later rows\n",
    }
  })
}

test "a log whose entries overlap is refused" with scenarios {
  log = sample_log.replace("E3,on_duty,2027-01-04T09:15", "E3,on_duty,2027-01-04T09:14")
  with_exports(log: log, () => {
    expect run_command(sample)
      == CommandResult { exit_code: 2, stderr: "reconcile: log.csv: E3 starts before E2 ends\n" }
  })
}

test "a spreadsheet's exports are read, and shown at the offset of the log's first row"
    with scenarios {
  log = """
    driver,entry,status,start,end,place,latitude,longitude
    Dana Ruiz,E2,sleeper,2027-01-04T23:30:00-05:00,2027-01-05T09:30:00-05:00,Toledo OH,41.654,-83.538
    Dana Ruiz,E1,driving,2027-01-04T18:30:00-06:00,2027-01-04T22:30:00-06:00,Gary IN,41.593,-87.346

    """
  receipts = """
    \u{feff}Receipt,Tax,Kind,Time,Tax,Place,Longitude,Latitude,Driver
    F-18,0.40,fuel,2027-01-05T05:10:30Z,0.10,"Perrysburg, OH",-83.627,41.557,DANA RUIZ
    T-7,0,toll,2027-01-04T19:35:00-06:00,0,South Bend IN,-86.252,41.676,dana ruiz

    """
  with_exports(log.replace("\n", "\r\n"), receipts.replace("\n", "\r\n"), () => {
    expect answer("accept\r;accept\r;done\r").stdout == """
      Receipt audit for Dana Ruiz
      Top speed 65 mph. Times are UTC-05:00.

      Matched pairs (2)
        T-7 toll, Mon 2027-01-04 20:35, South Bend IN
          -> E1 driving, Mon 2027-01-04 19:30 to 23:30, Gary IN (fits)
        F-18 fuel, Tue 2027-01-05 00:10:30, Perrysburg, OH
          -> E2 sleeper, Mon 2027-01-04 23:30 to Tue 2027-01-05 09:30, Toledo OH (8 miles off)

      Unexplained receipts (0)

      Findings (1)
        Note: off duty, but within reach
          Receipt F-18 fuel, Tue 2027-01-05 00:10:30, Perrysburg, OH
          Entry E2 sleeper, Mon 2027-01-04 23:30 to Tue 2027-01-05 09:30, Toledo OH
          8 miles from the logged location, 40 min 30 s after it was logged; 65 mph covers 43 miles

      """
  })
}
