// Options and exports that are refused before the session starts.
import server/scenarios { CommandResult, run_command }
import ../fixtures { night_in_omaha, sample_log }
import ./machine { answer, command_line, log_of, receipts_of, sample, with_exports }

test "a file that can't be used is named" with scenarios {
  with_exports(() => {
    expect run_command(command_line(receipts: "x"))
      == CommandResult { exit_code: 2, stderr: "reconcile: x: no such file or folder\n" }
    swapped = answer("", command_line(log: "receipts.csv", receipts: "log.csv"), exit_code: 2)
    expect swapped.stderr.starts_with("reconcile: receipts.csv: line 2: entry: there's no column")
  })
}

test "the auditor has to state a top speed" with scenarios {
  with_exports(() => {
    result = run_command("log.csv receipts.csv {each("", "--top-speed 0", "--top-speed fast")}")
    expect result.exit_code == 2 and result.stdout == "" and result.stderr.contains("--top-speed")
  })
}

test "an unknown position is refused, and doesn't accuse the driver" with scenarios {
  receipts = """
    Dana Ruiz,R1,fuel,2027-01-04T21:10:00-06:00,Greenwich,51.477,0
    Dana Ruiz,R2,fuel,2027-01-04T22:15:00-06:00,Kearney NE,0.000,-0
    """
  with_exports(log_of(night_in_omaha), receipts_of(receipts), () => {
    result = answer("", exit_code: 2)
    expect result.stderr.starts_with("reconcile: receipts.csv: line 3: the position is missing")
    expect result.stdout == ""
  })
}

test "ditto marks after an address of two lines don't hide a receipt and its flag" with scenarios {
  receipts = """
    driver,receipt,kind,time,place,latitude,longitude,notes
    Dana Ruiz,R4,fuel,2027-01-04T16:30:00-06:00,"15010 S Hwy 31
    Gretna NE",41.090,-96.250,"
    Dana Ruiz,R5,fuel,2027-01-04T22:15:00-06:00,Kearney NE,40.670,-99.084,"

    """
  with_exports(receipts: receipts, () => {
    expect run_command(sample) == CommandResult {
      exit_code: 2,
      stderr: "reconcile: receipts.csv: line 2: a quote joins this line to later rows\n",
    }
  })
}

test "ditto marks after an address of two lines don't hide an entry" with scenarios {
  log = sample_log
    .replace("\n", ",\n")
    .replace("longitude,", "longitude,notes")
    .replace("21:00:00-06:00,Omaha NE", "21:00:00-06:00,\"Sapp Bros\nOmaha NE\"")
    .replace("\nDana Ruiz,E6", "\"\nDana Ruiz,E6")
    .replace("\nDana Ruiz,E7", "\"\nDana Ruiz,E7")
  with_exports(log: log, () => {
    expect run_command(sample) == CommandResult {
      exit_code: 2,
      stderr: "reconcile: log.csv: line 6: a quote joins this line to later rows\n",
    }
  })
}
