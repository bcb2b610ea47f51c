// Work files that earlier versions wrote still open. The bytes here are those versions' own.
import server/scenarios { write_file }
import ../fixtures { in_february, sample_log, sample_receipts }
import ./machine { answer, bytes_of, command_line, kept_report, kept_sample, with_exports }

test "an older work file's remark isn't marked, until it's written again and its receipt changes"
    with scenarios {
  with_exports(() => {
    saved = bytes_of("""
      7265636f6e63696c6520776f726b2066696c650a0000000000000025ef395c60818bfc4944616e61
      205275697ac22165425235514472697665722061646d6974732069742e
      """)
    write_file("week.work", saved)
    write_file("receipts.csv", in_february(sample_receipts))
    expect kept_report().contains("\n    Remark: Driver admits it.\n")

    _ = answer("r R5;Driver admits it.", kept_sample)
    write_file("receipts.csv", sample_receipts)
    expect kept_report().count("Remark (the receipt has since changed): Driver admits it.") == 2
  })
}

test "an older work file's answer to a flag stands, though its figures showed a direction mark"
    with scenarios {
  with_exports(() => {
    // Four skips, and then R5's flag confirmed at 10 mph, with U+FFFD after E7 in its second line.
    saved = bytes_of("""
      7265636f6e63696c6520776f726b2066696c650a00000000000001e4c2552405818bfc4944616e61
      205275697ac199cb425231c199cb425232c199cb425233c199cb425234c1cc46853d157f37b650a5
      58e3f162585a313639206d696c65732066726f6d20746865206c6f67676564206c6f636174696f6e
      2c20312068203135206d696e20616674657220697420776173206c6f676765643b203130206d7068
      20636f76657273203132206d696c65735859313639206d696c65732066726f6d2077686572652045
      37efbfbd20626567616e2c20362068203435206d696e206265666f726520697420776173206c6f67
      6765643b203130206d706820636f76657273203637206d696c657387241fdf30f461a4cd61d645dd
      2afa1e00ace9815064064245361e008c4ccd496406c00c2d82fa413abfe2a4703d0ad7fb57c0e237
      894160e5a0444082fa413abfe2a4703d0ad7fb57c0e237894160e5a04440484f6d616861204e45c0
      ae5785df30503bd8c645dd2afa425235c0e5761e001985d94a640682fa413abfe24c37894160c558
      c0e2f6285c8fc25544404a4b6561726e6579204e4587241fdf30f461a4cd61d645dd2afa1e00e0cb
      b2546406454537e2808e1e00ace981506406c0d53582fa413abfe2295c8fc2f53059c0e21d5a643b
      df8f444082fa413abfe2a4703d0ad7fb57c0e237894160e5a04440484f6d616861204e45
      """)
    write_file("week.work", saved)
    write_file("log.csv", sample_log.replace("E7", "E7\u{200e}"))
    same = answer("", command_line(top_speed: 10, work: "week.work"))
    expect same.stdout.contains("confirmed by the auditor")
      and not same.stdout.contains("set aside")

    faster = answer("", command_line(top_speed: 11, work: "week.work"))
    expect faster.stdout.ends_with("with its flag confirmed: its flag has changed\n")
  })
}
