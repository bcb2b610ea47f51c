// The work file: which ones are refused, and what outlasts a fault. signals.tests has signals.
import server/scenarios {
  CommandResult, read_file, read_file_bytes, run_command, set_disk_fault, write_file,
}
import ../fixtures { corrected_log, sample_log, sample_receipts }
import ./machine {
  answer, as_input, bytes_of, command_line, kept_report, kept_sample, sample, start, with_exports,
}

test "each kind of change is saved in the bytes that work files already have" with scenarios {
  with_exports(() => {
    _ = answer("r;seen;s;x;u", kept_sample)
    expect read_file_bytes("week.work") == bytes_of("""
      7265636f6e63696c6520776f726b2066696c650a00000000000001062e30b003818bfc4944616e61
      205275697ac2605c85df30503bd8c645dd2afa425231c0b0f31e00ac46a03e640682fa413abfe25c
      8fc2f5285c56c0e248e17a14aee74440484469786f6e20494c447365656ec199cb425231c1cc4685
      3d157f37b650a558e3f16087241fdf30f461a4cd61d645dd2afa1e00974f5f4064064245331e00c5
      05f43f6406c01cf982fa413abfe2448b6ce7fbb156c0e2c976be9f1acf444082fa413abfe2448b6c
      e7fbb156c0e2c976be9f1acf44404a57616c636f7474204941c0431785df30503bd8c645dd2afa42
      5232c0e5761e000bc91740640682fa413abfe28b6ce7fba9b156c0e2736891ed7ccf44404a57616c
      636f7474204941e0c12007425232
      """)
  })
}

// ## Refusals

test "a file that isn't this driver's work is named, and left untouched" with scenarios {
  (arguments, message) = each(
    (
      command_line(log: "other-log.csv", receipts: "other-receipts.csv", work: "week.work"),
      "week.work: it's for Dana Ruiz, but the log is for Lee Park",
    ),
    (command_line(work: "log2.csv"), "log2.csv: it isn't a work file"),
  )
  with_exports(() => {
    write_file("log2.csv", corrected_log)
    write_file("other-log.csv", sample_log.replace("Dana Ruiz", "Lee Park"))
    write_file("other-receipts.csv", "{sample_receipts.lines()[0]}\n")
    _ = answer("a", kept_sample)
    before = read_file_bytes("week.work")
    expect run_command(arguments, input: as_input("a"))
      == CommandResult { exit_code: 2, stderr: "reconcile: {message}\n" }
    expect read_file_bytes("week.work") == before and read_file("log2.csv") == corrected_log
  })
}

test "a refused option or export neither creates nor changes the work file" with scenarios {
  arguments =
    each(command_line(receipts: "x"), command_line(receipts: "log.csv"), "{sample} --fast")
  with_exports(() => {
    if each(true, false) { _ = answer("a", kept_sample) }
    before = read_file_bytes("week.work")
    _ = answer("a", "--work week.work {arguments}", exit_code: 2)
    expect read_file_bytes("week.work") == before
  })
}

test "a second session is refused while the first is running" with scenarios {
  with_exports(() => {
    session = start(:pipe, kept_sample)
    session.type_lines(each("", "a"))
    before = read_file_bytes("week.work")
    expect run_command(kept_sample, input: as_input("x")) == CommandResult {
      exit_code: 2,
      stderr: "reconcile: week.work: it's in use by another session\n",
    }

    expect before is not none and read_file_bytes("week.work") == before
  })
}

test "two sessions that start at once lose none of each other's work" with scenarios {
  with_exports(() => {
    if each(true, false) { _ = kept_report() }
    scenarios.check_concurrent(
      kept_sample,
      kept_sample,
      reads: [kept_sample],
      busy: ["in use"],
      first_input: as_input("a;r R6;first"),
      second_input: as_input("x"),
    )
  })
}

// ## Sittings that are stopped

test "a decision is saved even if the answer to its flag never comes" with scenarios {
  (ending, exit_code) = each(("", 0), (";maybe", 1))
  with_exports(() => {
    _ = answer("a;a;a;a;a{ending}", kept_sample, exit_code: exit_code)
    expect kept_report() == answer("a;a;a;a;a").stdout
  })
}

test "a save that fails breaks off the session, and the report has that last command"
    with scenarios {
  (last, fault) =
    (each("a;y", "x;n", "s", "u", "r;Card was lent."), each<scenarios.DiskFault>(:full, :error))
  with_exports(() => {
    session = start(:pipe, kept_sample)
    session.type_lines("a;a;a;a")
    set_disk_fault(fault)
    session.send(as_input("{last};x"))
    report = session.report(exit_code: 1)
    set_disk_fault(:ok)
    expect session.process.stderr()
      .contains("the session broke off: the work wasn't saved: week.work: ")
    expect report == answer("a;a;a;a;{last}").stdout
    expect kept_report() == answer("a;a;a;a").stdout
  })
}

test "after a kill, a power cut or a failing disk, at most the command in hand is lost"
    with scenarios {
  commands: List<Text> = ["a", "r;{"long ".repeat(1000)}", "x", "u R1"]
  with_exports(() => {
    reports = List.filled_by(commands.size + 1, count => answer(commands[..count].join(";")).stdout)
    input = as_input(commands.join(";"))
    result = simulate(() => run_command(kept_sample, input: input))

    // Each prompt after the first shows that one more command was carried out. A fault may lose a
    // prompt, so the file can have more.
    finished = max(result.stderr.count("undo, done>") - 1, 0)
    found = reports.find(kept_report()) else panic("that's no command's report")
    expect found >= finished
    expect result.exit_code != 0 or found == commands.size

    // What's added after the fault lasts too.
    next = answer("a", kept_sample)
    scenarios.power_loss()
    expect kept_report() == next.stdout
  })
}
