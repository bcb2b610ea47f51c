// These tests run the real main on a simulated machine.
import exec { Script }
import server/scenarios {
  CommandResult, read_file, read_file_bytes, run_command, set_disk_fault, write_file,
}
import ./drawn { Correction, Sketch }
import ./fixtures { corrected_log, corrected_receipts, sample_log, sample_receipts }
import ./model { Action, Source }
import ./scenes/machine {
  answer, answer_at, as_input, command_line, kept_report, kept_sample, outcome, sample, start,
  with_exports,
}
import ./scenes/piped { Typed, as_answers, blamed_line }

test "whatever is typed, each receipt and both findings are printed once" (typed: List<Typed>)
    with scenarios {
  with_exports(() => {
    result = answer_at(:plain_terminal, as_answers(typed))
    expect outcome(result).words().map(word => word[..2]).sorted().join(" ") == "R1 R2 R3 R4 R5 R6"
    expect result.stdout.count("Possible falsification") == 1 and result.stdout.count("Note:") == 1
  })
}

table Editor | variables: Str {
  unset      | ""
  editor     | "EDITOR=vi"
  visual     | "VISUAL=vi EDITOR=ed"
}

test "for any week, answers and editor, the dialogue and the report are the model's" (
  sketch: Sketch,
  top_speed: Mph,
  careful: List<Action>,
  careless: List<Action>,
  unread: List<Typed>,
  editor: Editor,
) with scenarios {
  actions = model.without_mistakes(sketch, top_speed, careful) + careless
  expected = model.play(sketch, top_speed, actions, :pipe)
  is_cut_short = expected.unusable_line is not none
  input = expected.typed.join("") + if is_cut_short { as_input(as_answers(unread)) } else { "" }
  with_exports(sketch.log_export(), sketch.receipts_export(), () => {
    Exec.register("sh", Script { steps: [:stdout("the editor's screen")] })
    result = run_command("{editor.variables} {command_line(top_speed: top_speed)}", input: input)
    expect result.exit_code == if is_cut_short { 1 } else { 0 }
    expect blamed_line(result) == expected.unusable_line
    expect model.about_the_week(result.stderr) == expected.shown
    expect result.stdout == expected.report()
  })
}

test "for any week and any keys at a terminal, the report is the model's" (
  sketch: Sketch,
  top_speed: Mph,
  actions: List<Action>,
) with scenarios {
  source = each(Source.terminal, :plain_terminal)
  expected = model.play(sketch, top_speed, actions, source)
  with_exports(sketch.log_export(), sketch.receipts_export(), () => {
    session = start(source, command_line(top_speed: top_speed))
    for keys in expected.typed {
      scenarios.wait(1s)
      session.send(keys)
    }

    expect session.report(timeout: 1s) == expected.report()
  })
}

// ## Several sittings

test "an audit goes on through corrected exports and another top speed" with scenarios {
  with_exports(() => {
    write_file("log2.csv", corrected_log)
    write_file("receipts2.csv", corrected_receipts)

    first = answer("r;Billed by plate.;a;a;p E5;r R5;Driver asked to explain.;done;y", kept_sample)
    expect first.stdout == """
      Receipt audit for Dana Ruiz
      Top speed 65 mph. Times are UTC-06:00.

      Matched pairs (3)
        R1 toll, Mon 2027-01-04 07:40, Dixon IL
          -> E2 driving, Mon 2027-01-04 06:30 to 09:15, Joliet IL (1 mile off)
          Remark: Billed by plate.
        R2 fuel, Mon 2027-01-04 09:25, Walcott IA
          -> E3 on duty, Mon 2027-01-04 09:15 to 09:45, Walcott IA (fits)
        R3 weigh, Mon 2027-01-04 14:10, Avoca IA
          -> E5 off duty, Mon 2027-01-04 15:00 to 21:00, Omaha NE (50 min and 35 miles off)

      Unexplained receipts (3)
        R4 fuel, Mon 2027-01-04 16:30, Gretna NE (not reviewed)
        R5 fuel, Mon 2027-01-04 22:15, Kearney NE (not reviewed)
          Remark: Driver asked to explain.
        R6 toll, Mon 2027-01-11 03:00, Topeka KS (not reviewed)

      Findings (2)
        Possible falsification: not reviewed
          Receipt R5 fuel, Mon 2027-01-04 22:15, Kearney NE
          Entry E6 sleeper, Mon 2027-01-04 21:00 to Tue 2027-01-05 05:00, Omaha NE
          169 miles from the logged location, 1 h 15 min after it was logged; 65 mph covers 81 miles
          Remark: Driver asked to explain.
        Note: off duty, but within reach
          Receipt R4 fuel, Mon 2027-01-04 16:30, Gretna NE
          Entry E5 off duty, Mon 2027-01-04 15:00 to 21:00, Omaha NE
          20 miles from the logged location, 1 h 30 min after it was logged; 65 mph covers 97 miles

      Not covered by the log (1)
        R6 toll, Mon 2027-01-11 03:00, Topeka KS

      """

    // The undo reaches into the first sitting, and the bad line keeps the last one from being read.
    broken_off = answer("u;a;a;a;y;x;oops;u", kept_sample, exit_code: 1)
    expect broken_off.stderr.contains("line 7")
    expect broken_off.stdout == """
      Receipt audit for Dana Ruiz
      Top speed 65 mph. Times are UTC-06:00.

      Matched pairs (5)
        R1 toll, Mon 2027-01-04 07:40, Dixon IL
          -> E2 driving, Mon 2027-01-04 06:30 to 09:15, Joliet IL (1 mile off)
          Remark: Billed by plate.
        R2 fuel, Mon 2027-01-04 09:25, Walcott IA
          -> E3 on duty, Mon 2027-01-04 09:15 to 09:45, Walcott IA (fits)
        R3 weigh, Mon 2027-01-04 14:10, Avoca IA
          -> E4 driving, Mon 2027-01-04 09:45 to 15:00, Walcott IA (1 mile off)
        R4 fuel, Mon 2027-01-04 16:30, Gretna NE
          -> E5 off duty, Mon 2027-01-04 15:00 to 21:00, Omaha NE (20 miles off)
        R5 fuel, Mon 2027-01-04 22:15, Kearney NE
          -> E6 sleeper, Mon 2027-01-04 21:00 to Tue 2027-01-05 05:00, Omaha NE (169 miles off)
          Remark: Driver asked to explain.

      Unexplained receipts (1)
        R6 toll, Mon 2027-01-11 03:00, Topeka KS

      Findings (2)
        Possible falsification: confirmed by the auditor
          Receipt R5 fuel, Mon 2027-01-04 22:15, Kearney NE
          Entry E6 sleeper, Mon 2027-01-04 21:00 to Tue 2027-01-05 05:00, Omaha NE
          169 miles from the logged location, 1 h 15 min after it was logged; 65 mph covers 81 miles
          Remark: Driver asked to explain.
        Note: off duty, but within reach
          Receipt R4 fuel, Mon 2027-01-04 16:30, Gretna NE
          Entry E5 off duty, Mon 2027-01-04 15:00 to 21:00, Omaha NE
          20 miles from the logged location, 1 h 30 min after it was logged; 65 mph covers 97 miles

      Not covered by the log (1)
        R6 toll, Mon 2027-01-11 03:00, Topeka KS

      """

    // Only R2's and R4's decisions still stand, so the undo takes back R4's.
    corrected =
      answer("u;a", command_line(log: "log2.csv", receipts: "receipts2.csv", work: "week.work"))
    expect corrected.stderr.contains("Avoca IA\n  R3 was matched to E4: the receipt has changed\n")
    expect corrected.stdout == """
      Receipt audit for Dana Ruiz
      Top speed 65 mph. Times are UTC-06:00.

      Matched pairs (2)
        R7 toll, Mon 2027-01-04 07:05, Aurora IL
          -> E2 driving, Mon 2027-01-04 06:30 to 09:15, Joliet IL (5 miles off)
        R2 fuel, Mon 2027-01-04 09:25, Walcott IA
          -> E3 on duty, Mon 2027-01-04 09:15 to 09:45, Walcott IA (fits)

      Unexplained receipts (4)
        R3 weigh, Mon 2027-01-04 14:20, Avoca IA (not reviewed)
        R4 fuel, Mon 2027-01-04 16:30, Gretna NE (not reviewed)
        R5 fuel, Mon 2027-01-04 22:15, Kearney NE (not reviewed)
          Remark: Driver asked to explain.
        R6 toll, Mon 2027-01-11 03:00, Topeka KS (not reviewed)

      Findings (1)
        Note: off duty, but within reach
          Receipt R4 fuel, Mon 2027-01-04 16:30, Gretna NE
          Entry E5 off duty, Mon 2027-01-04 15:00 to 21:00, Omaha NE
          20 miles from the logged location, 1 h 30 min after it was logged; 65 mph covers 97 miles

      Decisions set aside (4)
        R1 was matched to E2: the receipt is gone
        R3 was matched to E4: the receipt has changed
        R5 was matched to E6, with its flag confirmed: the log has changed
        R6 was unexplained: the log has changed

      """

    // The old exports bring back what was set aside. The undo takes back R6's, which was the
    // latest.
    restored = answer("u;a", kept_sample)
    expect restored.stdout == """
      Receipt audit for Dana Ruiz
      Top speed 65 mph. Times are UTC-06:00.

      Matched pairs (5)
        R1 toll, Mon 2027-01-04 07:40, Dixon IL
          -> E2 driving, Mon 2027-01-04 06:30 to 09:15, Joliet IL (1 mile off)
          Remark: Billed by plate.
        R2 fuel, Mon 2027-01-04 09:25, Walcott IA
          -> E3 on duty, Mon 2027-01-04 09:15 to 09:45, Walcott IA (fits)
        R3 weigh, Mon 2027-01-04 14:10, Avoca IA
          -> E4 driving, Mon 2027-01-04 09:45 to 15:00, Walcott IA (1 mile off)
        R4 fuel, Mon 2027-01-04 16:30, Gretna NE
          -> E5 off duty, Mon 2027-01-04 15:00 to 21:00, Omaha NE (20 miles off)
        R5 fuel, Mon 2027-01-04 22:15, Kearney NE
          -> E6 sleeper, Mon 2027-01-04 21:00 to Tue 2027-01-05 05:00, Omaha NE (169 miles off)
          Remark: Driver asked to explain.

      Unexplained receipts (1)
        R6 toll, Mon 2027-01-11 03:00, Topeka KS (not reviewed)

      Findings (2)
        Possible falsification: confirmed by the auditor
          Receipt R5 fuel, Mon 2027-01-04 22:15, Kearney NE
          Entry E6 sleeper, Mon 2027-01-04 21:00 to Tue 2027-01-05 05:00, Omaha NE
          169 miles from the logged location, 1 h 15 min after it was logged; 65 mph covers 81 miles
          Remark: Driver asked to explain.
        Note: off duty, but within reach
          Receipt R4 fuel, Mon 2027-01-04 16:30, Gretna NE
          Entry E5 off duty, Mon 2027-01-04 15:00 to 21:00, Omaha NE
          20 miles from the logged location, 1 h 30 min after it was logged; 65 mph covers 97 miles

      Not covered by the log (1)
        R6 toll, Mon 2027-01-11 03:00, Topeka KS

      Decisions set aside (1)
        R7 was matched to E2: the receipt is gone

      """

    // R5's old decision is replaced, though the new one is undone.
    slower = answer("a;n;x;n;u", command_line(top_speed: 10, work: "week.work"))
    expect slower.stdout == """
      Receipt audit for Dana Ruiz
      Top speed 10 mph. Times are UTC-06:00.

      Matched pairs (4)
        R1 toll, Mon 2027-01-04 07:40, Dixon IL
          -> E2 driving, Mon 2027-01-04 06:30 to 09:15, Joliet IL (1 mile off)
          Remark: Billed by plate.
        R2 fuel, Mon 2027-01-04 09:25, Walcott IA
          -> E3 on duty, Mon 2027-01-04 09:15 to 09:45, Walcott IA (fits)
        R3 weigh, Mon 2027-01-04 14:10, Avoca IA
          -> E4 driving, Mon 2027-01-04 09:45 to 15:00, Walcott IA (1 mile off)
        R4 fuel, Mon 2027-01-04 16:30, Gretna NE
          -> E5 off duty, Mon 2027-01-04 15:00 to 21:00, Omaha NE (20 miles off)

      Unexplained receipts (2)
        R5 fuel, Mon 2027-01-04 22:15, Kearney NE (not reviewed)
          Remark: Driver asked to explain.
        R6 toll, Mon 2027-01-11 03:00, Topeka KS (not reviewed)

      Findings (2)
        Possible falsification: dismissed by the auditor
          Receipt R4 fuel, Mon 2027-01-04 16:30, Gretna NE
          Entry E5 off duty, Mon 2027-01-04 15:00 to 21:00, Omaha NE
          20 miles from the logged location, 1 h 30 min after it was logged; 10 mph covers 15 miles
        Possible falsification: not reviewed
          Receipt R5 fuel, Mon 2027-01-04 22:15, Kearney NE
          Entry E6 sleeper, Mon 2027-01-04 21:00 to Tue 2027-01-05 05:00, Omaha NE
          169 miles from the logged location, 1 h 15 min after it was logged; 10 mph covers 12 miles
          169 miles from where E7 began, 6 h 45 min before it was logged; 10 mph covers 67 miles
          Remark: Driver asked to explain.

      Not covered by the log (1)
        R6 toll, Mon 2027-01-11 03:00, Topeka KS

      Decisions set aside (1)
        R7 was matched to E2: the receipt is gone

      """

    last = answer("", kept_sample)
    expect last.stdout == """
      Receipt audit for Dana Ruiz
      Top speed 65 mph. Times are UTC-06:00.

      Matched pairs (3)
        R1 toll, Mon 2027-01-04 07:40, Dixon IL
          -> E2 driving, Mon 2027-01-04 06:30 to 09:15, Joliet IL (1 mile off)
          Remark: Billed by plate.
        R2 fuel, Mon 2027-01-04 09:25, Walcott IA
          -> E3 on duty, Mon 2027-01-04 09:15 to 09:45, Walcott IA (fits)
        R3 weigh, Mon 2027-01-04 14:10, Avoca IA
          -> E4 driving, Mon 2027-01-04 09:45 to 15:00, Walcott IA (1 mile off)

      Unexplained receipts (3)
        R4 fuel, Mon 2027-01-04 16:30, Gretna NE (not reviewed)
        R5 fuel, Mon 2027-01-04 22:15, Kearney NE (not reviewed)
          Remark: Driver asked to explain.
        R6 toll, Mon 2027-01-11 03:00, Topeka KS (not reviewed)

      Findings (2)
        Possible falsification: not reviewed
          Receipt R5 fuel, Mon 2027-01-04 22:15, Kearney NE
          Entry E6 sleeper, Mon 2027-01-04 21:00 to Tue 2027-01-05 05:00, Omaha NE
          169 miles from the logged location, 1 h 15 min after it was logged; 65 mph covers 81 miles
          Remark: Driver asked to explain.
        Note: off duty, but within reach
          Receipt R4 fuel, Mon 2027-01-04 16:30, Gretna NE
          Entry E5 off duty, Mon 2027-01-04 15:00 to 21:00, Omaha NE
          20 miles from the logged location, 1 h 30 min after it was logged; 65 mph covers 97 miles

      Not covered by the log (1)
        R6 toll, Mon 2027-01-11 03:00, Topeka KS

      Decisions set aside (2)
        R7 was matched to E2: the receipt is gone
        R4 was matched to E5, with its flag dismissed: its flag has changed

      """
  })
}

test "a file that isn't this driver's work is named, and left untouched" with scenarios {
  (arguments, message) = each(
    (
      command_line(log: "other-log.csv", receipts: "other-receipts.csv", work: "week.work"),
      "week.work: it's for Dana Ruiz, but the log is for Lee Park",
    ),
    (command_line(work: "log2.csv"), "log2.csv: it isn't a work file"),
  )
  with_exports(() => {
    write_file("log2.csv", corrected_log)
    write_file("other-log.csv", sample_log.replace("Dana Ruiz", "Lee Park"))
    write_file("other-receipts.csv", "{sample_receipts.lines()[0]}\n")
    _ = answer("a", kept_sample)
    before = read_file_bytes("week.work")
    expect run_command(arguments, input: as_input("a"))
      == CommandResult { exit_code: 2, stderr: "reconcile: {message}\n" }
    expect read_file_bytes("week.work") == before and read_file("log2.csv") == corrected_log
  })
}

test "a refused option or export neither creates nor changes the work file" with scenarios {
  arguments =
    each(command_line(receipts: "x"), command_line(receipts: "log.csv"), "{sample} --fast")
  with_exports(() => {
    if each(true, false) { _ = answer("a", kept_sample) }
    before = read_file_bytes("week.work")
    _ = answer("a", "--work week.work {arguments}", exit_code: 2)
    expect read_file_bytes("week.work") == before
  })
}

test "a match to a drive stands if the next entry moves, and is measured on the new route"
    with scenarios {
  with_exports(() => {
    first = answer("a", kept_sample)
    write_file(
      "log.csv",
      sample_log.replace("09:45:00-06:00,Walcott IA,41.618", "09:45:00-06:00,,35"),
    )
    expect kept_report() == answer("p E2").stdout and kept_report() != first.stdout
  })
}

type Corrections = List<Correction> where it.size <= 2
type Actions = List<Action> where it.size <= 16

// Each sitting's corrections are to the first week, so what's set aside often stands again.
data Sitting { corrections: Corrections, other_speed: Mph?, actions: Actions }
type Sittings = List<Sitting> where it.size <= 5

test "through any sittings and corrections, the dialogue and the report are the model's" (
  sketch: Sketch,
  usual_speed: Mph,
  choices: [u8; 8],
  later: Sittings,
) with scenarios {
  // The first sitting remarks on every receipt and decides it, so that a correction usually touches
  // a remark and a decision.
  first_actions: Actions = choices.flat_map(choice => {
    decision = match choice % 3 {
      0 => Action.accept(:yes)
      1 => Action.pick_from_menu(choice / 3, :no)
      else => Action.unexplained(:yes)
    }

    [Action.remark(none, :plain), decision]
  })

  first: List<Sitting> = [Sitting { corrections: [], other_speed: none, actions: first_actions }]
  with_exports(sketch.log_export(), sketch.receipts_export(), () => {
    var kept = model.Kept.new()
    for sitting in first + later {
      (week, top_speed) =
        (sketch.corrected(sitting.corrections), sitting.other_speed else usual_speed)
      write_file("log.csv", week.log_export())
      write_file("receipts.csv", week.receipts_export())
      actions = model.without_mistakes(week, top_speed, sitting.actions, kept)
      expected = model.play(week, top_speed, actions, :pipe, kept)
      arguments = command_line(top_speed: top_speed, work: "week.work")
      result = run_command(arguments, input: expected.typed.join(""))
      expect result.exit_code == 0
      expect model.about_the_week(result.stderr) == expected.shown
      expect result.stdout == expected.report()
      kept = expected.kept
    }
  })
}

test "whole commands split over sittings give the same report as in one" (
  sketch: Sketch,
  top_speed: Mph,
  actions: List<Action>,
  breaks: Set<u8>,
) with scenarios {
  commands = model.whole_commands(sketch, top_speed, actions)
  kept = command_line(top_speed: top_speed, work: "week.work")
  with_exports(sketch.log_export(), sketch.receipts_export(), () => {
    var input = ""
    for at, command in commands {
      if breaks.any(number => Int(number) % commands.size == at) {
        expect run_command(kept, input: replace(edit input, "")).exit_code == 0
      }

      input += command
    }

    expect run_command(kept, input: input).stdout
      == run_command(command_line(top_speed: top_speed), input: commands.join("")).stdout
  })
}

// ## Sittings that are stopped

test "a decision is saved even if the answer to its flag never comes" with scenarios {
  (ending, exit_code) = each(("", 0), (";maybe", 1))
  with_exports(() => {
    _ = answer("a;a;a;a;a{ending}", kept_sample, exit_code: exit_code)
    expect kept_report() == answer("a;a;a;a;a").stdout
  })
}

test "a save that fails breaks off the session, and the report has that last command"
    with scenarios {
  (last, fault) =
    (each("a;y", "x;n", "s", "u", "r;Card was lent."), each<scenarios.DiskFault>(:full, :error))
  with_exports(() => {
    session = start(:pipe, kept_sample)
    session.type_lines("a;a;a;a")
    set_disk_fault(fault)
    session.send(as_input("{last};x"))
    report = session.report(exit_code: 1)
    set_disk_fault(:ok)
    expect session.process.stderr()
      .contains("the session broke off: the work wasn't saved: week.work: ")
    expect report == answer("a;a;a;a;{last}").stdout
    expect kept_report() == answer("a;a;a;a").stdout
  })
}

test "after a kill, a power cut or a failing disk, at most the command in hand is lost"
    with scenarios {
  commands: List<Text> = ["a", "r;{"long ".repeat(1000)}", "x", "u R1"]
  with_exports(() => {
    reports = List.filled_by(commands.size + 1, count => answer(commands[..count].join(";")).stdout)
    input = as_input(commands.join(";"))
    result = simulate(() => run_command(kept_sample, input: input))

    // Each prompt after the first shows that one more command was carried out. A fault may lose a
    // prompt, so the file can have more.
    finished = max(result.stderr.count("undo, done>") - 1, 0)
    found = reports.find(kept_report()) else panic("that's no command's report")
    expect found >= finished
    expect result.exit_code != 0 or found == commands.size

    // What's added after the fault lasts too.
    next = answer("a", kept_sample)
    scenarios.power_loss()
    expect kept_report() == next.stdout
  })
}

test "a second session is refused while the first is running" with scenarios {
  with_exports(() => {
    session = start(:pipe, kept_sample)
    session.type_lines(each("", "a"))
    before = read_file_bytes("week.work")
    expect run_command(kept_sample, input: as_input("x")) == CommandResult {
      exit_code: 2,
      stderr: "reconcile: week.work: it's in use by another session\n",
    }

    expect before is not none and read_file_bytes("week.work") == before
  })
}

test "two sessions that start at once lose none of each other's work" with scenarios {
  with_exports(() => {
    if each(true, false) { _ = kept_report() }
    scenarios.check_concurrent(
      kept_sample,
      kept_sample,
      reads: [kept_sample],
      busy: ["in use"],
      first_input: as_input("a;r R6;first"),
      second_input: as_input("x"),
    )
  })
}
