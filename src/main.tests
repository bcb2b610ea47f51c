// These tests run the real main on a simulated machine.
import exec { Script }
import server/scenarios {
  CommandResult, read_file, read_file_bytes, run_command, set_disk_fault, write_file,
}
import ./drawn { Correction, Sketch }
import ./fixtures { corrected_log, sample_log, sample_receipts }
import ./model { Action, Source }
import ./scenes/machine {
  answer, answer_at, as_input, command_line, kept_report, kept_sample, outcome, sample, start,
  with_exports,
}
import ./scenes/piped { Typed, as_answers, blamed_line }

test "whatever is typed, each receipt and both findings are printed once" (typed: List<Typed>)
    with scenarios {
  with_exports(() => {
    result = answer_at(:plain_terminal, as_answers(typed))
    expect outcome(result).words().map(word => word[..2]).sorted().join(" ") == "R1 R2 R3 R4 R5 R6"
    expect result.stdout.count("Possible falsification") == 1 and result.stdout.count("Note:") == 1
  })
}

table Editor | variables: Str {
  unset      | ""
  editor     | "EDITOR=vi"
  visual     | "VISUAL=vi EDITOR=ed"
}

test "for any week, answers and editor, the dialogue and the report are the model's" (
  sketch: Sketch,
  top_speed: Mph,
  careful: List<Action>,
  careless: List<Action>,
  unread: List<Typed>,
  editor: Editor,
) with scenarios {
  actions = model.without_mistakes(sketch, top_speed, careful) + careless
  expected = model.play(sketch, top_speed, actions, :pipe)
  is_cut_short = expected.unusable_line is not none
  input = expected.typed.join("") + if is_cut_short { as_input(as_answers(unread)) } else { "" }
  with_exports(sketch.log_export(), sketch.receipts_export(), () => {
    Exec.register("sh", Script { steps: [:stdout("the editor's screen")] })
    result = run_command("{editor.variables} {command_line(top_speed: top_speed)}", input: input)
    expect result.exit_code == if is_cut_short { 1 } else { 0 }
    expect blamed_line(result) == expected.unusable_line
    expect model.about_the_week(result.stderr) == expected.shown
    expect result.stdout == expected.report()
  })
}

test "for any week and any keys at a terminal, the report is the model's" (
  sketch: Sketch,
  top_speed: Mph,
  actions: List<Action>,
) with scenarios {
  source = each(Source.terminal, :plain_terminal)
  expected = model.play(sketch, top_speed, actions, source)
  with_exports(sketch.log_export(), sketch.receipts_export(), () => {
    session = start(source, command_line(top_speed: top_speed))
    for keys in expected.typed {
      scenarios.wait(1s)
      session.send(keys)
    }

    expect session.report(timeout: 1s) == expected.report()
  })
}

// ## Several sittings

test "a file that isn't this driver's work is named, and left untouched" with scenarios {
  (arguments, message) = each(
    (
      command_line(log: "other-log.csv", receipts: "other-receipts.csv", work: "week.work"),
      "week.work: it's for Dana Ruiz, but the log is for Lee Park",
    ),
    (command_line(work: "log2.csv"), "log2.csv: it isn't a work file"),
  )
  with_exports(() => {
    write_file("log2.csv", corrected_log)
    write_file("other-log.csv", sample_log.replace("Dana Ruiz", "Lee Park"))
    write_file("other-receipts.csv", "{sample_receipts.lines()[0]}\n")
    _ = answer("a", kept_sample)
    before = read_file_bytes("week.work")
    expect run_command(arguments, input: as_input("a"))
      == CommandResult { exit_code: 2, stderr: "reconcile: {message}\n" }
    expect read_file_bytes("week.work") == before and read_file("log2.csv") == corrected_log
  })
}

test "a refused option or export neither creates nor changes the work file" with scenarios {
  arguments =
    each(command_line(receipts: "x"), command_line(receipts: "log.csv"), "{sample} --fast")
  with_exports(() => {
    if each(true, false) { _ = answer("a", kept_sample) }
    before = read_file_bytes("week.work")
    _ = answer("a", "--work week.work {arguments}", exit_code: 2)
    expect read_file_bytes("week.work") == before
  })
}

type Corrections = List<Correction> where it.size <= 2
type Actions = List<Action> where it.size <= 16

// Each sitting's corrections are to the first week, so what's set aside often stands again.
data Sitting { corrections: Corrections, other_speed: Mph?, actions: Actions }
type Sittings = List<Sitting> where it.size <= 5

test "through any sittings and corrections, the dialogue and the report are the model's" (
  sketch: Sketch,
  usual_speed: Mph,
  choices: [u8; 8],
  later: Sittings,
) with scenarios {
  // The first sitting remarks on every receipt and decides it, so that a correction usually touches
  // a remark and a decision.
  first_actions: Actions = choices.flat_map(choice => {
    decision = match choice % 3 {
      0 => Action.accept(:yes)
      1 => Action.pick_from_menu(choice / 3, :no)
      else => Action.unexplained(:yes)
    }

    [Action.remark(none, :plain), decision]
  })

  first: List<Sitting> = [Sitting { corrections: [], other_speed: none, actions: first_actions }]
  with_exports(sketch.log_export(), sketch.receipts_export(), () => {
    var kept = model.Kept.new()
    for sitting in first + later {
      (week, top_speed) =
        (sketch.corrected(sitting.corrections), sitting.other_speed else usual_speed)
      write_file("log.csv", week.log_export())
      write_file("receipts.csv", week.receipts_export())
      actions = model.without_mistakes(week, top_speed, sitting.actions, kept)
      expected = model.play(week, top_speed, actions, :pipe, kept)
      arguments = command_line(top_speed: top_speed, work: "week.work")
      result = run_command(arguments, input: expected.typed.join(""))
      expect result.exit_code == 0
      expect model.about_the_week(result.stderr) == expected.shown
      expect result.stdout == expected.report()
      kept = expected.kept
    }
  })
}

test "whole commands split over sittings give the same report as in one" (
  sketch: Sketch,
  top_speed: Mph,
  actions: List<Action>,
  breaks: Set<u8>,
) with scenarios {
  commands = model.whole_commands(sketch, top_speed, actions)
  kept = command_line(top_speed: top_speed, work: "week.work")
  with_exports(sketch.log_export(), sketch.receipts_export(), () => {
    var input = ""
    for at, command in commands {
      if breaks.any(number => Int(number) % commands.size == at) {
        expect run_command(kept, input: replace(edit input, "")).exit_code == 0
      }

      input += command
    }

    expect run_command(kept, input: input).stdout
      == run_command(command_line(top_speed: top_speed), input: commands.join("")).stdout
  })
}

// ## Sittings that are stopped

test "a decision is saved even if the answer to its flag never comes" with scenarios {
  (ending, exit_code) = each(("", 0), (";maybe", 1))
  with_exports(() => {
    _ = answer("a;a;a;a;a{ending}", kept_sample, exit_code: exit_code)
    expect kept_report() == answer("a;a;a;a;a").stdout
  })
}

test "a save that fails breaks off the session, and the report has that last command"
    with scenarios {
  (last, fault) =
    (each("a;y", "x;n", "s", "u", "r;Card was lent."), each<scenarios.DiskFault>(:full, :error))
  with_exports(() => {
    session = start(:pipe, kept_sample)
    session.type_lines("a;a;a;a")
    set_disk_fault(fault)
    session.send(as_input("{last};x"))
    report = session.report(exit_code: 1)
    set_disk_fault(:ok)
    expect session.process.stderr()
      .contains("the session broke off: the work wasn't saved: week.work: ")
    expect report == answer("a;a;a;a;{last}").stdout
    expect kept_report() == answer("a;a;a;a").stdout
  })
}

test "after a kill, a power cut or a failing disk, at most the command in hand is lost"
    with scenarios {
  commands: List<Text> = ["a", "r;{"long ".repeat(1000)}", "x", "u R1"]
  with_exports(() => {
    reports = List.filled_by(commands.size + 1, count => answer(commands[..count].join(";")).stdout)
    input = as_input(commands.join(";"))
    result = simulate(() => run_command(kept_sample, input: input))

    // Each prompt after the first shows that one more command was carried out. A fault may lose a
    // prompt, so the file can have more.
    finished = max(result.stderr.count("undo, done>") - 1, 0)
    found = reports.find(kept_report()) else panic("that's no command's report")
    expect found >= finished
    expect result.exit_code != 0 or found == commands.size

    // What's added after the fault lasts too.
    next = answer("a", kept_sample)
    scenarios.power_loss()
    expect kept_report() == next.stdout
  })
}

test "a second session is refused while the first is running" with scenarios {
  with_exports(() => {
    session = start(:pipe, kept_sample)
    session.type_lines(each("", "a"))
    before = read_file_bytes("week.work")
    expect run_command(kept_sample, input: as_input("x")) == CommandResult {
      exit_code: 2,
      stderr: "reconcile: week.work: it's in use by another session\n",
    }

    expect before is not none and read_file_bytes("week.work") == before
  })
}

test "two sessions that start at once lose none of each other's work" with scenarios {
  with_exports(() => {
    if each(true, false) { _ = kept_report() }
    scenarios.check_concurrent(
      kept_sample,
      kept_sample,
      reads: [kept_sample],
      busy: ["in use"],
      first_input: as_input("a;r R6;first"),
      second_input: as_input("x"),
    )
  })
}
