// Signals, Ctrl-C and Ctrl-D.
import exec { Script }
import unix { SignalKind }
import server/scenarios { set_disk_fault }
import ../model { Source, ctrl_c, ctrl_d }
import ./machine { answer, kept_report, kept_sample, sample, start, with_exports }

// Every question that a session can wait at, and what's typed to get there. The first four receipts
// have been accepted, and the fifth is flagged.
table Question | answers: Str {
  command      | "a;a;a;a"
  menu         | "a;a;a;a;p"
  flag         | "a;a;a;a;a"
  finish       | "a;a;a;a;done"
  remark       | "a;a;a;a;r"
}

// ## Backing out

test "Ctrl-C backs out of a question, and Ctrl-D prints the report" with scenarios {
  with_exports(() => {
    session = start(:terminal)
    session.wait_for("done>")
    session.press("p\r", "E3 on duty")
    session.press("{ctrl_c}a\r", "R1 is matched to E2.")
    session.press("x{ctrl_c}a\ra\ra\r", "Receipt 5 of 6")
    session.press("a\r", "Confirm the finding")
    session.send("{ctrl_c}{ctrl_d}")
    expect session.report(timeout: 1s) == answer("a;a;a;a").stdout
  })
}

// A terminal that can't draw prompts sends Ctrl-C as a signal, and not as a key.
test "Ctrl-C backs out of the menu at a plain terminal" with scenarios {
  with_exports(() => {
    session = start(:plain_terminal)
    session.type_lines("a;p")
    session.process.signal(:int)
    session.type_lines("a;done;y")
    expect session.report() == answer("a;a").stdout
  })
}

test "at a plain terminal, Ctrl-C backs out of any question, any number of times" with scenarios {
  (question, presses) = (each(Question.all), each(1, 3))
  with_exports(() => {
    session = start(:plain_terminal)
    session.type_lines(question.answers)
    for _ in 0..presses {
      session.process.signal(:int)
      scenarios.wait(1s)
    }

    session.type_lines("x;n;a;done")
    expect session.report() == answer("a;a;a;a;x;n;a").stdout
  })
}

// ## The report after a signal

test "a signal at the prompt still prints the work so far" with scenarios {
  with_exports(() => {
    session = start(:terminal)
    session.wait_for("done>")
    session.press("a\r", "Receipt 2 of 6")
    session.process.signal(:term)
    expect session.report(exit_code: 143) == answer("a").stdout
  })
}

test "closing the terminal while the editor is open still prints the work so far" with scenarios {
  with_exports(() => {
    Exec.register("sh", Script { steps: [:sleep(1h)] })
    session = start(:terminal, "EDITOR=vi {sample}")
    session.type_lines("a;r")
    session.process.signal(:hup)
    expect session.report(exit_code: 129) == answer("a").stdout
  })
}

test "wherever a signal finds the session, the report has the work so far" with scenarios {
  question = each(Question.all)
  editor = if question is :remark { each("", "EDITOR=vi") } else { "" }
  source = each(Source.all)
  signal: SignalKind = each(:term, :hup, :int)

  // Ctrl-C belongs to an editor that's open, and only backs out of a plain terminal's question.
  if signal is :int and source is not :pipe and (editor != "" or source is :plain_terminal) {
    return
  }

  with_exports(() => {
    Exec.register("sh", Script { steps: [:sleep(1h)] })
    session = start(source, "{editor} {sample}")
    session.type_lines(question.answers)
    session.process.signal(signal)
    expect session.report(exit_code: Int(signal.exit_code()))
      == answer(if question is :flag { question.answers } else { "a;a;a;a" }).stdout
  })
}

// ## The work file after a signal

test "wherever a signal or a kill finds the session, the file has the work so far" with scenarios {
  (question, source) = (each(Question.all), each(Source.terminal, :pipe))
  signal: SignalKind = each(:term, :kill)
  with_exports(() => {
    session = start(source, kept_sample)
    session.type_lines(question.answers)
    session.process.signal(signal)
    expect session.process.wait_for_exit(10s) is not none

    // Only a kill loses the decision whose flag was being asked about.
    is_kept = question is :flag and signal is :term
    expect kept_report() == answer(if is_kept { question.answers } else { "a;a;a;a" }).stdout
  })
}

test "a signal in the middle of a save doesn't stop the save" with scenarios {
  with_exports(() => {
    session = start(:pipe, kept_sample)
    session.type_lines("a")
    set_disk_fault(:slow(1500ms))
    session.type_lines("x")
    session.process.signal(:term)
    report = session.report(exit_code: 143)
    set_disk_fault(:ok)
    expect report == answer("a;x").stdout and kept_report() == report
  })
}
