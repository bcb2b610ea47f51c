// Drawn answers on drawn weeks, which are mostly compared with model.tests.
import exec { Script }
import server/scenarios { run_command, write_file }
import ../drawn { Correction, Sketch }
import ../model { Action, Source }
import ../travel { Mph }
import ./machine { answer_at, as_input, command_line, outcome, start, with_exports }
import ./piped { Typed, as_answers, blamed_line }

test "whatever is typed, each receipt and both findings are printed once" (typed: List<Typed>)
    with scenarios {
  with_exports(() => {
    result = answer_at(:plain_terminal, as_answers(typed))
    expect outcome(result).words().map(word => word[..2]).sorted().join(" ") == "R1 R2 R3 R4 R5 R6"
    expect result.stdout.count("Possible falsification") == 1 and result.stdout.count("Note:") == 1
  })
}

table Editor | variables: Str {
  unset      | ""
  editor     | "EDITOR=vi"
  visual     | "VISUAL=vi EDITOR=ed"
}

test "for any week, answers and editor, the dialogue and the report are the model's" (
  sketch: Sketch,
  top_speed: Mph,
  careful: List<Action>,
  careless: List<Action>,
  unread: List<Typed>,
  editor: Editor,
) with scenarios {
  actions = model.without_mistakes(sketch, top_speed, careful) + careless
  expected = model.play(sketch, top_speed, actions, :pipe)
  is_cut_short = expected.unusable_line is not none
  input = expected.typed.join("") + if is_cut_short { as_input(as_answers(unread)) } else { "" }
  with_exports(sketch.log_export(), sketch.receipts_export(), () => {
    Exec.register("sh", Script { steps: [:stdout("the editor's screen")] })
    result = run_command("{editor.variables} {command_line(top_speed: top_speed)}", input: input)
    expect result.exit_code == if is_cut_short { 1 } else { 0 }
    expect blamed_line(result) == expected.unusable_line
    expect model.about_the_week(result.stderr) == expected.shown
    expect result.stdout == expected.report()
  })
}

test "for any week and any keys at a terminal, the report is the model's" (
  sketch: Sketch,
  top_speed: Mph,
  actions: List<Action>,
) with scenarios {
  source = each(Source.terminal, :plain_terminal)
  expected = model.play(sketch, top_speed, actions, source)
  with_exports(sketch.log_export(), sketch.receipts_export(), () => {
    session = start(source, command_line(top_speed: top_speed))
    for keys in expected.typed {
      scenarios.wait(1s)
      session.send(keys)
    }

    expect session.report(timeout: 1s) == expected.report()
  })
}

// ## Several sittings

type Corrections = List<Correction> where it.size <= 2
type Actions = List<Action> where it.size <= 16

// Each sitting's corrections are to the first week, so what's set aside often stands again.
data Sitting { corrections: Corrections, other_speed: Mph?, actions: Actions }
type Sittings = List<Sitting> where it.size <= 5

test "through any sittings and corrections, the dialogue and the report are the model's" (
  sketch: Sketch,
  usual_speed: Mph,
  choices: [u8; 8],
  later: Sittings,
) with scenarios {
  // The first sitting remarks on every receipt and decides it, so that a correction usually touches
  // a remark and a decision.
  first_actions: Actions = choices.flat_map(choice => {
    decision = match choice % 3 {
      0 => Action.accept(:yes)
      1 => Action.pick_from_menu(choice / 3, :no)
      else => Action.unexplained(:yes)
    }

    [Action.remark(none, :plain), decision]
  })

  first: List<Sitting> = [Sitting { corrections: [], other_speed: none, actions: first_actions }]
  with_exports(sketch.log_export(), sketch.receipts_export(), () => {
    var kept = model.Kept.new()
    for sitting in first + later {
      (week, top_speed) =
        (sketch.corrected(sitting.corrections), sitting.other_speed else usual_speed)
      write_file("log.csv", week.log_export())
      write_file("receipts.csv", week.receipts_export())
      actions = model.without_mistakes(week, top_speed, sitting.actions, kept)
      expected = model.play(week, top_speed, actions, :pipe, kept)
      arguments = command_line(top_speed: top_speed, work: "week.work")
      result = run_command(arguments, input: expected.typed.join(""))
      expect result.exit_code == 0
      expect model.about_the_week(result.stderr) == expected.shown
      expect result.stdout == expected.report()
      kept = expected.kept
    }
  })
}

test "whole commands split over sittings give the same report as in one" (
  sketch: Sketch,
  top_speed: Mph,
  actions: List<Action>,
  breaks: Set<u8>,
) with scenarios {
  commands = model.whole_commands(sketch, top_speed, actions)
  kept = command_line(top_speed: top_speed, work: "week.work")
  with_exports(sketch.log_export(), sketch.receipts_export(), () => {
    var input = ""
    for at, command in commands {
      if breaks.any(number => Int(number) % commands.size == at) {
        expect run_command(kept, input: replace(edit input, "")).exit_code == 0
      }

      input += command
    }

    expect run_command(kept, input: input).stdout
      == run_command(command_line(top_speed: top_speed), input: commands.join("")).stdout
  })
}
