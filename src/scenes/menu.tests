// Picking an entry, by its name or from the menu.
import server/scenarios
import ../drawn
import ../model { ctrl_c, ctrl_d }
import ./machine { answer, answer_at, log_of, outcome, receipts_of, start, with_exports }

test "picking an entry from the menu or by name, and backing out" with scenarios {
  with_exports(() => {
    expect outcome(answer("a;pick;2;p E8")) == "R1=E2 R2=E2 R3=E8 R4 R5 R6"
    expect outcome(answer_at(:plain_terminal, "a;pick;0;9;two;2;p E8"))
      == "R1=E2 R2=E2 R3=E8 R4 R5 R6"
    expect outcome(answer("pick;;x;a")) == "R2=E3 R1 R3 R4 R5 R6"
  })
}

// ## The terminal's menu

// Runs a log with four hours for each of these names, and one receipt from the last of them.
fn with_entries(names: [Text], scene: fn()) {
  times = List.filled_by(names.size + 1, at => drawn.stamp(Moment.epoch() + 4h * at, 0))
  entries = List.filled_by(names.size, at => {
    "Dana Ruiz,{names[at]},on_duty,{times[at]},{times[at + 1]},Omaha NE,41.257,-95.935"
  })

  receipt = "Dana Ruiz,R1,fuel,{times[names.size - 1]},Omaha NE,41.257,-95.935"
  with_exports(log_of(entries.join("\n")), receipts_of(receipt), scene)
}

fn with_42_entries(scene: fn()) { with_entries(List.filled_by(42, at => "E{at + 1}"), scene) }

test "typing E2 in the menu chooses E2, and not E29" with scenarios {
  with_42_entries(() => {
    expect answer_at(:terminal, "p;E2").stdout == answer("p E2").stdout
  })
}

// Names that begin one another, differ only in case or spacing, or are in every line of the menu.
table Confusing | written: Str          | typed: Str {
  short         | "E2"                  | "E2"
  longer        | "E29"                 | "E29 "
  lower_case    | "e2"                  | "e2"
  two_words     | "E\u{a0}2"            | " E  2"
  hidden        | "E21"                 | "E2\u{200b}1"
  marked        | "\u{2066}E22\u{2069}" | "E2\u{200f}2"
  accented      | "E\u{301}2"           | "É2"
  digit         | "1"                   | "1"
  place         | "NE"                  | "NE"
  status        | "E2 on duty"          | "E2 on duty"
}

test "whatever the entries are called, typing a name in the menu does what pick does with it" (
  drawn_names: List<Confusing>,
  wanted: Confusing,
  has_moved_cursor: Bool,
) with scenarios {
  names: List<Text> = Set.of(drawn_names + [wanted]).map(name => name.written)
  keys = "{if has_moved_cursor { "\u{1b}[B" } else { "" }}{wanted.typed}"
  with_entries(names, () => {
    expect answer_at(:terminal, "p;{keys}").stdout == answer("p {wanted.typed}").stdout
  })
}

test "the menu can be searched, and moved through by its keys" with scenarios {
  (up, down, page_up, page_down) = ("\u{1b}[A", "\u{1b}[B", "\u{1b}[5~", "\u{1b}[6~")
  (keys, chosen) = each<(Text, Str)>(
    ("", "E42"),
    ("{down}{down}{up}", "E41"),
    ("\u{e}\u{e}\u{10}", "E41"),  // Ctrl-N and Ctrl-P
    ("{up}", "E1"),
    ("{up}{down}", "E42"),
    ("{page_down}", "E33"),
    ("{page_down}{page_up}", "E42"),
    ("e2", "E29"),
    ("Sat{down}", "E16"),
    ("{down}Sat", "E17"),
    ("E2\u{7f}\u{7f}", "E42"),
    ("zzz\r\u{7f}\u{7f}\u{7f}{down}", "E41"),
  )
  with_42_entries(() => {
    expect answer_at(:terminal, "p;{keys}").stdout == answer("p {chosen}").stdout
  })
}

test "Esc, Ctrl-C and Ctrl-D leave the menu, and choose nothing" with scenarios {
  keys = "{each("", "E2")}{each("\u{1b}", ctrl_c, ctrl_d)}"
  with_42_entries(() => {
    session = start(:terminal)
    session.wait_for("done>")
    session.press("p\r", "42/42")
    session.send(keys)
    session.type_lines("x;done")
    expect session.report(timeout: 1s) == answer("x").stdout
  })
}

test "a name can be typed ahead of the menu, but a stray Enter chooses nothing" with scenarios {
  with_42_entries(() => {
    session = start(:terminal)
    session.wait_for("done>")
    session.press("p\r\r", "42/42")
    session.press("E41\ru\rp\rE40\r", "R1 is matched to E40.")
    expect session.screen().contains("Entry E41 on duty")
    expect not session.process.terminal_output().contains("matched to E42")
  })
}
