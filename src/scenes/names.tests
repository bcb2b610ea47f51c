// How names and places are printed, and which spellings of a name are the same.
import csv
import server/scenarios { CommandResult, run_command, write_file }
import ../fixtures { direction_marks, look_alike, sample_log, sample_receipts }
import ./machine { answer, answer_at, as_input, command_line, receipts_of, sample, with_exports }

test "an entry or a receipt can be named by typing what's shown" with scenarios {
  name = look_alike()
  (log, receipts) = (sample_log.replace("E3", name), sample_receipts.replace("R1", name))
  with_exports(log, receipts, () => {
    result = answer("pick Ré 1;undo Ré 1")
    expect result.stderr.contains("{name} is matched to {name}.")
    expect result.stderr.contains("{name} is open again.")
  })
}

test "a name's control character is U+FFFD at the prompt, and is escaped in an error message"
    with scenarios {
  with_exports(receipts: sample_receipts.replace("R1", "R\u{1}1"), () => {
    expect answer_at(:plain_terminal, "u R\u{fffd}1").stderr.contains("R\u{fffd}1 is still open.")
    expect answer("u R\u{fffd}1", exit_code: 1).stderr.ends_with("line 1: R\\x011 is still open.\n")
  })
}

const wrapped_receipts = """
  driver,receipt,kind,time,place,latitude,longitude,notes
  Dana Ruiz,R2,fuel,2027-01-04T09:25:00-06:00,Walcott IA,41.621,-90.776,"diesel, DEF, oil, coffee, water, gloves, straps, wipers, soap"
  Dana Ruiz,R4,fuel,2027-01-04T16:30:00-06:00,"Pilot, 12 Main St\r
  Gretna, NE
  ",41.090,-96.250,"diesel, DEF, oil, coffee, water"
  Dana Ruiz,R5,fuel,2027-01-04T22:15:00-06:00, Kearney \t NE,40.670,-99.084,

  """

test "an address of several lines is printed on one, unless its row has too many commas"
    with scenarios {
  log = sample_log.replace("21:00:00-06:00,Omaha NE", "21:00:00-06:00,\"Sapp Bros\nOmaha NE\"")
  with_exports(log, wrapped_receipts, () => {
    expect answer("a;a;a;y;done").stdout == """
      Receipt audit for Dana Ruiz
      Top speed 65 mph. Times are UTC-06:00.

      Matched pairs (3)
        R2 fuel, Mon 2027-01-04 09:25, Walcott IA
          -> E3 on duty, Mon 2027-01-04 09:15 to 09:45, Walcott IA (fits)
        R4 fuel, Mon 2027-01-04 16:30, Pilot, 12 Main St Gretna, NE
          -> E5 off duty, Mon 2027-01-04 15:00 to 21:00, Sapp Bros Omaha NE (20 miles off)
        R5 fuel, Mon 2027-01-04 22:15, Kearney NE
          -> E6 sleeper, Mon 2027-01-04 21:00 to Tue 2027-01-05 05:00, Omaha NE (169 miles off)

      Unexplained receipts (0)

      Findings (2)
        Possible falsification: confirmed by the auditor
          Receipt R5 fuel, Mon 2027-01-04 22:15, Kearney NE
          Entry E6 sleeper, Mon 2027-01-04 21:00 to Tue 2027-01-05 05:00, Omaha NE
          169 miles from the logged location, 1 h 15 min after it was logged; 65 mph covers 81 miles
        Note: off duty, but within reach
          Receipt R4 fuel, Mon 2027-01-04 16:30, Pilot, 12 Main St Gretna, NE
          Entry E5 off duty, Mon 2027-01-04 15:00 to 21:00, Sapp Bros Omaha NE
          20 miles from the logged location, 1 h 30 min after it was logged; 65 mph covers 97 miles

      """

    write_file("receipts.csv", wrapped_receipts.replace("water\"", "water, gloves\""))
    expect run_command(sample) == CommandResult {
      exit_code: 2,
      stderr: "reconcile: receipts.csv: line 3: a quote joins this line to later rows\n",
    }
  })
}

// ## Direction marks

test "direction marks aren't printed, and don't make another driver or name" with scenarios {
  log = sample_log.replace("E6", "\u{2066}E6\u{2069}")
  receipts = """
    Dana Ruiz\u{200e},R4,fuel,2027-01-04T16:30:00-06:00,\u{202a}Gretna NE\u{202c},41.090,-96.250
    Dana Ruiz,R5\u{200f},fuel,2027-01-04T22:15:00-06:00,Kearney NE\u{200e},40.670,-99.084
    """
  with_exports(log, receipts_of(receipts), () => {
    expect answer("a;x;n;u R5;p E6;y;done").stdout == """
      Receipt audit for Dana Ruiz
      Top speed 65 mph. Times are UTC-06:00.

      Matched pairs (2)
        R4 fuel, Mon 2027-01-04 16:30, Gretna NE
          -> E5 off duty, Mon 2027-01-04 15:00 to 21:00, Omaha NE (20 miles off)
        R5 fuel, Mon 2027-01-04 22:15, Kearney NE
          -> E6 sleeper, Mon 2027-01-04 21:00 to Tue 2027-01-05 05:00, Omaha NE (169 miles off)

      Unexplained receipts (0)

      Findings (2)
        Possible falsification: confirmed by the auditor
          Receipt R5 fuel, Mon 2027-01-04 22:15, Kearney NE
          Entry E6 sleeper, Mon 2027-01-04 21:00 to Tue 2027-01-05 05:00, Omaha NE
          169 miles from the logged location, 1 h 15 min after it was logged; 65 mph covers 81 miles
        Note: off duty, but within reach
          Receipt R4 fuel, Mon 2027-01-04 16:30, Gretna NE
          Entry E5 off duty, Mon 2027-01-04 15:00 to 21:00, Omaha NE
          20 miles from the logged location, 1 h 30 min after it was logged; 65 mph covers 97 miles

      """
  })
}

test "a direction mark doesn't let R5 be listed twice" with scenarios {
  with_exports(receipts: sample_receipts.replace("R6", "R5\u{200e}"), () => {
    expect run_command(sample) == CommandResult {
      exit_code: 2,
      stderr: "reconcile: receipts.csv: line 7: R5 is listed twice\n",
    }
  })
}

type Spot = start | middle | end | past_padding

fn Spot.insert(self, mark: Str, name: Str) -> Text {
  match self {
    :start => "{mark}{name}"
    :middle => "{name[..1]}{mark}{name[1..]}"
    :end => "{name}{mark}"
    :past_padding => "{mark} {name}\t{mark}"
  }
}

// Puts the mark in the driver, the name and the place of each of an export's rows.
fn Spot.mark_rows(self, mark: Str, export: Str) -> Text {
  if mark.is_empty() { return export }
  var rows = csv.rows(export, ',') catch e { panic("the export is valid CSV: {e}") }
  for column in [0, 1, rows[0].size - 3] {
    for line in 1..rows.size { rows[line][column] = @insert(mark, rows[line][column]) }
  }

  rows.map(cells => cells.join(",")).join("\n")
}

// Between them, these sittings print a name or a place in every way that there is. Each has what to
// replace in the exports, and with what, and then a top speed and the answers.
const telling_sittings: List<(Str, Str, Int, Str)> = [
  ("R1", "R1", 10, "p;2;s;r R4;seen;p E4;x;y;a;n;u R3;u R3"),
  ("R1", "R1", 10, "p E9"),
  ("R1", "R7", 65, "u R9"),
  ("R2", "R1", 65, ""),
  ("Dana Ruiz,R2", "Lee Park,R2", 65, ""),
  ("Dana Ruiz", "Lee Park", 65, ""),
  ("on_duty,2027-01-04T09:15", "on_duty,2027-01-04T09:14", 65, ""),
  ("on_duty,2027-01-04T09:15", "on_duty,2027-01-04T09:45", 65, ""),
]

// Plays those sittings on a new work file. The spot differs from one file or sitting to the next.
fn play_marked(mark: Str, first_spot: Size, work: Str) -> List<CommandResult> {
  List.filled_by(telling_sittings.size, at => {
    (was, now, top_speed, lines) = telling_sittings[at]
    spots = List.filled_by(3, file => Spot.all[(first_spot + at + file) % Spot.all.size])
    write_file("log.csv", spots[0].mark_rows(mark, sample_log.replace(was, now)))
    write_file("receipts.csv", spots[1].mark_rows(mark, sample_receipts.replace(was, now)))
    typed = lines.split(';').map(line => match line.cut(' ') {
      (verb, some(name)) => "{verb} {spots[2].insert(mark, name)}"
      _ => "{line}"
    })

    arguments = command_line(top_speed: top_speed, work: work)
    result = run_command(arguments, input: as_input(typed.join(";")))
    CommandResult { ..result, stderr: result.stderr.replace(work, "FILE") }
  })
}

test "no direction mark in any name or place changes anything that's printed" with scenarios {
  marks = direction_marks.char_list()
  (mark, first_spot) = (marks[each(0..marks.size)], each(0..Spot.all.size))
  with_exports(() => {
    plain = play_marked("", first_spot, "plain.work")
    expect plain.map(result => result.exit_code) == [1, 1, 1, 2, 2, 2, 2, 2]
    for at, result in play_marked("{mark}", first_spot, "marked.work") {
      expect result == plain[at]
    }
  })
}
