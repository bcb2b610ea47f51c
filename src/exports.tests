import ./drawn { Sketch }
import ./fixtures { look_alike, sample_log, sample_receipts, sample_week }

pub fn refusal(log: Str, receipts: Str) -> Text {
  _ = read_week(log, receipts) catch e { return "{e.export.name}: {e.message}" }
  "accepted"
}

fn log_refusal(from: Str, to: Str) -> Text {
  refusal(sample_log.replace(from, to), sample_receipts)
}

pub fn receipts_refusal(from: Str, to: Str) -> Text {
  refusal(sample_log, sample_receipts.replace(from, to))
}

fn with_rows_reversed(text: Str) -> Text {
  lines = text.lines()
  "{lines[0]}\n{lines[1..].reversed().join("\n")}"
}

test "a driving entry leads to where the next entry was logged" {
  entries = sample_week().entries.values
  expect entries[1].destination == entries[2].position
  expect entries[4].destination == entries[4].position
}

test "rows are put in order of time" {
  loaded = read_week(with_rows_reversed(sample_log), with_rows_reversed(sample_receipts))
  expect loaded.entries.values == sample_week().entries.values
  expect loaded.receipts.values == sample_week().receipts.values
}

test "each row becomes one entry or receipt, with its own time, status and place" (sketch: Sketch) {
  loaded = sketch.load()
  expect loaded.entries.values == sketch.true_entries()
  expect loaded.receipts.values == sketch.true_receipts()
  expect loaded.driver == drawn.driver and loaded.utc_offset == sketch.zone()
}

test "a spreadsheet's export, with other columns and another UTC offset" {
  loaded = read_week(
    sample_log,
    "\u{feff}Receipt, Amount, Kind, Time, Place, Longitude, Latitude, Driver\r\n"
      + "R1, 4.20, toll, 2027-01-04T13:40:00Z,\"Dixon, IL\", -89.44, 41.81, DANA RUIZ\r\n",
  )
  expect loaded.receipts.values
    == [Receipt { ..sample_week().receipts.values[0], place: "Dixon, IL" }]
  expect loaded.utc_offset == -360
}

test "a log that contradicts itself is refused" {
  expect log_refusal("E3,on_duty,2027-01-04T09:15", "E3,on_duty,2027-01-04T09:14")
    == "log: E3 starts before E2 ends"
  expect log_refusal("E3,on_duty,2027-01-04T09:15", "E3,on_duty,2027-01-04T09:45")
    == "log: line 4: E3 doesn't end after it starts"
  expect log_refusal("E3", "E2") == "log: line 4: E2 is listed twice"
}

test "two names that would be printed the same are refused" {
  twins = sample_receipts.replace("R1", "R\u{1}").replace("R2", "R\u{2}")
  expect refusal(sample_log, twins) == "receipts: line 3: R\u{fffd} is listed twice"
}

test "a zero-width space doesn't make a second R1" {
  expect receipts_refusal("R2", "R1\u{200b}") == "receipts: line 3: R1 is listed twice"
}

test "names that look the same are one name, for a receipt, an entry or a driver" {
  twin = look_alike()
  (log, receipts) = (sample_log.replace("E1", "Ré 1"), sample_receipts.replace("R1", "Ré 1"))
  expect refusal(log, receipts.replace("R2", twin)) == "receipts: line 3: Ré 1 is listed twice"
  expect refusal(log.replace("E2", twin), receipts) == "log: line 3: Ré 1 is listed twice"
  expect refusal(log.replace("Dana Ruiz", "Ré 1"), receipts.replace("Dana Ruiz", twin))
    == "accepted"
}

test "names that look different are both kept, and one that can't be seen is blank" {
  other = each("Re 1", "ré 1", "Ré1", "Ré ¹")
  expect refusal(sample_log, sample_receipts.replace("R1", "Ré 1").replace("R2", other))
    == "accepted"
  expect receipts_refusal("R2", each("\u{a0}", "\u{200b}", "\u{200e}"))
    == "receipts: line 3: receipt: can't be blank"
}

test "another driver's rows are refused" {
  expect log_refusal("Dana Ruiz,E2", "Lee Park,E2")
    == "log: line 3: this row is for Lee Park, but the log is for Dana Ruiz"
  expect receipts_refusal("Dana Ruiz", "Lee Park")
    == "receipts: line 2: this row is for Lee Park, but the log is for Dana Ruiz"
}

test "a bad cell is refused, by its line and column" {
  expect receipts_refusal("07:40:00-06:00", "07:40:00")
    == "receipts: line 2: time: must be a time with its UTC offset, like 2027-01-04T06:00:00-06:00"
  expect receipts_refusal("R2", "R1") == "receipts: line 3: R1 is listed twice"
  expect receipts_refusal("R2", " ") == "receipts: line 3: receipt: can't be blank"
  expect receipts_refusal("41.810", "90.1") == "receipts: line 2: latitude: must be from -90 to 90"
  expect receipts_refusal("41.810", "NaN").starts_with("receipts: line 2: latitude: ")
  expect receipts_refusal("weigh", "lunch").starts_with("receipts: line 4: kind: ")
  expect receipts_refusal("Dixon IL", "Dixon, IL").starts_with("receipts: line 2: ")
}

// Moves the row on this line. The sample's exports both end with the latitude and the longitude.
fn with_position(export: Str, line: Int, position: Str) -> Text {
  var rows: List<Text> = export.lines().map(row => row)
  rows[line - 1] = "{rows[line - 1].cut_last(',').0.cut_last(',').0},{position}"
  rows.join("\n")
}

fn zero() -> Str {
  each("0", "-0", "+0", "0.000", "-0.0", "0e5", " 0 ", "\"0\"")
}

test "a row at 0,0 is refused, in either export and however that's written" {
  (line, position) = (each(2, 5, 7), "{zero()},{zero()}")
  message = "line {line}: the position is missing (its latitude and longitude are both 0)"
  expect refusal(with_position(sample_log, line, position), sample_receipts) == "log: {message}"
  expect refusal(sample_log, with_position(sample_receipts, line, position))
    == "receipts: {message}"
}

test "one zero alone is a real place" {
  other = each("51.477", "-78.5", "0.000001", "-1e-300")
  position = each("{zero()},{other}", "{other},{zero()}")
  expect refusal(
    with_position(sample_log, 3, position),
    with_position(sample_receipts, 3, position),
  ) == "accepted"
}

test "a week needs a log, but may have no receipts" {
  expect refusal(sample_log.lines()[0], sample_receipts) == "log: the log has no entries"
  expect refusal(sample_log, sample_receipts.lines()[0]) == "accepted"
  expect refusal(sample_log, "") == "receipts: the file is empty"
}
