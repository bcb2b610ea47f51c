// Reads a week from the carrier's two CSV exports.
import csv
import printf { replace_control_chars }
import time
import unicode
import ./travel { Latitude, Longitude, Position }
import ./week { Entry, Receipt, ReceiptKind, Status, Week }

pub type Export = log | receipts
pub data InvalidExport { export: Export, message: Text }

type Name = Text where not it.is_empty(), "can't be blank"

// The times are kept as text, because reading one as a Moment would lose its UTC offset.
data EntryRow {
  driver: Name,
  entry: Name,
  status: Status,
  start: Text,
  end: Text,
  place: Text,
  latitude: Latitude,
  longitude: Longitude,
}

data ReceiptRow {
  driver: Name,
  receipt: Name,
  kind: ReceiptKind,
  time: Text,
  place: Text,
  latitude: Latitude,
  longitude: Longitude,
}

EntryRow is csv.Csv
ReceiptRow is csv.Csv

// What's wrong with an export, before it's known which one that is.
data Mistake { message: Text }

// Returns the week with its entries and its receipts each in order of time.
pub fn read_week(log: Str, receipts: Str) -> Week {
  var loaded = read_log(log) catch e { fail InvalidExport { export: :log, message: e.message } }
  listed = read_receipts(receipts, loaded.driver) catch e {
    fail InvalidExport { export: :receipts, message: e.message }
  }

  for receipt in take listed { loaded.add_receipt(receipt) }
  loaded
}

fn read_log(text: Str) -> Week {
  rows = read_rows<EntryRow>(text)
  (_, first) = rows.first() else fail Mistake { message: "the log has no entries" }
  var entries = List<Entry>(), names = Set<Text>()
  for (line, row) in rows {
    check_row(line, row.driver, first.driver, row.entry, edit names)
    (start, _) = read_time(line, "start", row.start)
    (end, _) = read_time(line, "end", row.end)
    if end <= start {
      fail mistake(line, "{row.entry} doesn't end after it starts")
    }

    position = Position { latitude: row.latitude, longitude: row.longitude }
    entries.push(Entry {
      name: row.entry,
      status: row.status,
      start,
      end,
      place: row.place,
      position,
      destination: position,
    })
  }

  entries.sort_by(entry => entry.start)
  for at in 1..entries.size {
    if entries[at - 1].status is :driving { entries[at - 1].destination = entries[at].position }
  }

  (_, utc_offset) = read_time(rows[0].0, "start", first.start)
  var loaded = Week.new(first.driver, utc_offset)
  for at, entry in entries {
    if not loaded.add_entry(entry) {
      fail Mistake { message: "{entry.name} starts before {entries[at - 1].name} ends" }
    }
  }

  loaded
}

fn read_receipts(text: Str, driver: Str) -> List<Receipt> {
  var receipts = List<Receipt>(), names = Set<Text>()
  for (line, row) in read_rows<ReceiptRow>(text) {
    check_row(line, row.driver, driver, row.receipt, edit names)
    (at, _) = read_time(line, "time", row.time)
    position = Position { latitude: row.latitude, longitude: row.longitude }
    receipts.push(Receipt {
      name: row.receipt,
      kind: row.kind,
      time: at,
      place: row.place,
      position,
    })
  }

  receipts.sort_by(receipt => receipt.time)
  receipts
}

// Returns each row with the number of its line.
fn read_rows<Row: csv.Csv + Owned>(text: Str) -> List<(Int, Row)> {
  if text.is_blank() { fail Mistake { message: "the file is empty" } }
  var rows = List<(Int, Row)>()
  {
    var reader = csv.named_reader(text, ',')
    reader.rename_columns(name => name.trim().lower_ascii())
    while reader.next() {
      rows.push((reader.line, reader.decode<Row>(csv.RecordOptions { trim_cells: true })))
    }

    // Only decoding a row checks the header, so a lone receipt could otherwise pass for one.
    if csv.column_names<Row>().first_where(name => not reader.names.has(name)) is some(missing) {
      fail Mistake { message: "the header has no column called {missing}" }
    }
  } catch e {
    fail match e {
      Mistake(own) => own
      csv.ParseError(bad) => mistake(bad.line, "{bad.kind.message()}")
      csv.RecordError(bad) => {
        hint = if bad.hint.is_empty() { "" } else { " ({bad.hint})" }
        mistake(bad.line, "{bad.column}: {bad.message}{hint}")
      }
    }
  }

  rows
}

// Refuses another driver's row, and a name that a finding couldn't tell from an earlier row's.
fn check_row(line: Int, driver: Str, expected_driver: Str, name: Str, edit names: Set<Text>) {
  if unicode.name_key(driver) != unicode.name_key(expected_driver) {
    fail mistake(line, "this row is for {driver}, but the log is for {expected_driver}")
  }

  shown = replace_control_chars(name)
  if names.has(shown) { fail mistake(line, "{shown} is listed twice") }
  names.add(shown)
}

fn read_time(line: Int, column: Str, text: Str) -> (Moment, time.Offset) {
  (timestamp, utc_offset) = time.Timestamp.parse_zoned(text) catch _ {
    fail mistake(
      line,
      "{column}: must be a time with its UTC offset, like 2027-01-04T06:00:00-06:00",
    )
  }

  (timestamp.moment(), utc_offset)
}

fn mistake(line: Int, message: Str) -> Mistake { Mistake { message: "line {line}: {message}" } }
