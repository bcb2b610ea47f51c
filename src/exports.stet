// Reads a week from the carrier's two CSV exports.
import csv
import time
import ./names { name_key, driver_key, name_in_error }
import ./travel { Latitude, Longitude, Position }
import ./week { Entry, Receipt, ReceiptKind, Status, Week }

pub type Export = log | receipts
pub data InvalidExport { export: Export, message: Text }

type Name = Text where not name_key(it).is_empty(), "can't be blank"

// The times are kept as text, because reading one as a Moment would lose its UTC offset.
data EntryRow {
  driver: Name,
  entry: Name,
  status: Status,
  start: Text,
  end: Text,
  place: Text,
  latitude: Latitude,
  longitude: Longitude,
}

data ReceiptRow {
  driver: Name,
  receipt: Name,
  kind: ReceiptKind,
  time: Text,
  place: Text,
  latitude: Latitude,
  longitude: Longitude,
}

EntryRow is csv.Csv
ReceiptRow is csv.Csv

// What's wrong with an export, before it's known which one that is.
data Mistake { message: Text }

spec fn says_time(text: Str, at: Moment) -> Bool {
  time.Timestamp.parse_zoned(text) returns (timestamp, _) and timestamp.moment() == at
}

spec fn EntryRow.describes(self, entry: Entry) -> Bool {
  entry.name == @entry
    and entry.status == @status
    and says_time(@start, entry.start)
    and says_time(@end, entry.end)
    and entry.place == @place
    and identical(entry.position.latitude, @latitude)
    and identical(entry.position.longitude, @longitude)
}

spec fn ReceiptRow.describes(self, receipt: Receipt) -> Bool {
  receipt.name == @receipt
    and receipt.kind == @kind
    and says_time(@time, receipt.time)
    and receipt.place == @place
    and identical(receipt.position.latitude, @latitude)
    and identical(receipt.position.longitude, @longitude)
}

// Each row has an entry, no two rows can share one, and there are no more entries than rows.
spec fn has_entry_per_row(entries: [Entry], rows: [(Int, EntryRow)]) -> Bool {
  entries.size == rows.size and every at in 0..rows.size {
    entries.any(entry => rows[at].1.describes(entry))
      and every earlier in 0..at { rows[earlier].1.entry != rows[at].1.entry }
  }
}

spec fn has_receipt_per_row(receipts: [Receipt], rows: [(Int, ReceiptRow)]) -> Bool {
  receipts.size == rows.size and every at in 0..rows.size {
    receipts.any(receipt => rows[at].1.describes(receipt))
      and every earlier in 0..at { rows[earlier].1.receipt != rows[at].1.receipt }
  }
}

// The exports write 0,0 for a position that isn't known.
spec fn is_known(position: Position) -> Bool {
  position.latitude != 0.0 or position.longitude != 0.0
}

// Returns the week with its entries and its receipts each in order of time.
pub fn read_week(log: Str, receipts: Str) -> Week {
  claim if succeeds {
    read_rows<EntryRow>(log) returns rows and has_entry_per_row(result.entries.values, rows)
  }

  claim if succeeds {
    read_rows<ReceiptRow>(receipts) returns rows
      and has_receipt_per_row(result.receipts.values, rows)
  }

  // No driver is judged by a distance to nowhere.
  claim if succeeds {
    every entry in result.entries.values { is_known(entry.position) }
  }

  claim if succeeds {
    every receipt in result.receipts.values { is_known(receipt.position) }
  }

  var loaded = week_from(read_rows<EntryRow>(log)) catch e {
    fail InvalidExport { export: :log, message: e.message }
  }

  listed = receipts_from(read_rows<ReceiptRow>(receipts), loaded.driver) catch e {
    fail InvalidExport { export: :receipts, message: e.message }
  }

  for at, receipt in listed {
    invariant identical(loaded.receipts.values, listed[..at])

    loaded.add_receipt(receipt)
  }

  loaded
}

// Returns a week that has no receipts yet.
fn week_from(rows: [(Int, EntryRow)]) -> Week {
  claim if succeeds { has_entry_per_row(result.entries.values, rows) }
  claim if succeeds {
    every entry in result.entries.values { is_known(entry.position) }
  }

  claim if succeeds { result.entries.size() > 0 and result.receipts.size() == 0 }

  (first_line, first) = rows.first() else fail Mistake { message: "the log has no entries" }
  var entries = entries_from(rows, first.driver)
  add_destinations(edit entries)
  (_, utc_offset) = read_time(first_line, "start", first.start)
  var loaded = Week.new(first.driver, utc_offset)
  for at, entry in entries {
    invariant identical(loaded.entries.values, entries[..at])

    if not loaded.add_entry(entry) {
      fail Mistake {
        message: "{name_in_error(entry.name)} starts before {name_in_error(entries[at - 1].name)} ends",
      }
    }
  }

  loaded
}

fn entries_from(rows: [(Int, EntryRow)], driver: Str) -> List<Entry> {
  claim if succeeds { has_entry_per_row(result, rows) }
  claim if succeeds {
    every entry in result { is_known(entry.position) }
  }

  var entries = List<Entry>(), names = Set<Text>()
  for at, (line, row) in rows {
    invariant entries.size == at

    // Until the sort, each entry is at the position of the row that it came from.
    invariant every done in 0..at { rows[done].1.describes(entries[done]) }
    invariant every done in 0..at { names.has(name_key(rows[done].1.entry)) }

    // check_row refuses a name that it has seen, so the names so far all differ.
    invariant every done in 0..at {
      every earlier in 0..done { rows[earlier].1.entry != rows[done].1.entry }
    }

    check_row(line, row.driver, driver, row.entry, edit names)
    (start, _) = read_time(line, "start", row.start)
    (end, _) = read_time(line, "end", row.end)
    if end <= start {
      fail mistake(line, "{name_in_error(row.entry)} doesn't end after it starts")
    }

    position = read_position(line, row.latitude, row.longitude)
    entries.push(Entry {
      name: row.entry,
      status: row.status,
      start,
      end,
      place: row.place,
      position,
      destination: position,
    })
  }

  entries.sort_by(entry => entry.start)
  entries
}

// Has each drive lead to where the next entry was logged.
fn add_destinations(edit entries: List<Entry>) {
  claim entries.size == (old entries).size
  claim every at in 0..entries.size {
    identical(entries[at], Entry { ..(old entries)[at], destination: entries[at].destination })
  }

  for at in 1..entries.size {
    if entries[at - 1].status is :driving { entries[at - 1].destination = entries[at].position }
  }
}

fn receipts_from(rows: [(Int, ReceiptRow)], driver: Str) -> List<Receipt> {
  claim if succeeds { has_receipt_per_row(result, rows) }
  claim if succeeds {
    every receipt in result { is_known(receipt.position) }
  }

  var receipts = List<Receipt>(), names = Set<Text>()
  for at, (line, row) in rows {
    invariant receipts.size == at

    // Until the sort, each receipt is at the position of the row that it came from.
    invariant every done in 0..at { rows[done].1.describes(receipts[done]) }
    invariant every done in 0..at { names.has(name_key(rows[done].1.receipt)) }

    // check_row refuses a name that it has seen, so the names so far all differ.
    invariant every done in 0..at {
      every earlier in 0..done { rows[earlier].1.receipt != rows[done].1.receipt }
    }

    check_row(line, row.driver, driver, row.receipt, edit names)
    (paid_at, _) = read_time(line, "time", row.time)
    position = read_position(line, row.latitude, row.longitude)
    receipts.push(Receipt {
      name: row.receipt,
      kind: row.kind,
      time: paid_at,
      place: row.place,
      position,
    })
  }

  receipts.sort_by(receipt => receipt.time)
  receipts
}

// Returns each row with the number of its line.
fn read_rows<Row: csv.Csv + Owned>(text: Str) -> List<(Int, Row)> {
  if text.is_blank() { fail Mistake { message: "the file is empty" } }
  var rows = List<(Int, Row)>()
  {
    needed = csv.column_names<Row>()
    renamed = with_repeats_numbered(text, needed)
    var reader = csv.named_reader(renamed, ',')
    check_header_not_joined(reader.names, needed.size)  // Renaming could trim off a line break.
    reader.rename_columns(column_name)
    while reader.next() {
      check_not_joined(reader.line, reader.row, reader.names.size)
      rows.push((reader.line, reader.decode<Row>(csv.RecordOptions { trim_cells: true })))
    }

    // Only decoding a row checks the header, so a lone receipt could otherwise pass for one.
    if needed.first_where(name => not reader.names.has(name)) is some(missing) {
      fail Mistake { message: "the header has no column called {missing}" }
    }
  } catch e {
    fail match e {
      Mistake(own) => own
      csv.ParseError(bad) => mistake(bad.line, "{bad.kind.message()}")
      csv.RecordError(bad) => {
        hint = if bad.hint.is_empty() { "" } else { " ({bad.hint})" }
        mistake(bad.line, "{bad.column}: {bad.message}{hint}")
      }
    }
  }

  rows
}

fn column_name(heading: Str) -> Text { heading.trim().lower_ascii() }

// The reader refuses any heading that's repeated, so this numbers the ones that aren't needed.
fn with_repeats_numbered(text: Str, needed: [Text]) -> Text {
  var header = csv.reader(text, ','), seen = Set<Text>(), changes = List<csv.Change>()
  _ = header.next()
  for at, heading in header.row {
    name = column_name(heading)
    if seen.has(name) and not needed.has(name) {
      changes.push(:set(header.row_number, at, "{heading} (column {at + 1})"))
    }

    seen.add(name)
  }

  csv.with_changes(text, csv.Writer.for_programs(','), changes) catch csv.MissingRow(_) {
    panic("the header was read from that row")
  }
}

// Two stray quotes, such as ditto marks, make one valid row of all the rows between them. It has no
// more cells than any other, so a whole row's worth of commas has to end up inside them.
fn check_not_joined(line: Int, cells: [Text], width: Size) {
  text = cells.join("")
  is_wrapped = text.has('\n') or text.has('\r')
  if is_wrapped and text.count(",") >= width - 1 { fail joined_rows(line) }
}

// A header sets its own width, so it can also swallow a row by taking its cells for more headings.
// What tells those from real headings is that every row has a time.
fn check_header_not_joined(headings: [Text], min_width: Size) {
  check_not_joined(1, headings, headings.size)
  later_lines = headings.join(",").replace("\r", "\n").cut('\n').1 else return
  has_time = later_lines.split_in(ascii_set(",\n")).any(is_time)
  if has_time and later_lines.count(",") >= min_width - 1 { fail joined_rows(1) }
}

fn is_time(cell: Str) -> Bool {
  _ = time.Timestamp.parse_zoned(cell.trim()) catch _ { return false }
  true
}

fn joined_rows(line: Int) -> Mistake { mistake(line, "a quote joins this line to later rows") }

// Refuses another driver's row, and a name that a finding couldn't tell from an earlier row's.
fn check_row(line: Int, driver: Str, expected_driver: Str, name: Str, edit names: Set<Text>) {
  if driver_key(driver) != driver_key(expected_driver) {
    fail mistake(
      line,
      "this row is for {name_in_error(driver)}, but the log is for {name_in_error(expected_driver)}",
    )
  }

  shown = name_key(name)
  if names.has(shown) { fail mistake(line, "{shown} is listed twice") }
  names.add(shown)
}

fn read_time(line: Int, column: Str, text: Str) -> (Moment, time.Offset) {
  claim if succeeds { says_time(text, result.0) }

  (timestamp, utc_offset) = time.Timestamp.parse_zoned(text) catch _ {
    fail mistake(
      line,
      "{column}: must be a time with its UTC offset, like 2027-01-04T06:00:00-06:00",
    )
  }

  (timestamp.moment(), utc_offset)
}

fn read_position(line: Int, latitude: Latitude, longitude: Longitude) -> Position {
  if latitude == 0.0 and longitude == 0.0 {
    fail mistake(line, "the position is missing (its latitude and longitude are both 0)")
  }

  Position { latitude, longitude }
}

fn mistake(line: Int, message: Str) -> Mistake { Mistake { message: "line {line}: {message}" } }
