// Builds a week from the rows of the carrier's two exports.
import csv
import time
import ./csv_rows { Mistake, mistake, read_rows }
import ./names { name_key, driver_key, name_in_error }
import ./travel { Latitude, Longitude, Position }
import ./week { Entry, Receipt, ReceiptKind, Status, Week }

pub type Export = log | receipts
pub data InvalidExport { export: Export, message: Text }

type Name = Text where not name_key(it).is_empty(), "can't be blank"

// The times are kept as text, because reading one as a Moment would lose its UTC offset.
data EntryRow {
  driver: Name,
  entry: Name,
  status: Status,
  start: Text,
  end: Text,
  place: Text,
  latitude: Latitude,
  longitude: Longitude,
}

data ReceiptRow {
  driver: Name,
  receipt: Name,
  kind: ReceiptKind,
  time: Text,
  place: Text,
  latitude: Latitude,
  longitude: Longitude,
}

EntryRow is csv.Csv
ReceiptRow is csv.Csv

spec fn says_time(text: Str, at: Moment) -> Bool {
  time.Timestamp.parse_zoned(text) returns (timestamp, _) and timestamp.moment() == at
}

spec fn EntryRow.describes(self, entry: Entry) -> Bool {
  entry.name == @entry
    and entry.status == @status
    and says_time(@start, entry.start)
    and says_time(@end, entry.end)
    and entry.place == @place
    and identical(entry.position.latitude, @latitude)
    and identical(entry.position.longitude, @longitude)
}

spec fn ReceiptRow.describes(self, receipt: Receipt) -> Bool {
  receipt.name == @receipt
    and receipt.kind == @kind
    and says_time(@time, receipt.time)
    and receipt.place == @place
    and identical(receipt.position.latitude, @latitude)
    and identical(receipt.position.longitude, @longitude)
}

// Each row has an entry, no two rows can share one, and there are no more entries than rows.
spec fn has_entry_per_row(entries: [Entry], rows: [(Int, EntryRow)]) -> Bool {
  entries.size == rows.size and every at in 0..rows.size {
    entries.any(entry => rows[at].1.describes(entry))
      and every earlier in 0..at { rows[earlier].1.entry != rows[at].1.entry }
  }
}

spec fn has_receipt_per_row(receipts: [Receipt], rows: [(Int, ReceiptRow)]) -> Bool {
  receipts.size == rows.size and every at in 0..rows.size {
    receipts.any(receipt => rows[at].1.describes(receipt))
      and every earlier in 0..at { rows[earlier].1.receipt != rows[at].1.receipt }
  }
}

// The exports write 0,0 for a position that isn't known.
spec fn is_known(position: Position) -> Bool {
  position.latitude != 0.0 or position.longitude != 0.0
}

// Returns the week with its entries and its receipts each in order of time.
pub fn read_week(log: Str, receipts: Str) -> Week {
  claim if succeeds {
    read_rows<EntryRow>(log) returns rows and has_entry_per_row(result.entries.values, rows)
  }

  claim if succeeds {
    read_rows<ReceiptRow>(receipts) returns rows
      and has_receipt_per_row(result.receipts.values, rows)
  }

  // No driver is judged by a distance to nowhere.
  claim if succeeds {
    every entry in result.entries.values { is_known(entry.position) }
  }

  claim if succeeds {
    every receipt in result.receipts.values { is_known(receipt.position) }
  }

  var loaded = week_from(read_rows<EntryRow>(log)) catch e {
    fail InvalidExport { export: :log, message: e.message }
  }

  listed = receipts_from(read_rows<ReceiptRow>(receipts), loaded.driver) catch e {
    fail InvalidExport { export: :receipts, message: e.message }
  }

  for at, receipt in listed {
    invariant identical(loaded.receipts.values, listed[..at])

    loaded.add_receipt(receipt)
  }

  loaded
}

// Returns a week that has no receipts yet.
fn week_from(rows: [(Int, EntryRow)]) -> Week {
  claim if succeeds { has_entry_per_row(result.entries.values, rows) }
  claim if succeeds {
    every entry in result.entries.values { is_known(entry.position) }
  }

  claim if succeeds { result.entries.size() > 0 and result.receipts.size() == 0 }

  (first_line, first) = rows.first() else fail Mistake { message: "the log has no entries" }
  var entries = entries_from(rows, first.driver)
  add_destinations(edit entries)
  (_, utc_offset) = read_time(first_line, "start", first.start)
  var loaded = Week.new(first.driver, utc_offset)
  for at, entry in entries {
    invariant identical(loaded.entries.values, entries[..at])

    if not loaded.add_entry(entry) {
      fail Mistake {
        message: "{name_in_error(entry.name)} starts before {name_in_error(entries[at - 1].name)} ends",
      }
    }
  }

  loaded
}

fn entries_from(rows: [(Int, EntryRow)], driver: Str) -> List<Entry> {
  claim if succeeds { has_entry_per_row(result, rows) }
  claim if succeeds {
    every entry in result { is_known(entry.position) }
  }

  var entries = List<Entry>(), names = Set<Text>()
  for at, (line, row) in rows {
    invariant entries.size == at

    // Until the sort, each entry is at the position of the row that it came from.
    invariant every done in 0..at { rows[done].1.describes(entries[done]) }
    invariant every done in 0..at { names.has(name_key(rows[done].1.entry)) }

    // add_new_name refuses a name that it has seen, so the names so far all differ.
    invariant every done in 0..at {
      every earlier in 0..done { rows[earlier].1.entry != rows[done].1.entry }
    }

    check_driver(line, row.driver, driver)
    add_new_name(line, row.entry, edit names)
    (start, _) = read_time(line, "start", row.start)
    (end, _) = read_time(line, "end", row.end)
    if end <= start {
      fail mistake(line, "{name_in_error(row.entry)} doesn't end after it starts")
    }

    position = read_position(line, row.latitude, row.longitude)
    entries.push(Entry {
      name: row.entry,
      status: row.status,
      start,
      end,
      place: row.place,
      position,
      destination: position,
    })
  }

  entries.sort_by(entry => entry.start)
  entries
}

// Has each drive lead to where the next entry was logged.
fn add_destinations(edit entries: List<Entry>) {
  claim entries.size == (old entries).size
  claim every at in 0..entries.size {
    identical(entries[at], Entry { ..(old entries)[at], destination: entries[at].destination })
  }

  for at in 1..entries.size {
    if entries[at - 1].status is :driving { entries[at - 1].destination = entries[at].position }
  }
}

fn receipts_from(rows: [(Int, ReceiptRow)], driver: Str) -> List<Receipt> {
  claim if succeeds { has_receipt_per_row(result, rows) }
  claim if succeeds {
    every receipt in result { is_known(receipt.position) }
  }

  var receipts = List<Receipt>(), names = Set<Text>()
  for at, (line, row) in rows {
    invariant receipts.size == at

    // Until the sort, each receipt is at the position of the row that it came from.
    invariant every done in 0..at { rows[done].1.describes(receipts[done]) }
    invariant every done in 0..at { names.has(name_key(rows[done].1.receipt)) }

    // add_new_name refuses a name that it has seen, so the names so far all differ.
    invariant every done in 0..at {
      every earlier in 0..done { rows[earlier].1.receipt != rows[done].1.receipt }
    }

    check_driver(line, row.driver, driver)
    add_new_name(line, row.receipt, edit names)
    (paid_at, _) = read_time(line, "time", row.time)
    position = read_position(line, row.latitude, row.longitude)
    receipts.push(Receipt {
      name: row.receipt,
      kind: row.kind,
      time: paid_at,
      place: row.place,
      position,
    })
  }

  receipts.sort_by(receipt => receipt.time)
  receipts
}

fn check_driver(line: Int, driver: Str, expected: Str) {
  if driver_key(driver) != driver_key(expected) {
    fail mistake(
      line,
      "this row is for {name_in_error(driver)}, but the log is for {name_in_error(expected)}",
    )
  }
}

// Adds the name's key, and refuses a name that a finding couldn't tell from an earlier row's.
fn add_new_name(line: Int, name: Str, edit names: Set<Text>) {
  key = name_key(name)
  if names.has(key) { fail mistake(line, "{key} is listed twice") }
  names.add(key)
}

fn read_time(line: Int, column: Str, text: Str) -> (Moment, time.Offset) {
  claim if succeeds { says_time(text, result.0) }

  (timestamp, utc_offset) = time.Timestamp.parse_zoned(text) catch _ {
    fail mistake(
      line,
      "{column}: must be a time with its UTC offset, like 2027-01-04T06:00:00-06:00",
    )
  }

  (timestamp.moment(), utc_offset)
}

fn read_position(line: Int, latitude: Latitude, longitude: Longitude) -> Position {
  if latitude == 0.0 and longitude == 0.0 {
    fail mistake(line, "the position is missing (its latitude and longitude are both 0)")
  }

  Position { latitude, longitude }
}
