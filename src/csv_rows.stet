// Splits an export into rows, and refuses CSV that's damaged in a way that could lose one.
import csv
import time

// What's wrong with an export, before it's known which one that is.
pub data Mistake { message: Text }

pub fn mistake(line: Int, message: Str) -> Mistake { Mistake { message: "line {line}: {message}" } }

// Returns each row with the number of its line.
pub fn read_rows<Row: csv.Csv + Owned>(text: Str) -> List<(Int, Row)> {
  if text.is_blank() { fail Mistake { message: "the file is empty" } }
  var rows = List<(Int, Row)>()
  read_past_header(text, csv.column_names<Row>(), (edit reader) => {
    while reader.next() {
      check_not_joined(reader.line, reader.row, reader.names.size)
      rows.push((reader.line, reader.decode<Row>(csv.RecordOptions { trim_cells: true })))
    }
  }) catch e {
    fail match e {
      Mistake(own) => own
      csv.ParseError(bad) => mistake(bad.line, "{bad.kind.message()}")
      csv.RecordError(bad) => {
        hint = if bad.hint.is_empty() { "" } else { " ({bad.hint})" }
        mistake(bad.line, "{bad.column}: {bad.message}{hint}")
      }
    }
  }

  rows
}

// Two stray quotes, such as ditto marks, make one valid row of all the rows between them. It has no
// more cells than any other, so a whole row's worth of commas has to end up inside them.
fn check_not_joined(line: Int, cells: [Text], width: Size) {
  text = cells.join("")
  is_wrapped = text.has('\n') or text.has('\r')
  if is_wrapped and text.count(",") >= width - 1 { fail joined_rows(line) }
}

fn joined_rows(line: Int) -> Mistake { mistake(line, "a quote joins this line to later rows") }

// ## The header

// Checks the header, and then hands on a reader that knows the needed columns by their names.
fn read_past_header(
  text: Str,
  needed: [Text],
  read_rest: fn(edit csv.Reader) fails Mistake | csv.ParseError | csv.RecordError,
) {
  numbered = with_repeats_numbered(text, needed)
  var reader = csv.named_reader(numbered, ',')
  check_header_not_joined(reader.names, needed.size)  // Renaming could trim off a line break.
  reader.rename_columns(column_name)

  // Decoding a row reports a missing column. With no row, a lone receipt could pass for a header.
  if needed.first_where(name => not reader.names.has(name)) is some(missing) {
    var ahead = copy reader
    if not ahead.next() {
      fail Mistake { message: "the header has no column called {missing}" }
    }
  }

  read_rest(edit reader)
}

fn column_name(heading: Str) -> Text { heading.trim().lower_ascii() }

// The reader refuses any heading that's repeated, so this numbers the ones that aren't needed.
fn with_repeats_numbered(text: Str, needed: [Text]) -> Text {
  var header = csv.reader(text, ','), seen = Set<Text>(), changes = List<csv.Change>()
  _ = header.next()
  for at, heading in header.row {
    name = column_name(heading)
    if seen.has(name) and not needed.has(name) {
      changes.push(:set(header.row_number, at, "{heading} (column {at + 1})"))
    }

    seen.add(name)
  }

  csv.with_changes(text, csv.Writer.for_programs(','), changes) catch csv.MissingRow(_) {
    panic("the header was read from that row")
  }
}

// A header sets its own width, so it can also swallow a row by taking its cells for more headings.
// What tells those from real headings is that every row has a time.
fn check_header_not_joined(headings: [Text], min_width: Size) {
  check_not_joined(1, headings, headings.size)
  later_lines = headings.join(",").replace("\r", "\n").cut('\n').1 else return
  has_time = later_lines.split_in(ascii_set(",\n")).any(is_time)
  if has_time and later_lines.count(",") >= min_width - 1 { fail joined_rows(1) }
}

fn is_time(cell: Str) -> Bool {
  _ = time.Timestamp.parse_zoned(cell.trim()) catch _ { return false }
  true
}
