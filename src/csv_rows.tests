import ./exports { read_week, receipts_refusal, refusal }
import ./fixtures { sample_log, sample_receipts, sample_week }

// One line of an export can go missing, be repeated or be moved to the top, even the header.
type Slip = drop | repeat | move_to_top

fn with_slip(export: Str, slip: Slip, position: Size) -> List<Str> {
  var lines = export.lines()
  at = position % lines.size
  line = lines[at]
  if slip is :drop | :move_to_top { lines.remove(at) }
  if slip is :repeat | :move_to_top {
    lines.insert(if slip is :repeat { at } else { 0 }, line)
  }

  lines
}

test "an export with a line out of place is refused, or none of its rows is lost" {
  (slip, position) = (each(Slip.all), each(0..9))
  few_receipts = sample_receipts.lines().first_items(each(1..4)).join("\n")
  receipts = with_slip(few_receipts, slip, position)
  if refusal(sample_log, receipts.join("\n")) == "accepted" {
    names = read_week(sample_log, receipts.join("\n")).receipts.values.map(receipt => receipt.name)
    expect names == row_names(receipts)
  }

  log = with_slip(sample_log, slip, position)
  if refusal(log.join("\n"), sample_receipts) == "accepted" {
    names = read_week(log.join("\n"), sample_receipts).entries.values.map(entry => entry.name)
    expect names == row_names(log)
  }
}

fn row_names(lines: [Str]) -> List<Text> {
  lines.filter(line => line.starts_with("Dana Ruiz,")).map(line => line[10..12])
}

test "a file of one line has to be a header, or its receipt would be lost" {
  expect refusal(sample_log, each(sample_receipts.lines()[5], "Error: the export timed out"))
    == "receipts: the header has no column called driver"
  expect refusal(sample_log, sample_log.lines()[0])
    == "receipts: the header has no column called receipt"
}

test "a damaged export is read or refused, and never panics" (position: u16, new_byte: u8?) {
  var damaged = copy each(sample_log, sample_receipts).bytes
  index = Int(position) % damaged.size
  if new_byte is some(byte) { damaged[index] = byte } else { damaged.truncate(index) }
  _ = refusal(damaged.utf8_lossy(), sample_receipts)
  _ = refusal(sample_log, damaged.utf8_lossy())
}

// Adds a column to an export, with a cell for each of its lines.
fn with_column(export: Str, at: Size, cell: fn(Int) -> Text) -> List<List<Text>> {
  var rows = csv.rows(export, ',') catch e { panic("the sample is valid: {e}") }
  for line in 0..rows.size { rows[line].insert(at, cell(line)) }
  rows
}

fn unquoted(rows: [List<Text>]) -> Text { rows.map(cells => cells.join(",")).join("\n") }

// ## Stray quotes

test "ditto marks in a column that's ignored don't hide a receipt and its flag" {
  rows = with_column(sample_receipts, 7, line => if line is 4 | 5 { "\"" } else { "memo" })
  expect refusal(sample_log, unquoted(rows))
    == "receipts: line 5: a quote joins this line to later rows"
}

// Returns the first lines of an export, with a memo column. A cell of one line begins with a stray
// quote, and a cell of a later line ends with one.
fn with_stray_quotes(export: Str) -> Text {
  var rows = with_column(export, each(0, 4, 7), _ => "memo")
  rows.truncate(each(2, 4))
  opened = each(0..rows.size - 1)
  closed = each(opened + 1..rows.size)
  rows[opened][each(0..rows[0].size)].insert(0, "\"")
  rows[closed][each(0..rows[0].size)].add("\"")
  unquoted(rows)
}

test "wherever two stray quotes join lines, the export is refused" {
  if each(true, false) {
    expect refusal(with_stray_quotes(sample_log), sample_receipts).starts_with("log: ")
  } else {
    expect refusal(sample_log, with_stray_quotes(sample_receipts)).starts_with("receipts: ")
  }
}

// Returns this many of an export's first lines, with a memo column at each end. Stray quotes in
// those may join any line to the next, and any line may also have a place that's properly wrapped.
fn with_any_joins(export: Str, count: Size) -> Text {
  var rows = with_column(export, 0, _ => "memo")
  rows.truncate(count)
  place = rows[0].find("place") else panic("both exports have one")
  for edit row in rows {
    row.push("note")
    if each(false, true) { row[place] = "\"{row[place].replace(" ", "\n")}\n\"" }
  }

  last = rows[0].size - 1
  for line in 1..count {
    if each(false, true) {
      rows[line - 1][each(0, last)].insert(0, "\"")
      rows[line][each(0, last)].add("\"")
    }
  }

  unquoted(rows)
}

test "however lines are joined and wrapped, an export that's accepted has all of its rows" {
  count = each(2..=4)
  if each(true, false) {
    loaded = read_week(with_any_joins(sample_log, count), sample_receipts) catch _ { return }
    expect loaded.entries.values.map(entry => entry.name) == row_names(sample_log.lines()[..count])
  } else {
    loaded = read_week(sample_log, with_any_joins(sample_receipts, count)) catch _ { return }
    expect loaded.receipts.values.map(receipt => receipt.name)
      == row_names(sample_receipts.lines()[..count])
  }
}

test "a heading or a cell may really have several lines" {
  (heading, memo) = ("\"Memo,\nif any\"", "\"Gate 2, Lot B,\n1 Main St,\n\nDixon, IL, 61021\"")
  rows = with_column(sample_receipts, each(0..8), line => if line == 0 { heading } else { memo })
  expect read_week(sample_log, unquoted(rows)).receipts.values == sample_week().receipts.values
}

test "a row or a header of several lines needs fewer commas in its cells than between the columns" {
  (line, line_break) = (each(0, 3), each("", "\n", "\r\n", "\r"))
  (commas, in_first_cell) = (each(7..=9), each(0, 4))
  cells = each(
    "\"{",".repeat(in_first_cell)}a{line_break}b\",\"{",".repeat(commas - in_first_cell)}\"",
    "\"{",".repeat(in_first_cell)}\",\"{",".repeat(commas - in_first_cell)}{line_break}\"",
  )

  // There are nine columns, so eight commas separate them.
  var rows = with_column(sample_receipts, each(0, 7), at => if at == line { cells } else { "1,2" })
  if line == 0 and each(true, false) { rows.truncate(1) }
  expect refusal(sample_log, unquoted(rows))
    == if line_break.is_empty() or commas < 8 {
      "accepted"
    } else {
      "receipts: line {line + 1}: a quote joins this line to later rows"
    }
}

test "a place of several lines is refused if it holds a row's worth of commas" {
  expect receipts_refusal("Dixon IL", each("\",,,,,,,\n\"", "\"\n,,,,,,,\""))
    == "receipts: line 2: a quote joins this line to later rows"
}

test "a header can't swallow a row by taking its cells for headings" {
  (header, row) = (sample_receipts.lines()[0], sample_receipts.lines()[5])
  expect refusal(sample_log, "{header},\"memo\n{row.replace("Ruiz", "Ruiz\"")},cash\n")
    == "receipts: line 1: a quote joins this line to later rows"
  expect refusal(sample_log, "{header},\"memo\nif any\",a,b,c,d,e,f,g\n") == "accepted"
}

// ## Other columns

test "two Tax columns are ignored like any others" {
  receipts =
    unquoted(with_column(sample_receipts, 7, line => if line == 0 { "Tax,Tax" } else { "1,2" }))
  expect refusal(sample_log, receipts) == "accepted"
}

const other_headings: [Str; 6] = ["", " ", "Tax", " tax ", "Tax 2", "\"Tax,\nif any\""]

test "other columns change nothing, whatever they're called and wherever they are" {
  headings = List.filled_by(3, _ => other_headings[each(0..6)]).join(",")
  at = each(0, 3, 7)
  [log, receipts] = [sample_log, sample_receipts].map(export => {
    unquoted(with_column(export, at, line => if line == 0 { headings } else { "1,2,3" }))
  }) else panic("there are two")

  loaded = read_week(log, receipts)
  expect loaded.entries.values == sample_week().entries.values
  expect loaded.receipts.values == sample_week().receipts.values
}

test "a column that's needed can't be there twice, since either could be meant" {
  heading = each("time", " Time")
  rows = with_column(sample_receipts, each(0, 7), line => if line == 0 { heading } else { "0" })
  expect refusal(sample_log, unquoted(rows)) == "receipts: line 1: two columns have the same name"
}
