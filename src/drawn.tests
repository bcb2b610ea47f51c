// Weeks for tests to draw. A Sketch is what really happened, and it can write itself as the
// carrier's exports. Most of its times and places come from a few, so that ties and edges are
// common.
import csv
import random
import time
import ./exports
import ./travel { Position }
import ./week { Entry, Receipt, ReceiptKind, Status, Week }

type Seconds = Int where 1 <= it <= 200_000
type Span = second | minute | hour | night | other(Seconds)

fn Span.duration(self) -> Duration {
  match self {
    :second => 1s
    :minute => 1m
    :hour => 1h
    :night => 10h
    :other(seconds) => 1s * seconds
  }
}

// An export with a row at 0,0 is refused.
type KnownPosition = Position where it.latitude != 0.0 or it.longitude != 0.0

// So is one with a wrapped place that has as many commas as separate the receipts' eight columns.
type Place = Text where it.count(",") < 7 or not (it.has('\n') or it.has('\r'))

// The pump is under a mile from the yard, the town is 6 miles north and the city is 69. The plaza
// is in the town, and its address is untidy.
type Site = yard | pump | town | city | plaza | other(Place, KnownPosition)

fn Site.place(self) -> Text {
  match self {
    :yard => "Yard"
    :pump => ""
    :town => "Town, IL"
    :city => "The \"City\""
    :plaza => "\n15010 S\tHwy  31 \u{200e}\r\n\u{202a}Town\u{a0}IL\u{202c}\u{7}\u{2028}"
    :other(place, _) => place.trim_chars(ascii_set(" \t"))
  }
}

fn Site.position(self) -> Position {
  match self {
    :yard => Position { latitude: 40.0, longitude: -90.0 }
    :pump => Position { latitude: 40.003, longitude: -90.002 }
    :town | :plaza => Position { latitude: 40.1, longitude: -90.0 }
    :city => Position { latitude: 41.0, longitude: -90.0 }
    :other(_, position) => position
  }
}

// An entry starts when the one before it ends, or after a hole.
data EntrySketch { status: Status, hole: Span?, length: Span, site: Site, zone: time.Offset }

// A receipt is timed from the start of one of the entries.
type Timing = at_start | at_end | halfway | after(Span) | before(Span)
data ReceiptSketch { kind: ReceiptKind, entry: u8, timing: Timing, site: Site, zone: time.Offset }

type EntrySketches = List<EntrySketch> where 1 <= it.size <= 8
type ReceiptSketches = List<ReceiptSketch> where it.size <= 8

// `layout` decides the order of the columns and of the log's rows, and how lines end.
pub type Sketch { entries: EntrySketches, receipts: ReceiptSketches, layout: u16 }

pub const driver = "Dana Ruiz"

// Returns the entries in order of time. Their names count down, so that no sort by name would do.
pub fn Sketch.true_entries(self) -> List<Entry> {
  var entries = List<Entry>()
  var clock = time.parse("2027-01-04T00:00:00Z") else panic("that's a time")
  for at, drawn in @entries {
    start = clock + (drawn.hole.map(span => span.duration()) else 0s)
    clock = start + drawn.length.duration()
    is_moving = drawn.status is :driving and at + 1 < @entries.size
    entries.push(Entry {
      name: "E{@entries.size - at}",
      status: drawn.status,
      start,
      end: clock,
      place: drawn.site.place(),
      position: drawn.site.position(),
      destination: @entries[if is_moving { at + 1 } else { at }].site.position(),
    })
  }

  entries
}

fn Sketch.receipts_as_listed(self) -> List<Receipt> {
  entries = @true_entries()
  List.filled_by(@receipts.size, at => {
    drawn = @receipts[at]
    entry = entries[Int(drawn.entry) % entries.size]
    Receipt {
      name: "R{@receipts.size - at}",
      kind: drawn.kind,
      time: match drawn.timing {
        :at_start => entry.start
        :at_end => entry.end
        :halfway => entry.start + (entry.end - entry.start) / 2
        :after(span) => entry.start + span.duration()
        :before(span) => entry.start - span.duration()
      },
      place: drawn.site.place(),
      position: drawn.site.position(),
    }
  })
}

// Returns the receipts in order of time, with ties as the export lists them.
pub fn Sketch.true_receipts(self) -> List<Receipt> {
  @receipts_as_listed().sorted_by(receipt => receipt.time)
}

fn Sketch.shuffled(self, count: Size) -> List<Size> {
  var order = List.filled_by(count, at => Size(at)), rng = random.new(@layout)
  rng.shuffle(edit order)
  order
}

// Returns the UTC offset of the log's first row.
pub fn Sketch.zone(self) -> time.Offset { @entries[@shuffled(@entries.size)[0]].zone }

pub fn stamp(at: Moment, zone: time.Offset) -> Text {
  time.Timestamp.of(at).format_with_offset(zone)
}

// Writes a CSV file that has these columns, and those that both exports share.
fn Sketch.export(self, columns: Str, rows: [(List<Text>, Position)]) -> Text {
  header: List<Text> = "{columns} driver latitude longitude odometer".words().map(name => name)
  cells = rows.map(((own, at)) => own + [driver, "{at.latitude}", "{at.longitude}", "7"])
  var out = csv.Writer.for_programs(',', if @layout % 2 == 0 { :lf } else { :crlf })
  for row in [header] + cells { out.write_row(@shuffled(header.size).map(at => row[at])) }
  text = out.take_text()
  if @layout % 3 == 0 { text.trim_suffix("\n").trim_suffix("\r") } else { text }
}

pub fn Sketch.log_export(self) -> Text {
  entries = @true_entries()
  @export("entry status start end place", @shuffled(entries.size).map(at => {
    (entry, zone) = (entries[at], @entries[at].zone)
    times: List<Text> = [stamp(entry.start, zone), stamp(entry.end, 0)]
    ([entry.name, entry.status.name] + times + [entry.place], entry.position)
  }))
}

pub fn Sketch.receipts_export(self) -> Text {
  receipts = @receipts_as_listed()
  @export("receipt kind time place", List.filled_by(receipts.size, at => {
    receipt = receipts[at]
    cells: List<Text> = [
      receipt.name,
      receipt.kind.name,
      stamp(receipt.time, @receipts[at].zone),
      receipt.place,
    ]
    (cells, receipt.position)
  }))
}

// How a later export of the week differs. A number chooses among the entries or the receipts.
pub type Correction =
  | status(u8, Status)
  | hole(u8, Span?)
  | length(u8, Span)
  | entry_site(u8, Site)
  | kind(u8, ReceiptKind)
  | timing(u8, Timing)
  | receipt_site(u8, Site)
  | late_receipt(ReceiptSketch)
  | lost_receipt
  | rewritten(layout: u16, zone: time.Offset)

pub fn Sketch.corrected(self, corrections: [Correction]) -> Sketch {
  var entries: List<EntrySketch> = @entries, receipts: List<ReceiptSketch> = @receipts
  var layout = @layout
  for correction in corrections {
    match correction {
      :status(at, status) => entries[Int(at) % entries.size].status = status
      :hole(at, hole) => entries[Int(at) % entries.size].hole = hole
      :length(at, length) => entries[Int(at) % entries.size].length = length
      :entry_site(at, site) => entries[Int(at) % entries.size].site = site
      :late_receipt(late) => if receipts.size < 8 { receipts.insert(0, late) }
      :rewritten(other, zone) => {
        layout = other
        for edit entry in entries { entry.zone = zone }
        for edit receipt in receipts { receipt.zone = zone }
      }
      _ if receipts.is_empty() => {}
      :kind(at, kind) => receipts[Int(at) % receipts.size].kind = kind
      :timing(at, timing) => receipts[Int(at) % receipts.size].timing = timing
      :receipt_site(at, site) => receipts[Int(at) % receipts.size].site = site
      :lost_receipt => _ = receipts.remove(0)
    }
  }

  Sketch { entries, receipts, layout }
}

pub fn Sketch.load(self) -> Week { exports.read_week(@log_export(), @receipts_export()) }
