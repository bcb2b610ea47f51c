// One driver's week: the duty log, and the receipts that it's checked against.
import idmap { Id, IdMap }
import time
import ./names { place_key }
import ./travel { Position }

pub table Status | label: Str | is_off_duty: Bool {
  off_duty       | "off duty" | true
  sleeper        | "sleeper"  | true
  driving        | "driving"  | false
  on_duty        | "on duty"  | false
}

// `position` is where the truck was logged at `start`. `destination` is where the log has it at
// `end`, which differs only if it was driving.
pub data Entry {
  name: Text,
  status: Status,
  start: Moment,
  end: Moment,
  place: Text,
  position: Position,
  destination: Position,
} where start < end

// The instant at which the status changes belongs to the new entry.
pub fn Entry.covers(self, at: Moment) -> Bool { @start <= at < @end }

// Whether two exports' rows for one entry mean the same. A drive's destination doesn't count, since
// it comes from the next entry's row.
pub fn is_same_entry(was: Entry, now: Entry) -> Bool {
  was.status == now.status
    and was.start == now.start
    and was.end == now.end
    and place_key(was.place) == place_key(now.place)
    and was.position == now.position
}

pub type ReceiptKind = fuel | toll | weigh
pub data Receipt { name: Text, kind: ReceiptKind, time: Moment, place: Text, position: Position }

// Whether two exports' rows for one receipt mean the same.
pub fn is_same_receipt(was: Receipt, now: Receipt) -> Bool {
  was.kind == now.kind
    and was.time == now.time
    and place_key(was.place) == place_key(now.place)
    and was.position == now.position
}

// `utc_offset` is the one that the week's times are shown in.
pub type Week {
  pub readonly driver: Text,
  pub readonly utc_offset: time.Offset,
  pub readonly entries: IdMap<Entry> = IdMap.new(),
  pub readonly receipts: IdMap<Receipt> = IdMap.new(),
  logged_until: Moment? = none,
}
  // The driver never has two statuses at once.
  claim every a: Id<Entry> {
    every b: Id<Entry> {
      if @entries.has(a) and @entries.has(b) and a != b {
        @entries.at(a).end <= @entries.at(b).start or @entries.at(b).end <= @entries.at(a).start
      }
    }
  }
  claim every id: Id<Entry> {
    if @entries.has(id) {
      @logged_until is some(until) and @entries.at(id).end <= until
    }
  }

pub fn Week.new(take driver: Text, utc_offset: time.Offset) -> Week { Week { driver, utc_offset } }

// Returns false, and adds nothing, if the entry starts before the last one ended.
pub fn Week.add_entry(edit self, take entry: Entry) -> Bool {
  if @logged_until is some(until) and entry.start < until { return false }
  @logged_until = entry.end
  _ = @entries.add(entry)
  true
}

pub fn Week.add_receipt(edit self, take receipt: Receipt) { _ = @receipts.add(receipt) }

// Returns the entry that covers this time, or none if the log has a hole there.
pub fn Week.entry_at(self, at: Moment) -> Id<Entry>? {
  claim every id: Id<Entry> {
    (result == id) == (@entries.has(id) and @entries.at(id).covers(at))
  }

  @entries.ids().first_where(id => @entries.at(id).covers(at))
}

// Returns the first entry that starts after this time, or none if the log has no more.
pub fn Week.entry_after(self, at: Moment) -> Id<Entry>? {
  claim if result is some(id) { @entries.has(id) and @entries.at(id).start > at }
  claim every other: Id<Entry> {
    if @entries.has(other) and @entries.at(other).start > at {
      result is some(id) and @entries.at(id).start <= @entries.at(other).start
    }
  }

  @entries.ids().filter(id => @entries.at(id).start > at).min_by(id => @entries.at(id).start)
}
