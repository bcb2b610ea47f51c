// A decision together with the evidence that it was made on, so that a later sitting can tell
// whether it still stands.
import idmap { Id }
import ./audit { Review }
import ./findings { finding_for }
import ./names { as_seen, place_key }
import ./travel { Mph }
import ./week { Entry, Receipt, Week }
import ./wording

// `matched` is none if the receipt was unexplained, and `covering` if the log had no entry at its
// time. `flag` has the flag's lines of figures, and is empty if there was no flag.
pub data Decision {
  receipt: Receipt,
  matched: Entry?,
  review: Review,
  covering: Entry?,
  flag: List<Text>,
}

pub table Reason  | message: Str {
  receipt_gone    | "the receipt is gone"
  receipt_changed | "the receipt has changed"
  log_changed     | "the log has changed"
  flag_changed    | "its flag has changed"
}

pub data SetAside { decision: Decision, reason: Reason }

// A decision that stands has this week's ids for its receipt and its entry.
pub type Verdict = stands(receipt: Id<Receipt>, entry: Id<Entry>?) | set_aside(Reason)

// Finds a week's rows by their names as they're seen.
pub type Index { receipts: Map<Text, Id<Receipt>>, entries: Map<Text, Id<Entry>> }

pub fn Index.new(week: Week) -> Index {
  Index {
    receipts: Map.of(week.receipts.ids(), id => (as_seen(week.receipts.at(id).name), id)),
    entries: Map.of(week.entries.ids(), id => (as_seen(week.entries.at(id).name), id)),
  }
}

pub fn record(
  week: Week,
  top_speed: Mph,
  receipt: Id<Receipt>,
  entry: Id<Entry>?,
  review: Review,
) -> Decision {
  require week.receipts.has(receipt)
  require if entry is some(id) { week.entries.has(id) }

  Decision {
    receipt: week.receipts.at(receipt),
    matched: entry.map(id => week.entries.at(id)),
    review,
    covering: week.entry_at(week.receipts.at(receipt).time).map(id => week.entries.at(id)),
    flag: flag_lines(week, receipt, top_speed),
  }
}

pub fn judge(saved: Decision, week: Week, index: Index, top_speed: Mph) -> Verdict {
  receipt = index.receipts.get(as_seen(saved.receipt.name)) else return :set_aside(:receipt_gone)
  if not is_same_receipt(saved.receipt, week.receipts.at(receipt)) {
    return :set_aside(:receipt_changed)
  }

  entry = if saved.matched is some(matched) {
    index.entries.get(as_seen(matched.name))
  } else {
    none
  }

  covering = week.entry_at(saved.receipt.time)
  if not is_still(saved.matched, week, entry) or not is_still(saved.covering, week, covering) {
    return :set_aside(:log_changed)
  }

  if saved.flag != flag_lines(week, receipt, top_speed) { return :set_aside(:flag_changed) }
  :stands(receipt, entry)
}

fn is_same_receipt(was: Receipt, now: Receipt) -> Bool {
  was.kind == now.kind
    and was.time == now.time
    and place_key(was.place) == place_key(now.place)
    and was.position == now.position
}

// A drive's destination is left out, since it comes from the next entry's row.
fn is_same_entry(was: Entry, now: Entry) -> Bool {
  as_seen(was.name) == as_seen(now.name)
    and was.status == now.status
    and was.start == now.start
    and was.end == now.end
    and place_key(was.place) == place_key(now.place)
    and was.position == now.position
}

// Returns whether there's the same entry as there was, or still none.
fn is_still(was: Entry?, week: Week, now: Id<Entry>?) -> Bool {
  require if now is some(id) { week.entries.has(id) }

  id = now else return was is none
  was is some(entry) and is_same_entry(entry, week.entries.at(id))
}

// The lines are kept as they're seen, since one of them may have an entry's name in it.
fn flag_lines(week: Week, receipt: Id<Receipt>, top_speed: Mph) -> List<Text> {
  require week.receipts.has(receipt)

  finding = finding_for(week, receipt, top_speed) else return []
  if not finding.is_flagged() { return [] }
  wording.reach_lines(week, finding, top_speed).map(line => as_seen(line))
}
