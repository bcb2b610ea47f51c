// A decision together with the evidence that it was made on, so that a later sitting can tell
// whether it still stands.
import idmap { Id }
import ./figures { older_reach_lines, reach_lines }
import ./findings { flag_for }
import ./names { name_key, place_key }
import ./travel { Mph }
import ./week { Entry, Receipt, Week, is_same_entry, is_same_receipt }

// The auditor's answer to a receipt's flag. A receipt with no flag stays `unreviewed`.
pub type Review = unreviewed | confirmed | dismissed

// `matched` is none if the receipt was unexplained, and `covering` if the log had no entry at its
// time. `flag` has the flag's lines of figures, and is empty if there was no flag.
pub data Decision {
  receipt: Receipt,
  matched: Entry?,
  review: Review,
  covering: Entry?,
  flag: List<Text>,
}

pub table Reason  | message: Str {
  receipt_gone    | "the receipt is gone"
  receipt_changed | "the receipt has changed"
  log_changed     | "the log has changed"
  flag_changed    | "its flag has changed"
}

pub data SetAside { decision: Decision, reason: Reason }

// A decision that stands has this week's ids for its receipt and its entry.
pub type Verdict = stands(receipt: Id<Receipt>, entry: Id<Entry>?) | set_aside(Reason)

// Finds a week's rows by the keys of their names.
pub type Index { pub readonly receipts: Map<Text, Id<Receipt>>, entries: Map<Text, Id<Entry>> }

pub spec fn Index.is_of(self, week: Week) -> Bool {
  (every name, id in @receipts {
    week.receipts.has(id) and name_key(week.receipts.at(id).name) == name
  })
    and (every name, id in @entries {
      week.entries.has(id) and name_key(week.entries.at(id).name) == name
    })
    and (every id: Id<Receipt> {
      if week.receipts.has(id) { @receipts.has(name_key(week.receipts.at(id).name)) }
    })
    and every id: Id<Entry> {
      if week.entries.has(id) { @entries.has(name_key(week.entries.at(id).name)) }
    }
}

pub fn Index.new(week: Week) -> Index {
  claim result.is_of(week)

  Index {
    receipts: Map.of(week.receipts.ids(), id => (name_key(week.receipts.at(id).name), id)),
    entries: Map.of(week.entries.ids(), id => (name_key(week.entries.at(id).name), id)),
  }
}

pub fn record(
  week: Week,
  top_speed: Mph,
  receipt: Id<Receipt>,
  entry: Id<Entry>?,
  review: Review,
) -> Decision {
  require week.receipts.has(receipt)
  require if entry is some(id) { week.entries.has(id) }

  // No decision is set aside while the exports and the top speed stay the same.
  claim if has_distinct_names(week) { first_reason(result, week, top_speed) is none }
  claim still_has_receipt(week, receipt, result.receipt) and is_same_match(week, entry, result)
  claim result.review == review

  Decision {
    receipt: week.receipts.at(receipt),
    matched: entry.map(id => week.entries.at(id)),
    review,
    covering: week.entry_at(week.receipts.at(receipt).time).map(id => week.entries.at(id)),
    flag: flag_lines(week, receipt, top_speed),
  }
}

spec fn is_named(name: Str, was: Str) -> Bool { name_key(name) == name_key(was) }

// Loading refuses any other week.
pub spec fn has_distinct_names(week: Week) -> Bool {
  every a: Id<Receipt> {
    every b: Id<Receipt> {
      if week.receipts.get(a) is some(one) and week.receipts.get(b) is some(other) {
        a == b or not is_named(one.name, other.name)
      }
    }
  }
    and every a: Id<Entry> {
      every b: Id<Entry> {
        if week.entries.get(a) is some(one) and week.entries.get(b) is some(other) {
          a == b or not is_named(one.name, other.name)
        }
      }
    }
}

spec fn still_has_receipt(week: Week, id: Id<Receipt>, was: Receipt) -> Bool {
  week.receipts.get(id) is some(now)
    and is_named(now.name, was.name)
    and now.kind == was.kind
    and now.time == was.time
    and place_key(now.place) == place_key(was.place)
    and now.position == was.position
}

spec fn still_has_entry(week: Week, id: Id<Entry>, was: Entry) -> Bool {
  week.entries.get(id) is some(now)
    and is_named(now.name, was.name)
    and now.status == was.status
    and now.start == was.start
    and now.end == was.end
    and place_key(now.place) == place_key(was.place)
    and now.position == was.position
}

spec fn is_gone_or_changed(entry: Entry?, week: Week) -> Bool {
  entry is some(was) and every id: Id<Entry> { not still_has_entry(week, id, was) }
}

spec fn is_newly_covered(saved: Decision, week: Week) -> Bool {
  saved.covering is none and any id: Id<Entry> {
    week.entries.get(id) is some(entry) and entry.start <= saved.receipt.time < entry.end
  }
}

// Returns the first of the four reasons that applies.
pub spec fn first_reason(saved: Decision, week: Week, top_speed: Mph) -> Reason? {
  if every id: Id<Receipt> {
    if week.receipts.has(id) { not is_named(week.receipts.at(id).name, saved.receipt.name) }
  } {
    :receipt_gone
  } else if every id: Id<Receipt> { not still_has_receipt(week, id, saved.receipt) } {
    :receipt_changed
  } else if is_gone_or_changed(saved.matched, week)
      or is_gone_or_changed(saved.covering, week)
      or is_newly_covered(saved, week) {
    :log_changed
  } else if any id: Id<Receipt> {
    still_has_receipt(week, id, saved.receipt)
      and not has_same_flag(week, id, top_speed, saved.flag)
  } {
    :flag_changed
  } else {
    none
  }
}

pub spec fn is_same_match(week: Week, entry: Id<Entry>?, saved: Decision) -> Bool {
  if saved.matched is some(was) {
    entry is some(id) and still_has_entry(week, id, was)
  } else {
    entry is none
  }
}

pub fn judge(saved: Decision, week: Week, index: Index, top_speed: Mph) -> Verdict {
  proved require index.is_of(week)
  claim if has_distinct_names(week) {
    match result {
      :stands(_, _) => first_reason(saved, week, top_speed) is none
      :set_aside(reason) => first_reason(saved, week, top_speed) == reason
    }
  }

  // A decision never lands on a receipt or an entry other than the ones that the auditor saw.
  claim if result is :stands(receipt, entry) {
    still_has_receipt(week, receipt, saved.receipt) and is_same_match(week, entry, saved)
  }

  // Nor is a driver's flag confirmed or dismissed by an answer that was given to other figures.
  claim if result is :stands(receipt, _) { has_same_flag(week, receipt, top_speed, saved.flag) }

  receipt = index.receipts.get(name_key(saved.receipt.name)) else return :set_aside(:receipt_gone)
  if not is_same_receipt(saved.receipt, week.receipts.at(receipt)) {
    return :set_aside(:receipt_changed)
  }

  entry = if saved.matched is some(was) {
    some(unchanged_entry(was, week, index) else return :set_aside(:log_changed))
  } else {
    none
  }

  is_covered_as_before = if saved.covering is some(was) {
    unchanged_entry(was, week, index) is not none
  } else {
    week.entry_at(saved.receipt.time) is none
  }

  if not is_covered_as_before { return :set_aside(:log_changed) }
  if not has_same_flag(week, receipt, top_speed, saved.flag) { return :set_aside(:flag_changed) }
  :stands(receipt, entry)
}

fn unchanged_entry(was: Entry, week: Week, index: Index) -> Id<Entry>? {
  proved require index.is_of(week)

  id = try index.entries.get(name_key(was.name))
  if is_same_entry(was, week.entries.at(id)) { id } else { none }
}

fn has_same_flag(week: Week, receipt: Id<Receipt>, top_speed: Mph, saved: [Text]) -> Bool {
  require week.receipts.has(receipt)

  flag = flag_for(week, receipt, top_speed) else return saved.is_empty()
  saved == as_saved(reach_lines(week, flag, top_speed))
    or saved == as_saved(older_reach_lines(week, flag, top_speed))
}

fn flag_lines(week: Week, receipt: Id<Receipt>, top_speed: Mph) -> List<Text> {
  require week.receipts.has(receipt)

  flag = flag_for(week, receipt, top_speed) else return []
  as_saved(reach_lines(week, flag, top_speed))
}

// A flag's lines are saved and compared as names are, since one of them may have an entry's name.
fn as_saved(lines: [Text]) -> List<Text> { lines.map(line => name_key(line)) }
