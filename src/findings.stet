// What a receipt from off-duty time says about the log. That depends only on the log, so matching
// a receipt to some other entry can't make a finding go away.
import idmap { Id }
import ./travel { Miles, Mph }
import ./week { Entry, Receipt, Week }

// The time and the distance between a receipt and an entry's start, when its location was logged.
pub data Gap { length: Duration, miles: Miles, drivable_miles: i128 }

pub fn Gap.is_out_of_reach(self) -> Bool { @miles > @drivable_miles }

// `entry` is the off-duty entry that the receipt's time falls in, and `gap` runs from its start to
// the receipt. `next` is the log's next entry, if there is one, with the gap up to its start.
pub data Finding { receipt: Id<Receipt>, entry: Id<Entry>, gap: Gap, next: (Id<Entry>, Gap)? }

// A flagged finding is a possible falsification, and any other is a note.
pub fn Finding.is_flagged(self) -> Bool {
  @gap.is_out_of_reach() or @next is some((_, gap)) and gap.is_out_of_reach()
}

spec fn is_during(entry: Entry, receipt: Receipt) -> Bool {
  entry.start <= receipt.time < entry.end
}

spec fn is_resting(entry: Entry) -> Bool { entry.status is :off_duty | :sleeper }

// No other entry starts between these two, though there may be a hole.
spec fn comes_next(next: Entry, entry: Entry, week: Week) -> Bool {
  entry.start < next.start and every id: Id<Entry> {
    if week.entries.get(id) is some(other) { not (entry.start < other.start < next.start) }
  }
}

// The time between the receipt and the entry's start, whichever came first.
spec fn micros_apart(entry: Entry, receipt: Receipt) -> Int {
  (start, at) = (entry.start.micros(), receipt.time.micros())
  if start <= at { at - start } else { start - at }
}

spec fn is_too_far(entry: Entry, receipt: Receipt, top_speed: Mph) -> Bool {
  miles = travel.miles_between(entry.position, receipt.position)
  miles * 3_600_000_000 > top_speed * micros_apart(entry, receipt)
}

spec fn is_out_of_reach(rest: Entry, receipt: Receipt, week: Week, top_speed: Mph) -> Bool {
  is_too_far(rest, receipt, top_speed) or any id: Id<Entry> {
    week.entries.get(id) is some(next)
      and comes_next(next, rest, week)
      and is_too_far(next, receipt, top_speed)
  }
}

// The length and the miles are the ones between this entry and this receipt, and the drivable miles
// are the whole miles that the top speed covers in that time.
spec fn has_true_figures(gap: Gap, entry: Entry, receipt: Receipt, top_speed: Mph) -> Bool {
  gap.length.micros() == micros_apart(entry, receipt)
    and gap.miles == travel.miles_between(entry.position, receipt.position)
    and gap.drivable_miles == top_speed * micros_apart(entry, receipt) / 3_600_000_000
    and gap.is_out_of_reach() == is_too_far(entry, receipt, top_speed)
}

spec fn ends_the_log(entry: Entry, week: Week) -> Bool {
  every id: Id<Entry> {
    if week.entries.get(id) is some(other) { other.start <= entry.start }
  }
}

// The finding's receipt and entries exist, the receipt is from its entry's off-duty time, its
// figures are true, and it's flagged exactly if it's out of reach in one of its gaps.
pub spec fn is_justified(finding: Finding, week: Week, top_speed: Mph) -> Bool {
  week.receipts.get(finding.receipt) is some(receipt)
    and week.entries.get(finding.entry) is some(entry)
    and is_resting(entry)
    and is_during(entry, receipt)
    and has_true_figures(finding.gap, entry, receipt, top_speed)
    and finding.is_flagged() == is_out_of_reach(entry, receipt, week, top_speed)
    and match finding.next {
      some((id, gap)) => week.entries.get(id) is some(next)
        and comes_next(next, entry, week)
        and has_true_figures(gap, next, receipt, top_speed)
      none => ends_the_log(entry, week)
    }
}

pub spec fn is_from_off_duty_time(receipt: Receipt, week: Week) -> Bool {
  any id: Id<Entry> {
    week.entries.get(id) is some(entry) and is_resting(entry) and is_during(entry, receipt)
  }
}

pub fn finding_for(week: Week, id: Id<Receipt>, top_speed: Mph) -> Finding? {
  require week.receipts.has(id)
  claim (result is not none) == is_from_off_duty_time(week.receipts.at(id), week)
  claim if result is some(found) { found.receipt == id and is_justified(found, week, top_speed) }

  // Nothing is held against a driver who was logged as working at the time.
  claim every other: Id<Entry> {
    if week.entries.get(other) is some(working) and working.status is :driving | :on_duty {
      if is_during(working, week.receipts.at(id)) { result is none }
    }
  }

  // Nor is a driver flagged if the truck could have been at the receipt and at every logged place.
  claim if result is some(found) and found.is_flagged() {
    any other: Id<Entry> {
      week.entries.get(other) is some(logged)
        and is_too_far(logged, week.receipts.at(id), top_speed)
    }
  }

  receipt = week.receipts.at(id)
  entry_id = try week.entry_at(receipt.time)
  entry = week.entries.at(entry_id)
  if not entry.status.is_off_duty { return none }
  next = week.entry_after(receipt.time)
    .map(next_id => (next_id, gap_between(week.entries.at(next_id), receipt, top_speed)))
  Finding { receipt: id, entry: entry_id, gap: gap_between(entry, receipt, top_speed), next }
}

// Returns the receipt's finding only if that's a flag.
pub fn flag_for(week: Week, id: Id<Receipt>, top_speed: Mph) -> Finding? {
  require week.receipts.has(id)

  finding = try finding_for(week, id, top_speed)
  if finding.is_flagged() { finding } else { none }
}

fn gap_between(entry: Entry, receipt: Receipt, top_speed: Mph) -> Gap {
  claim has_true_figures(result, entry, receipt, top_speed)

  length = max(receipt.time - entry.start, entry.start - receipt.time)
  Gap {
    length,
    miles: travel.miles_between(entry.position, receipt.position),
    drivable_miles: travel.drivable_miles(top_speed, length),
  }
}

// Giving the driver the benefit of a higher speed never turns a note into a flag.
pub proof fn faster_never_flags_more(week: Week, id: Id<Receipt>, slow: Mph, fast: Mph) {
  require week.receipts.has(id), slow <= fast
  claim if finding_for(week, id, fast) is some(at_fast) and at_fast.is_flagged() {
    finding_for(week, id, slow) is some(at_slow) and at_slow.is_flagged()
  }
}
