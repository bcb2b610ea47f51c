// How well a log entry explains a receipt's time and place.
import idmap { Id }
import ./travel { Mph, miles_between }
import ./week { Entry, Receipt, Week }

// How far a receipt is from an entry. `time_off` is zero during the entry, and at its very end.
pub data Fit { time_off: Duration, miles_off: Int }

spec fn micros_outside(entry: Entry, receipt: Receipt) -> Int {
  (start, end, at) = (entry.start.micros(), entry.end.micros(), receipt.time.micros())
  if at < start { start - at } else if at > end { at - end } else { 0 }
}

spec fn half_detour(entry: Entry, receipt: Receipt) -> Int {
  there = miles_between(entry.position, receipt.position)
  onward = miles_between(receipt.position, entry.destination)
  direct = miles_between(entry.position, entry.destination)
  if there + onward > direct { (there + onward - direct) / 2 } else { 0 }
}

// The miles off, with time outside the entry counted as the miles that the top speed covers in it.
// It's multiplied by the microseconds in an hour, so that nothing is rounded.
spec fn total_off(entry: Entry, receipt: Receipt, top_speed: Mph) -> Int {
  half_detour(entry, receipt) * 3_600_000_000 + top_speed * micros_outside(entry, receipt)
}

// A tie goes to the entry that covers the receipt's time, and then to the earlier one.
spec fn fits_better(a: Entry, b: Entry, receipt: Receipt, top_speed: Mph) -> Bool {
  (a_off, b_off) = (total_off(a, receipt, top_speed), total_off(b, receipt, top_speed))
  (a_covers, b_covers) = (a.start <= receipt.time < a.end, b.start <= receipt.time < b.end)
  if a_off != b_off {
    a_off < b_off
  } else if a_covers != b_covers {
    a_covers
  } else {
    a.start < b.start
  }
}

pub fn fit_of(entry: Entry, receipt: Receipt) -> Fit {
  claim result.time_off.micros() == micros_outside(entry, receipt)
  claim result.miles_off == half_detour(entry, receipt)

  // This is half of the detour that a visit would add to the entry's route. So it's about zero
  // anywhere along the way, and it's the plain distance from a truck that stood still.
  via_receipt = miles_between(entry.position, receipt.position)
    + miles_between(receipt.position, entry.destination)
  detour = via_receipt - miles_between(entry.position, entry.destination)

  Fit {
    time_off: max(max(entry.start - receipt.time, receipt.time - entry.end), 0s),
    miles_off: max(detour, 0) / 2,  // Rounding each leg down can make the detour -1.
  }
}

// Puts time and place on one scale, on which an hour counts as the miles that could be driven in
// it. Lower is better.
fn misfit(entry: Entry, receipt: Receipt, top_speed: Mph) -> i128 {
  claim result == total_off(entry, receipt, top_speed)

  fit = fit_of(entry, receipt)
  i128(fit.miles_off) * 1h.micros() + i128(top_speed) * fit.time_off.micros()
}

// Returns every entry, with the best fit first.
pub fn ranked_entries(week: Week, receipt: Receipt, top_speed: Mph) -> List<Id<Entry>> {
  claim every id: Id<Entry> { result.has(id) == week.entries.has(id) }
  claim every later in 0..result.size {
    every earlier in 0..later {
      fits_better(
        week.entries.at(result[earlier]),
        week.entries.at(result[later]),
        receipt,
        top_speed,
      )
    }
  }

  var scored = week.entries.ids().map(id => {
    entry = week.entries.at(id)
    (misfit(entry, receipt, top_speed), not entry.covers(receipt.time), entry.start, id)
  })

  scored.sort_by(((score, is_outside, start, _)) => (score, is_outside, start))
  scored.map(((_, _, _, id)) => id)
}

// Returns the entry that fits better than every other, or none if the log is empty.
pub fn best_entry(week: Week, receipt: Receipt, top_speed: Mph) -> Id<Entry>? {
  claim if result is some(best) { week.entries.has(best) }
  claim every other: Id<Entry> {
    if week.entries.has(other) and result != other {
      result is some(best)
        and fits_better(week.entries.at(best), week.entries.at(other), receipt, top_speed)
    }
  }

  // The auditor is never steered away from an entry that has the receipt's own time and place.
  claim every id: Id<Entry> {
    if week.entries.get(id) is some(entry) and entry.start <= receipt.time < entry.end {
      if half_detour(entry, receipt) == 0 { result == id }
    }
  }

  ranked_entries(week, receipt, top_speed).first()
}
