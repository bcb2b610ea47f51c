// How well a log entry explains a receipt's time and place.
import idmap { Id }
import ./travel { Mph, miles_between }
import ./week { Entry, Receipt, Week }

// How far a receipt is from an entry. `time_off` is zero during the entry, and at its very end.
pub data Fit { time_off: Duration, miles_off: Int }

pub fn fit_of(entry: Entry, receipt: Receipt) -> Fit {
  // This is half of the detour that a visit would add to the entry's route. So it's about zero
  // anywhere along the way, and it's the plain distance from a truck that stood still.
  via_receipt = miles_between(entry.position, receipt.position)
    + miles_between(receipt.position, entry.destination)
  detour = via_receipt - miles_between(entry.position, entry.destination)

  Fit {
    time_off: max(max(entry.start - receipt.time, receipt.time - entry.end), 0s),
    miles_off: max(detour, 0) / 2,  // Rounding each leg down can make the detour -1.
  }
}

// Puts time and place on one scale, on which an hour counts as the miles that could be driven in
// it. Lower is better.
fn misfit(entry: Entry, receipt: Receipt, top_speed: Mph) -> i128 {
  fit = fit_of(entry, receipt)
  i128(fit.miles_off) * 1h.micros() + i128(top_speed) * fit.time_off.micros()
}

// Returns every entry, with the best fit first. A tie goes to the entry that covers the receipt's
// time, and then to the earlier one.
pub fn ranked_entries(week: Week, receipt: Receipt, top_speed: Mph) -> List<Id<Entry>> {
  var scored = week.entries.ids().map(id => {
    entry = week.entries.at(id)
    (misfit(entry, receipt, top_speed), not entry.covers(receipt.time), id)
  })

  scored.sort_by(((score, is_outside, _)) => (score, is_outside))
  scored.map(((_, _, id)) => id)
}
