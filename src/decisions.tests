import ./exports
import ./fixtures { look_alike, sample_log, sample_receipts }

// Two exports and a top speed.
data Evidence { log: Text = sample_log, receipts: Text = sample_receipts, top_speed: Mph = 65 }

fn log_with(was: Str, now: Str) -> Evidence {
  expect sample_log.contains(was)
  Evidence { log: sample_log.replace(was, now) }
}

fn receipts_with(was: Str, now: Str) -> Evidence {
  expect sample_receipts.contains(was)
  Evidence { receipts: sample_receipts.replace(was, now) }
}

// Matches the sample's receipt with this number to the entry with that one, and returns why that's
// set aside in a later sitting.
fn reason(receipt: Size, entry: Size?, later: Evidence, first: Evidence = Evidence {}) -> Reason? {
  was = exports.read_week(first.log, first.receipts)
  matched = entry.map(number => was.entries.id_at(number - 1))
  saved = record(was, first.top_speed, was.receipts.id_at(receipt - 1), matched, :unreviewed)
  now = exports.read_week(later.log, later.receipts)
  :set_aside(why) = judge(saved, now, Index.new(now), later.top_speed) else return none
  why
}

test "a decision stands on the evidence that it was made on" {
  expect reason(each(1..=6), each(none, some(1), some(6)), Evidence {}) is none
}

test "a receipt under another number is gone" {
  expect reason(1, 2, receipts_with("R1", each("r1", "R 1", "R7"))) == :receipt_gone
}

test "a change to any part of a receipt sets its decision aside" {
  (was, now) = each(
    ("R1,toll", "R1,fuel"),
    ("07:40:00", "07:40:00.000001"),
    ("07:40:00-06:00", "07:40:00-05:00"),
    ("Dixon IL", "Dixon"),
    ("41.810", "41.8101"),
    ("-89.440", "-89.4401"),
  )
  expect reason(1, 2, receipts_with(was, now)) == :receipt_changed
}

test "a change to any part of the matched entry, or of the covering one, sets a decision aside" {
  (was, now) = each(
    ("E3", "E9"),
    ("E3,on_duty", "E3,driving"),
    ("on_duty,2027-01-04T09:15", "on_duty,2027-01-04T09:16"),
    ("09:45:00-06:00,Walcott", "09:44:00-06:00,Walcott"),
    ("09:45:00-06:00,Walcott IA", "09:45:00-06:00,Walcott"),
    ("09:45:00-06:00,Walcott IA,41.618", "09:45:00-06:00,Walcott IA,41.619"),
    ("09:45:00-06:00,Walcott IA,41.618,-90.781", "09:45:00-06:00,Walcott IA,41.618,-90.78"),
  )
  later = log_with(was, now)
  expect reason(1, 3, later) == :log_changed
  expect reason(2, each(none, some(1)), later) == :log_changed

  // E2 is a drive that ends where E3 begins, but its own row is the same.
  expect reason(1, 2, later) is none
}

test "a decision is set aside if an entry comes to cover its receipt, or stops covering it" {
  longer = log_with("2027-01-10T23:00", "2027-01-11T03:01")
  expect reason(6, none, longer) == :log_changed
  expect reason(6, none, Evidence {}, first: longer) == :log_changed
  expect reason(6, none, log_with("2027-01-10T23:00", "2027-01-11T03:00")) is none
}

test "a decision stands however its rows are written" {
  (was, now) = each(
    ("2027-01-04T22:15:00-06:00", "2027-01-05T04:15:00.000Z"),
    ("2027-01-04T21:00:00-06:00", "2027-01-05T04:00:00+01:00"),
    ("40.670,-99.084", "40.67,-99.08400"),
    ("41.257,-95.935", "41.2570,-95.9350"),
    (" NE", "\u{a0} ne\u{200b}"),
    ("Omaha NE", "\"Omaha\r\nNE\""),
  )
  later = Evidence {
    log: sample_log.replace(was, now),
    receipts: sample_receipts.replace(was, now),
  }

  expect later != Evidence {} and reason(5, 6, later) is none
}

test "a decision stands if a zero in its position changes sign" {
  expect reason(1, 2, receipts_with("-89.440", "-0.0"), receipts_with("-89.440", "0")) is none
}

test "a decision stands however a name is written, even in its flag's figures" {
  (name, entry) = (look_alike(), each("E6", "E7"))
  first = Evidence {
    log: sample_log.replace(entry, "Ré 1"),
    receipts: sample_receipts.replace("R5", "Ré 1"),
    top_speed: 10,
  }

  later = Evidence {
    log: sample_log.replace(entry, name),
    receipts: sample_receipts.replace("R5", name),
    top_speed: 10,
  }

  expect reason(5, 6, later, first) is none
}

test "a flag that's gained, lost or has other figures counts, and a note's figures don't" {
  expect reason(4, 5, Evidence { top_speed: 10 }) == :flag_changed
  expect reason(5, 6, Evidence { top_speed: 200 }) == :flag_changed
  expect reason(5, 6, Evidence { top_speed: 66 }) == :flag_changed
  expect reason(4, 5, Evidence { top_speed: 66 }) is none
}

test "the next entry only counts through the second gap's line" {
  expect reason(5, 6, log_with("10:00:00-06:00,Omaha NE,41.257", "10:00:00-06:00,,31"))
    == :flag_changed
  renamed = log_with("E7", "E9")
  expect reason(5, 6, renamed) is none
  expect reason(5, 6, Evidence { ..renamed, top_speed: 10 }, first: Evidence { top_speed: 10 })
    == :flag_changed
}

test "a decision is set aside for the first reason that applies" {
  moved = Evidence { ..log_with("Omaha NE", "Lincoln NE"), top_speed: 66 }
  expect reason(5, 6, moved) == :log_changed
  expect reason(5, 6, Evidence { ..moved, receipts: receipts_with("Kearney", "York").receipts })
    == :receipt_changed
  expect reason(5, 6, Evidence { ..moved, receipts: receipts_with("R5", "R9").receipts })
    == :receipt_gone
}
