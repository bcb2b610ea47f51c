import time
import ./fixtures { sample_week }

// Returns the entries' names, ranked for one of the sample's receipts as if it were from this time.
fn ranking(receipt_at: Size, at: Str) -> List<Text> {
  loaded = sample_week()
  moment = time.parse("2027-01-04T{at}:00-06:00") else panic("that's a time")
  receipt = Receipt { ..loaded.receipts.values[receipt_at], time: moment }
  ranked_entries(loaded, receipt, 65).map(id => loaded.entries.at(id).name)
}

const dixon = 0
const walcott = 1

test "a toll along the way fits the drive, though it's far from where that began" {
  loaded = sample_week()
  expect fit_of(loaded.entries.values[1], loaded.receipts.values[dixon])
    == Fit { time_off: 0s, miles_off: 1 }
  expect ranking(dixon, "07:40")[0] == "E2"
}

test "a stop is as far off as its distance, and its nearer end" {
  loaded = sample_week()
  expect fit_of(loaded.entries.values[0], loaded.receipts.values[dixon])
    == Fit { time_off: 70m, miles_off: 72 }
  expect fit_of(loaded.entries.values[2], loaded.receipts.values[dixon])
    == Fit { time_off: 95m, miles_off: 70 }
}

test "among entries at the same place, the time decides" {
  expect ranking(walcott, "09:25")[..3] == ["E3", "E2", "E4"]
  expect ranking(walcott, "09:40")[..3] == ["E3", "E4", "E2"]
}

test "the right place can outweigh the right time" {
  expect ranking(walcott, "06:25")[..2] == ["E2", "E1"]
}

test "at a change of status, the new entry wins the tie" {
  expect ranking(walcott, "09:15")[..2] == ["E3", "E2"]
}

test "every entry is offered once, for any receipt" (receipt: Receipt, top_speed: Mph) {
  loaded = sample_week()
  names = ranked_entries(loaded, receipt, top_speed).map(id => loaded.entries.at(id).name)
  expect names.sorted() == loaded.entries.values.map(entry => entry.name)
}
