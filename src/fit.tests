import time
import ./drawn { Sketch }
import ./exports
import ./fixtures { sample_week }

// Returns the entries' names, ranked for one of the sample's receipts as if it were from this time.
fn ranking(receipt_at: Size, at: Str) -> List<Text> {
  loaded = sample_week()
  moment = time.parse("2027-01-04T{at}:00-06:00") else panic("that's a time")
  receipt = Receipt { ..loaded.receipts.values[receipt_at], time: moment }
  ranked_entries(loaded, receipt, 65).map(id => loaded.entries.at(id).name)
}

const dixon = 0
const walcott = 1

test "a toll along the way fits the drive, though it's far from where that began" {
  loaded = sample_week()
  expect fit_of(loaded.entries.values[1], loaded.receipts.values[dixon])
    == Fit { time_off: 0s, miles_off: 1 }
  expect ranking(dixon, "07:40")[0] == "E2"
}

test "a stop is as far off as its distance, and its nearer end" {
  loaded = sample_week()
  expect fit_of(loaded.entries.values[0], loaded.receipts.values[dixon])
    == Fit { time_off: 70m, miles_off: 72 }
  expect fit_of(loaded.entries.values[2], loaded.receipts.values[dixon])
    == Fit { time_off: 95m, miles_off: 70 }
}

test "among entries at the same place, the time decides" {
  expect ranking(walcott, "09:25")[..3] == ["E3", "E2", "E4"]
  expect ranking(walcott, "09:40")[..3] == ["E3", "E4", "E2"]
}

test "the right place can outweigh the right time" {
  expect ranking(walcott, "06:25")[..2] == ["E2", "E1"]
}

test "at a change of status, the new entry wins the tie" {
  expect ranking(walcott, "09:15")[..2] == ["E3", "E2"]
}

test "every entry is offered once, for any receipt" (receipt: Receipt, top_speed: Mph) {
  loaded = sample_week()
  names = ranked_entries(loaded, receipt, top_speed).map(id => loaded.entries.at(id).name)
  expect names.sorted() == loaded.entries.values.map(entry => entry.name)
}

test "of two entries that are equally far off, the earlier wins the tie" {
  loaded = exports.read_week(
    "driver,entry,status,start,end,place,latitude,longitude\n"
      + "D,A,on_duty,2027-01-04T09:00:00Z,2027-01-04T10:00:00Z,,40,-90\n"
      + "D,B,on_duty,2027-01-04T06:00:00Z,2027-01-04T07:00:00Z,,40,-90",
    "driver,receipt,kind,time,place,latitude,longitude\n"
      + "D,R1,fuel,2027-01-04T08:00:00Z,,40,-90\n"
      + "D,R2,fuel,2027-01-04T08:00:01Z,,40,-90",
  )
  best = loaded.receipts.values.filter_map(receipt => best_entry(loaded, receipt, 65))
  expect best.map(id => loaded.entries.at(id).name) == ["B", "A"]
}

// The claims take miles_between as it is. These two try it with them, on real places.
test "a receipt from an entry's own time and place gets that entry" (sketch: Sketch, speed: Mph) {
  loaded = sketch.load()
  for id in loaded.entries.ids() {
    entry = loaded.entries.at(id)
    for (at, position) in [(entry.start, entry.position), (entry.end - 1us, entry.destination)] {
      receipt = Receipt { name: "R", kind: :fuel, time: at, place: "", position }
      expect best_entry(loaded, receipt, speed) == id
    }
  }
}

test "no stop is nearer in both time and place than a proposed one" (sketch: Sketch, speed: Mph) {
  loaded = sketch.load()
  for receipt in loaded.receipts.values {
    best = loaded.entries.at(best_entry(loaded, receipt, speed) else panic("the log has entries"))
    if best.status is :driving { continue }
    (best_time, best_miles) = apart(best, receipt)
    for other in loaded.entries.values.filter(entry => entry.status is not :driving) {
      (other_time, other_miles) = apart(other, receipt)
      is_no_further = other_time <= best_time and other_miles <= best_miles
      expect not is_no_further or (other_time, other_miles) == (best_time, best_miles)
    }
  }
}

fn apart(stop: Entry, receipt: Receipt) -> (Duration, Int) {
  nearest = min(max(receipt.time, stop.start), stop.end)
  wait = max(receipt.time - nearest, nearest - receipt.time)
  (wait, miles_between(stop.position, receipt.position))
}
