import ./exports
import ./fixtures { sample_log }

// Returns the verdict on a receipt from this time in the sample week, this far north of Omaha,
// where the driver went off duty at 15:00 and into the sleeper at 21:00. A degree is 69.09 miles.
fn verdict(at: Str, degrees_north: F64, top_speed: Mph) -> Text {
  loaded = exports.read_week(
    sample_log,
    "driver,receipt,kind,time,place,latitude,longitude\n"
      + "Dana Ruiz,R1,fuel,{at}-06:00,,{41.257 + degrees_north},-95.935",
  )
  finding = finding_for(loaded, loaded.receipts.id_at(0), top_speed) else return "nothing"
  "{if finding.is_flagged() { "flag" } else { "note" }} on {loaded.entries.at(finding.entry).name}"
}

test "a receipt is flagged only beyond the drivable distance" {
  expect verdict("2027-01-04T16:00:00", 1.0, 70) == "note on E5"
  expect verdict("2027-01-04T16:00:00", 1.0, 69) == "note on E5"
  expect verdict("2027-01-04T16:00:00", 1.0, 68) == "flag on E5"
  expect verdict("2027-01-04T15:59:59", 1.0, 69) == "flag on E5"
}

test "the first gap runs from when the location was logged" {
  expect verdict("2027-01-04T18:00:00", 2.0, 65) == "note on E5"
  expect verdict("2027-01-04T21:01:00", 4.0, 65) == "flag on E6"
}

test "the second gap runs to the next entry's start, even if that's another rest" {
  expect verdict("2027-01-04T20:00:00", 1.0, 69) == "note on E5"
  expect verdict("2027-01-04T20:00:01", 1.0, 69) == "flag on E5"
  expect verdict("2027-01-04T20:59:00", 4.0, 65) == "flag on E5"
  expect verdict("2027-01-05T04:59:00", 4.0, 65) == "flag on E6"
}

test "a rest that ends the log has only the first gap" {
  expect verdict("2027-01-10T22:59:59", 20.0, 65) == "note on E8"
}

test "paying at the same truck stop, in the minute of going off duty, is only a note" {
  expect verdict("2027-01-04T15:00:00", 0.005, 65) == "note on E5"
  expect verdict("2027-01-04T15:00:00", 1.0, 65) == "flag on E5"
}

test "a receipt from on-duty time is no finding, however far away" {
  expect verdict("2027-01-04T06:10:00", 20.0, 65) == "nothing"
  expect verdict("2027-01-04T14:59:59", 20.0, 65) == "nothing"
  expect verdict("2027-01-05T05:00:00", 20.0, 65) == "nothing"
}

test "a receipt from outside the log is no finding, however far away" {
  expect verdict(
    each("0001-01-01T00:00:00", "2027-01-10T23:00:00", "9999-01-01T00:00:00"),
    20.0,
    65,
  ) == "nothing"
}
