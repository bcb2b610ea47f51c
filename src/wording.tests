import ./exports
import ./fixtures { sample_log, sample_receipts, sample_week }

test "times are shown in the log's zone, whichever zone they were written in" {
  loaded = exports.read_week(
    sample_log,
    sample_receipts.replace("2027-01-04T07:40:00-06:00", "2027-01-04T05:10:09Z"),
  )
  expect describe_zone(loaded) == "UTC-06:00"
  expect describe_receipt(loaded, loaded.receipts.id_at(0))
    == "R1 toll, Sun 2027-01-03 23:10:09, Dixon IL"
}

test "an entry that passes midnight gives both days" {
  loaded = sample_week()
  expect describe_entry(loaded, loaded.entries.id_at(5))
    == "E6 sleeper, Mon 2027-01-04 21:00 to Tue 2027-01-05 05:00, Omaha NE"
}

test "an export can't add a line or control the terminal" {
  loaded = exports.read_week(sample_log, sample_receipts.replace("Dixon IL", "\"a\n\u{1b}[2Jb\""))
  expect describe_receipt(loaded, loaded.receipts.id_at(0))
    == "R1 toll, Mon 2027-01-04 07:40, a \u{fffd}[2Jb"
}

test "every line of a remark is marked once its receipt has changed" {
  was = sample_week().receipts.values[0]
  remark = Remark { text: "lent card\n\nto Lee", written_on: was }
  expect remark_lines(remark, Receipt { ..was, place: "DIXON  IL" })
    == ["Remark: lent card", "Remark:", "Remark: to Lee"]
  expect remark_lines(remark, Receipt { ..was, place: "Dixon" }) == [
    "Remark (the receipt has since changed): lent card",
    "Remark (the receipt has since changed):",
    "Remark (the receipt has since changed): to Lee",
  ]
}

test "a place with no words is left out" {
  loaded =
    exports.read_week(sample_log, sample_receipts.replace("Dixon IL", "\"\n\u{200e}\u{a0}\""))
  expect describe_receipt(loaded, loaded.receipts.id_at(0)) == "R1 toll, Mon 2027-01-04 07:40"
}
