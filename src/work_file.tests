import system { FakeDisk }
import ./fixtures { sample_log }
import ./work { decided, remarked }

with Fs, Disk, FileInfo, FileControl = FakeDisk.new()

fn keep(changes: [Change]) {
  var file = open("week.work", "Dana Ruiz").0
  for change in changes { file.add(change) }
}

fn kept() -> Work { open("week.work", "Dana Ruiz").1 }

// Returns a file with a confirmed flag and a remark in it, which is left as week.work.
fn sample_file() -> List<u8> {
  keep([decided(5, 6, :confirmed), remarked(5, "Card was lent.")])
  io.read("week.work")
}

// Returns why a file with these contents is refused, and expects it to be left untouched.
fn refusal(contents: [u8], driver: Str = "Dana Ruiz") -> Text {
  Fs.files["given"] = copy contents
  changes = Fs.changes_tried
  _ = open("given", driver) catch Refused { why } {
    expect Fs.changes_tried == changes and io.read("given") == contents
    return why
  }

  "accepted"
}

test "any changes, even an older file's, are read back however they're split between sittings" (
  sittings: List<List<Change>>,
) {
  var expected = Work.new()
  for changes in sittings {
    keep(changes)
    for change in changes { expected.apply(change) }
    expect kept() == expected and kept().decisions.keys() == expected.decisions.keys()
  }
}

test "a file that's empty, or cut short anywhere, is refused" {
  whole = sample_file()
  expect refusal([]) == "it's empty"
  for size in 1..whole.size { expect refusal(whole[..size]) == "it's cut short" }
  expect refusal(whole) == "accepted"
}

test "a file with any byte changed is refused" {
  (whole, flipped) = (sample_file(), each(u8(1), 0x80))
  for at in 0..whole.size {
    var damaged = copy whole
    damaged[at] ^= flipped
    expect refusal(damaged) != "accepted"
  }
}

test "a file that isn't a work file is refused" {
  expect refusal(each("x", "\n", sample_log)) == "it isn't a work file"
}

test "another driver's file is refused, with names compared as in the exports" {
  whole = sample_file()
  expect refusal(whole, "Lee Park") == "it's for Dana Ruiz, but the log is for Lee Park"
  expect refusal(whole, "DANA\u{a0} ruiz") == "accepted"
}

test "a file is in use until its session lets go of it, whatever is saved meanwhile" {
  var file = open("week.work", "Dana Ruiz").0
  if each(true, false) { file.add(remarked(1, "seen")) }
  expect kept() fails Refused { why: "it's in use by another session" }
  _ = take file
  _ = kept()
}

test "a file that can't be opened or created is refused" {
  _ = sample_file()
  Fs.denied = ["week.work"]
  expect kept() fails Refused { why: "it can't be opened to read and write: access is denied" }
  expect open("nowhere/week.work", "Dana Ruiz") fails Refused {
    why: "it can't be created: no such file or folder",
  }
}

test "a save that fills the disk loses only its own change" {
  keep([remarked(1, "first")])
  Fs.free_bytes = each(0, 5)
  expect keep([remarked(2, "long ".repeat(2000))]) fails NotSaved { .. }
  Fs.free_bytes = 1_000_000
  keep([remarked(3, "third")])
  expect kept().remarks.values().map(remark => remark.text) == ["first", "third"]
}

test "a save fails if another program has taken the file away, or written over it" {
  backup = sample_file()
  var file = open("week.work", "Dana Ruiz").0
  file.add(:undone("R5"))
  match each(0..4) {
    0 => io.remove("week.work")
    1 => io.save("week.work", io.read("week.work"))
    2 => io.open_to_write("week.work").write_at(0, backup)
    else => io.open_to_write("week.work").resize(backup.size)
  }

  before = copy Fs.files
  expect file.add(remarked(1, "lost")) fails NotSaved { .. }
  expect Fs.files == before
}

// Saves remarks on R1 to R3, of which one takes several sectors. Returns how many saves finished.
fn save_until_stopped() -> Int {
  var finished = 0
  {
    var file = open("week.work", "Dana Ruiz").0
    for receipt in 1..=3 {
      file.add(remarked(receipt, if receipt == 2 { "long ".repeat(1000) } else { "short" }))
      finished += 1
    }
  } catch _ {}

  finished
}

fn expect_only_the_last_in_doubt(finished: Int) {
  in_order: List<Text> = ["R1", "R2", "R3"]
  found = kept().remarks.keys()
  expect finished <= found.size <= finished + 1 and found == in_order[..found.size]

  keep([remarked(4, "later")])
  Disk.restart(0)
  expect kept().remarks.keys() == found + ["R4"]
}

// More than the writes, syncs and other changes that save_until_stopped makes.
const changes_to_try = 25

test "a power cut at any write or sync loses at most the change in hand" {
  stop = each(0..changes_to_try)
  Disk.power_loss_after = stop
  finished = save_until_stopped()
  expect stop < changes_to_try - 1 or finished == 3
  Disk.restart(each(0..10))
  expect_only_the_last_in_doubt(finished)
}

test "a failure of any one write or sync loses at most the change in hand" {
  Fs.failing_changes = [each(0..changes_to_try)]
  finished = save_until_stopped()
  Fs.failing_changes = []
  if each(true, false) { Disk.restart(each(0..10)) }
  expect_only_the_last_in_doubt(finished)
}
