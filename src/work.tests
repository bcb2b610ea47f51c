import ./decisions { Review }
import ./exports
import ./fixtures { sample_log, sample_receipts, sample_week }
import ./report

// Matches the sample's receipt with this number to the entry with that one, at 65 mph.
pub fn decided(receipt: Size, entry: Size?, review: Review = :unreviewed) -> Change {
  sample = sample_week()
  matched = entry.map(number => sample.entries.id_at(number - 1))
  :decided(decisions.record(sample, 65, sample.receipts.id_at(receipt - 1), matched, review))
}

// Writes a remark on the sample's receipt with this number.
pub fn remarked(receipt: Size, text: Str) -> Change {
  :remarked_on(sample_week().receipts.values[receipt - 1], text)
}

fn work_of(changes: [Change]) -> Work {
  var work = Work.new()
  for change in changes { work.apply(change) }
  work
}

fn without_r1() -> Week {
  exports.read_week(sample_log, sample_receipts.replace("R1", "R7"))
}

fn decided_names(resumed: Audit) -> Text {
  resumed.decided.keys().map(id => resumed.week.receipts.at(id).name).join(" ")
}

fn queued_names(resumed: Audit) -> Text {
  resumed.queue.map(id => resumed.week.receipts.at(id).name).join(" ")
}

fn last_section(resumed: Audit) -> Text { report.render(resumed).split_text("\n\n").last() else "" }

test "decisions come back in the order that they were last made" {
  work = work_of([decided(1, 2), decided(2, 3), decided(3, 4), :undone("R2"), decided(1, none)])
  expect decided_names(work.resume(sample_week(), 65)) == "R3 R1"
}

test "a decision that's set aside is listed last, and its answer doesn't count" {
  (review, answer) = each(
    (Review.confirmed, ", with its flag confirmed"),
    (Review.dismissed, ", with its flag dismissed"),
    (Review.unreviewed, ""),
  )
  resumed =
    work_of([decided(5, 6, review), decided(2, 3), decided(1, none)]).resume(without_r1(), 66)
  expect decided_names(resumed) == "R2"
  expect report.render(resumed).contains("Possible falsification: not reviewed")
  expect last_section(resumed) == """
    Decisions set aside (2)
      R5 was matched to E6{answer}: its flag has changed
      R1 was unexplained: the receipt is gone

    """
}

test "deciding a receipt again replaces its set-aside decision, even if that's undone" {
  var resumed = work_of([decided(5, 6, :confirmed)]).resume(sample_week(), 66)
  receipt = resumed.week.receipts.id_at(4)
  resumed.decide(receipt, none, :dismissed)
  resumed.undo(receipt)
  expect last_section(resumed).starts_with("Not covered by the log")
}

test "a remark stays with its receipt's number" {
  work = work_of([remarked(1, "first"), remarked(2, "second"), remarked(2, "")])
  changed = exports.read_week(sample_log, sample_receipts.replace("R1,toll", "R1\u{200b},fuel"))
  expect work.resume(changed, 65).remarks.values().map(remark => remark.text) == ["first"]
  expect work.resume(without_r1(), 65).remarks.is_empty()
}

test "skips come back in the order that they were last made, whatever was decided since" {
  skips: List<Change> = [:skipped("R1"), :skipped("R2"), :skipped("R3"), :skipped("R1")]
  work = work_of(skips + [decided(2, 3), :undone("R2"), decided(3, 4)])
  expect queued_names(work.resume(sample_week(), 65)) == "R4 R5 R6 R2 R3 R1"
}

test "a skip stays with its receipt's number" {
  work = work_of([:skipped("R1\u{200b}"), :skipped("R2")])
  changed = exports.read_week(sample_log, sample_receipts.replace("R1,toll", "R1,fuel"))
  expect queued_names(work.resume(changed, 65)) == "R3 R4 R5 R6 R1 R2"
  expect queued_names(work.resume(without_r1(), 65)) == "R7 R3 R4 R5 R6 R2"
}

test "a name can't break the line of a decision that's set aside" {
  odd = exports.read_week(sample_log, sample_receipts.replace("R1", "\"R\n1\""))
  saved = decisions.record(odd, 65, odd.receipts.id_at(0), none, :unreviewed)
  expect last_section(work_of([:decided(saved)]).resume(sample_week(), 65))
    == "Decisions set aside (1)\n  R\u{fffd}1 was unexplained: the receipt is gone\n"
}

// ## Older work files

test "an older file's remark stays with its receipt's number, and an empty one removes it" {
  work =
    work_of([:older_remark("R1", "first"), :older_remark("R2", "second"), :older_remark("R2", "")])
  changed = exports.read_week(sample_log, sample_receipts.replace("R1,toll", "R1\u{200b},fuel"))
  expect work.resume(changed, 65).remarks.values() == [Remark { text: "first", written_on: none }]
  expect work.resume(without_r1(), 65).remarks.is_empty()
}
