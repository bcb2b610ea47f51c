import ./fixtures { sample_week }

type ReceiptAt = Int where 0 <= it < 6
type EntryAt = Int where 0 <= it < 3
type Step = decide(EntryAt?) | undo_last | undo(ReceiptAt) | skip

test "an undo takes a receipt off its entry, and leaves the entry's other receipts" {
  var audit = Audit.new(sample_week(), 65)
  [first, second, ..] = audit.week.receipts.ids() else panic("the sample has six receipts")
  drive = audit.week.entries.id_at(1)
  audit.decide(first, drive, :confirmed)
  audit.decide(second, drive, :unreviewed)
  expect audit.matches.members_of(drive) == [first, second]

  audit.undo(first)
  expect audit.matches.members_of(drive) == [second]
  expect audit.next_receipt() == first and audit.decided.get(first) is none
}

// Skips this many times, and returns the names of the receipts that came up.
fn skip_through(edit audit: Audit, count: Size) -> Text {
  var names = List<Text>()
  for _ in 0..count {
    receipt = audit.next_receipt() else panic("a skip leaves its receipt open")
    names.push(audit.week.receipts.at(receipt).name)
    audit.skip(receipt)
  }

  names.join(" ")
}

test "a receipt keeps its last skip through a decision and an undo" {
  var audit = Audit.new(sample_week(), 65)
  expect skip_through(edit audit, 7) == "R1 R2 R3 R4 R5 R6 R1"

  second = audit.week.receipts.id_at(1)
  audit.decide(second, none, :unreviewed)
  expect skip_through(edit audit, 2) == "R3 R4"

  audit.undo(second)
  expect skip_through(edit audit, 7) == "R2 R5 R6 R1 R3 R4 R2"
}

test "any decisions, undos and skips agree with plain lists of them" (steps: List<Step>) {
  var audit = Audit.new(sample_week(), 65), model = List<(Id<Receipt>, Id<Entry>?)>()
  var skips = List<Id<Receipt>>()
  receipts = audit.week.receipts.ids()
  entries = audit.week.entries.ids()
  for step in steps {
    open = receipts.filter(id => not model.any(made => made.0 == id))
    shown = open.min_by(id => skips.find_last_where(skipped => skipped == id) else -1)
    expect audit.next_receipt() == shown
    match step {
      :decide(entry_at) => {
        receipt = shown else continue
        entry = entry_at.map(at => entries[at])
        audit.decide(receipt, entry, :unreviewed)
        model.push((receipt, entry))
      }
      :undo_last => {
        expect audit.last_decided() == model.last().map(made => made.0)
        if model.pop() is some((receipt, _)) { audit.undo(receipt) }
      }
      :undo(at) => {
        audit.undo(receipts[at])
        model.retain(made => made.0 != receipts[at])
      }
      :skip => {
        receipt = shown else continue
        audit.skip(receipt)
        skips.push(receipt)
      }
    }

    expect audit.open_count() == 6 - model.size
    for entry in entries {
      expect Set.of(audit.matches.members_of(entry))
        == Set.of(model.filter(made => made.1 == entry).map(made => made.0))
    }
  }
}
