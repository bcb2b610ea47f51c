import ./fixtures { sample_week }

type ReceiptAt = Int where 0 <= it < 6
type EntryAt = Int where 0 <= it < 3
type Step = decide(EntryAt?) | undo_last | undo(ReceiptAt)

test "an undo takes a receipt off its entry, and leaves the entry's other receipts" {
  var audit = Audit.new(sample_week(), 65)
  [first, second, ..] = audit.week.receipts.ids() else panic("the sample has six receipts")
  drive = audit.week.entries.id_at(1)
  audit.decide(first, drive, :confirmed)
  audit.decide(second, drive, :unreviewed)
  expect audit.matches.members_of(drive) == [first, second]

  audit.undo(first)
  expect audit.matches.members_of(drive) == [second]
  expect audit.next_receipt() == first and audit.decided.get(first) is none
}

test "any decisions and undos agree with a plain list of decisions" (steps: List<Step>) {
  var audit = Audit.new(sample_week(), 65), model = List<(Id<Receipt>, Id<Entry>?)>()
  receipts = audit.week.receipts.ids()
  entries = audit.week.entries.ids()
  for step in steps {
    match step {
      :decide(entry_at) => {
        open = receipts.first_where(id => not model.any(made => made.0 == id))
        expect audit.next_receipt() == open
        receipt = open else continue
        entry = entry_at.map(at => entries[at])
        audit.decide(receipt, entry, :unreviewed)
        model.push((receipt, entry))
      }
      :undo_last => {
        expect audit.last_decided() == model.last().map(made => made.0)
        if model.pop() is some((receipt, _)) { audit.undo(receipt) }
      }
      :undo(at) => {
        audit.undo(receipts[at])
        model.retain(made => made.0 != receipts[at])
      }
    }

    expect audit.open_count() == 6 - model.size
    for entry in entries {
      expect Set.of(audit.matches.members_of(entry))
        == Set.of(model.filter(made => made.1 == entry).map(made => made.0))
    }
  }
}
