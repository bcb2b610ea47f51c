// What the auditor has decided so far.
import idmap { Groups, Id }
import ./decisions { Review, SetAside }
import ./names { name_key }
import ./remarks { Remark }
import ./travel { Mph }
import ./week { Entry, Receipt, Week }

// A receipt is open until it's in `decided`, which is in the order that the decisions were made.
// An entry may have several receipts, as a drive has several tolls. `set_aside` has the earlier
// sittings' decisions that don't count, in order too, by the keys of their receipts' names.
//
// `queue` has every receipt, open or not: those that have never been skipped, in order of time, and
// then the rest, in the order of their last skips.
pub type Audit {
  pub readonly week: Week,
  pub readonly top_speed: Mph,
  pub readonly queue: List<Id<Receipt>>,
  pub readonly matches: Groups<Entry, Receipt> = Groups.new(),
  pub readonly decided: Map<Id<Receipt>, Review> = Map(),
  pub readonly remarks: Map<Id<Receipt>, Remark> = Map(),
  pub readonly set_aside: Map<Text, SetAside> = Map(),
}
  claim @matches.joins(@week.entries, @week.receipts)
  claim every id: Id<Receipt> { @queue.has(id) == @week.receipts.has(id) }
  claim every id: Id<Receipt> {
    if @decided.has(id) { @week.receipts.has(id) }
  }
  claim every id: Id<Receipt> {
    if @matches.owner_of(id) is not none { @decided.has(id) }
  }

  // The evidence never changes, so whatever a finding names is still there for the report.
  claim every method { identical(@week, old @week) and @top_speed == old @top_speed }

pub fn Audit.new(take week: Week, top_speed: Mph) -> Audit {
  claim result.queue == week.receipts.ids()

  queue = week.receipts.ids()
  Audit { week, top_speed, queue }
}

spec fn Audit.is_open(self, id: Id<Receipt>) -> Bool {
  @week.receipts.has(id) and not @decided.has(id)
}

spec fn Audit.is_ahead(self, one: Id<Receipt>, other: Id<Receipt>) -> Bool {
  @queue.find(one) is some(at) and @queue.find(other) is some(later) and at < later
}

// Returns the first receipt in the queue that's still open.
pub fn Audit.next_receipt(self) -> Id<Receipt>? {
  claim if result is some(id) { @week.receipts.has(id) and not @decided.has(id) }
  claim if result is none {
    every id: Id<Receipt> {
      if @week.receipts.has(id) { @decided.has(id) }
    }
  }

  claim every other: Id<Receipt> {
    if result is some(id) and @is_open(other) { other == id or @is_ahead(id, other) }
  }

  @queue.first_where(id => not @decided.has(id))
}

pub fn Audit.open_count(self) -> Int { @week.receipts.size() - @decided.size }

pub fn Audit.last_decided(self) -> Id<Receipt>? { @decided.keys().last() }

spec fn Audit.agrees_on(self, other: Audit, id: Id<Receipt>) -> Bool {
  @matches.owner_of(id) == other.matches.owner_of(id) and @decided.get(id) == other.decided.get(id)
}

// Matches an open receipt to the entry, or leaves it unexplained if that's none. This replaces
// any decision on it that was set aside.
pub fn Audit.decide(edit self, receipt: Id<Receipt>, entry: Id<Entry>?, review: Review) {
  require @week.receipts.has(receipt), not @decided.has(receipt)
  require if entry is some(id) { @week.entries.has(id) }
  claim @matches.owner_of(receipt) == entry and @decided.get(receipt) == review
  claim every other: Id<Receipt> { other == receipt or @agrees_on(old self, other) }
  claim identical(@remarks, old @remarks) and @queue == old @queue
  claim every name: Text {
    if name == name_key(@week.receipts.at(receipt).name) {
      not @set_aside.has(name)
    } else {
      identical(@set_aside.get(name), (old @set_aside).get(name))
    }
  }

  @decided[receipt] = review
  if entry is some(id) { @matches.put(id, receipt) }
  name = name_key(@week.receipts.at(receipt).name)
  if @set_aside.has(name) { @set_aside.retain((other, _) => other != name) }
}

// Opens a receipt again, and takes it off its entry. Its remark is kept.
pub fn Audit.undo(edit self, receipt: Id<Receipt>) {
  claim @matches.owner_of(receipt) is none and not @decided.has(receipt)
  claim every other: Id<Receipt> { other == receipt or @agrees_on(old self, other) }
  claim identical(@remarks, old @remarks) and identical(@set_aside, old @set_aside)
  claim @queue == old @queue

  _ = @matches.remove_member(receipt)
  @decided.retain((id, _) => id != receipt)
}

// Sends a receipt to the back of the queue.
pub fn Audit.skip(edit self, receipt: Id<Receipt>) {
  require @week.receipts.has(receipt)
  claim @queue == (old @queue).filter(id => id != receipt) + [receipt]
  claim identical(self, Audit { ..old self, queue: @queue })

  @queue.retain(id => id != receipt)
  @queue.push(receipt)
}

// An empty remark removes the one that was there.
pub fn Audit.set_remark(edit self, receipt: Id<Receipt>, remark: Remark) {
  require @week.receipts.has(receipt)
  claim if remark.text.is_empty() {
    not @remarks.has(receipt)
  } else {
    @remarks.get(receipt) is some(kept) and identical(kept, remark)
  }

  claim every other: Id<Receipt> {
    other == receipt or identical(@remarks.get(other), (old @remarks).get(other))
  }

  claim every id: Id<Receipt> { @agrees_on(old self, id) }
  claim identical(@set_aside, old @set_aside) and @queue == old @queue

  if remark.text.is_empty() {
    _ = @remarks.swap_remove(receipt)
  } else {
    @remarks[receipt] = remark
  }
}

pub fn Audit.put_aside(edit self, take aside: SetAside) {
  claim every name: Text {
    if name == name_key(aside.decision.receipt.name) {
      @set_aside.get(name) is some(listed) and identical(listed, aside)
    } else {
      identical(@set_aside.get(name), (old @set_aside).get(name))
    }
  }

  claim identical(self, Audit { ..old self, set_aside: @set_aside })

  name = name_key(aside.decision.receipt.name)
  @set_aside[name] = aside
}

// After a decision and its undo, every receipt has the entry and the review that it had before, and
// every entry has the receipts that it had before.
pub fn undo_restores_both_sides(
  before: Audit,
  receipt: Id<Receipt>,
  entry: Id<Entry>?,
  review: Review,
) -> ProofOnly<Bool> {
  require before.week.receipts.has(receipt), not before.decided.has(receipt)
  require if entry is some(id) { before.week.entries.has(id) }
  claim result

  var after = copy before
  after.decide(receipt, entry, review)
  after.undo(receipt)
  proof_only(
    every id: Id<Receipt> {
      after.agrees_on(before, id) and every owner: Id<Entry> {
        after.matches.members_of(owner).has(id) == before.matches.members_of(owner).has(id)
      }
    }
  )
}

// However long the auditor goes on skipping, no receipt comes up twice before this open one has.
pub fn skipping_starves_no_receipt(before: Audit, waiting: Id<Receipt>) -> Bool {
  require before.week.receipts.has(waiting), not before.decided.has(waiting)
  claim result

  var audit = copy before, shown = Set<Id<Receipt>>()
  loop {
    invariant audit.is_open(waiting)
    invariant every id in shown { audit.is_ahead(waiting, id) }

    receipt = audit.next_receipt() else return false
    if receipt == waiting { return true }
    if shown.has(receipt) { return false }
    shown.add(receipt)
    audit.skip(receipt)
  }
}
