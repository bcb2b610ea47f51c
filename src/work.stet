// What's kept from one sitting to the next. It knows receipts by the keys of their names, and
// doesn't depend on which exports are open.
import bytes { Bytes }
import idmap { Id }
import ./audit { Audit }
import ./decisions {
  Decision, Index, SetAside, first_reason, has_distinct_names, is_same_match, judge,
}
import ./names { name_key }
import ./remarks { Remark }
import ./travel { Mph }
import ./week { Receipt, Week }

// What one command did. An empty remark removes the one that was there.
pub type Change =
  | decided(Decision)
  | undone(receipt: Text)
  | skipped(receipt: Text)
  | remarked_on(receipt: Receipt, remark: Text)
  | older_remark(receipt: Text, remark: Text)  // This is never written. Only older files have it.

pub Change is Bytes {
  is_saved = true
  older_remark as "remarked"
}

// The decisions and the skips are in the order that they were made.
pub type Work {
  pub readonly decisions: Map<Text, Decision> = Map(),
  pub readonly remarks: Map<Text, Remark> = Map(),
  pub readonly skips: List<Text> = [],
}
  claim every name, saved in @decisions { name == name_key(saved.receipt.name) }

pub fn Work.new() -> Work { Work {} }

pub fn Work.apply(edit self, change: Change) {
  // Only deciding or undoing a receipt touches its decision, so no sitting destroys another's work.
  claim every name: Text {
    match change {
      :decided(made) if name_key(made.receipt.name) == name => {
        @decisions.get(name) is some(saved) and identical(saved, made)
      }
      :undone(receipt) if name_key(receipt) == name => not @decisions.has(name)
      else => identical(@decisions.get(name), (old @decisions).get(name))
    }
  }

  claim every name: Text {
    match change {
      :remarked_on(receipt, text) if name_key(receipt.name) == name => {
        @remarks.get(name) is some(saved) and identical(saved, Remark { text, written_on: receipt })
      }
      :older_remark(receipt, text) if name_key(receipt) == name => {
        @remarks.get(name) is some(saved) and identical(saved, Remark { text, written_on: none })
      }
      else => identical(@remarks.get(name), (old @remarks).get(name))
    }
  }

  match change {
    :decided(decision) => {
      name = name_key(decision.receipt.name)
      @forget(name)
      @decisions[name] = decision
    }
    :undone(receipt) => @forget(name_key(receipt))
    :remarked_on(receipt, text) => {
      @remarks[name_key(receipt.name)] = Remark { text, written_on: receipt }
    }
    :skipped(receipt) => @skips.push(name_key(receipt))
    :older_remark(receipt, text) => @remarks[name_key(receipt)] = Remark { text, written_on: none }
  }
}

fn Work.forget(edit self, name: Str) {
  if @decisions.has(name) { @decisions.retain((other, _) => other != name) }
}

// The receipt is decided just as it was saved if no reason applies, and is otherwise open.
spec fn counts_as_saved(resumed: Audit, id: Id<Receipt>, saved: Decision?) -> Bool {
  if saved is some(made) and first_reason(made, resumed.week, resumed.top_speed) is none {
    resumed.decided.get(id) == made.review
      and is_same_match(resumed.week, resumed.matches.owner_of(id), made)
  } else {
    not resumed.decided.has(id)
  }
}

// The decision is listed as set aside exactly if a reason applies, and with the first that does.
spec fn is_listed_as_saved(resumed: Audit, name: Str, saved: Decision?) -> Bool {
  if saved is some(made) and first_reason(made, resumed.week, resumed.top_speed) is some(reason) {
    resumed.set_aside.get(name) is some(aside)
      and aside.reason == reason
      and identical(aside.decision, made)
  } else {
    not resumed.set_aside.has(name)
  }
}

spec fn has_saved_remark(resumed: Audit, id: Id<Receipt>, saved: Remark?) -> Bool {
  if saved is some(written) and not written.text.is_empty() {
    resumed.remarks.get(id) is some(remark) and identical(remark, written)
  } else {
    not resumed.remarks.has(id)
  }
}

// Returns the audit that a sitting on this week starts with.
pub fn Work.resume(self, week: Week, top_speed: Mph) -> Audit {
  claim identical(result.week, week) and result.top_speed == top_speed
  claim every id: Id<Receipt> {
    if has_distinct_names(week) and week.receipts.get(id) is some(receipt) {
      counts_as_saved(result, id, @decisions.get(name_key(receipt.name)))
    }
  }

  claim every name: Text {
    if has_distinct_names(week) { is_listed_as_saved(result, name, @decisions.get(name)) }
  }

  // A remark comes back under its own number, and still has the receipt that it was written on.
  claim every id: Id<Receipt> {
    if week.receipts.get(id) is some(receipt) {
      has_saved_remark(result, id, @remarks.get(name_key(receipt.name)))
    }
  }

  index = Index.new(week)
  var resumed = Audit.new(week, top_speed)
  for _, decision in @decisions {
    invariant identical(resumed.week, week) and resumed.top_speed == top_speed
    invariant every id: Id<Receipt> {
      if resumed.decided.has(id) { not _rest.has(name_key(week.receipts.at(id).name)) }
    }

    invariant every id: Id<Receipt> {
      if has_distinct_names(week) and week.receipts.get(id) is some(receipt) {
        _rest.has(name_key(receipt.name))
          or counts_as_saved(resumed, id, @decisions.get(name_key(receipt.name)))
      }
    }

    invariant every name: Text {
      if resumed.set_aside.has(name) { not _rest.has(name) }
    }

    invariant every name: Text {
      if has_distinct_names(week) and not _rest.has(name) {
        is_listed_as_saved(resumed, name, @decisions.get(name))
      }
    }

    match judge(decision, week, index, top_speed) {
      :stands(receipt, entry) => resumed.decide(receipt, entry, decision.review)
      :set_aside(reason) => resumed.put_aside(SetAside { decision, reason })
    }
  }

  receipts = week.receipts.ids()
  for at, receipt in receipts {
    invariant every id: Id<Receipt> {
      if receipts[..at].has(id) {
        has_saved_remark(resumed, id, @remarks.get(name_key(week.receipts.at(id).name)))
      } else {
        not resumed.remarks.has(id)
      }
    }

    name = name_key(week.receipts.at(receipt).name)
    if @remarks.get(name) is some(remark) { resumed.set_remark(receipt, remark) }
  }

  for name in @skips {
    if index.receipts.get(name) is some(receipt) { resumed.skip(receipt) }
  }

  resumed
}
