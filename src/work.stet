// What's kept from one sitting to the next. It knows receipts by their names as they're seen, and
// doesn't depend on which exports are open.
import bytes { Bytes }
import idmap { Id }
import ./audit { Audit, Review }
import ./decisions { Decision, Index, SetAside, judge }
import ./names { as_seen }
import ./travel { Mph }
import ./week { Entry, Receipt, Week }

// What one command did. An empty remark removes the one that was there.
pub type Change = decided(Decision) | undone(receipt: Text) | remarked(receipt: Text, remark: Text)
pub Change is Bytes { is_saved = true }

// The decisions are in the order that they were made.
pub type Work {
  pub readonly decisions: Map<Text, Decision> = Map(),
  pub readonly remarks: Map<Text, Text> = Map(),
}

pub fn Work.new() -> Work { Work {} }

pub fn Work.apply(edit self, change: Change) {
  match change {
    :decided(decision) => {
      name = as_seen(decision.receipt.name)
      @forget(name)
      @decisions[name] = decision
    }
    :undone(receipt) => @forget(as_seen(receipt))
    :remarked(receipt, remark) => @remarks[as_seen(receipt)] = remark
  }
}

fn Work.forget(edit self, name: Str) {
  if @decisions.has(name) { @decisions.retain((other, _) => other != name) }
}

// Returns the audit that a sitting on this week starts with.
pub fn Work.resume(self, take week: Week, top_speed: Mph) -> Audit {
  index = Index.new(week)
  var standing = List<(Id<Receipt>, Id<Entry>?, Review)>(), set_aside = Map<Text, SetAside>()
  for name, decision in @decisions {
    match judge(decision, week, index, top_speed) {
      :stands(receipt, entry) => standing.push((receipt, entry, decision.review))
      :set_aside(reason) => set_aside[name] = SetAside { decision, reason }
    }
  }

  var resumed = Audit.new(week, top_speed, set_aside)
  for (receipt, entry, review) in standing { resumed.decide(receipt, entry, review) }
  for receipt in resumed.week.receipts.ids() {
    name = as_seen(resumed.week.receipts.at(receipt).name)
    if @remarks.get(name) is some(remark) { resumed.set_remark(receipt, remark) }
  }

  resumed
}
