// The report that ends an audit: the matched pairs, the unexplained receipts, the findings, any
// receipts that the log doesn't cover and any decisions that are set aside.
import idmap { Id }
import ./audit { Audit }
import ./figures
import ./findings { Finding, finding_for, is_from_off_duty_time, is_justified }
import ./names { printed_name }
import ./week { Entry, Receipt, Week }
import ./wording { describe_entry, describe_match, describe_receipt, describe_zone }

data Pair { receipt: Id<Receipt>, entry: Id<Entry> }
data Report { matched: List<Pair>, unexplained: List<Id<Receipt>>, findings: List<Finding> }

spec fn Report.times_listed(self, id: Id<Receipt>) -> Int {
  @matched.count(pair => pair.receipt == id) + @unexplained.count(listed => listed == id)
}

spec fn Report.findings_on(self, id: Id<Receipt>) -> Int {
  @findings.count(finding => finding.receipt == id)
}

spec fn needs_finding(week: Week, id: Id<Receipt>) -> Bool {
  week.receipts.get(id) is some(receipt) and is_from_off_duty_time(receipt, week)
}

// Returns the lists as they're printed, with the flags before the notes.
fn compile(audit: Audit) -> Report {
  // Each receipt is listed exactly once, as the auditor decided, and nothing else is listed.
  claim every id: Id<Receipt> {
    result.times_listed(id) == if audit.week.receipts.has(id) { 1 } else { 0 }
  }

  claim every pair in result.matched {
    audit.matches.owner_of(pair.receipt) == pair.entry and audit.week.entries.has(pair.entry)
  }

  claim every id in result.unexplained { audit.matches.owner_of(id) is none }

  // Every finding is borne out by a receipt and an entry that exist, and none is left out or
  // repeated.
  claim every finding in result.findings { is_justified(finding, audit.week, audit.top_speed) }
  claim every id: Id<Receipt> {
    result.findings_on(id) == if needs_finding(audit.week, id) { 1 } else { 0 }
  }

  var report = Report { matched: [], unexplained: [], findings: [] }
  receipts = audit.week.receipts.ids()
  for at, receipt in receipts {
    invariant every id: Id<Receipt> {
      report.times_listed(id) == if receipts[..at].has(id) { 1 } else { 0 }
    }

    invariant every id: Id<Receipt> {
      report.findings_on(id)
        == if receipts[..at].has(id) and needs_finding(audit.week, id) { 1 } else { 0 }
    }

    invariant every finding in report.findings {
      is_justified(finding, audit.week, audit.top_speed)
    }

    if audit.matches.owner_of(receipt) is some(entry) {
      report.matched.push(Pair { receipt, entry })
    } else {
      report.unexplained.push(receipt)
    }

    if finding_for(audit.week, receipt, audit.top_speed) is some(finding) {
      report.findings.push(finding)
    }
  }

  report.findings.sort_by(finding => not finding.is_flagged())
  report
}

spec fn is_covered(receipt: Receipt, week: Week) -> Bool {
  any id: Id<Entry> {
    week.entries.get(id) is some(entry) and entry.start <= receipt.time < entry.end
  }
}

// Returns the receipts that couldn't be checked, because the log has no entry at their time.
fn uncovered_receipts(week: Week) -> List<Id<Receipt>> {
  claim every id: Id<Receipt> {
    result.count(listed => listed == id)
      == if week.receipts.get(id) is some(receipt) and not is_covered(receipt, week) {
        1
      } else {
        0
      }
  }

  week.receipts.ids().filter(id => week.entry_at(week.receipts.at(id).time) is none)
}

pub fn render(audit: Audit) -> Text {
  report = compile(audit)
  "Receipt audit for {printed_name(audit.week.driver)}\n"
    + "Top speed {audit.top_speed} mph. Times are {describe_zone(audit.week)}.\n"
    + section("Matched pairs", report.matched.map(pair => pair_lines(audit, pair)))
    + section("Unexplained receipts", report.unexplained.map(id => unexplained_lines(audit, id)))
    + section("Findings", report.findings.map(finding => finding_lines(audit, finding)))
    + uncovered_section(audit.week)
    + set_aside_section(audit)
}

fn section(title: Str, items: [Text]) -> Text { "\n{title} ({items.size})\n{items.join("")}" }

fn uncovered_section(week: Week) -> Text {
  lines = uncovered_receipts(week).map(id => "  {describe_receipt(week, id)}\n")
  if lines.is_empty() { "" } else { section("Not covered by the log", lines) }
}

fn set_aside_section(audit: Audit) -> Text {
  lines = audit.set_aside.values().map(aside => "  {wording.describe_set_aside(aside)}\n")
  if lines.is_empty() { "" } else { section("Decisions set aside", lines) }
}

fn pair_lines(audit: Audit, pair: Pair) -> Text {
  require audit.week.receipts.has(pair.receipt), audit.week.entries.has(pair.entry)

  "  {describe_receipt(audit.week, pair.receipt)}\n"
    + "    -> {describe_match(audit.week, pair.entry, pair.receipt)}\n"
    + remark_on(audit, pair.receipt)
}

fn unexplained_lines(audit: Audit, receipt: Id<Receipt>) -> Text {
  require audit.week.receipts.has(receipt)

  state = if audit.decided.has(receipt) { "" } else { " (not reviewed)" }
  "  {describe_receipt(audit.week, receipt)}{state}\n" + remark_on(audit, receipt)
}

fn finding_lines(audit: Audit, finding: Finding) -> Text {
  require audit.week.receipts.has(finding.receipt), audit.week.entries.has(finding.entry)
  require if finding.next is some((id, _)) { audit.week.entries.has(id) }

  heading = if not finding.is_flagged() {
    "Note: off duty, but within reach"
  } else {
    match audit.decided.get(finding.receipt) {
      some(:confirmed) => "Possible falsification: confirmed by the auditor"
      some(:dismissed) => "Possible falsification: dismissed by the auditor"
      some(:unreviewed) | none => "Possible falsification: not reviewed"
    }
  }

  "  {heading}\n"
    + "    Receipt {describe_receipt(audit.week, finding.receipt)}\n"
    + "    Entry {describe_entry(audit.week, finding.entry)}\n"
    + indented(figures.reach_lines(audit.week, finding, audit.top_speed))
    + remark_on(audit, finding.receipt)
}

fn remark_on(audit: Audit, receipt: Id<Receipt>) -> Text {
  require audit.week.receipts.has(receipt)

  indented(wording.remark_lines(audit.remarks.get(receipt), audit.week.receipts.at(receipt)))
}

fn indented(lines: [Text]) -> Text { lines.map(line => "    {line}\n").join("") }
