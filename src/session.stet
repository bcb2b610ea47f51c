// Steps the auditor through the receipts, in order of time, and then those that they skipped.
import idmap { Id }
import io
import printf { replace_control_chars }
import user
import ./ask { InputEnded, say }
import ./audit { Audit }
import ./commands { Command }
import ./decisions { Review }
import ./figures
import ./findings { finding_for, flag_for }
import ./fit
import ./names { find_named, name_key, printed_name, name_in_error }
import ./remark_input
import ./remarks { Remark }
import ./week { Entry, Receipt }
import ./wording { describe_entry, describe_match, describe_receipt, describe_zone }
import ./work_file { NotSaved, WorkFile }

// A command that can't be carried out, which leaves the audit as it was.
type Refusal =
  | not_a_command
  | no_open_receipt
  | nothing_to_undo
  | no_such_receipt(name: Text)
  | no_such_entry(name: Text)
  | still_open(name: Text)

fn Refusal.message(self) -> Text {
  match self {
    :not_a_command => "That isn't a command. Type ? for help."
    :no_open_receipt => "No receipt is open."
    :nothing_to_undo => "There's nothing to undo."
    :no_such_receipt(name) => "There's no receipt {name_in_error(name)}."
    :no_such_entry(name) => "There's no entry {name_in_error(name)}."
    :still_open(name) => "{name_in_error(name)} is still open."
  }
}

// Returns when the auditor is done, or their input ends. Fails at a piped line that can't be used,
// or a change that can't be saved in the file.
pub fn run(edit audit: Audit, edit file: WorkFile?) {
  // So no command can get around the question about a flag.
  claim never uses Audit.decide except [decide]

  // Whatever is piped after a line that can't be used is never read, so it can't change the report.
  claim before io.read_stdin_line(_) { ask.stop_if_piped never failed }

  // Piped answers never meet an editor, so it can't matter to them which one is set.
  claim before user.any_editor(_, _, _) { Terminal.is_terminal(:input) returned true }

  // A save that fails always breaks off the session.
  claim WorkFile.add never failed or fails NotSaved

  say("Auditing {printed_name(audit.week.driver)} at a top speed of {audit.top_speed} mph.")
  say("Times are {describe_zone(audit.week)}. Type ? for help.")
  converse(edit audit, edit file) catch InputEnded {} {}
}

fn converse(edit audit: Audit, edit file: WorkFile?) {
  claim WorkFile.add never failed or fails NotSaved

  loop {
    // A bad piped line leaves the loop, so no command is read after it.
    invariant ask.stop_if_piped never failed

    // So does a failed save.
    invariant WorkFile.add never failed

    choices = if audit.next_receipt() is some(receipt) {
      show(audit, receipt)
      "accept, pick, unexplained, skip, remark, undo, done"
    } else {
      say("\nNo receipts are left to decide.")
      "remark RECEIPT, undo, done"
    }

    typed = ask.line(choices) else continue
    if typed.is_blank() { continue }
    is_done = carry_out(edit audit, edit file, command_in(typed)) catch Refusal(refusal) {
      message = refusal.message()
      ask.stop_if_piped(message)
      say(replace_control_chars(message))
      false
    }

    if is_done { return }
  }
}

fn show(audit: Audit, receipt: Id<Receipt>) {
  require audit.week.receipts.has(receipt)

  receipts = audit.week.receipts
  number = receipts.position_of(receipt) + 1
  say("\nReceipt {number} of {receipts.size()}: {describe_receipt(audit.week, receipt)}")
  if audit.set_aside.get(name_key(receipts.at(receipt).name)) is some(aside) {
    say("  {wording.describe_set_aside(aside)}")
  }

  if audit.week.entry_at(receipts.at(receipt).time) is none {
    say("  The log has no entry at this time.")
  }

  if finding_for(audit.week, receipt, audit.top_speed) is some(finding) {
    verdict = if finding.is_flagged() {
      "POSSIBLE FALSIFICATION of"
    } else {
      "Note: within reach of"
    }

    say("  {verdict} {describe_entry(audit.week, finding.entry)}")
    for line in figures.reach_lines(audit.week, finding, audit.top_speed) { say("    {line}") }
  }

  for line in wording.remark_lines(audit.remarks.get(receipt), receipts.at(receipt)) {
    say("  {line}")
  }

  say("  Proposed: {describe_match(audit.week, proposal(audit, receipt), receipt)}")
}

fn command_in(line: Str) -> Command { commands.parse(line) else fail Refusal.not_a_command }

// Returns true if the session is over.
fn carry_out(edit audit: Audit, edit file: WorkFile?, command: Command) -> Bool {
  // With a file, no command ends without a save for what it changed, even if it breaks off.
  claim (file is none) == (old file is none)
  claim if file is not none {
    WorkFile.add.calls.size
      == Audit.decide.calls.size
        + Audit.undo.calls.size
        + Audit.set_remark.calls.size
        + Audit.skip.calls.size
  }

  claim WorkFile.add never failed or fails NotSaved
  claim ask.stop_if_piped never failed or fails ask.UnusableLine or fails NotSaved

  // A skip changes no pair, no answer to a flag and no remark, and it asks nothing.
  claim if command.verb is :skip {
    identical(audit.matches, old audit.matches)
      and identical(audit.decided, old audit.decided)
      and identical(audit.remarks, old audit.remarks)
      and identical(audit.set_aside, old audit.set_aside)
      and ask.confirm never called
  }

  match command.verb {
    :accept => {
      receipt = current_receipt(audit)
      entry = proposal(audit, receipt)
      decide(edit audit, edit file, receipt, entry)
    }
    :pick => {
      receipt = current_receipt(audit)
      if pick_entry(audit, receipt, command.name) is some(entry) {
        decide(edit audit, edit file, receipt, entry)
      }
    }
    :unexplained => decide(edit audit, edit file, current_receipt(audit), none)
    :skip => skip(edit audit, edit file)
    :remark => write_remark(edit audit, edit file, command.name)
    :undo => undo(edit audit, edit file, command.name)
    :done => return is_ready_to_finish(audit)
    :help => say(commands.help())
  }

  false
}

fn current_receipt(audit: Audit) -> Id<Receipt> {
  audit.next_receipt() else fail Refusal.no_open_receipt
}

fn receipt_named(audit: Audit, name: Str) -> Id<Receipt> {
  receipts = audit.week.receipts
  find_named(name, receipts.ids(), id => receipts.at(id).name)
    else fail Refusal.no_such_receipt(name)
}

fn proposal(audit: Audit, receipt: Id<Receipt>) -> Id<Entry> {
  require audit.week.receipts.has(receipt)

  fit.best_entry(audit.week, audit.week.receipts.at(receipt), audit.top_speed)
    else panic("a log with no entries is refused as it's read")
}

// Returns none if the auditor leaves the menu without choosing.
fn pick_entry(audit: Audit, receipt: Id<Receipt>, name: Text?) -> Id<Entry>? {
  require audit.week.receipts.has(receipt)

  entries = fit.ranked_entries(audit.week, audit.week.receipts.at(receipt), audit.top_speed)
  if name is some(wanted) {
    return find_named(wanted, entries, id => audit.week.entries.at(id).name)
      else fail Refusal.no_such_entry(wanted)
  }

  choices = entries.map(id => describe_match(audit.week, id, receipt))
  entries[try ask.choose("Entry", choices, entries.map(id => audit.week.entries.at(id).name))]
}

// The receipt stays open if the auditor backs out of the question about its flag.
fn decide(edit audit: Audit, edit file: WorkFile?, receipt: Id<Receipt>, entry: Id<Entry>?) {
  require audit.week.receipts.has(receipt), not audit.decided.has(receipt)
  require if entry is some(id) { audit.week.entries.has(id) }

  // A flag is only ever confirmed by the auditor's yes, or dismissed by their no.
  claim before Audit.decide(_, decided, matched, review) {
    decided == receipt and matched == entry and match review {
      :confirmed => last ask.confirm returned some(true)
      :dismissed => last ask.confirm returned some(false)
      :unreviewed => true
    }
  }

  answer = review_flag(audit, receipt) catch e {
    // The decision was made, so the report and the file have it.
    keep_decision(edit audit, edit file, receipt, entry, :unreviewed)
    fail e
  }

  review = answer else return
  keep_decision(edit audit, edit file, receipt, entry, review)
  outcome = wording.describe_outcome(entry.map(id => audit.week.entries.at(id)))
  say("{printed_name(audit.week.receipts.at(receipt).name)} is {outcome}.")
}

// The audit changes first, so that the report has the decision even if it can't be saved.
fn keep_decision(
  edit audit: Audit,
  edit file: WorkFile?,
  receipt: Id<Receipt>,
  entry: Id<Entry>?,
  review: Review,
) {
  require audit.week.receipts.has(receipt), not audit.decided.has(receipt)
  require if entry is some(id) { audit.week.entries.has(id) }

  audit.decide(receipt, entry, review)
  if edit file is some(open) {
    open.add(:decided(decisions.record(audit.week, audit.top_speed, receipt, entry, review)))
  }
}

fn review_flag(audit: Audit, receipt: Id<Receipt>) -> Review? {
  require audit.week.receipts.has(receipt)

  if flag_for(audit.week, receipt, audit.top_speed) is none { return :unreviewed }
  if try ask.confirm("Confirm the finding of possible falsification?") {
    :confirmed
  } else {
    :dismissed
  }
}

fn skip(edit audit: Audit, edit file: WorkFile?) {
  receipt = current_receipt(audit)
  receipt_name = audit.week.receipts.at(receipt).name
  audit.skip(receipt)
  if edit file is some(open) { open.add(:skipped(receipt_name)) }
  say("{printed_name(receipt_name)} is skipped.")
}

fn write_remark(edit audit: Audit, edit file: WorkFile?, name: Text?) {
  // A new remark is kept and saved with its receipt as that is now, so it isn't outdated.
  claim before Audit.set_remark(_, id, remark) {
    remark.written_on is some(was)
      and (old audit).week.receipts.get(id) is some(now)
      and identical(was, now)
  }

  claim before WorkFile.add(_, change) {
    change is :remarked_on(was, text)
      and last Audit.set_remark(_, _, remark) returned _
      and identical(remark, Remark { text, written_on: was })
  }

  receipt = if name is some(wanted) { receipt_named(audit, wanted) } else { current_receipt(audit) }
  about = describe_receipt(audit.week, receipt)
  text = remark_input.write(about, audit.remarks.get(receipt)?.text else "") else return
  written_on = audit.week.receipts.at(receipt)
  audit.set_remark(receipt, Remark { text, written_on })
  if edit file is some(open) { open.add(:remarked_on(written_on, text)) }
  say("{if text.is_empty() { "There's no remark" } else { "The remark is kept" }} on {about}.")
}

fn undo(edit audit: Audit, edit file: WorkFile?, name: Text?) {
  receipt = if name is some(wanted) {
    receipt_named(audit, wanted)
  } else {
    audit.last_decided() else fail Refusal.nothing_to_undo
  }

  receipt_name = audit.week.receipts.at(receipt).name
  if not audit.decided.has(receipt) { fail Refusal.still_open(receipt_name) }
  audit.undo(receipt)
  if edit file is some(open) { open.add(:undone(receipt_name)) }
  say("{printed_name(receipt_name)} is open again.")
}

fn is_ready_to_finish(audit: Audit) -> Bool {
  if audit.open_count() == 0 { return true }
  open = audit.open_count().with_noun("open receipt", "open receipts")
  ask.confirm("Finish, and list {open} as unexplained?") == true
}
