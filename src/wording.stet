// How receipts, entries, decisions and remarks are put in words, at the prompt and in the report.
// Text from the exports can't break a line or control the terminal.
import idmap { Id }
import printf { replace_control_chars }
import time
import ./decisions { SetAside }
import ./figures { length, miles }
import ./fit
import ./names { printed_name, printed_place }
import ./remarks { Remark }
import ./week { Entry, Receipt, Week }

const weekdays: [Str; 7] = ["Mon", "Tue", "Wed", "Thu", "Fri", "Sat", "Sun"]

pub fn describe_zone(week: Week) -> Text {
  minutes = week.utc_offset.abs()
  sign = if week.utc_offset < 0 { "-" } else { "+" }
  "UTC{sign}{(minutes / 60).zero_pad(2)}:{(minutes % 60).zero_pad(2)}"
}

fn day(week: Week, at: Moment) -> Text {
  date = time.date(at + 1m * week.utc_offset)
  "{weekdays[date.weekday() - 1]} {date}"
}

fn clock(week: Week, at: Moment) -> Text {
  local = time.time_of_day(at + 1m * week.utc_offset)
  seconds = if local.second == 0 { "" } else { ":{local.second.zero_pad(2)}" }
  "{local.hour.zero_pad(2)}:{local.minute.zero_pad(2)}{seconds}"
}

fn with_place(description: Str, place: Str) -> Text {
  words = printed_place(place)
  if words.is_empty() { "{description}" } else { "{description}, {words}" }
}

pub fn describe_receipt(week: Week, id: Id<Receipt>) -> Text {
  require week.receipts.has(id)

  receipt = week.receipts.at(id)
  when = "{day(week, receipt.time)} {clock(week, receipt.time)}"
  with_place("{printed_name(receipt.name)} {receipt.kind.name}, {when}", receipt.place)
}

pub fn describe_entry(week: Week, id: Id<Entry>) -> Text {
  require week.entries.has(id)

  entry = week.entries.at(id)
  start_day = day(week, entry.start)
  end_day = day(week, entry.end)
  end = if end_day == start_day {
    clock(week, entry.end)
  } else {
    "{end_day} {clock(week, entry.end)}"
  }

  when = "{start_day} {clock(week, entry.start)} to {end}"
  with_place("{printed_name(entry.name)} {entry.status.label}, {when}", entry.place)
}

// Describes an entry, and how far the receipt is from it in time and in place.
pub fn describe_match(week: Week, entry: Id<Entry>, receipt: Id<Receipt>) -> Text {
  require week.entries.has(entry), week.receipts.has(receipt)

  apart = fit.fit_of(week.entries.at(entry), week.receipts.at(receipt))
  var misses = List<Text>()
  if apart.time_off > 0s { misses.push(length(apart.time_off)) }
  if apart.miles_off > 0 { misses.push(miles(apart.miles_off)) }
  closeness = if misses.is_empty() { "fits" } else { "{misses.join(" and ")} off" }
  "{describe_entry(week, entry)} ({closeness})"
}

// Says what was decided about a receipt, given the entry that it's matched to.
pub fn describe_outcome(matched: Entry?) -> Text {
  if matched is some(entry) { "matched to {printed_name(entry.name)}" } else { "unexplained" }
}

pub fn describe_set_aside(aside: SetAside) -> Text {
  made = aside.decision
  outcome = describe_outcome(made.matched)
  answer = match made.review {
    :confirmed => ", with its flag confirmed"
    :dismissed => ", with its flag dismissed"
    :unreviewed => ""
  }

  "{printed_name(made.receipt.name)} was {outcome}{answer}: {aside.reason.message}"
}

// Every line has a label, so that a remark can't pass for part of the report.
pub fn remark_lines(remark: Remark?, receipt: Receipt) -> List<Text> {
  written = remark else return []
  label = if written.is_outdated(receipt) {
    "Remark (the receipt has since changed)"
  } else {
    "Remark"
  }

  written.text.lines()
    .map(line => "{label}: {replace_control_chars(line.replace("\t", " "))}".trim_end())
}
