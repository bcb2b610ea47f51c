// How a finding's figures are put in words. A saved decision holds its flag's lines of figures, so
// rewording them would set aside every answer to a flag that's already in a work file.
import printf { replace_control_chars }
import ./findings { Finding, Gap }
import ./names { printed_name }
import ./week { Week }

// Gives the figures that make a finding a flag or a note. The second gap only has a line if it's
// out of reach.
pub fn reach_lines(week: Week, finding: Finding, top_speed: Int) -> List<Text> {
  require if finding.next is some((id, _)) { week.entries.has(id) }

  spelled_lines(week, finding, top_speed, printed_name)
}

// This is only for comparing with older work files. The versions that wrote them put U+FFFD for
// each direction mark in the next entry's name.
pub fn older_reach_lines(week: Week, finding: Finding, top_speed: Int) -> List<Text> {
  require if finding.next is some((id, _)) { week.entries.has(id) }

  spelled_lines(week, finding, top_speed, replace_control_chars)
}

fn spelled_lines(
  week: Week,
  finding: Finding,
  top_speed: Int,
  spell_name: fn(Str) -> Text,
) -> List<Text> {
  require if finding.next is some((id, _)) { week.entries.has(id) }

  var lines: List<Text> = [describe_gap(finding.gap, "the logged location", "after", top_speed)]
  if finding.next is some((id, gap)) and gap.is_out_of_reach() {
    name = spell_name(week.entries.at(id).name)
    lines.push(describe_gap(gap, "where {name} began", "before", top_speed))
  }

  lines
}

fn describe_gap(gap: Gap, place: Str, before_or_after: Str, top_speed: Int) -> Text {
  "{miles(gap.miles)} from {place}, {length(gap.length)} {before_or_after} it was logged; "
    + "{top_speed} mph covers {miles(gap.drivable_miles)}"
}

pub fn length(duration: Duration) -> Text {
  seconds = duration.seconds()
  counts: List<(Int, Str)> = [
    (seconds / 3600, "h"),
    (seconds / 60 % 60, "min"),
    (seconds % 60, "s"),
  ]
  parts = counts.filter(((count, _)) => count > 0).map(((count, unit)) => "{count} {unit}")
  if parts.is_empty() { "0 min" } else { parts.join(" ") }
}

pub fn miles(count: i128) -> Text {
  if count == 1 { "1 mile" } else { "{count} miles" }
}

expect length(0s) == "0 min"
expect length(2h + 5s) == "2 h 5 s"
expect length(135m) == "2 h 15 min"
