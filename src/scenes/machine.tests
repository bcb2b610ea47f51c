// The tests in this folder run the real main on a simulated machine, with a file for each subject.
// This one has the helpers that they share.
import server/scenarios { CommandResult, run_command }
import ../fixtures { sample_log, sample_receipts }
import ../main

// ## The exports

// Runs the scene on a machine that has these exports as log.csv and receipts.csv.
pub fn with_exports(log: Str = sample_log, receipts: Str = sample_receipts, scene: fn()) {
  files: List<(Str, [u8])> = [("log.csv", log), ("receipts.csv", receipts)]
  scenarios.run(main.main, autostart: false, files: files, scene)
}

// These put rows under the sample's headers.
pub fn log_of(rows: Str) -> Text { "{sample_log.lines()[0]}\n{rows}\n" }
pub fn receipts_of(rows: Str) -> Text { "{sample_receipts.lines()[0]}\n{rows}\n" }

// Returns an export with just these of the sample's receipts, as in "R1 R5".
pub fn only_receipts(names: Str) -> Text {
  rows = sample_receipts.lines().filter(row => names.words().any(name => row.contains(",{name},")))
  receipts_of(rows.join("\n"))
}

// ## The command line

pub fn command_line(
  log: Str = "log.csv",
  receipts: Str = "receipts.csv",
  top_speed: Int = 65,
  work: Str? = none,
) -> Text {
  "{log} {receipts} --top-speed {top_speed}{if work is some(file) { " --work {file}" } else { "" }}"
}

pub const sample = command_line()
pub const kept_sample = command_line(work: "week.work")

// ## Piped answers

// Every test writes its answers with a ; between lines, and "" for none.
pub fn as_input(answers: Str) -> Text {
  if answers.is_empty() { "" } else { "{answers.replace(";", "\n")}\n" }
}

// Runs a whole sitting with these answers piped in, and expects this exit code.
pub fn answer(answers: Str, arguments: Str = sample, exit_code: Int = 0) -> CommandResult {
  result = run_command(arguments, input: as_input(answers))
  expect result.exit_code == exit_code
  result
}

// Returns the report on what's in week.work.
pub fn kept_report() -> Text { answer("", kept_sample).stdout }

// Reads the report back in brief: "R1=E2" for a matched pair, and "R1" for an unexplained receipt.
pub fn outcome(result: CommandResult) -> Text {
  var listed = List<Text>()
  for line in result.stdout.cut_text("\nFindings").0.lines() {
    if line.starts_with("  R") { listed.push(line[2..4]) }
    if line.starts_with("    -> ") { listed[listed.size - 1] += "={line[7..9]}" }
  }

  listed.join(" ")
}
