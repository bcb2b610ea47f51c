// The tests in this folder run the real main on a simulated machine, with a file for each subject.
// This one has the helpers that they share.
import server/scenarios
import ../fixtures { sample_log, sample_receipts }
import ../main

// ## The exports

// Runs the scene on a machine that has these exports as log.csv and receipts.csv.
pub fn with_exports(log: Str = sample_log, receipts: Str = sample_receipts, scene: fn()) {
  files: List<(Str, [u8])> = [("log.csv", log), ("receipts.csv", receipts)]
  scenarios.run(main.main, autostart: false, files: files, scene)
}

// These put rows under the sample's headers.
pub fn log_of(rows: Str) -> Text { "{sample_log.lines()[0]}\n{rows}\n" }
pub fn receipts_of(rows: Str) -> Text { "{sample_receipts.lines()[0]}\n{rows}\n" }

// Returns an export with just these of the sample's receipts, as in "R1 R5".
pub fn only_receipts(names: Str) -> Text {
  rows = sample_receipts.lines().filter(row => names.words().any(name => row.contains(",{name},")))
  receipts_of(rows.join("\n"))
}
