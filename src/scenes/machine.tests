// The tests in this folder run the real main on a simulated machine, with a file for each subject.
// This one has the helpers that they share.
import codec
import extra/tui
import server/scenarios { CommandResult, HostProcess, becomes_true, run_command, start_command }
import ../fixtures { sample_log, sample_receipts }
import ../main
import ../model { Source, ctrl_d }

// ## The files

// Runs the scene on a machine that has these exports as log.csv and receipts.csv.
pub fn with_exports(log: Str = sample_log, receipts: Str = sample_receipts, scene: fn()) {
  files: List<(Str, [u8])> = [("log.csv", log), ("receipts.csv", receipts)]
  scenarios.run(main.main, autostart: false, files: files, scene)
}

// These put rows under the sample's headers.
pub fn log_of(rows: Str) -> Text { "{sample_log.lines()[0]}\n{rows}\n" }
pub fn receipts_of(rows: Str) -> Text { "{sample_receipts.lines()[0]}\n{rows}\n" }

// Returns an export with just these of the sample's receipts, as in "R1 R5".
pub fn only_receipts(names: Str) -> Text {
  rows = sample_receipts.lines().filter(row => names.words().any(name => row.contains(",{name},")))
  receipts_of(rows.join("\n"))
}

// Reads a work file's bytes from lines of hex.
pub fn bytes_of(hex: Str) -> List<u8> {
  codec.from_hex(hex.replace("\n", "")) else panic("that's hex")
}

// ## The command line

pub fn command_line(
  log: Str = "log.csv",
  receipts: Str = "receipts.csv",
  top_speed: Int = 65,
  work: Str? = none,
) -> Text {
  "{log} {receipts} --top-speed {top_speed}{if work is some(file) { " --work {file}" } else { "" }}"
}

pub const sample = command_line()
pub const kept_sample = command_line(work: "week.work")

// ## Piped answers

// Every test writes its answers with a ; between lines, and "" for none.
pub fn as_input(answers: Str) -> Text {
  if answers.is_empty() { "" } else { "{answers.replace(";", "\n")}\n" }
}

// Runs a whole sitting with these answers piped in, and expects this exit code.
pub fn answer(answers: Str, arguments: Str = sample, exit_code: Int = 0) -> CommandResult {
  result = run_command(arguments, input: as_input(answers))
  expect result.exit_code == exit_code
  result
}

// Returns the report on what's in week.work.
pub fn kept_report() -> Text { answer("", kept_sample).stdout }

// Reads the report back in brief: "R1=E2" for a matched pair, and "R1" for an unexplained receipt.
pub fn outcome(result: CommandResult) -> Text {
  var listed = List<Text>()
  for line in result.stdout.cut_text("\nFindings").0.lines() {
    if line.starts_with("  R") { listed.push(line[2..4]) }
    if line.starts_with("    -> ") { listed[listed.size - 1] += "={line[7..9]}" }
  }

  listed.join(" ")
}

// ## Sessions that are still running

pub data Session { source: Source, process: HostProcess }

// Starts a session that waits for its answers. Its report goes to a pipe, even at a terminal.
pub fn start(source: Source, arguments: Str = sample) -> Session {
  term = if source is :plain_terminal { "dumb" } else { "xterm" }
  has_terminal = source is not :pipe
  process = start_command(
    "TERM={term} {arguments}",
    has_piped_output: has_terminal,
    has_terminal: has_terminal,
  )
  Session { source, process }
}

// A real plain terminal turns Ctrl-D into the end of the input, but the simulated one doesn't.
pub fn Session.send(self, keys: Str) {
  if @source is :plain_terminal and keys == ctrl_d {
    @process.close_input()
  } else {
    @process.type_text(keys)
  }
}

// Gives the program time to ask each question before it's answered, and to act on the last answer.
pub fn Session.type_lines(self, answers: Str) {
  enter = if @source is :pipe { "\n" } else { "\r" }
  for line in answers.split(';') {
    scenarios.wait(1s)
    @send("{line}{enter}")
  }

  scenarios.wait(1s)
}

pub fn Session.screen(self) -> Text {
  var pane = tui.Pane.new(80, 24, 0)
  _ = pane.push(@process.terminal_output().bytes)
  pane.frame(0).text()
}

pub fn Session.wait_for(self, text: Str) { expect becomes_true(1s, () => @screen().contains(text)) }

// Sends the keys, and waits for the screen to show the text.
pub fn Session.press(self, keys: Str, expected: Str) {
  @send(keys)
  @wait_for(expected)
}

// Expects the session to end with this exit code, and returns its report.
pub fn Session.report(self, exit_code: Int = 0, timeout: Duration = 10s) -> Text {
  expect @process.wait_for_exit(timeout) == exit_code
  @process.stdout()
}

// Runs a whole sitting at a terminal. What was shown there stands for standard error.
pub fn answer_at(terminal: Source, answers: Str) -> CommandResult {
  session = start(terminal)
  session.type_lines(answers)
  session.send(ctrl_d)
  CommandResult { stdout: session.report(), stderr: session.process.terminal_output() }
}
