// Talks with the auditor, by prompts and menus at a terminal, and otherwise by plain lines. The
// conversation goes to standard error, so that standard output holds only the report. A question's
// answer is none if the auditor backs out of it, as with Ctrl-C.
import io
import screen_io { Interrupted }
import sockets
import system
import tasks
import terminal { NoTerminal }
import extra/prompt
import ./menu

// The failure when no more answers can come.
pub data InputEnded {}

// The failure when a piped line can't be used. Lines are numbered from 1.
pub data UnusableLine { number: Int, problem: Text }

UnusableLine is Shown {
  fn text(self) -> LogLine { "line {@number}: {system.unquoted_line(@problem)}" }
}

// Counts the piped lines that have been read, for any kind of question.
port PipedLines {
  add_one()
  count() -> Int
}

type LineCounter { lines: Int = 0 }

LineCounter is PipedLines {
  fn add_one(edit self) { @lines += 1 }
  fn count(self) -> Int { @lines }
}

default PipedLines = LineCounter {}

pub fn say(text: Str) { io.print_error(text) }

// Call this when the last answer can't be used. Only a terminal can be asked again, since the next
// piped line was meant for another question.
pub fn stop_if_piped(problem: Str) {
  if not Terminal.is_terminal(:input) { fail UnusableLine { number: PipedLines.count(), problem } }
}

// Fails with Interrupted only at a signal, so `question` has to catch the one for Ctrl-C itself.
fn at_terminal<R: Owned, E>(question: fn(terminal.PromptIo) -> R fails E) -> R {
  // Piped answers stay the only source of answers, even once they've run out.
  if not Terminal.is_terminal(:input) { fail NoTerminal {} }
  terminal.prompt(question)
}

pub fn line(question: Str) -> Text? {
  var input = prompt.Input.new("{question}> ", [])
  typed = at_terminal(screen => with screen_io.ScreenIo = screen {
    input.read()
  }) catch NoTerminal {} {
    return plain_line(question)
  }

  match typed {
    :text(text) => text
    :interrupted => none
    :eof => fail InputEnded {}
  }
}

// Returns the position of the choice. Each has a name, by which a terminal's menu can find it.
pub fn choose(question: Str, choices: [Text], names: [Text]) -> Size? {
  require names.size == choices.size

  at_terminal(screen => with screen_io.ScreenIo = screen {
    menu.select(question, choices, names)
  }) catch NoTerminal {} {
    plain_choose(question, choices)
  }
}

// There's no default, so that a stray Enter never answers for the auditor.
pub fn confirm(question: Str) -> Bool? {
  at_terminal(screen => with screen_io.ScreenIo = screen {
    some(prompt.confirm(question, none)) catch Interrupted {} { none }
  }) catch NoTerminal {} {
    plain_confirm(question)
  }
}

fn plain_line(question: Str) -> Text? {
  if not Terminal.is_terminal(:input) {
    answer = read_answer(question)
    PipedLines.add_one()
    return answer
  }

  // Here Ctrl-C is a signal. It cancels this one read, and is kept from ending the session.
  sockets.ignore_signals([:int], () => sockets.receive_signals([:int], presses => {
    some(tasks.cancel_when(() => read_answer(question), () => { _ = presses.next() }))
  })) catch io.Error(e) {
    if e.reason is not :canceled or tasks.is_canceled() { fail e }
    none
  }
}

fn read_answer(question: Str) -> Text {
  say("{question}>")
  typed = io.read_stdin_line(system.no_limit) else fail InputEnded {}
  typed.utf8_lossy()
}

fn plain_choose(question: Str, choices: [Text]) -> Size? {
  claim stop_if_piped never failed or fails UnusableLine

  for at, choice in choices { say("  {at + 1}. {choice}") }
  loop {
    answer = try plain_line("{question} (1 to {choices.size}, or nothing to go back)")
    if answer.is_blank() { return none }
    if answer.trim().to_int() is some(number) and 1 <= number <= choices.size { return number - 1 }
    stop_if_piped("That isn't a number from 1 to {choices.size}.")
  }
}

fn plain_confirm(question: Str) -> Bool? {
  claim stop_if_piped never failed or fails UnusableLine

  loop {
    answer = try plain_line("{question} [y/n]")
    match answer.trim().lower_ascii() {
      "y" | "yes" => return true
      "n" | "no" => return false
      else => if not answer.is_blank() { stop_if_piped("That's neither yes nor no.") }
    }
  }
}
