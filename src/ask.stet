// Talks with the auditor. The conversation goes to standard error, so that standard output holds
// only the report. A question's answer is none if the auditor backs out of it.
import io
import system

// The failure when no more answers can come.
pub data InputEnded {}

pub fn say(text: Str) { io.print_error(text) }

pub fn line(question: Str) -> Text? {
  say("{question}>")
  typed = io.read_stdin_line(system.no_limit) else fail InputEnded {}
  typed.utf8_lossy()
}

// Returns the position of the choice.
pub fn choose(question: Str, choices: [Text]) -> Size? {
  for at, choice in choices { say("  {at + 1}. {choice}") }
  loop {
    answer = try line("{question} (1 to {choices.size}, or nothing to go back)")
    if answer.is_blank() { return none }
    if answer.trim().to_int() is some(number) and 1 <= number <= choices.size { return number - 1 }
  }
}

// There's no default, so that a stray Enter never answers for the auditor.
pub fn confirm(question: Str) -> Bool? {
  loop {
    answer = try line("{question} [y/n]")
    match answer.trim().lower_ascii() {
      "y" | "yes" => return true
      "n" | "no" => return false
      else => {}
    }
  }
}
