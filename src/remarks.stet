// Has the auditor write a remark in their own editor.
import exec { Exec }
import io
import net { Net }
import terminal { NoTerminal }
import unicode
import user
import ./ask
import ./piped { PipedAnswers }

const instructions =
  "# Write your remark above, or leave it empty for none. These two lines are left out."

// Returns the new remark, which may be empty, or none if the old one should be kept.
pub fn write(about: Str, remark: Str) -> Text? {
  reminders: List<Text> = ["# {about}", instructions]
  edited = open_editor("{remark}\n\n{reminders.join("\n")}\n") catch e {
    ask.say("The remark is unchanged: {e}")
    return none
  }

  match edited {
    :saved(text) => without(reminders, text)
    :no_editor => {
      ask.say("Neither VISUAL nor EDITOR is set, so type the remark on one line.")
      without([], try ask.line("Remark (or nothing for none)"))
    }
    :failed(_) => {
      ask.say("The editor failed, so the remark is unchanged.")
      none
    }
    :draft_left(path, _) => {
      ask.say("The editor failed, so the remark is unchanged. Your draft is in {path}")
      none
    }
  }
}

// The editor inherits standard input, and would take piped answers for keystrokes. So this moves
// them to a descriptor of our own. It returns none if the input is a terminal, or isn't a stream.
pub fn hide_answers_from_editor() -> PipedAnswers? {
  if Terminal.is_terminal(:input) { return none }
  :ok(stream) = Exec.standard_stream(:input) else return none
  :ok(inherited) = Exec.standard_stream(:input) else return none
  Net.close(inherited)  // This puts /dev/null in standard input's place.
  PipedAnswers { stream }
}

// Standard output may be the report's file, and the editor mustn't draw its screen there.
fn open_editor(text: Str) -> user.EditResult {
  terminal.take_over_output(
    () => user.any_editor(text, io.temp_folder(), ".txt")
  ) catch NoTerminal {} {
    user.any_editor(text, io.temp_folder(), ".txt")
  }
}

// Only our own lines are dropped, since the auditor's may begin with # too.
fn without(reminders: [Text], text: Str) -> Text {
  kept = text.lines().filter(line => not reminders.any(ours => ours.trim() == line.trim()))
  unicode.trim(kept.join("\n"))
}

expect without(["# R1"], "#2 pump\r\n\r\nwas down\r\n\r\n# R1\r\n") == "#2 pump\n\nwas down"
expect without(["# R1"], "\n# R1\nbelow\n") == "below"
expect without(["# R1"], "\n\n# R1\n") == ""
