// Has the auditor write a remark, in their own editor if they're at a terminal.
import io
import system { Setting }
import terminal { NoTerminal }
import unicode
import user
import ./ask

const instructions =
  "# Write your remark above, or leave it empty for none. These two lines are left out."

// Returns the new remark, which may be empty, or none if the old one should be kept.
pub fn write(about: Str, remark: Str) -> Text? {
  if not Terminal.is_terminal(:input) { return read_one_line() }
  reminders: List<Text> = ["# {about}", instructions]
  edited = open_editor("{remark}\n\n{reminders.join("\n")}\n") catch e {
    ask.say("The remark is unchanged: {e}")
    return none
  }

  match edited {
    :saved(text) => without(reminders, text)
    :no_editor => {
      ask.say("Neither VISUAL nor EDITOR is set, so type the remark on one line.")
      read_one_line()
    }
    :failed(_) => {
      ask.say("The editor failed, so the remark is unchanged.")
      none
    }
    :draft_left(path, _) => {
      ask.say("The editor failed, so the remark is unchanged. Your draft is in {path}")
      none
    }
  }
}

fn read_one_line() -> Text? { without([], try ask.line("Remark (or nothing for none)")) }

// Standard output may be the report's file, and the editor mustn't draw its screen there.
fn open_editor(text: Str) -> user.EditResult {
  terminal.take_over_output(
    () => user.any_editor(text, io.temp_folder(), ".txt")
  ) catch NoTerminal {} {
    with Env = RedirectedEditor {} { user.any_editor(text, io.temp_folder(), ".txt") }
  }
}

// Without a controlling terminal, as under `su -c`, there's no /dev/tty to take over. The editor's
// command is run by sh, so this has that send its output to the terminal on standard input.
type RedirectedEditor {}

RedirectedEditor is Env {
  fn get(self, name: Literal) -> Setting? {
    value = try Env.get(name)
    if name is "VISUAL" | "EDITOR" and not value.is_blank() { "exec >&0; {value}" } else { value }
  }

  forward get_hidden, get_any, args, names
}

// Only our own lines are dropped, since the auditor's may begin with # too.
fn without(reminders: [Text], text: Str) -> Text {
  kept = text.lines().filter(line => not reminders.any(ours => ours.trim() == line.trim()))
  unicode.trim(kept.join("\n"))
}

expect without(["# R1"], "#2 pump\r\n\r\nwas down\r\n\r\n# R1\r\n") == "#2 pump\n\nwas down"
expect without(["# R1"], "\n# R1\nbelow\n") == "below"
expect without(["# R1"], "\n\n# R1\n") == ""
