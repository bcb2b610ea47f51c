// The names of drivers, entries and receipts, which are compared as the auditor sees them.
import printf { replace_control_chars }
import unicode

// Returns the name as it looks when it's printed: without characters that can't be seen, with one
// plain space between words, and with each accent written in one way.
pub fn as_seen(name: Str) -> Text {
  var visible = ""
  for char in replace_control_chars(name).chars {
    if not unicode.is_default_ignorable(char) { visible.push_char(char) }
  }

  unicode.nfc(unicode.words(visible).join(" "))
}
