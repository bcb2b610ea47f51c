// The names of drivers, entries, receipts and places, which are compared as the auditor sees them.
import printf { replace_control_chars }
import unicode

// Returns the name as it looks when it's printed: without characters that can't be seen, with one
// plain space between words, and with each accent written in one way.
pub fn as_seen(name: Str) -> Text {
  var visible = ""
  for char in replace_control_chars(name).chars {
    if not unicode.is_default_ignorable(char) { visible.push_char(char) }
  }

  unicode.nfc(unicode.words(visible).join(" "))
}

// Two spellings of a driver's name are the same if their keys are. Case doesn't count.
pub fn driver_key(name: Str) -> Text { as_seen(unicode.name_key(name)) }

// The same for a place, which may also have been wrapped onto several lines.
pub fn place_key(place: Str) -> Text { driver_key(unicode.words(place).join(" ")) }
