// The names of drivers, entries, receipts and places, which are compared as the auditor sees them.
import printf { replace_control_chars }
import unicode

fn is_direction_mark(char: Char) -> Bool {
  char is '\u{61c}' | '\u{200e}' | '\u{200f}' | '\u{202a}'..='\u{202e}' | '\u{2066}'..='\u{2069}'
}

// Returns the name as it would have been read if it had no direction marks, and so without any
// padding that they kept from being trimmed. This is for messages that escape their own text.
pub fn unmarked(name: Str) -> Text {
  var kept = ""
  for char in name.chars {
    if not is_direction_mark(char) { kept.push_char(char) }
  }

  kept.trim_chars(ascii_set(" \t"))
}

// Returns the name as it's printed, which can't break a line or control the terminal.
pub fn printed(name: Str) -> Text { replace_control_chars(unmarked(name)) }

// The same for a place, which may have been wrapped onto several lines.
pub fn printed_place(place: Str) -> Text {
  replace_control_chars(unicode.words(unmarked(place)).join(" "))
}

// Returns the name as it looks when it's printed: without characters that can't be seen, with one
// plain space between words, and with each accent written in one way.
pub fn as_seen(name: Str) -> Text {
  var visible = ""
  for char in printed(name).chars {
    if not unicode.is_default_ignorable(char) { visible.push_char(char) }
  }

  unicode.nfc(unicode.words(visible).join(" "))
}

// Two spellings of a driver's name are the same if their keys are. Case doesn't count.
pub fn driver_key(name: Str) -> Text { as_seen(unicode.name_key(unmarked(name))) }

// The same for a place.
pub fn place_key(place: Str) -> Text { driver_key(printed_place(place)) }
