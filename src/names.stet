// The names of drivers, entries, receipts and places. They're stored as the exports wrote them, so
// pass a stored or typed name to one of these, by what it's for:
//
//                        To print it      To compare it
//   entry or receipt     printed_name     name_key
//   driver               printed_name     driver_key
//   place                printed_place    place_key
//
// The one exception is an error message, which takes name_in_error in place of printed_name.
import printf { replace_control_chars }
import unicode

// ## Printing

// The result can't break a line or control the terminal.
pub fn printed_name(name: Str) -> Text { replace_control_chars(without_direction_marks(name)) }

// A place may have been wrapped onto several lines, so this also puts one space between its words.
pub fn printed_place(place: Str) -> Text {
  replace_control_chars(unicode.words(without_direction_marks(place)).join(" "))
}

// This keeps control characters, since a whole error message is escaped as it's printed.
pub fn name_in_error(name: Str) -> Text { without_direction_marks(name) }

// Returns the text as it would have been read if it had no direction marks, and so without any
// padding that they kept from being trimmed.
fn without_direction_marks(text: Str) -> Text {
  var kept = ""
  for char in text.chars {
    if not is_direction_mark(char) { kept.push_char(char) }
  }

  kept.trim_chars(ascii_set(" \t"))
}

fn is_direction_mark(char: Char) -> Bool {
  char is '\u{61c}' | '\u{200e}' | '\u{200f}' | '\u{202a}'..='\u{202e}' | '\u{2066}'..='\u{2069}'
}

// ## Comparing

// Two spellings are the same if their keys are. A name's key is how it looks when it's printed:
// without characters that can't be seen, with one plain space between words, and with each accent
// written in one way.
pub fn name_key(name: Str) -> Text {
  var visible = ""
  for char in printed_name(name).chars {
    if not unicode.is_default_ignorable(char) { visible.push_char(char) }
  }

  unicode.nfc(unicode.words(visible).join(" "))
}

// Case doesn't count in a driver's name, or in a place.
pub fn driver_key(name: Str) -> Text { caseless_key(without_direction_marks(name)) }
pub fn place_key(place: Str) -> Text { caseless_key(printed_place(place)) }

fn caseless_key(text: Str) -> Text { name_key(unicode.name_key(text)) }

// Returns the first of these entries or receipts that has the name.
pub inline fn find_named<Row: Plain>(name: Str, rows: [Row], name_of: fn(Row) -> Str) -> Row? {
  key = name_key(name)
  rows.first_where(row => name_key(name_of(row)) == key)
}
