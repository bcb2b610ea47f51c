// What the auditor can type at the prompt.

pub table Verb | letter: Str | operand: Str | meaning: Str {
  accept       | "a"         | ""           | "match the receipt to the proposed entry"
  pick         | "p"         | "[ENTRY]"    | "match it to another entry, from a menu or by name"
  unexplained  | "x"         | ""           | "list it as unexplained"
  skip         | "s"         | ""           | "leave it open, and come back to it after the others"
  remark       | "r"         | "[RECEIPT]"  | "write a remark on it, or on that receipt"
  undo         | "u"         | "[RECEIPT]"  | "take back the last decision, or the one on that receipt"
  done         | "d"         | ""           | "print the report and exit"
  help         | "?"         | ""           | "show this list"
}

// `name` is the name of the entry or the receipt that follows the verb.
pub data Command { verb: Verb, name: Text? }

pub fn parse(line: Str) -> Command? {
  (first, rest) = line.trim().cut(' ')
  word = first.lower_ascii()
  verb = try Verb.all.first_where(known => word == known.name or word == known.letter)
  name = rest else return Command { verb, name: none }
  if verb.operand.is_empty() { return none }
  Command { verb, name: name.trim() }
}

pub fn help() -> Text {
  Verb.all
    .map(verb => "  {verb.letter}  {"{verb.name} {verb.operand}".pad_end(18)}{verb.meaning}")
    .join("\n")
}

expect parse(" Accept ") == Command { verb: :accept, name: none }
expect parse("p  Entry 12") == Command { verb: :pick, name: "Entry 12" }
expect parse("accept E3") is none
expect parse("s") == Command { verb: :skip, name: none }
expect parse("skip R2") is none
expect parse("") is none
