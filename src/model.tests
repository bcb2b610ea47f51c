// A slow, plain model of a whole audit, written from SPEC.md, README.md and NOTES.md. Given a drawn
// week and an auditor's actions, it says what they'd type and what has to be printed. The only
// logic that it shares with the program is miles_between, which travel.tests checks against another
// formula, and place_key, which decisions.tests tries.
import printf { replace_control_chars }
import time
import ./drawn { Sketch }
import ./fixtures { direction_marks }
import ./names { place_key }
import ./travel { Mph, miles_between }
import ./week { Entry, Receipt }

pub const ctrl_c = "\u{3}"
pub const ctrl_d = "\u{4}"
const backspace = "\u{7f}"
const down_arrow = "\u{1b}[B"

// Where the answers come from. A plain terminal can't draw prompts, so it's asked as a pipe is.
pub type Source = pipe | plain_terminal | terminal

// The answer to a question, if one is asked. Plain lines can end there, but Ctrl-D at a drawn
// prompt only backs out of the question.
pub type Answer = yes | no | blank_then_yes | stray_then_yes | stray_then_no | input_ends

type OffMenu = zero | past_the_end | word

pub table Remark | typed: Str         | printed: Str {
  plain          | "plate is smudged" | "plate is smudged"
  empty          | ""                 | ""
  padded         | "  # café\tno. 2 " | "# café no. 2"
  a_command      | "undo"             | "undo"
  an_escape      | "\u{1b}[2J"        | "\u{fffd}[2J"
}

// A number chooses among the week's entries or receipts.
pub type Action =
  | accept(Answer)
  | pick_from_menu(u8, Answer)
  | pick_by_name(u8, Answer)
  | unexplained(Answer)
  | leave_menu(OffMenu?)
  | skip
  | remark(u8?, Remark)
  | undo(u8?)
  | done(Answer)
  | blank
  | nonsense

// `covering` and `flag` are as they were when the decision was made.
data Decision { receipt: Receipt, entry: Entry?, verdict: Text, covering: Entry?, flag: Text? }

// All that outlasts a sitting. The decisions include any that are set aside, each remark has the
// receipt that it was written on, and `skips` has the receipt's name for every skip.
pub type Kept {
  decisions: List<Decision> = [],
  remarks: Map<Text, (Remark, Receipt)> = Map(),
  skips: List<Text> = [],
}

pub fn Kept.new() -> Kept { Kept {} }

pub type Model {
  entries: List<Entry>,
  receipts: List<Receipt>,
  zone: time.Offset,
  top_speed: Mph,
  source: Source,
  pub readonly kept: Kept,
  is_over: Bool = false,
  pub readonly unusable_line: Size? = none,  // the piped line that ended the session
  pub readonly typed: List<Text> = [],
  pub readonly shown: Text = "",  // the lines of the dialogue that are about a receipt or an entry
}

pub fn play(
  sketch: Sketch,
  top_speed: Mph,
  actions: [Action],
  source: Source,
  kept: Kept = Kept {},
) -> Model {
  var model = Model {
    entries: sketch.true_entries(),
    receipts: sketch.true_receipts(),
    zone: sketch.zone(),
    top_speed,
    source,
    kept,
  }

  for action in actions {
    if not model.is_over { model.act(action) }
  }

  if not model.is_over {
    _ = model.show_open()
    model.end_input()
  }

  model
}

// Leaves out the actions that would end a piped session early, so that it can be a long one.
pub fn without_mistakes(
  sketch: Sketch,
  top_speed: Mph,
  actions: [Action],
  earlier: Kept = Kept {},
) -> List<Action> {
  var kept = List<Action>()
  for action in actions {
    kept.push(action)
    if play(sketch, top_speed, kept, :pipe, earlier).unusable_line is not none { _ = kept.pop() }
  }

  kept
}

// Returns what's piped for each action, leaving out those that would end the session.
pub fn whole_commands(sketch: Sketch, top_speed: Mph, actions: [Action]) -> List<Text> {
  var commands = List<Text>(), kept = Kept {}
  for action in actions {
    played = play(sketch, top_speed, [action], :pipe, kept)
    if played.is_over { continue }
    commands.push(played.typed.join(""))
    kept = played.kept
  }

  commands
}

fn Model.act(edit self, action: Action) {
  match action {
    :accept(answer) => if @on_open("accept") is some(receipt) {
      @decide(receipt, @ranking(receipt)[0], answer)
    }
    :pick_from_menu(number, answer) => if @on_open("pick") is some(receipt) {
      at = Int(number) % @entries.size
      @show_menu(receipt)
      @type_line(if @source is :terminal { down_arrow.repeat(at) } else { "{at + 1}" })
      @decide(receipt, @ranking(receipt)[at], answer)
    }
    :pick_by_name(number, answer) => {
      name = "E{(Int(number) + 1) % (@entries.size + 1)}"  // E0 is nobody's name.
      receipt = @on_open("p {name}") else return
      entry = @entries.first_where(known => known.name == name) else return @reject()
      @decide(receipt, entry, answer)
    }
    :unexplained(answer) => if @on_open("x") is some(receipt) { @decide(receipt, none, answer) }
    :leave_menu(stray) => if @on_open("p") is some(receipt) {
      @show_menu(receipt)
      if @source is not :terminal and stray is some(off) {
        @type_line(match off {
          :zero => "0"
          :past_the_end => "{@entries.size + 1}"
          :word => "a"
        })

        @reject()
      }

      if @source is :terminal { @typed.push(ctrl_c) } else { @type_line("") }
    }
    :skip => if @on_open("skip") is some(receipt) {
      @kept.skips.push(receipt.name)
      @shown += "{receipt.name} is skipped.\n"
    }
    :remark(none, remark) => if @on_open("r") is some(receipt) { @write(receipt, remark) }
    :remark(some(number), remark) => {
      name = @receipt_name(number)
      _ = @command("remark {name}")
      receipt = @receipts.first_where(known => known.name == name) else return @reject()
      @write(receipt, remark)
    }
    :undo(none) => {
      _ = @command("undo")
      if @standing().last() is some(made) { @undo(made.receipt.name) } else { @reject() }
    }
    :undo(some(number)) => {
      name = @receipt_name(number)
      _ = @command("u {name}")
      @undo(name)
    }
    :done(answer) => if @command("done") is none or @reply(answer) == true { @is_over = true }
    :blank => _ = @command("")
    :nonsense => {
      _ = @command("yes")
      @reject()
    }
  }
}

// The line that was just typed can't be used. That ends a piped session, and a terminal asks again.
fn Model.reject(edit self) {
  if @source is :pipe {
    @unusable_line = @typed.size
    @is_over = true
  }
}

fn Model.type_line(edit self, line: Str) {
  @typed.push(if @source is :pipe { "{line}\n" } else { "{line}\r" })
}

fn Model.end_input(edit self) {
  if @source is not :pipe { @typed.push(ctrl_d) }
}

// R0 is nobody's name.
fn Model.receipt_name(self, number: u8) -> Text { "R{(Int(number) + 1) % (@receipts.size + 1)}" }

fn Model.decision_on(self, receipt: Receipt) -> Decision? {
  @standing().first_where(made => made.receipt.name == receipt.name)
}

fn Model.standing(self) -> List<Decision> { @kept.decisions.filter(made => @reason(made) is none) }

// Types a command, and returns the open receipt that was shown.
fn Model.command(edit self, line: Str) -> Receipt? {
  @type_line(line)
  @show_open()
}

// The same, for a command that's refused if no receipt is open.
fn Model.on_open(edit self, line: Str) -> Receipt? {
  receipt = @command(line)
  if receipt is none { @reject() }
  receipt
}

fn Model.show_open(edit self) -> Receipt? {
  at = try @next_position()
  receipt = @receipts[at]
  @shown += "Receipt {at + 1} of {@receipts.size}: {@receipt_text(receipt)}\n"
  for made in @kept.decisions {
    if made.receipt.name == receipt.name { @shown += @set_aside_line(made) else "" }
  }

  if not @entries.any(entry => is_during(entry, receipt)) {
    @shown += "  The log has no entry at this time.\n"
  }

  if @rest_at(receipt) is some(rest) {
    verdict = if @is_flagged(receipt) { "POSSIBLE FALSIFICATION" } else { "Note: within reach" }
    @shown += "  {verdict} of {@entry_text(rest)}\n    {@reach_text(rest, receipt)}\n"
  }

  @shown += @remark_line("  ", receipt)
  @shown += "  Proposed: {@match_text(@ranking(receipt)[0], receipt)}\n"
  receipt
}

fn Model.show_menu(edit self, receipt: Receipt) {
  for at, entry in @ranking(receipt) { @shown += "  {at + 1}. {@match_text(entry, receipt)}\n" }
}

// Returns the lines of a real dialogue that a model's `shown` stands for.
pub fn about_the_week(dialogue: Str) -> Text {
  dialogue.lines()
    .filter(
      line => line.starts_with("  ") or line.starts_with("R") and not line.starts_with("Remark")
    )
    .map(line => "{line}\n")
    .join("")
}

fn Model.reply(edit self, answer: Answer) -> Bool? {
  if answer is :input_ends {
    @end_input()
    @is_over = @source is not :terminal
    return none
  }

  if answer is :blank_then_yes { @type_line("") }
  if answer is :stray_then_yes | :stray_then_no {
    @type_line("a")
    @reject()
    if @source is :terminal { @typed.push(backspace) }  // The line is kept there, to be corrected.
  }

  is_yes = answer is :yes | :blank_then_yes | :stray_then_yes
  @type_line(if is_yes { "y" } else { "n" })
  if @is_over { none } else { is_yes }
}

fn Model.decide(edit self, receipt: Receipt, entry: Entry?, answer: Answer) {
  said = if @is_flagged(receipt) { @reply(answer) } else { none }
  if @source is :terminal and @is_flagged(receipt) and said is none { return }
  verdict = match said {
    some(true) => "confirmed by the auditor"
    some(false) => "dismissed by the auditor"
    none => "not reviewed"
  }

  (covering, flag) = (@covering(receipt), @flag_text(receipt))
  @kept.decisions.retain(made => made.receipt.name != receipt.name)
  @kept.decisions.push(Decision { receipt, entry, verdict, covering, flag })
  outcome = if entry is some(matched) { "matched to {matched.name}" } else { "unexplained" }
  if not @is_over { @shown += "{receipt.name} is {outcome}.\n" }
}

fn Model.undo(edit self, take receipt: Text) {
  if not @standing().any(made => made.receipt.name == receipt) { return @reject() }
  @kept.decisions.retain(made => made.receipt.name != receipt)
  @shown += "{receipt} is open again.\n"
}

fn Model.write(edit self, receipt: Receipt, remark: Remark) {
  // At a terminal, a tab or an escape is a key for the line editor, and isn't text.
  written = if @source is :terminal and remark is :padded | :an_escape {
    Remark.plain
  } else {
    remark
  }

  @type_line(written.typed)
  @kept.remarks[receipt.name] = (written, receipt)
}

// ## The rules

// The earliest open receipt that has never been skipped, or else the open one whose last skip was
// longest ago.
fn Model.next_position(self) -> Size? {
  open = @receipts.filter(receipt => @decision_on(receipt) is none)
  next = open.first_where(receipt => not @kept.skips.has(receipt.name)) else try open.min_by(
    receipt => @kept.skips.find_last_where(name => name == receipt.name) else 0
  )
  @receipts.find_where(receipt => receipt.name == next.name)
}

fn time_off(entry: Entry, receipt: Receipt) -> Duration {
  if receipt.time < entry.start { return entry.start - receipt.time }
  if receipt.time > entry.end { receipt.time - entry.end } else { 0s }
}

fn miles_off(entry: Entry, receipt: Receipt) -> Int {
  there = miles_between(entry.position, receipt.position)
  if entry.status is not :driving { return there }
  onward = miles_between(receipt.position, entry.destination)
  max(there + onward - miles_between(entry.position, entry.destination), 0) / 2
}

fn is_during(entry: Entry, receipt: Receipt) -> Bool { entry.start <= receipt.time < entry.end }

fn Model.ranking(self, receipt: Receipt) -> List<Entry> {
  @entries.sorted_by(entry => {
    by_time = i128(@top_speed) * time_off(entry, receipt).ms()
    (i128(miles_off(entry, receipt)) * 3_600_000 + by_time, not is_during(entry, receipt))
  })
}

fn Model.rest_at(self, receipt: Receipt) -> Entry? {
  @entries.first_where(entry => is_during(entry, receipt) and entry.status is :off_duty | :sleeper)
}

fn Model.is_flagged(self, receipt: Receipt) -> Bool {
  rest = @rest_at(receipt) else return false
  miles = miles_between(rest.position, receipt.position)
  i128(miles) * 3_600_000 > i128(@top_speed) * (receipt.time - rest.start).ms()
    or @missed_entry(rest, receipt) is not none
}

// Returns the entry after this rest, if the truck couldn't have got to its start from the receipt.
fn Model.missed_entry(self, rest: Entry, receipt: Receipt) -> Entry? {
  at = try @entries.find_where(entry => entry.name == rest.name)
  next = try @entries.get(at + 1)
  miles = miles_between(next.position, receipt.position)
  if i128(miles) * 3_600_000 > i128(@top_speed) * (next.start - receipt.time).ms() {
    next
  } else {
    none
  }
}

fn Model.covering(self, receipt: Receipt) -> Entry? {
  @entries.first_where(entry => is_during(entry, receipt))
}

fn Model.has_row(self, was: Entry) -> Bool {
  @entries.any(now => {
    now == Entry { ..was, place: now.place, destination: now.destination }
      and place_key(now.place) == place_key(was.place)
  })
}

fn has_changed(was: Receipt, now: Receipt) -> Bool {
  now != Receipt { ..was, place: now.place } or place_key(now.place) != place_key(was.place)
}

// Returns why the decision is set aside, if it is.
fn Model.reason(self, made: Decision) -> Text? {
  was = made.receipt
  now = @receipts.first_where(receipt => receipt.name == was.name) else return "the receipt is gone"
  if has_changed(was, now) { return "the receipt has changed" }
  if [made.entry, made.covering].any(entry => entry is some(row) and not @has_row(row))
      or made.covering is none and @covering(now) is not none {
    return "the log has changed"
  }

  if made.flag != @flag_text(now) { "its flag has changed" } else { none }
}

// ## The words

// Every drawn time is within 60 days of this Monday.
fn Model.day(self, at: Moment) -> Text {
  monday = time.parse("2026-11-02T00:00:00Z") else panic("that's a time")
  weekday = ((at - monday).seconds() + @zone * 60) / 86_400 % 7
  "{"MonTueWedThuFriSatSun"[3 * weekday..3 * weekday + 3]} {drawn.stamp(at, @zone)[..10]}"
}

fn Model.clock(self, at: Moment) -> Text { drawn.stamp(at, @zone)[11..19].trim_suffix(":00") }

fn length(duration: Duration) -> Text {
  var left = duration.seconds(), words = ""
  for (size, unit) in [(3600, "h"), (60, "min"), (1, "s")] {
    if left >= size { words.add("{left / size} {unit} ") }
    left %= size
  }

  if words.is_empty() { "0 min" } else { words.trim() }
}

fn miles(count: i128) -> Text { "{count} mile{if count == 1 { "" } else { "s" }}" }

fn place(name: Str) -> Text {
  var printed = "", separator = ", "
  for char in name.chars {
    if char.is_space() {
      if not printed.is_empty() { separator = " " }
    } else if not direction_marks.contains("{char}") {
      printed += "{replace(edit separator, "")}{replace_control_chars("{char}")}"
    }
  }

  printed
}

fn Model.receipt_text(self, receipt: Receipt) -> Text {
  when = "{@day(receipt.time)} {@clock(receipt.time)}"
  "{receipt.name} {receipt.kind.name}, {when}{place(receipt.place)}"
}

fn Model.entry_text(self, entry: Entry) -> Text {
  status = entry.status.name.replace("_", " ")
  end_day = if @day(entry.end) == @day(entry.start) { "" } else { "{@day(entry.end)} " }
  when = "{@day(entry.start)} {@clock(entry.start)} to {end_day}{@clock(entry.end)}"
  "{entry.name} {status}, {when}{place(entry.place)}"
}

fn Model.match_text(self, entry: Entry, receipt: Receipt) -> Text {
  (wait, far) = (time_off(entry, receipt), miles_off(entry, receipt))
  how = match (wait > 0s, far > 0) {
    (true, true) => "{length(wait)} and {miles(far)} off"
    (true, false) => "{length(wait)} off"
    (false, true) => "{miles(far)} off"
    (false, false) => "fits"
  }

  "{@entry_text(entry)} ({how})"
}

fn Model.reach_text(self, rest: Entry, receipt: Receipt) -> Text {
  gap = receipt.time - rest.start
  first = "{miles(miles_between(rest.position, receipt.position))} from the logged location, "
    + "{length(gap)} after it was logged; {@covers_text(gap)}"
  next = @missed_entry(rest, receipt) else return first
  left = next.start - receipt.time
  "{first}\n    {miles(miles_between(next.position, receipt.position))} from where {next.name} began, "
    + "{length(left)} before it was logged; {@covers_text(left)}"
}

fn Model.flag_text(self, receipt: Receipt) -> Text? {
  if @is_flagged(receipt) { @reach_text(try @rest_at(receipt), receipt) } else { none }
}

fn Model.set_aside_line(self, made: Decision) -> Text? {
  outcome = if made.entry is some(entry) { "matched to {entry.name}" } else { "unexplained" }
  answer = made.verdict.strip_suffix(" by the auditor").map(word => ", with its flag {word}")
  "  {made.receipt.name} was {outcome}{answer else ""}: {try @reason(made)}\n"
}

fn Model.covers_text(self, gap: Duration) -> Text {
  "{@top_speed} mph covers {miles(i128(@top_speed) * gap.ms() / 3_600_000)}"
}

fn Model.remark_line(self, indent: Str, receipt: Receipt) -> Text {
  (remark, written_on) = @kept.remarks.get(receipt.name) else return ""
  mark = if has_changed(written_on, receipt) { " (the receipt has since changed)" } else { "" }
  if remark is :empty { "" } else { "{indent}Remark{mark}: {remark.printed}\n" }
}

pub fn Model.report(self) -> Text {
  var matched = List<Text>(), unexplained = List<Text>(), flags = List<Text>(), notes = List<Text>()
  for receipt in @receipts {
    (named, remark) = (@receipt_text(receipt), @remark_line("    ", receipt))
    decision = @decision_on(receipt)
    match decision {
      some(made) if made.entry is some(was) => {
        // A drive may end somewhere else by now, though its own row is the same.
        entry = @entries.first_where(now => now.name == was.name) else panic("the match stands")
        matched.push("  {named}\n    -> {@match_text(entry, receipt)}\n{remark}")
      }
      some(_) => unexplained.push("  {named}\n{remark}")
      none => unexplained.push("  {named} (not reviewed)\n{remark}")
    }

    rest = @rest_at(receipt) else continue
    evidence = "    Receipt {named}\n    Entry {@entry_text(rest)}\n"
      + "    {@reach_text(rest, receipt)}\n{remark}"
    if @is_flagged(receipt) {
      flags.push("  Possible falsification: {decision?.verdict else "not reviewed"}\n{evidence}")
    } else {
      notes.push("  Note: off duty, but within reach\n{evidence}")
    }
  }

  uncovered = @receipts
    .filter(receipt => not @entries.any(entry => is_during(entry, receipt)))
    .map(receipt => "  {@receipt_text(receipt)}\n")
  ending = "\nNot covered by the log ({uncovered.size})\n{uncovered.join("")}"
  aside = @kept.decisions.filter_map(made => @set_aside_line(made))
  offset = drawn.stamp(Moment.epoch(), @zone)[19..].replace("Z", "+00:00")
  "Receipt audit for {drawn.driver}\nTop speed {@top_speed} mph. Times are UTC{offset}.\n"
    + "\nMatched pairs ({matched.size})\n{matched.join("")}"
    + "\nUnexplained receipts ({unexplained.size})\n{unexplained.join("")}"
    + "\nFindings ({flags.size + notes.size})\n{flags.join("")}{notes.join("")}"
    + (if uncovered.is_empty() { "" } else { ending })
    + if aside.is_empty() { "" } else { "\nDecisions set aside ({aside.size})\n{aside.join("")}" }
}
