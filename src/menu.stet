// The menu at a terminal. It works as extra/prompt's does, which can't tell a whole name from any
// other search, and so may put E29 ahead of E2.
import unicode
import extra/fuzzy
import extra/term_ui as ui
import extra/tui { Run, Style }
import ./names { name_key }

const max_rows = 10

// `shown` has the positions of the choices that match what's typed, and `cursor` is a place in it.
type Menu {
  question: Text,
  labels: List<Text>,
  name_keys: List<Text>,
  typed: Text = "",
  shown: List<Size> = [],
  cursor: Size = 0,
  chosen: Size? = none,
}
  claim @name_keys.size == @labels.size
  claim every at in @shown { at < @labels.size }
  claim if @chosen is some(at) { at < @labels.size }
  claim every method { @labels.size == (old @labels).size }

// Each choice has a label and a name. Returns its position, or none if the auditor backs out.
pub fn select(question: Str, labels: [Text], names: [Text]) -> Size? {
  require names.size == labels.size
  claim if succeeds and result is some(at) { at < labels.size }

  var menu = Menu { question, labels, name_keys: names.map(name => name_key(name)) }
  menu.search()
  theme = ui.Theme { selection: Style { color: :cyan } }
  options = ui.Options { theme, leaves_type_ahead: true, drops_stray_enter: true }
  ending =
    ui.run_without_undo(options, (edit provider) => with ui.View = edit provider { menu.view() })

  if ending is :quit { menu.chosen } else { none }
}

// Returns the choices to show, with the best first.
fn matching(typed: Str, labels: [Text], name_keys: [Text]) -> List<Size> {
  require name_keys.size == labels.size
  claim every at in result { at < labels.size }

  // A whole name puts its choice first, however well the others match.
  claim if name_keys.has(name_key(typed)) {
    result.first() is some(at) and name_keys[at] == name_key(typed)
  }

  found = fuzzy.query(typed).best_match_indexes(labels, labels.size)
  if found.any(at => at >= labels.size) { panic("a search only finds what it was given") }
  named = name_keys.find(name_key(typed)) else return found
  [named] + found.filter(at => at != named)
}

fn Menu.search(edit self) {
  @shown = matching(@typed, @labels, @name_keys)
  @cursor = 0
}

fn Menu.view(edit self) {
  ui.intercept_keys(event => {
    match event {
      :key(:up, :plain) | :key(:char('p'), :ctrl) => @move_cursor(-1)
      :key(:down, :plain) | :key(:char('n'), :ctrl) => @move_cursor(1)
      :key(:escape, :plain) | :key(:char('c' | 'd'), :ctrl) => @finish(none)
      else => return false
    }

    true
  })

  ui.row(() => {
    ui.label("{@question} ", style: Style { bold: true }, width: :fixed(@question.size + 1))
    is_entered = ui.text_input("typed", edit @typed, width: :fit)
    if ui.has_changed("search", @typed) { @search() }
    if is_entered and @shown.get(@cursor) is some(at) { @finish(at) }
    ui.label(" {@shown.size}/{@labels.size}", style: ui.theme().muted)
  })

  @cursor = ui.list(
    "choices",
    @shown.size,
    @cursor,
    takes_focus: false,
    height: :at_most(max_rows),
    row => { draw_choice(@labels[@shown[row]], @typed, row == @cursor) },
  )
}

fn Menu.move_cursor(edit self, rows: i8) {
  if not @shown.is_empty() { @cursor = (@cursor + rows).floor_mod(@shown.size) }
}

// Leaves the question and its answer on the screen.
fn Menu.finish(edit self, chosen: Size?) {
  require if chosen is some(at) { at < @labels.size }

  @chosen = chosen
  answer = if chosen is some(at) { @labels[at] } else { "" }
  ui.print_runs([Run { text: "{@question} ", style: Style { bold: true } }, Run { text: answer }])
  ui.quit()
}

// Underlines the characters that match. Only the choice at the cursor may take several rows.
fn draw_choice(label: Str, typed: Str, is_at_cursor: Bool) {
  offsets = fuzzy.query(typed).match_offsets(label)
  var runs = List<Run>(), offset = 0
  for letter in unicode.graphemes(label) {
    is_match = offsets.any(matched => matched == offset)
    runs.push(Run { text: letter, style: Style { bold: is_match, underline: is_match } })
    offset += letter.size
  }

  ui.row(() => {
    ui.label(if is_at_cursor { "> " } else { "  " })
    ui.styled_text(runs, wraps: is_at_cursor, width: :fill)
  })
}
