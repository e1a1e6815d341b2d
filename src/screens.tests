// Drives the real view with no terminal, for the tests of each screen.
import extra/term_ui as ui
import ./app { App }
import ./snapshot
import ./view

pub const up = "\x1b[A"
pub const down = "\x1b[B"
pub const right = "\x1b[C"
pub const left = "\x1b[D"

// What a terminal sends when this text is pasted.
pub fn paste(text: Str) -> Text { "\x1b[200~{text}\x1b[201~" }

const fork_example: [u8] = embed "../examples/fork.txt"

pub data Student { app: App, session: ui.Session }

pub fn Student.new(take app: App, size: (Int, Int) = (80, 24)) -> Student {
  Student { app, session: ui.Session.new(size) }
}

// Returns the screen after these keys.
pub fn Student.press(edit self, keys: Str) -> Text {
  @session.send_keys(keys, uses_alt: false)
  @session.render((edit provider) => with ui.View = edit provider { view.show(edit @app) }).text()
}

pub fn screen_of(take app: App, keys: Str, size: (Int, Int) = (80, 24)) -> Text {
  var student = Student.new(app, size)
  student.press(keys)
}

pub fn one_line(screen: Str) -> Text { screen.words().list().join(" ") }

// The text on the screen after these keys, with one space between words, however they were wrapped.
pub fn after(keys: Str) -> Text { one_line(screen_of(fork_app(), keys)) }

pub fn fork_app() -> App {
  App.new(snapshot.parse(fork_example.utf8_lossy()), "snapshot")
}

pub fn after_loading(text: Str, keys: Str) -> Text {
  one_line(screen_of(App.new(snapshot.parse(text), "snapshot"), keys))
}

// The words in the dialog that asks about an ending or a fork, without its keys or what's behind
// it.
pub fn dialog_text(screen: Str) -> Text {
  lines = screen.lines()
  verb = if screen.contains("╭ Fork ") { "Fork" } else { "End" }
  top = lines.find_where(line => line.contains("╭ {verb} ")) else panic("no dialog is open")
  keys = lines.find_where(line => line.contains("enter {verb.lower_ascii()} it"))
    else panic("the dialog is cut off")
  first = lines[top].cut_text("╭ {verb} ").0.char_count() + 1
  inside = lines[top + 1..keys].map(line => {
    line.char_list()[first..].map(char => "{char}").join("").cut_text("│").0 + " "
  })

  inside.join("").words().list().join(" ")
}

// The rows of the list at the left of the screen, below its titles.
pub fn list_rows(screen: Str) -> List<Text> {
  boxed = screen.lines().filter(line => line.starts_with("│"))
  rows = boxed[1..].map(line => one_line(line.trim_prefix("│").cut_text("│").0))
  rows.filter(row => not row.is_empty())
}
