// Drives the real view with no terminal, for the tests of each screen.
import extra/term_ui as ui
import ./app { App }
import ./snapshot
import ./view

pub const up = "\x1b[A"
pub const down = "\x1b[B"
pub const right = "\x1b[C"
pub const left = "\x1b[D"

const fork_example: [u8] = embed "../examples/fork.txt"

pub fn fork_app() -> App {
  App.new(snapshot.parse(fork_example.utf8_lossy()), "fork.txt")
}

pub fn screen_of(take app: App, keys: Str, size: (Int, Int) = (80, 24)) -> Text {
  var current = app, session = ui.Session.new(size)
  session.send_keys(keys, uses_alt: false)
  session.render((edit provider) => with ui.View = edit provider { view.show(edit current) }).text()
}

// The text on the screen after these keys, with one space between words, however they were wrapped.
pub fn after(keys: Str) -> Text { screen_of(fork_app(), keys).words().list().join(" ") }
