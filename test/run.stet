// Types into the built program, PROGRAM, on a terminal of its own, and checks what it draws.
//
// It makes one trip through the largest machine. Whole screens are tested with a ui.Session.
import exec
import io
import net
import settings
import tasks
import extra/tui

// Plays the program's output on `screen`, which is a terminal emulator, until that shows `text`.
fn wait_for(terminal: net.Conn, edit screen: tui.Pane, text: Str) {
  while not screen.frame(0).text().contains(text) {
    output = tasks.limit_waits(10s, () => terminal.next()) catch _ { none }
    _ = screen.push(output else panic("it didn't show {text}, but {screen.frame(0).text()}"))
  }
}

// The widest address, and every physical page in use. Process 1 maps them all, and process 2 all
// but the last.
fn largest_snapshot() -> Text {
  var text = "levels 10 10 10 10\noffset 16\npages 65536\n"
  for pid in 1..=2 {
    text.add("process {pid} worker\n")
    for page in 0..65_537 - pid {
      text.add("0xffffff{page.hex(4)}0000 {page} copy-on-write heap\n")
    }
  }

  text
}

// What to type, and what the screen then shows.
const trip: List<(Text, Text)> = [
  ("", "In use: 65,536 pages (4 GiB)"),
  ("ffffff1234abcd", "0xffffff1234abcd → physical 0x1234abcd"),
  ("\r", "no page is free"),
  ("mk", "1 page (64 KiB): 0xffff"),
  ("\r", "In use: 65,535 pages"),
  ("ffffffffff", "stopped at level 4"),
  ("l\x1b[F", "0xfffffffffe0000"),
  ("+", "would need 65,535 pages. 1 page is free."),
  ("\r", "The tables hold 131,070 mappings"),
  ("lp", "the entry is protected"),
  ("p", "the entry is now copy-on-write"),
  ("w", "Copied to page 0xffff"),
  ("uuuu", "worker (pid 2) has 65,535 mappings"),
]

fn main() {
  program = settings.program("PROGRAM") else panic("PROGRAM isn't set")
  options = exec.Start {
    input: :terminal,
    output: :terminal,
    rows: 24,
    columns: 80,
    input_permit: exec.any_input(),
  }

  io.save("largest.txt", largest_snapshot())
  :started(child) = exec.start("{program} largest.txt", options) else panic("it didn't start")
  terminal = Exec.stream(child, :input) else panic("it has no terminal")
  var screen = tui.Pane.new(80, 24, 0)
  for (keys, expected) in trip {
    terminal.add(keys.bytes)
    wait_for(terminal, edit screen, expected)
  }

  terminal.add("q".bytes)

  // Read to the end, since it can't end while the terminal's buffer is full.
  while tasks.limit_waits(10s, () => terminal.next()) is not none {}
  if not exec.wait_for_end(child) is :exited(0) { panic("it didn't end cleanly") }
}
