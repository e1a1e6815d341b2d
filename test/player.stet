// Types into the built program, PROGRAM, on a terminal of its own, and reads what it draws.
import exec
import io
import settings
import tasks
import unix { Process }
import extra/tui

// `screen` is a terminal emulator, which plays the program's output.
pub type Player { child: exec.Child, screen: tui.Pane }

pub fn Player.start(snapshot: Str) -> Player {
  program = settings.program("PROGRAM") else panic("PROGRAM isn't set")
  options = exec.Start {
    input: :terminal,
    output: :terminal,
    rows: 24,
    columns: 80,
    input_permit: exec.any_input(),
  }

  io.save("snapshot.txt", snapshot)
  :started(child) = exec.start("{program} snapshot.txt", options) else panic("it didn't start")
  var player = Player { child, screen: tui.Pane.new(80, 24, 0) }
  player.press("", "q quit")
  player
}

// Types the keys, and waits until the screen shows `expected`.
pub fn Player.press(edit self, keys: Str, expected: Str) {
  terminal = Exec.stream(@child, :input) else panic("it has no terminal")
  terminal.add(keys.bytes)
  while not @screen.frame(0).text().contains(expected) {
    output = tasks.limit_waits(10s, () => terminal.next()) catch _ { none }
    _ = @screen.push(output else panic("it didn't show {expected}, but {@screen.frame(0).text()}"))
  }
}

// Returns the most memory that the program took, in MB.
pub fn Player.quit(take self) -> Int {
  terminal = Exec.stream(@child, :input) else panic("it has no terminal")
  terminal.add("q".bytes)

  // Read to the end, since it can't end while the terminal's buffer is full.
  while tasks.limit_waits(10s, () => terminal.next()) is not none {}
  _ = Exec.wait_without_reaping(@child)
  :ok(_, _, peak) = Exec.resource_usage(@child) else panic("its memory can't be read")
  if not exec.wait_for_end(@child) is :exited(0) { panic("it didn't end cleanly") }

  // A child's peak is only reported if it's above this script's own.
  :ok(_, _, own_peak) = Process.resource_usage() else panic("this script's memory can't be read")
  (peak else own_peak) / 1_000_000
}
