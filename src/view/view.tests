import ../invent
import ../samples { lonely }
import ./screen_helpers { Student, after, down, left, one_line, paste, right, up }

test "every screen's keys fit, down to the last" {
  keys = each("", "\t", "\r", "\r\t", "05a7", "05a7\r", "l")
  expect after(keys).ends_with("? help q quit")
}

test "help opens over any screen, and closes again" {
  keys = each("", "05", "05a7\r", "l")
  expect after("{keys}?").contains("start the address again")
  expect after("{keys}?\x1b") == after(keys)
}

test "the help is whole at 80 by 24" {
  for part in ["type an address", "mappings", "fork the", "rws (shared-write)", "escape close"] {
    expect after("?").contains(part)
  }
}

test "the help has every key and the whole legend, inside its border" {
  lines = Student.load().press("?").lines()
  for row, (key, action) in key_guide {
    expect one_line(lines[row + 1]).contains("│ {key} {action} │")
  }

  expect after("?").contains("p protect the entry from writes, or lift its protection")
  expect after("?").contains("or -- (no access).")
  expect lines[22].contains("escape close") and lines[23].contains("─╯")
}

test "the hints offer p wherever they offer w" {
  hints = Student.load().press(each("05a7", "05a7\r", "l")).lines().last() else panic("no lines")
  expect hints.contains("w write  p protect")
}

test "m returns to the machine from anywhere" { expect after("8000\r{down}\r\rm") == after("") }

test "while a dialog is open, other keys and pastes leave the screen as it is" {
  (opens, closes) = each(("k", "\x1b"), ("+", "\x1b"), ("?", "?"))
  var student = Student.load()
  overview = student.press("")
  dialog = student.press(opens)
  expect dialog != overview
  for keys in ["k", "+", "l", "u", "m", "0", paste("05a7"), "?"] {
    if keys != closes { expect student.press(keys) == dialog }
  }

  expect student.press(closes) == overview
}

test "q quits while it asks about ending a process" {
  var student = Student.load()
  expect student.press("k").contains("q quit")
  _ = student.press("q")
  expect student.session.has_quit()
}

const one_page = "levels 2 2\noffset 4\npages 2\n"

test "a long name doesn't hide which process is about to end, or what that frees" {
  name = "/usr/lib/firefox/firefox -contentproc -childID 3 -isForBrowser ".repeat(3)
  twins = "{one_page}process 41 {name}\nprocess 42 {name}"
  expect after("k", loading: twins).contains("(pid 41)?")
  expect after("", loading: twins).contains("nobody else maps: 0 pages (0 B).")
  expect after("\r", loading: twins).contains("(pid 41)")
}

test "a long label doesn't hide a page's access" {
  label = "the part of the heap that the parent and the child still share ".repeat(3)
  screen = after(each("00", "00{left}"), loading: "{one_page}process 1 a\n0 0 read-only {label}")
  expect screen.contains(", read-only).")
}

test "a page with ten mappers still says that it counts once" {
  mappers = List.filled_by(10, pid => "process {pid} a\n0 0 read-only\n").join("")
  expect after("00\r", loading: one_page + mappers).contains("and counts once in the total.")
}

// Runs of these make names and labels that are long or wide, or that break lines.
const letters: List<Text> = ["a", "b ", "c-", "漢", "e\u{301}", "d\u{2028}", "d\u{85}", "\x07"]

fn long_text(runs: [(u8, u8)]) -> Text {
  "x" + runs.map(((letter, count)) => letters[letter % letters.size].repeat(count)).join("")
}

// Whether all of this is on the screen, however it was wrapped.
fn shows(screen: Str, text: Str) -> Bool {
  screen.words().list().join("").contains(text.words().list().join(""))
}

test "every explanation is whole at 80 by 24, whatever the names and numbers" (
  shape: Shape,
  pid: Pid,
  page: u16,
  others: u8,
  name: [(u8, u8); 3],
  label: [(u8, u8); 3],
  is_protected: Bool,
) {
  set_time_limit(120s)
  var text = "levels {shape.levels.map(bits => "{bits}").join(" ")}\n"
  text.add("offset {shape.offset_bits}\npages {Int(page) + 1}\n")
  pids = [pid] + List.filled_by(others, other => Pid(other)).filter(other => other != pid)
  for each_pid in pids {
    text.add("process {each_pid} {long_text(name)}\n0 {page} copy-on-write {long_text(label)}\n")
  }

  var student = Student.load(text)
  own = if pids.size == 1 { "1 page" } else { "0 pages" }
  overview = student.press("")
  expect shows(overview, "(pid {pid}) maps 1 page")
  expect shows(overview, "nobody else maps: {own} (") and shows(overview, "B). ↑↓ move")
  expect student.press("k").contains("(pid {pid})?")

  last_table = student.press("\x1b" + "\r".repeat(shape.depth()))
  expect shows(last_table, "(pid {pid})") and shows(last_table, ", copy-on-write). 0-f type")

  found = student.press("\r")
  expect shows(found, "(pid {pid})") and shows(found, ", copy-on-write). A read succeeds")
  expect shows(found, "A write ") and shows(found, ". enter page")

  listed = student.press("\r")
  expect shows(listed, "and counts once in the total.")
  expect shows(listed, "(pid {pid}) A read succeeds")
  expect shows(listed, "A write ") and shows(listed, ". ↑↓ move")

  own_list = student.press("ml")
  expect shows(own_list, "(pid {pid}) has 1 mapping.")
  expect shows(own_list, "│ {shape.address_text(0)} x")
  expect shows(own_list, "0x{page.hex(2)} copy-on-write {pids.size - 1} ")
  expect ["succeeds", "copies", "faults"].any(outcome => shows(own_list, "{outcome} │"))
  expect shows(own_list, "A write ") and shows(own_list, ". ↑↓ move")

  highest = pids.max() else panic("there's a process")
  question = student.press(if is_protected { "p+" } else { "+" })
  if highest == Size.largest() {
    expect question.contains("larger than a snapshot can hold.")
  } else {
    expect question.contains("(pid {pid})?") and question.contains("would be pid {highest + 1}.")
    expect question.contains(" free.") and question.contains("q quit")
    expect question.contains("1 entry is protected.") == is_protected
    expect student.press("\r").contains("into pid {highest + 1}. u undoes it.")
  }
}

const all_keys: List<Text> = [
  "\r",
  "\r\r\r\r\r",
  "\t",
  "\x7f",
  "\x1b",
  up,
  down,
  left,
  right,
  "\x1b[F",
  "0",
  "1",
  "8",
  "f",
  "010",
  "fff",
  "x",
  "n",
  "l",
  "w",
  "p",
  "+\r",
  "+",
  "k\r",
  "k",
  "u",
  "m",
  "?",
]

type Extent = Int where 0 <= it <= 130

fn keys_for(choices: [u8]) -> Text {
  choices.map(choice => all_keys[choice % all_keys.size]).join("")
}

test "no keys break the screen, at any size" (seed: u8, choices: [u8; 24], size: (Extent, Extent)) {
  _ = Student.new(invent.from_seed(seed), size).press(keys_for(choices))
}

test "no keys break the screen, for any shape" (shape: Shape, address: u32, choices: [u8; 24]) {
  var built = lonely(shape, pid: 0, name: "")
  for number in [Int(address), 0] {
    place = Place { pid: 0, route: shape.route(number) }
    if built.mappings.has(place) { continue }
    built.map(place, machine.Mapping { page: 0, access: :copy_on_write, label: "" })
  }

  _ = Student.new(built).press(keys_for(choices))
}

test "q quits after any keys, and nothing else does" (seed: u8, choices: [u8; 6]) {
  var student = Student.new(invent.from_seed(seed))
  _ = student.press(keys_for(choices))
  expect not student.session.has_quit()
  _ = student.press("q")
  expect student.session.has_quit()
}

type Action =
  | keys(u8)
  | click(column: Extent, row: Extent)
  | wheel(column: Extent, row: Extent, is_down: Bool)
  | paste(u32)
  | resize(Extent, Extent)

test "no click, paste or resize breaks the screen" (seed: u8, actions: [Action; 16]) {
  var student = Student.new(invent.from_seed(seed))
  for action in actions {
    match action {
      :keys(choice) => student.session.send_keys(keys_for([choice]), uses_alt: false)
      :click(column, row) => student.session.send_keys(mouse_report(0, column, row))
      :wheel(column, row, is_down) =>
        student.session.send_keys(mouse_report(64 + Int(is_down), column, row))
      :paste(number) => student.session.send_event(:paste(number.hex(1)))
      :resize(columns, rows) => student.session.resize((columns, rows))
    }

    _ = student.press("")

    // The overview's keys and hints go by the pane, so that has to be the list with the focus.
    if Pane.from_name(student.session.focused_name() else "") is some(focused) {
      expect student.app.position.pane == focused
    }
  }
}

// What a terminal sends for a button that's pressed somewhere in its first 80 by 24 cells.
fn mouse_report(button: Int, column: Int, row: Int) -> Text {
  "\x1b[<{button};{column % 80 + 1};{row % 24 + 1}M"
}

test "a click selects a page on the map" {
  expect after("{mouse_report(0, 50, 4)}\r").contains("Physical page 0x02")
}

test "a click or the wheel that moves the selection clears the message" {
  (keys, row) = each(("l{down.repeat(3)}p", "│ 0x0500 "), ("05a7\rp", "│ 2 "))
  var student = Student.load()
  protected = student.press(keys)
  expect protected.lines().last() == " Protected, and the entry is now read-only. u undoes it."

  line = protected.lines().find_where(line => line.contains(row)) else panic("it isn't listed")
  wheel = if keys.starts_with("l") { 64 } else { 65 }
  moved = student.press(mouse_report(each(0, wheel), 10, line))
  expect not moved.contains("the entry is protected") and moved.trim_end().ends_with("q quit")

  undone = student.press("u")
  expect undone.lines().last() == " Undone." and student.app.machine == Student.load().app.machine
}

// Keys that leave a message, on each screen. Some take away the row that was selected, or move the
// focus, and the message has to outlast that.
const keys_with_messages: List<Text> = [
  "u",
  "\tu",
  "+\r",
  "\t{right}\r\rl+\r",
  "k\r",
  "{down}{down}k\r",
  "k\r\tu",
  "k\r\t\ru",
  "\t{right.repeat(4)}\rw\x1b\tu",
  "05a7p",
  "05a7\rp",
  "05a7\r{down}w",
  "l{down}p",
]

type Button = Int where 0 <= it <= 2
type TopRow = Int where 2 <= it <= 9

test "on every screen, a message lasts until the mouse moves the selection, and no longer" (
  actions: [(Button, Extent, TopRow); 3],
) {
  set_time_limit(120s)
  for keys in keys_with_messages {
    var student = Student.load()
    message = student.press(keys).lines().last() else panic("no lines")
    expect not message.ends_with("q quit")

    var has_moved = false
    for (button, column, row) in actions {
      before = student.app.position
      screen = student.press(mouse_report([0, 64, 65][button], column, row))
      if student.app.position != before { has_moved = true }
      expect screen.trim_end().ends_with(if has_moved { "q quit" } else { message })
    }
  }
}

test "a click that only moves the focus to the other list clears the message" {
  expect after("u{mouse_report(0, 43, 4)}") == after("\t")
  expect after("\tu{mouse_report(0, 10, 5)}") == after("")
}
