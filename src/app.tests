import sim
import ./view/screen_helpers { Student, after, dialog_text, down, list_rows, paste, right }

test "a write to a copy-on-write page moves the writer to a copy" {
  expect after("05a7w").contains("0x05a7 → physical 0x07a7 It's in page 0x07 (globals, writable).")
  expect after("05a7w").contains("Copied to page 0x07")
  expect after("05a7w\x1b").contains("In use: 8 pages")
}

test "the mapper that's left writes without a copy" {
  screen = after("0500\r{down}w")
  expect screen.contains("1 shell 0x0500 globals copy-on-write succeeds succeeds")
  expect screen.contains("Back up: 101 ← 00 ← 000 ← shell (pid 1)") and not screen.contains("child")
  expect after("0500\r{down}ww").contains("Wrote to page 0x04, and the entry is now writable.")
}

test "a write that changes nothing leaves nothing to undo" {
  expect after("0400w").contains("The write faulted")
  expect after("ff00w").contains("The tables are unchanged.")
  expect after(each("0400wu", "ff00wu")).contains("There's nothing to undo.")
}

test "a write that needs a copy faults if no page is free" {
  full = "levels 2 2\noffset 4\npages 1\nprocess 1 a\n0x00 0 copy-on-write\n0x10 0 copy-on-write"
  keys = each("00", "00\r")
  expect after(keys, loading: full).contains("A write faults: the shared page has to be copied")
  expect after("{keys}w", loading: full).ends_with(" The write faulted, and changed nothing.")
  expect after("{keys}wu", loading: full).ends_with(" There's nothing to undo.")
  expect after("{keys}w ", loading: full) == after(keys, loading: full)
}

test "the last mapper's write is a step of its own to undo" {
  copied = "0500\r{down}w"
  expect after("{copied}w").contains("1 shell 0x0500 globals writable")
  expect after("{copied}wu ") == after("{copied} ")
  expect after("{copied}wuu ") == after("0500\r{down}")
}

test "undo goes back to where the write was made" {
  expect after("05a7w\x1bu").contains("0x05a7 → physical 0x04a7")
  expect after("05a7w\x1bu\x1b") == after("")
}

test "undo goes back to the list and the page that were selected" {
  expect after("k\r\tu ") == after("")
  expect after("05a7wm\t\ru\x1b") == after("")

  opened = "\t{right.repeat(4)}\r"
  expect after("{opened}w\x1b{right}u\x1b") == after("{opened}\x1b")
}

test "undo doesn't switch between hex and binary" {
  screen = after("05a7w\tu")
  expect screen.contains("0x05a7 → physical 0x04a7") and screen.contains("type it in binary")
}

// Several of these go straight to the page that's copied on write.
const steps: List<Text> = [
  "\t",
  "\r",
  "\x1b",
  "m",
  down,
  right,
  "05a7",
  "05a7\r",
  "\t{right.repeat(4)}\r",
  "w",
  "w",
  "p",
  "k\r",
  "l",
  "+\r",
]

fn App.steps_to_undo(self) -> Size {
  var history = copy @history, count = 0
  while history.pop() is not none { count += 1 }
  count
}

test "after undo, keys do what they would have done before the change" (choices: [u8; 12]) {
  set_time_limit(120s)
  var student = Student.load(), pressed = ""
  var before_changes = List<Text>()
  for choice in choices {
    keys = steps[choice % steps.size]
    _ = student.press(keys)
    if student.app.steps_to_undo() > before_changes.size { before_changes.push(pressed) }
    pressed.add(keys)
  }

  for _, earlier in reverse before_changes {
    var unchanged = Student.load()
    _ = unchanged.press(earlier)
    _ = student.press("u")

    // Hex or binary is the student's preference, which undo leaves alone.
    unchanged.app.radix = student.app.radix
    for key in [" ", "\x1b", "m", "\t"] { expect student.press(key) == unchanged.press(key) }
  }
}

test "undo brings back each earlier machine, however many steps were made" (choices: [u8; 40]) {
  set_time_limit(120s)
  var student = Student.load()
  var machines: List<Frozen<Machine>> = [student.app.machine]
  for choice in choices {
    _ = student.press(steps[choice % steps.size])
    if student.app.steps_to_undo() == machines.size { machines.push(student.app.machine) }
  }

  for _, earlier in reverse machines {
    expect student.app.machine == earlier
      and student.app.machine.names.keys() == earlier.names.keys()
    _ = student.press("u")
  }

  expect student.app.notice == "There's nothing to undo."
}

// The state is copied for every key, and its screens for every step to undo.
test "a copy of the state costs no more after a long session" (choices: [u8; 4]) {
  set_time_limit(120s)
  keys = choices.map(choice => steps[choice % steps.size]).join("")
  var student = Student.load()
  _ = student.press(keys.repeat(20))

  var kept = Student.load().app
  expect sim.bytes_allocated(() => { kept = copy student.app }) < 500
  expect kept.position.screen == student.app.position.screen
}

test "with nothing to undo, the focus stays where it is" {
  keys = each("\t", "\t\r\x1b\t")
  expect after("{keys}u ") == after(keys)
}

test "before a process ends, it says what's freed and what's kept" {
  expect after("k").contains("End shell (pid 1)?")
  expect after("k").contains("1 page (256 B): 0x06")
  expect after("k").contains("3 pages (768 B): 0x01 0x02 0x04")
  expect after("k\x1b") == after("") and after("k05uk") == after("k")
}

test "a long list of pages names the first 12, and counts the rest" {
  (count, rest) = each((12, ""), (13, " and 1 more"), (40, " and 28 more"))
  var own = "levels 3 3\noffset 1\npages 64\nprocess 1 a\n", sharer = "process 2 b\n"
  for page in reverse 0..count {
    own.add("{page * 2} {page} writable\n")
    sharer.add("{page * 2} {page} writable\n")
  }

  listed = "{count} pages ({count * 2} B): "
    + "0x00 0x01 0x02 0x03 0x04 0x05 0x06 0x07 0x08 0x09 0x0a 0x0b{rest}"
  expect dialog_text(Student.load(own).press("k"))
    == "This frees what nobody else maps, {listed} "
      + "It keeps what another process maps too, 0 pages (0 B)"
  expect dialog_text(Student.load(own + sharer).press("k"))
    == "This frees what nobody else maps, 0 pages (0 B) "
      + "It keeps what another process maps too, {listed}"
}

test "a shared page is freed with the last process that maps it" {
  expect after("k\r").contains("In use: 6 pages") and after("k\r").contains("freed 1 page (256 B)")
  expect after("k\rk").contains("3 pages (768 B): 0x01 0x03 0x04")
  expect after("k\rk\rk").contains("3 pages (768 B): 0x00 0x02 0x05")
}

test "every process can be ended, and brought back" {
  all_ended = "{down}{down}" + "k\r".repeat(3)
  expect after("{all_ended}k\r0").contains("In use: 0 pages")
  expect after(all_ended).contains("No process is running")
  expect after("{all_ended}uuu ") == after("{down}{down}")
}

test "undoing an ending brings the process back in its place, selected and still protected" {
  var student = Student.load()
  expect student.press("{down}ff00pmk\r").contains("Ended pid 2, and freed 1 page")

  undone = student.press("u")
  expect list_rows(undone) == ["1 shell 4 3 1", "2 shell child 4 3 1", "3 editor 3 1 2"]
  expect undone.contains("shell child (pid 2) maps")

  tables = student.press("ff00")
  expect tables.contains("0xff00 → physical 0x0300")
  expect tables.contains("A write faults: the entry is protected")
  expect student.press("p").contains("Lifted the protection, and the entry is now writable.")
}

test "with no process left, a paste opens nothing, and undo brings back the last to end" {
  var student = Student.load()
  empty = student.press("k\rk\rk\r ")
  expect empty.contains("No process is running") and student.press(paste("05a7")) == empty
  expect student.press(paste("zz")).lines().last() == " That isn't a 16-bit address in hex."

  undone = student.press("u")
  expect list_rows(undone) == ["3 editor 3 0 3"] and undone.contains("In use: 3 pages")
}
