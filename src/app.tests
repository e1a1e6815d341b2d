// Writes and undo, by keys.
import sim
import ./view/screen_helpers { Student, after, down, right }

test "a write to a copy-on-write page moves the writer to a copy" {
  expect after("05a7w").contains("0x05a7 → physical 0x07a7 It's in page 0x07 (globals, writable).")
  expect after("05a7w").contains("Copied to page 0x07")
  expect after("05a7w\x1b").contains("In use: 8 pages")
}

test "the mapper that's left writes without a copy" {
  screen = after("0500\r{down}w")
  expect screen.contains("1 shell 0x0500 globals copy-on-write succeeds succeeds")
  expect screen.contains("Back up: 101 ← 00 ← 000 ← shell (pid 1)") and not screen.contains("child")
  expect after("0500\r{down}ww").contains("Wrote to page 0x04, and the entry is now writable.")
}

test "a write that changes nothing leaves nothing to undo" {
  expect after("0400w").contains("The write faulted")
  expect after("ff00w").contains("The tables are unchanged.")
  expect after(each("0400wu", "ff00wu")).contains("There's nothing to undo.")
}

test "a write that needs a copy faults if no page is free" {
  full = "levels 2 2\noffset 4\npages 1\nprocess 1 a\n0x00 0 copy-on-write\n0x10 0 copy-on-write"
  keys = each("00", "00\r")
  expect after(keys, loading: full).contains("A write faults: the shared page has to be copied")
  expect after("{keys}w", loading: full).ends_with(" The write faulted, and changed nothing.")
  expect after("{keys}wu", loading: full).ends_with(" There's nothing to undo.")
  expect after("{keys}w ", loading: full) == after(keys, loading: full)
}

test "the last mapper's write is a step of its own to undo" {
  copied = "0500\r{down}w"
  expect after("{copied}w").contains("1 shell 0x0500 globals writable")
  expect after("{copied}wu ") == after("{copied} ")
  expect after("{copied}wuu ") == after("0500\r{down}")
}

test "undo goes back to where the write was made" {
  expect after("05a7w\x1bu").contains("0x05a7 → physical 0x04a7")
  expect after("05a7w\x1bu\x1b") == after("")
}

test "undo goes back to the list and the page that were selected" {
  expect after("k\r\tu ") == after("")
  expect after("05a7wm\t\ru\x1b") == after("")

  opened = "\t{right.repeat(4)}\r"
  expect after("{opened}w\x1b{right}u\x1b") == after("{opened}\x1b")
}

test "undo doesn't switch between hex and binary" {
  screen = after("05a7w\tu")
  expect screen.contains("0x05a7 → physical 0x04a7") and screen.contains("type it in binary")
}

// Several of these go straight to the page that's copied on write.
const steps: List<Text> = [
  "\t",
  "\r",
  "\x1b",
  "m",
  down,
  right,
  "05a7",
  "05a7\r",
  "\t{right.repeat(4)}\r",
  "w",
  "w",
  "p",
  "k\r",
  "l",
  "+\r",
]

fn App.steps_to_undo(self) -> Size {
  var history = copy @history, count = 0
  while history.pop() is not none { count += 1 }
  count
}

test "after undo, keys do what they would have done before the change" (choices: [u8; 12]) {
  set_time_limit(120s)
  var student = Student.load(), pressed = ""
  var before_changes = List<Text>()
  for choice in choices {
    keys = steps[choice % steps.size]
    _ = student.press(keys)
    if student.app.steps_to_undo() > before_changes.size { before_changes.push(pressed) }
    pressed.add(keys)
  }

  for _, earlier in reverse before_changes {
    var unchanged = Student.load()
    _ = unchanged.press(earlier)
    _ = student.press("u")

    // Hex or binary is the student's preference, which undo leaves alone.
    unchanged.app.radix = student.app.radix
    for key in [" ", "\x1b", "m", "\t"] { expect student.press(key) == unchanged.press(key) }
  }
}

test "undo brings back each earlier machine, however many steps were made" (choices: [u8; 40]) {
  set_time_limit(120s)
  var student = Student.load()
  var machines: List<Frozen<Machine>> = [student.app.machine]
  for choice in choices {
    _ = student.press(steps[choice % steps.size])
    if student.app.steps_to_undo() == machines.size { machines.push(student.app.machine) }
  }

  for _, earlier in reverse machines {
    expect student.app.machine == earlier
      and student.app.machine.names.keys() == earlier.names.keys()
    _ = student.press("u")
  }

  expect student.app.notice == "There's nothing to undo."
}

// The state is copied for every key, and its screens for every step to undo.
test "a copy of the state costs no more after a long session" (choices: [u8; 4]) {
  set_time_limit(120s)
  keys = choices.map(choice => steps[choice % steps.size]).join("")
  var student = Student.load()
  _ = student.press(keys.repeat(20))

  var kept = Student.load().app
  expect sim.bytes_allocated(() => { kept = copy student.app }) < 500
  expect kept.position.screen == student.app.position.screen
}

test "with nothing to undo, the focus stays where it is" {
  keys = each("\t", "\t\r\x1b\t")
  expect after("{keys}u ") == after(keys)
}
