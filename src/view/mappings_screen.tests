import ./screen_helpers { Student, after, down, list_rows, up }

test "l lists a process's entries, from the overview or from its tables" {
  screen = Student.load().press(each("l", "\rl", "05a7l", "08l"))
  expect screen.contains("shell (pid 1) has 4 mappings.")
  expect list_rows(screen) == [
    "0x0400 shell code 0x01 read-only 1 faults",
    "0x0500 globals 0x04 copy-on-write 1 copies",
    "0x8000 libc code 0x02 read-only 2 faults",
    "0xff00 stack 0x06 writable 0 succeeds",
  ]
}

test "it lists the process whose tables are open, and not the one that's selected" {
  expect after("8000\r{down}{down}\rl").contains("editor (pid 3) has 3 mappings.")
}

test "the selected row's write is explained" {
  expect after("l").contains("A write faults: the entry is read-only.")
  expect after("l{down}").contains("A write copies the page: another entry maps it")
  expect after("l{down}{down}{down}{down}").contains("A write succeeds: the entry allows it.")
  expect after("l{down}{up}") == after("l")
}

test "w writes, and the row stays selected" {
  expect after("l{down}w").contains("0x0500 globals 0x07 writable 0 succeeds")
  expect after("l{down}w\r").contains("0x0500 → physical 0x0700")
  expect after("l{down}wmu ") == after("l{down}")
}

test "Enter opens the tables at the row's address, and Esc and m lead back" {
  expect after("l{down}\r") == after("0500")
  expect after("l{down}\r\x1b") == after("l{down}")
  expect after("05a7l\x1b") == after("05a7")
  expect after(each("l\x1b", "05a7l\rlm")) == after("")
}

test "an empty list says so, and has nothing to open or write to" {
  idle = "levels 2 2\noffset 4\npages 4\nprocess 9 idle"
  expect after("l", loading: idle).contains("idle (pid 9) maps nothing.")
  expect after(each("l\r", "lw", "l{down}"), loading: idle) == after("l", loading: idle)
}

test "l does nothing where no process is chosen" {
  keys = each("\t", "05a7\r", "k\rk\rk\r ")
  expect after("{keys}l") == after(keys)
}

test "a long list scrolls through every entry by rising address" {
  var text = "levels 3 3\noffset 4\npages 64\nprocess 1 a\n"
  for number in reverse 0..40 { text.add("{number * 16} {63 - number} writable\n") }
  var student = Student.load(text)
  _ = student.press("l")
  for number in 0..40 {
    address = "0x{number.hex(2)}0"
    rows = list_rows(student.press(""))
    expect rows.any(
      row => row.starts_with("{address} 0x{(63 - number).hex(2)} writable 0 succeeds")
    )
    expect rows.is_sorted() and student.press("\r").contains("Address {address} in a")
    _ = student.press("\x1b{down}")
  }
}
