// The lesson on forks, by keys. ../fork.tests has the same rules on a machine with no screen.
import ./screen_helpers {
  ForkQuestion, Student, after, dialog_text, down, list_rows, one_line, right, up,
}

test "+ asks first, on the list of processes or of mappings" {
  keys = each("", "l", "05a7l{down}")
  screen = Student.load().press("{keys}+")
  expect screen.contains("Fork shell (pid 1)?")
  expect dialog_text(screen)
    == ForkQuestion {
      child: 4,
      tables: 7,
      turned: 1,
      in_place: 0,
      others: 3,
      needed: 2,
      free: 1,
      warns: true,
    }.text()

  expect after("{keys}+\x1b") == after(keys)
  expect after("{keys}+\x1bu").contains("There's nothing to undo.")
  expect after("{keys}+05lwmuk+") == after("{keys}+")
}

test "+ does nothing on the other screens" {
  keys = each("\t", "05a7", "05a7\r")
  expect after("{keys}+") == after(keys)
}

test "a fork shows the overview, with the child last and selected" {
  // The last of these comes from the map of pages, which then has the focus.
  keys = each("", "l", "\t{right}\r\rl")
  screen = Student.load().press("{keys}+\r")
  expect list_rows(screen)
    == ["1 shell 4 4 0", "2 shell child 4 3 1", "3 editor 3 1 2", "4 shell child 4 4 0"]
  expect screen.contains("In use: 7 pages") and screen.contains("The tables hold 15 mappings")
  expect screen.contains("shell child (pid 4) maps") and screen.contains("Forked pid 1 into pid 4.")
  expect after("{keys}+\r\x1bl").contains("shell child (pid 4) has 4 mappings.")

  expect after("{keys}+\ru ") == after(keys)
  expect after("{keys}+\rum") == after("{keys}m")
}

test "the list's + forks the process that's listed, and not the one that's selected" {
  expect after("8000\r{down}{down}\rl+\r").contains("editor child (pid 4) maps 3 pages")
}

test "parent and child come apart, and two undos bring them back" {
  var student = Student.load()
  expect list_rows(student.press("+\rl")) == [
    "0x0400 shell code 0x01 read-only 2 faults",
    "0x0500 globals 0x04 copy-on-write 2 copies",
    "0x8000 libc code 0x02 read-only 3 faults",
    "0xff00 stack 0x06 copy-on-write 1 copies",
  ]

  written = list_rows(student.press("{down.repeat(3)}w"))
  expect written[3] == "0xff00 stack 0x07 writable 0 succeeds"
  expect written[1] == "0x0500 globals 0x04 copy-on-write 2 faults"

  tables = student.press("\r")
  expect tables.contains("in shell child (pid 4)") and tables.contains("0xff00 → physical 0x0700")
  expect list_rows(student.press("m{up.repeat(3)}l"))[3]
    == "0xff00 stack 0x06 copy-on-write 0 succeeds"

  expect one_line(student.press("uu ")) == after("")
  expect list_rows(student.press("l"))[3] == "0xff00 stack 0x06 writable 0 succeeds"
}

test "ending the child frees nothing, and leaves the parent's stack copy-on-write" {
  var student = Student.load()
  expect student.press("+\rk\r").contains("Ended pid 4, and freed 0 pages")
  expect list_rows(student.press("{up}{up}l"))[3] == "0xff00 stack 0x06 copy-on-write 0 succeeds"
  expect list_rows(student.press("{down.repeat(3)}w"))[3] == "0xff00 stack 0x06 writable 0 succeeds"
  expect student.press("+").contains("The child would be pid 4.")
}

const full_machine = """
  levels 2 2
  offset 4
  pages 4
  process 5 a
    0x00 0 shared-write
    0x10 1 writable
    0x20 2 writable
    0x30 2 writable
    0x40 3 writable
  process 2 b
    0x00 1 read-only
  """

test "a full machine can fork, and what was shared stays shared" {
  var student = Student.load(full_machine)
  expect dialog_text(student.press("+"))
    == ForkQuestion {
      child: 6,
      tables: 3,
      turned: 1,
      in_place: 4,
      others: 0,
      needed: 1,
      free: 0,
      warns: true,
    }.text()

  expect list_rows(student.press("\r")) == ["5 a 4 4 0", "2 b 1 1 0", "6 a child 4 4 0"]
  expect list_rows(student.press(each("l", "{up}{up}l"))) == [
    "0x00 0x00 shared-write 1 succeeds",
    "0x10 0x01 writable 2 succeeds",
    "0x20 0x02 writable 3 succeeds",
    "0x30 0x02 writable 3 succeeds",
    "0x40 0x03 copy-on-write 1 faults",
  ]

  expect student.press("w").contains("Wrote to page 0x00. The tables are unchanged.")
  expect list_rows(student.press("u")) == ["5 a 4 1 3", "2 b 1 1 0"]
}

test "an invented buffer stays shared through a fork, even with nobody else left to map it" {
  var student = Student.at_server()
  expect dialog_text(student.press("+"))
    == ForkQuestion {
      child: 33,
      tables: 15,
      turned: 4,
      in_place: 2,
      others: 8,
      needed: 5,
      free: 17,
      warns: false,
    }.text()

  _ = student.press("\x1b{down}")
  for pid in [14, 22, 26, 32] { expect student.press("k\r").contains("Ended pid {pid},") }
  expect student.press("+\r").contains("Forked pid 12 into pid 13.")
  listed = list_rows(student.press(each("l", "{up}l")))
  expect listed.has("0x60b000 shared buffer 0x33 shared-write 1 succeeds")
}

test "a process that maps nothing can fork, and with no process there's nothing to fork" {
  var student = Student.load("levels 2 2\noffset 4\npages 1\nprocess 9 idle")
  expect dialog_text(student.press(each("+", "l+")))
    == ForkQuestion {
      child: 10,
      tables: 1,
      turned: 0,
      in_place: 0,
      others: 0,
      needed: 0,
      free: 1,
      warns: false,
    }.text()

  expect list_rows(student.press("\r")) == ["9 idle 0 0 0", "10 idle child 0 0 0"]
  expect student.press("k\rk\r+").lines().last() == " There's no process to fork."
  expect list_rows(student.press("u")) == ["9 idle 0 0 0"]
}

test "a fork is refused if a snapshot couldn't hold the child's pid" {
  text = "levels 2 2\noffset 4\npages 1\nprocess 1 a\n0 0 writable\nprocess {1 << 56} last"
  keys = each("", "l")
  expect after("{keys}+", loading: text).ends_with(" larger than a snapshot can hold.")
  expect after("{keys}+ ", loading: text) == after(keys, loading: text)
  expect after("{keys}+u", loading: text).ends_with(" There's nothing to undo.")
}

// Pid 1 has page 0 in two entries, pages 2 and 5 with another process, and page 1 as shared-write.
const every_kind_of_sharing = """
  levels 2 2
  offset 4
  pages 8
  process 1 a
    0x00 0 writable
    0x10 0 writable
    0x20 1 shared-write
    0x30 2 read-only
    0x40 3 writable
    0x50 4 writable
    0x60 5 copy-on-write
  process 2 b
    0x00 2 read-only
    0x10 5 copy-on-write
  """

test "an ending goes by other processes, the list by other entries, and a fork by writes in place" {
  var student = Student.load(every_kind_of_sharing)
  expect list_rows(student.press(""))[0] == "1 a 6 2 4"
  expect dialog_text(student.press("k"))
    == "This frees what nobody else maps, 4 pages (64 B): 0x00 0x01 0x03 0x04 "
      + "It keeps what another process maps too, 2 pages (32 B): 0x02 0x05"

  other_entries = list_rows(student.press("\x1bl")).map(row => "{row.words().list()[3]}")
  expect other_entries.join(" ") == "1 1 0 1 0 0 1"
  expect dialog_text(student.press("{down.repeat(5)}p{down}p+"))
    == ForkQuestion {
      child: 3,
      tables: 3,
      turned: 1,
      in_place: 3,
      protected: 2,
      others: 1,
      needed: 1,
      needed_lifted: 3,
      free: 2,
      warns: true,
    }.text()
}
