// Ending a process, by keys: the question, what's freed, and undoing it.
import ./screen_helpers { Student, after, dialog_text, down, list_rows, paste }

test "before a process ends, it says what's freed and what's kept" {
  expect after("k").contains("End shell (pid 1)?")
  expect after("k").contains("1 page (256 B): 0x06")
  expect after("k").contains("3 pages (768 B): 0x01 0x02 0x04")
  expect after("k\x1b") == after("") and after("k05uk") == after("k")
}

test "a long list of pages names the first 12, and counts the rest" {
  (count, rest) = each((12, ""), (13, " and 1 more"), (40, " and 28 more"))
  var own = "levels 3 3\noffset 1\npages 64\nprocess 1 a\n", sharer = "process 2 b\n"
  for page in reverse 0..count {
    own.add("{page * 2} {page} writable\n")
    sharer.add("{page * 2} {page} writable\n")
  }

  listed = "{count} pages ({count * 2} B): "
    + "0x00 0x01 0x02 0x03 0x04 0x05 0x06 0x07 0x08 0x09 0x0a 0x0b{rest}"
  expect dialog_text(Student.load(own).press("k"))
    == "This frees what nobody else maps, {listed} "
      + "It keeps what another process maps too, 0 pages (0 B)"
  expect dialog_text(Student.load(own + sharer).press("k"))
    == "This frees what nobody else maps, 0 pages (0 B) "
      + "It keeps what another process maps too, {listed}"
}

test "a shared page is freed with the last process that maps it" {
  expect after("k\r").contains("In use: 6 pages") and after("k\r").contains("freed 1 page (256 B)")
  expect after("k\rk").contains("3 pages (768 B): 0x01 0x03 0x04")
  expect after("k\rk\rk").contains("3 pages (768 B): 0x00 0x02 0x05")
}

test "every process can be ended, and brought back" {
  all_ended = "{down}{down}" + "k\r".repeat(3)
  expect after("{all_ended}k\r0").contains("In use: 0 pages")
  expect after(all_ended).contains("No process is running")
  expect after("{all_ended}uuu ") == after("{down}{down}")
}

test "undoing an ending brings the process back in its place, selected and still protected" {
  var student = Student.load()
  expect student.press("{down}ff00pmk\r").contains("Ended pid 2, and freed 1 page")

  undone = student.press("u")
  expect list_rows(undone) == ["1 shell 4 3 1", "2 shell child 4 3 1", "3 editor 3 1 2"]
  expect undone.contains("shell child (pid 2) maps")

  tables = student.press("ff00")
  expect tables.contains("0xff00 → physical 0x0300")
  expect tables.contains("A write faults: the entry is protected")
  expect student.press("p").contains("Lifted the protection, and the entry is now writable.")
}

test "with no process left, a paste opens nothing, and undo brings back the last to end" {
  var student = Student.load()
  empty = student.press("k\rk\rk\r ")
  expect empty.contains("No process is running") and student.press(paste("05a7")) == empty
  expect student.press(paste("zz")).lines().last() == " That isn't a 16-bit address in hex."

  undone = student.press("u")
  expect list_rows(undone) == ["3 editor 3 0 3"] and undone.contains("In use: 3 pages")
}
