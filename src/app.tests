import ./screens { after, down }

test "a write to a copy-on-write page moves the writer to a copy" {
  expect after("05a7w").contains("0x05a7 → physical 0x07a7 It's in page 0x07 (globals, writable).")
  expect after("05a7w").contains("Copied to page 0x07")
  expect after("05a7w\x1b").contains("In use: 8 pages")
}

test "the mapper that's left writes without a copy" {
  screen = after("0500\r{down}w")
  expect screen.contains("1 shell 0x0500 globals copy-on-write succeeds succeeds")
  expect screen.contains("Back up: 101 ← 00 ← 000 ← shell (pid 1)") and not screen.contains("child")
  expect after("0500\r{down}ww").contains("Wrote to page 0x04, and the entry is now writable.")
}

test "a write that changes nothing leaves nothing to undo" {
  expect after("0400w").contains("The write faulted")
  expect after("ff00w").contains("The tables are unchanged.")
  expect after(each("0400wu", "ff00wu")).contains("There's nothing to undo.")
}

test "undo goes back to where the write was made" {
  expect after("05a7w\x1bu").contains("0x05a7 → physical 0x04a7")
  expect after("05a7w\x1bu\x1b") == after("")
}

test "before a process ends, it says what's freed and what's kept" {
  expect after("k").contains("End shell (pid 1)?")
  expect after("k").contains("1 page (256 B): 0x06")
  expect after("k").contains("3 pages (768 B): 0x01 0x02 0x04")
  expect after("k\x1b") == after("") and after("k05uk") == after("k")
}

test "a shared page is freed with the last process that maps it" {
  expect after("k\r").contains("In use: 6 pages") and after("k\r").contains("freed 1 page (256 B)")
  expect after("k\rk").contains("3 pages (768 B): 0x01 0x03 0x04")
  expect after("k\rk\rk").contains("3 pages (768 B): 0x00 0x02 0x05")
}

test "every process can be ended, and brought back" {
  all_ended = "{down}{down}" + "k\r".repeat(3)
  expect after("{all_ended}k\r0").contains("In use: 0 pages")
  expect after(all_ended).contains("No process is running")
  expect after("{all_ended}uuu ") == after("{down}{down}")
}
