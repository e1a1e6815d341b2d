import ./screen_helpers { after, down, right }

test "a page lists everyone who maps it, at their own addresses" {
  screen = after(each("8000\r", "\t{right}{right}\r"))
  expect screen.contains("Physical page 0x02, at 0x0200-0x02ff")
  expect screen.contains("1 shell 0x8000 libc code read-only succeeds faults")
  expect screen.contains("2 shell child 0x8000 libc code read-only succeeds faults")
  expect screen.contains("3 editor 0xa700 libc code read-only succeeds faults")
}

test "it explains a read and a write" {
  expect after("0500\r").contains("A write copies the page: another entry maps it")
  expect after("0400\r").contains("A write faults: the entry is read-only.")
  expect after("ff00\r").contains("A write succeeds: the entry allows it.")
  expect after("{down}{down}2000\r").contains("A read faults: the entry allows no access at all.")
}

test "it opens on the entry that led to it" {
  expect after("{down}{down}a700\r").contains("Back up: 111 ← 00 ← 101 ← editor (pid 3)")
}

test "Enter climbs to another mapper's tables, and Esc retraces the steps" {
  keys = "8000\r{down}{down}\r"
  expect after(keys).contains("Address 0xa7__ in editor (pid 3)")
  expect after("{keys}\x1b").contains("← editor (pid 3)")
  expect after("{keys}\x1b\x1b").contains("Address 0x8000 in shell (pid 1)")
}

test "a free page has nobody to list" {
  expect after("\t{right.repeat(7)}\r\r").contains("0x0700-0x07ff Page 0x07 is free")
}

test "coming back to the overview keeps the page selected" {
  expect after("\t{right}{right}\r\x1b\r").contains("Physical page 0x02")
}
