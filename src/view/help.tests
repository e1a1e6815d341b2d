import ./screen_helpers { Student, after, one_line }

test "every screen's keys fit, down to the last" {
  keys = each("", "\t", "\r", "\r\t", "05a7", "05a7\r", "l")
  expect after(keys).ends_with("? help q quit")
}

test "help opens over any screen, and closes again" {
  keys = each("", "05", "05a7\r", "l")
  expect after("{keys}?").contains("start the address again")
  expect after("{keys}?\x1b") == after(keys)
}

test "the help has every key and the whole legend, inside its border" {
  lines = Student.load().press("?").lines()
  for row, (key, action) in key_guide {
    expect one_line(lines[row + 1]).contains("│ {key} {action} │")
  }

  // These don't come from `key_guide`, so they'd notice a line that it had lost.
  for part in [
    "type an address",
    "mappings",
    "fork the",
    "p protect the entry from writes, or lift its protection",
    "rws (shared-write)",
    "or -- (no access).",
  ] {
    expect after("?").contains(part)
  }

  expect lines[22].contains("escape close") and lines[23].contains("─╯")
}

test "the hints offer p wherever they offer w" {
  hints = Student.load().press(each("05a7", "05a7\r", "l")).lines().last() else panic("no lines")
  expect hints.contains("w write  p protect")
}
