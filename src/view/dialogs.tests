import ./screen_helpers { Student, paste }

test "while a dialog is open, other keys and pastes leave the screen as it is" {
  (opens, closes) = each(("k", "\x1b"), ("+", "\x1b"), ("?", "?"))
  var student = Student.load()
  overview = student.press("")
  dialog = student.press(opens)
  expect dialog != overview
  for keys in ["k", "+", "l", "u", "m", "0", paste("05a7"), "?"] {
    if keys != closes { expect student.press(keys) == dialog }
  }

  expect student.press(closes) == overview
}

test "q quits while it asks about ending a process" {
  var student = Student.load()
  expect student.press("k").contains("q quit")
  _ = student.press("q")
  expect student.session.has_quit()
}

test "q quits while it asks about a fork" {
  var student = Student.load()
  expect student.press(each("+", "l+")).contains("q quit")
  _ = student.press("q")
  expect student.session.has_quit()
}
