// What a click or the wheel selects, and how long a message lasts when it does.
import ./screen_helpers { Extent, Student, after, down, mouse_report, right }

test "a click selects a page on the map" {
  expect after("{mouse_report(0, 50, 4)}\r").contains("Physical page 0x02")
}

test "a click or the wheel that moves the selection clears the message" {
  (keys, row) = each(("l{down.repeat(3)}p", "│ 0x0500 "), ("05a7\rp", "│ 2 "))
  var student = Student.load()
  protected = student.press(keys)
  expect protected.lines().last() == " Protected, and the entry is now read-only. u undoes it."

  line = protected.lines().find_where(line => line.contains(row)) else panic("it isn't listed")
  wheel = if keys.starts_with("l") { 64 } else { 65 }
  moved = student.press(mouse_report(each(0, wheel), 10, line))
  expect not moved.contains("the entry is protected") and moved.trim_end().ends_with("q quit")

  undone = student.press("u")
  expect undone.lines().last() == " Undone." and student.app.machine == Student.load().app.machine
}

// Keys that leave a message, on each screen. Some take away the row that was selected, or move the
// focus, and the message has to outlast that.
const keys_with_messages: List<Text> = [
  "u",
  "\tu",
  "+\r",
  "\t{right}\r\rl+\r",
  "k\r",
  "{down}{down}k\r",
  "k\r\tu",
  "k\r\t\ru",
  "\t{right.repeat(4)}\rw\x1b\tu",
  "05a7p",
  "05a7\rp",
  "05a7\r{down}w",
  "l{down}p",
]

type Button = Int where 0 <= it <= 2
type TopRow = Int where 2 <= it <= 9

test "on every screen, a message lasts until the mouse moves the selection, and no longer" (
  actions: [(Button, Extent, TopRow); 3],
) {
  set_time_limit(120s)
  for keys in keys_with_messages {
    var student = Student.load()
    message = student.press(keys).lines().last() else panic("no lines")
    expect not message.ends_with("q quit")

    var has_moved = false
    for (button, column, row) in actions {
      before = student.app.position
      screen = student.press(mouse_report([0, 64, 65][button], column, row))
      if student.app.position != before { has_moved = true }
      expect screen.trim_end().ends_with(if has_moved { "q quit" } else { message })
    }
  }
}

test "a click that only moves the focus to the other list clears the message" {
  expect after("u{mouse_report(0, 43, 4)}") == after("\t")
  expect after("\tu{mouse_report(0, 10, 5)}") == after("")
}
