// Long names, labels and numbers push nothing that matters off an 80 by 24 screen.
import ../machine { Pid }
import ../shape { Shape }
import ./screen_helpers { Student, after, left }

const one_page = "levels 2 2\noffset 4\npages 2\n"

test "a long name doesn't hide which process is about to end, or what that frees" {
  name = "/usr/lib/firefox/firefox -contentproc -childID 3 -isForBrowser ".repeat(3)
  twins = "{one_page}process 41 {name}\nprocess 42 {name}"
  expect after("k", loading: twins).contains("(pid 41)?")
  expect after("", loading: twins).contains("nobody else maps: 0 pages (0 B).")
  expect after("\r", loading: twins).contains("(pid 41)")
}

test "a long label doesn't hide a page's access" {
  label = "the part of the heap that the parent and the child still share ".repeat(3)
  screen = after(each("00", "00{left}"), loading: "{one_page}process 1 a\n0 0 read-only {label}")
  expect screen.contains(", read-only).")
}

test "a page with ten mappers still says that it counts once" {
  mappers = List.filled_by(10, pid => "process {pid} a\n0 0 read-only\n").join("")
  expect after("00\r", loading: one_page + mappers).contains("and counts once in the total.")
}

// Runs of these make names and labels that are long or wide, or that break lines.
const letters: List<Text> = ["a", "b ", "c-", "漢", "e\u{301}", "d\u{2028}", "d\u{85}", "\x07"]

fn long_text(runs: [(u8, u8)]) -> Text {
  "x" + runs.map(((letter, count)) => letters[letter % letters.size].repeat(count)).join("")
}

// Whether all of this is on the screen, however it was wrapped.
fn shows(screen: Str, text: Str) -> Bool {
  screen.words().list().join("").contains(text.words().list().join(""))
}

test "every explanation is whole at 80 by 24, whatever the names and numbers" (
  shape: Shape,
  pid: Pid,
  page: u16,
  others: u8,
  name: [(u8, u8); 3],
  label: [(u8, u8); 3],
  is_protected: Bool,
) {
  set_time_limit(120s)
  var text = "levels {shape.levels.map(bits => "{bits}").join(" ")}\n"
  text.add("offset {shape.offset_bits}\npages {Int(page) + 1}\n")
  pids = [pid] + List.filled_by(others, other => Pid(other)).filter(other => other != pid)
  for each_pid in pids {
    text.add("process {each_pid} {long_text(name)}\n0 {page} copy-on-write {long_text(label)}\n")
  }

  var student = Student.load(text)
  own = if pids.size == 1 { "1 page" } else { "0 pages" }
  overview = student.press("")
  expect shows(overview, "(pid {pid}) maps 1 page")
  expect shows(overview, "nobody else maps: {own} (") and shows(overview, "B). ↑↓ move")
  expect student.press("k").contains("(pid {pid})?")

  last_table = student.press("\x1b" + "\r".repeat(shape.depth()))
  expect shows(last_table, "(pid {pid})") and shows(last_table, ", copy-on-write). 0-f type")

  found = student.press("\r")
  expect shows(found, "(pid {pid})") and shows(found, ", copy-on-write). A read succeeds")
  expect shows(found, "A write ") and shows(found, ". enter page")

  listed = student.press("\r")
  expect shows(listed, "and counts once in the total.")
  expect shows(listed, "(pid {pid}) A read succeeds")
  expect shows(listed, "A write ") and shows(listed, ". ↑↓ move")

  own_list = student.press("ml")
  expect shows(own_list, "(pid {pid}) has 1 mapping.")
  expect shows(own_list, "│ {shape.address_text(0)} x")
  expect shows(own_list, "0x{page.hex(2)} copy-on-write {pids.size - 1} ")
  expect ["succeeds", "copies", "faults"].any(outcome => shows(own_list, "{outcome} │"))
  expect shows(own_list, "A write ") and shows(own_list, ". ↑↓ move")

  highest = pids.max() else panic("there's a process")
  question = student.press(if is_protected { "p+" } else { "+" })
  if highest == Size.largest() {
    expect question.contains("larger than a snapshot can hold.")
  } else {
    expect question.contains("(pid {pid})?") and question.contains("would be pid {highest + 1}.")
    expect question.contains(" free.") and question.contains("q quit")
    expect question.contains("1 entry is protected.") == is_protected
    expect student.press("\r").contains("into pid {highest + 1}. u undoes it.")
  }
}
