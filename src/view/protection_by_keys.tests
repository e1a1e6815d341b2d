// The lesson on protection, by keys. ../protection.tests has it on a machine with no screen.
import ../samples { FewPids, Row, build }
import ./screen_helpers {
  ForkQuestion, Student, after, dialog_text, down, list_rows, one_line, right, up,
}

const is_protected = "A write faults: the entry is protected, and p lifts that."
const nothing_to_undo = " There's nothing to undo."

test "p protects a row and lifts the protection, and each is one step to undo" {
  stack = "l{down.repeat(3)}"
  protected = "0xff00 stack 0x06 read-only 0 faults │"
  writable = "0xff00 stack 0x06 writable 0 succeeds │"
  (keys, row, notice) = each(
    ("p", protected, "Protected, and the entry is now read-only. u undoes it."),
    ("pw", protected, "The write faulted, and changed nothing."),
    ("pwp", writable, "Lifted the protection, and the entry is now writable. u undoes it."),
    ("pwpu", protected, "Undone."),
    ("pwpuu", writable, "Undone."),
    ("pwpuuu", writable, "There's nothing to undo."),
  )

  screen = after(stack + keys)
  expect screen.contains(row) and screen.ends_with(notice)
  expect screen.contains(is_protected) == (row == protected)
  expect after("{stack}{keys}\r").contains("0xff00 → physical 0x0600")
  expect after("{stack}{keys}m") == after("")
}

test "p works in the tables and on a page's screen, where only that entry faults" {
  var student = Student.load()
  tables = one_line(student.press("05a7p"))
  expect tables.contains("▶ 101 0x04 r- ") and tables.contains("0x05a7 → physical 0x04a7")
  expect tables.contains("(globals, read-only). A read succeeds: the entry allows it.")
  expect tables.contains(is_protected)

  expect list_rows(student.press("\r")) == [
    "1 shell 0x0500 globals read-only succeeds faults",
    "2 shell child 0x0500 globals copy-on-write succeeds copies",
  ]

  lifted = student.press("p")
  expect list_rows(lifted)[0] == "1 shell 0x0500 globals copy-on-write succeeds copies"
  expect lifted.contains("Lifted the protection, and the entry is now copy-on-write. u undoes it.")
  expect student.press("w").contains("Copied to page 0x07")
}

test "the entry is read-only under the cursor too, where p has nothing chosen" {
  expect after("05a7p{up}{down}").contains("maps page 0x04 (globals, read-only).")
  expect after("05a7p{up}{down}p") == after("05a7p{up}{down}")
}

test "a protected entry still maps its page, so another's write copies it" {
  var student = Student.load()
  expect list_rows(student.press("0500pm{down}l"))[1]
    == "0x0500 globals 0x04 copy-on-write 1 copies"
  expect list_rows(student.press("{down}w"))[1] == "0x0500 globals 0x07 writable 0 succeeds"
  expect list_rows(student.press("m{up}l{down}p"))[1]
    == "0x0500 globals 0x04 copy-on-write 0 succeeds"
}

test "p changes nothing where there's no writing to protect" {
  (keys, access, reason) = each(
    ("0400", "read-only", "the entry is read-only."),
    ("{down}{down}2000", "no-access", "the entry allows no access at all."),
  )

  screen = after("{keys}p")
  expect screen.ends_with(" The entry is {access}, so there's no writing to protect.")
  expect screen.contains("A write faults: {reason}") and after("{keys}p ") == after(keys)
  expect after("{keys}pu").ends_with(nothing_to_undo)
}

test "p does nothing where w has no entry to write to" {
  keys = each("", "\t", "\t{right.repeat(7)}\r", "08", "\r")
  expect after("{keys}p") == after(keys) and after("{keys}pu").ends_with(nothing_to_undo)

  idle = "levels 2 2\noffset 4\npages 4\nprocess 9 idle"
  expect after("lp", loading: idle) == after("l", loading: idle)
}

test "p doesn't reach the entry behind a dialog" {
  keys = "l{down}" + each("+", "?")
  expect after("{keys}p\x1b") == after("l{down}")
}

test "a shared buffer's writer gets its writing back, and its reader gets none" {
  var student = Student.at_server()
  page = student.press("60b000p\r")
  expect page.contains("Page 0x33 is mapped by 5 entries")
  expect accesses(page)
    == ["12 read-only", "14 shared-write", "22 shared-write", "26 shared-write", "32 read-only"]

  refused = student.press("{down.repeat(4)}p")
  expect refused.contains("no writing to protect") and list_rows(refused) == list_rows(page)
  expect accesses(student.press("{up.repeat(4)}p"))
    == ["12 shared-write", "14 shared-write", "22 shared-write", "26 shared-write", "32 read-only"]
}

// The pid and the access of each row on a page's screen.
fn accesses(screen: Str) -> List<Text> {
  list_rows(screen).map(row => {
    words = row.words().list()
    "{words[0]} {words[words.size - 3]}"
  })
}

test "a child starts with its parent's protection, and each lifts its own" {
  var student = Student.load()
  expect dialog_text(student.press("l{down}p+"))
    == ForkQuestion {
      child: 4,
      tables: 7,
      turned: 1,
      in_place: 0,
      protected: 1,
      others: 2,
      needed: 1,
      needed_lifted: 2,
      free: 1,
      warns: true,
    }.text()

  protected = "0x0500 globals 0x04 read-only 2 faults"
  expect list_rows(student.press("\r{up.repeat(3)}l"))[1] == protected
  expect list_rows(student.press("m{down.repeat(3)}l"))[1] == protected
  expect list_rows(student.press("{down}p"))[1] == "0x0500 globals 0x04 copy-on-write 2 copies"

  parents = student.press("m{up.repeat(3)}l{down}")
  expect list_rows(parents)[1] == protected and parents.contains(is_protected)
}

test "a stack that's protected through a fork lifts to copy-on-write, in parent and child" {
  keys = "ff00pm+\r{each("", up.repeat(3))}ff00p"
  expect after(keys).contains("Lifted the protection, and the entry is now copy-on-write.")
  expect after("{keys}w").contains("0xff00 → physical 0x0700")
}

test "the question about a fork counts protected entries, and the pages that they'd need" {
  question = ForkQuestion {
    child: 4,
    tables: 7,
    turned: 0,
    in_place: 0,
    protected: 2,
    others: 2,
    needed: 0,
    needed_lifted: 2,
    free: 1,
    warns: true,
  }

  var student = Student.load()
  asked = student.press("0500pxff00pm+")
  expect asked.contains("│ 2 entries are protected.  ")
  expect dialog_text(asked) == question.text()
  expect dialog_text(student.press("\x1b{down}k\r{up}+"))
    == ForkQuestion { ..question, free: 2, warns: false }.text()

  expect student.press("\r0500pxff00p").contains("in shell child (pid 4)")
  expect student.press("x0500w").contains("Copied to page 0x03")
  expect student.press("xff00w").contains("Copied to page 0x07")
}

test "a protected shared-write entry needs no page once it's lifted" {
  var student = Student.at_server()
  expect dialog_text(student.press("013000px60b000pm+"))
    == ForkQuestion {
      child: 33,
      tables: 15,
      turned: 3,
      in_place: 1,
      protected: 2,
      others: 8,
      needed: 4,
      needed_lifted: 5,
      free: 17,
      warns: false,
    }.text()
}

type FewPageCounts = Int where 4 <= it <= 8

// This asks nothing of the question's numbers, only that its warning comes true.
test "the question warns exactly if the child can't lift its protection and write everywhere" (
  rows: [Row; 10],
  protects: [Bool; 8],
  parent: FewPids,
  page_count: FewPageCounts,
) {
  set_time_limit(120s)
  (built, kept) = build(rows, page_count)
  count = kept.count(row => row.pid == parent)
  presses = protects[..count].map(is_chosen => if is_chosen { "p{down}" } else { "{down}" })

  var student = Student.new(built)
  question = dialog_text(student.press("{down.repeat(parent - 1)}l{presses.join("")}+"))
  expect student.press("\rl{presses.join("")}").contains("(pid 4)")
  expect student.app.machine.mappings.all(
    (place, entry) => place.pid != 4 or not entry.is_protected
  )

  var has_faulted = false
  for row in 0..count {
    screen = student.press(up.repeat(count) + down.repeat(row))
    if list_rows(screen)[row].contains("copy-on-write") and student.press("w").contains("faulted") {
      has_faulted = true
    }
  }

  expect question.contains("Too few pages are free") == has_faulted
}
