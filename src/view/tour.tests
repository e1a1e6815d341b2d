// What README.md tells a newcomer to try.
import ./screen_helpers { Student, down, list_rows, up }

const readme: [u8] = embed "../../README.md"

test "the picture in README.md is what typing 05a7 shows" {
  // It leaves out the title bar and the hints.
  lines = Student.load().press("05a7").lines()[1..22].map(line => "{"    {line}".trim_end()}")
  expect readme.contains(lines.join("\n"))
}

test "the tour in README.md goes as it says" {
  var student = Student.load()
  expect student.press("05a7\rwu{down}\rx08mk\x1b+\rl{down.repeat(3)}w")
    .contains("Copied to page 0x07")
  expect student.press("mk\r").contains("Ended pid 4, and freed 1 page")
  expect student.press("{up}{up}l{down.repeat(3)}w")
    .contains("Wrote to page 0x06, and the entry is now writable.")
  expect student.press("{up}{up}pw").contains("The write faulted")
  expect list_rows(student.press("\r\r")) == [
    "1 shell 0x0500 globals read-only succeeds faults",
    "2 shell child 0x0500 globals copy-on-write succeeds copies",
  ]

  expect student.press("p").contains("Lifted the protection, and the entry is now copy-on-write.")
}
