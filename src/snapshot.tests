import ./samples { Row, at, build }

const header = "levels 2 2\noffset 4\npages 8\n"

// Returns why the text is refused, as main would word it.
fn complaint(text: Str) -> Text {
  _ = parse(text) catch e { return "{e.line_number}: {e.message}" }
  "accepted"
}

test "a snapshot may have comments, blank lines, CR LF, a byte-order mark and decimals" {
  machine = parse("\u{feff}# mine\r\n{header}\nprocess 7 my shell # hi\r\n\t0xE0 5 writable a  b\n")
  expect machine.shape == Shape { levels: [2, 2], offset_bits: 4 } and machine.page_count == 8
  expect machine.names[7] == "my shell"
  expect machine.look_up(at(7, [3, 2]))
    == :page(Mapping { page: 5, access: :writable, label: "a b" })
}

test "a wrong header is refused" {
  levels =
    each("", "levels", "levels 3", "levels 1 1 1 1 1", "levels 0 3", "levels 3 11", "pages 4")
  expect complaint(levels).contains("expected `levels`")
  expect complaint("levels 2 2\n").starts_with("2: expected `offset`")
  expect complaint("levels 2 2\noffset 17").starts_with("2: expected `offset`")
  expect complaint("levels 2 2\noffset 4\nprocess 1 a").starts_with("3: expected `pages`")
  expect complaint("levels 2 2\noffset 4\npages 0").starts_with("3: expected `pages`")
  expect complaint("levels 2 2\noffset 4\npages 65537").starts_with("3: expected `pages`")
  expect complaint("{header}0 0 writable") == "4: expected `process PID NAME`"
}

test "a wrong line is refused, with its number and the reason" {
  (line, reason) = each(
    ("process 1 again", "another process has that pid"),
    ("process 2", "expected `process PID NAME`"),
    ("process -2 x", "the pid isn't a number"),
    ("0x10 1", "expected `process PID NAME` or `ADDRESS PAGE ACCESS LABEL`"),
    ("0x 1 writable", "expected an address, such as 0x1000"),
    ("0xffffffffffffffffff 1 writable", "expected an address, such as 0x1000"),
    ("0x100 1 writable", "the address has more bits than the levels and the offset"),
    ("0x11 1 writable", "the address isn't at the start of a page"),
    ("0x10 one writable", "expected a physical page, such as 0x1f"),
    ("0x10 8 writable", "the machine has no such physical page"),
    ("0x10 1 rw", "expected read-only, writable, shared-write, copy-on-write or no-access"),
    ("0 1 writable", "the process maps that address already"),
  )
  expect complaint("{header}process 1 a\n0 0 writable\n{line}") == "6: {reason}"
}

test "a page can't be writable in one entry and copy-on-write in another" {
  (first, second) = each(("writable", "copy-on-write"), ("copy-on-write", "writable"))
  owner = each("", "process 2 b")
  expect complaint("{header}process 1 a\n0 3 {first}\n0x10 3 read-only\n{owner}\n0x20 3 {second}")
    == "8: a physical page can't be both writable and copy-on-write"
  expect complaint("{header}process 1 a\n0 3 {first}\n{owner}\n0x20 4 {second}") == "accepted"
}

test "a machine reads back as it was written" (rows: List<Row>) {
  (machine, _) = build(rows)
  expect parse(format(machine)) == machine
}

test "no line makes the reader panic" (words: List<Text>) {
  _ = complaint("{header}process 1 a\n{words.join(" ")}")
}

const with_hashes = """
  #a machine
  levels 2 2 # two levels
  offset 8
  pages 4
  process 3 C# compiler #its name ends here

  """

test "a # inside a word is part of it" {
  machine = parse("{with_hashes}  0x100 1 writable buffer#2 # a comment")
  expect machine.names[3] == "C# compiler" and machine.mappings[at(3, [0, 1])].label == "buffer#2"
  expect format(machine).ends_with("process 3 C# compiler\n  0x100 0x01 writable      buffer#2\n")
  expect parse(format(machine)) == machine

  expect complaint("{with_hashes}  0x100 1 writable#note")
    == "6: expected read-only, writable, shared-write, copy-on-write or no-access"
}

const letters: List<Text> = ["a", "#", "7", "-", "é", "\"", "\\", ";", "/"]
const spaces: List<Text> = [" ", "\t", "  ", "\x0c"]

// Two words, which may have any character but can't start with a #.
fn phrase(choices: [[u8; 3]; 2]) -> Text {
  choices.map(word => "x" + word.map(choice => letters[choice % letters.size]).join("")).join(" ")
}

test "a name and a label keep every character, up to a # that follows white space" (
  name: [[u8; 3]; 2],
  label: [[u8; 3]; 2],
  comment: [[u8; 3]; 2],
  space: u8?,
) {
  gap = if space is some(choice) { spaces[choice % spaces.size] } else { "" }
  ending = if gap.is_empty() { "\n" } else { "{gap}#{phrase(comment)}\n" }
  machine = parse(
    "{header}process 1 {phrase(name)}{ending}"
      + "{gap}#{phrase(comment)}\n"
      + "0 0 writable {phrase(label)}{ending}"
  )

  expect machine.names[1] == phrase(name) and machine.mappings[at(1, [0, 0])].label == phrase(label)
  expect parse(format(machine)) == machine
}

test "no word but a name or a label can have a # in it" {
  lines = ["levels 2 2", "offset 4", "pages 8", "process 1", "0x10 1 writable"]
  row = each(0..lines.size)
  var words = lines[row].words().map(word => "{word}")
  words[each(0..words.size)].add("#note")
  var changed = lines.map(line => "{line}")
  changed[row] = words.join(" ")
  changed[3].add(" name")
  expect complaint(changed.join("\n")).starts_with("{row + 1}: ")
}
