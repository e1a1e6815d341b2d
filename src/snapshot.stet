// A machine as text that a person can write. README.md describes the format.
import ./machine { Access, Machine, Mapping, PageCount, Pid, Place, page_text }
import ./shape { IndexBits, Levels, OffsetBits, Shape }

pub data Invalid { line_number: Size, message: Text }

// A line that says something, without its comment.
data Line { number: Size, words: List<Text> }

fn Line.invalid(self, message: Str) -> Invalid { Invalid { line_number: @number, message } }

pub fn parse(text: Str) -> Machine {
  all_lines = text.trim_prefix("\u{feff}").lines()
  var lines = List<Line>()
  for index, line in all_lines {
    var words = line.words().map(word => "{word}")
    if words.find_where(word => word.starts_with("#")) is some(comment) { words.truncate(comment) }
    if not words.is_empty() { lines.push(Line { number: index + 1, words }) }
  }

  // A header that's cut short is reported at the end of the file, as if blank lines were there.
  lines.grow_to(3, Line { number: all_lines.size + 1, words: [] })

  levels = parse_levels(lines[0])
    else fail lines[0].invalid("expected `levels` and 2 to 4 numbers of bits, each from 1 to 10")
  offset_bits = parse_offset(lines[1])
    else fail lines[1].invalid("expected `offset` and a number of bits from 1 to 16")
  page_count = parse_page_count(lines[2])
    else fail lines[2].invalid("expected `pages` and a number from 1 to 65536")

  var machine = Machine.new(Shape { levels, offset_bits }, page_count), current: Pid? = none
  for line in lines[3..] {
    if line.words[0] == "process" {
      current = add_process(edit machine, line)
    } else {
      pid = current else fail line.invalid("expected `process PID NAME`")
      add_mapping(edit machine, pid, line)
    }
  }

  machine
}

fn parse_number(word: Str) -> Size? {
  digits = word.strip_prefix("0x")
  Size.of(try if digits is some(hex) { hex.parse_digits(16) } else { word.parse_digits(10) })
}

fn parse_levels(line: Line) -> Levels? {
  ["levels", ..] = line.words else return none
  var levels = List<IndexBits>()
  for word in line.words[1..] { levels.push(try IndexBits.of(try parse_number(word))) }
  Levels.of(levels)
}

fn parse_offset(line: Line) -> OffsetBits? {
  ["offset", word] = line.words else return none
  OffsetBits.of(try parse_number(word))
}

fn parse_page_count(line: Line) -> PageCount? {
  ["pages", word] = line.words else return none
  PageCount.of(try parse_number(word))
}

fn add_process(edit machine: Machine, line: Line) -> Pid {
  [_, pid_word, _, ..] = line.words else fail line.invalid("expected `process PID NAME`")
  pid = parse_number(pid_word) else fail line.invalid("the pid isn't a number")
  machine.add_process(pid, line.words[2..].join(" ")) catch e { fail line.invalid(e.message) }
  pid
}

fn add_mapping(edit machine: Machine, pid: Pid, line: Line) {
  [address_word, page_word, access_word, ..] =
    line.words else fail line.invalid("expected `process PID NAME` or `ADDRESS PAGE ACCESS LABEL`")

  address = parse_number(address_word) else fail line.invalid("expected an address, such as 0x1000")
  if address >= 1 << machine.shape.address_bits() {
    fail line.invalid("the address has more bits than the levels and the offset")
  }

  if machine.shape.offset(address) != 0 {
    fail line.invalid("the address isn't at the start of a page")
  }

  page = parse_number(page_word) else fail line.invalid("expected a physical page, such as 0x1f")
  access = Access.all.first_where(access => access.word == access_word)
    else fail line.invalid("expected read-only, writable, shared-write, copy-on-write or no-access")

  place = Place { pid, route: machine.shape.route(address) }
  machine.map(place, Mapping { page, access, label: line.words[3..].join(" ") }) catch e {
    fail line.invalid(e.message)
  }
}

pub fn format(machine: Machine) -> Text {
  shape = machine.shape
  var text = "levels {shape.levels.map(bits => "{bits}").join(" ")}\n"
  text.add("offset {shape.offset_bits}\npages {machine.page_count}\n")

  var lines = Map<Pid, Text>()
  for place in machine.mappings.keys().sorted_by(place => place.route[..]) {
    mapping = machine.mappings[place]
    address = shape.address_text(shape.address(place.route))
    line = "{address} {page_text(mapping.page)} {mapping.access.word.pad_end(13)} {mapping.label}"
    lines.get_or_insert(place.pid, "").add("  {line.trim_end()}\n")
  }

  for pid, name in machine.names {
    text.add("\nprocess {pid} {name}\n")
    if lines.get(pid) is some(own) { text.add(own) }
  }

  text
}
