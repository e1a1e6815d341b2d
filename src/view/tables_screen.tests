import ../invent
import ../prefix { Radix }
import ../samples { lonely }
import ./screen_helpers { Student, after, down, drawn_tables, left, one_line, paste, right }

test "a whole address is translated, however it's entered" {
  keys = each("05a7", "\r0x05A7", "\r\t0000010110100111", paste("0x5a7\n"), "0f\x7f5a7")
  expect after(keys)
    .contains("0x05a7 → physical 0x04a7 It's in page 0x04 (globals, copy-on-write).")
  expect after(keys).contains("A read succeeds") and after(keys).contains("A write copies the page")
}

test "an address may be typed in capitals, with its 0X" {
  expect after("0X05A7").contains("0x05a7 → physical 0x04a7")
}

test "the ruler shows which bits belong to which level" {
  expect after("05a").contains("level 1 level 2 level 3 offset bits 15-13 12-11 10-8 7-0")
  expect after("05a").contains("binary 000 00 101 1010····")
}

test "each digit narrows the entries" {
  expect after("\r")
    .contains("level 1 table. 8 of its 8 entries are possible, with 3 of those in use")
  expect after("\r\t1").contains("4 of its 8 entries are possible, with 2 of those in use")
  expect after("f")
    .contains("level 2 table. 2 of its 4 entries are possible, with 1 of those in use")
  expect after("f").contains("Entry 11 covers 0xf800-0xffff, and leads to a level 3 table.")
  expect after("ff").contains("0xff00-0xffff → physical 0x0600-0x06ff")
}

test "a failed lookup names its level" {
  expect after("4000").contains("stopped at level 1. Bits 15-13 choose entry 010, which is empty")
  expect after("0800").contains("stopped at level 2. Bits 12-11 choose entry 01, which is empty")
  expect after("0600").contains("stopped at level 3. Bits 10-8 choose entry 110, which is empty")
}

test "the same address means something else in another process" {
  expect after("0400").contains("physical 0x0100")
  expect after("{down}{down}0400").contains("physical 0x0000")
}

test "the arrows go down the tables and back" {
  expect after("\rn{right}{right}{right}").contains("0x8000-0x80ff → physical 0x0200-0x02ff")
  expect after("8000{left}{down}").contains("Entry 001 covers 0x8100-0x81ff, and is empty.")
  expect after("8000\x1b").contains("Physical pages")
}

test "a key that's refused says why, until the next one" {
  expect after("05a7f").contains("The address is complete.")
  expect after("\r\t2").contains("A bit is 0 or 1.") and not after("\r\t21").contains("A bit is")
  expect after("\r{paste("10000")}").contains("That isn't a 16-bit address in hex.")
}

test "a first digit that's too large is refused, and a paste clears the message" {
  text = "levels 2 2\noffset 2\npages 2\nprocess 1 a\n0x3c 1 writable"
  var student = Student.load(text)
  refused = student.press("4")
  expect refused.contains("Address 0x__ in")
  expect refused.lines().last() == " That digit is too large: an address here has 6 bits."

  pasted = one_line(student.press(paste("3d")))
  expect pasted.contains("0x3d → physical 0x05") and pasted.ends_with("? help q quit")
}

test "the tables mark what's chosen, possible, ruled out and empty" {
  screen = after("f")
  expect screen.contains("▶ 111 table") and screen.contains("│ 100 table")
  expect screen.contains("│ 01 -") and screen.contains("· 10 -") and screen.contains("› 11 table")
  expect screen.contains("not reached") and after("e8").contains("✗ 01 -")
}

test "large tables scroll and slide to keep the chosen entry in view" {
  x86_64 = "levels 9 9 9 9\noffset 12\npages 9\nprocess 1 a\n0x7fffffffe000 8 writable"
  screen = Student.load(x86_64).press("7fffffffe123")
  expect screen.contains("▶ 111111110 0x08 rw") and screen.contains("physical 0x08123")
}

// This reads the screen as a student would, and works the address out by the teaching shape alone.
test "the tables that are drawn lead to the answer that's given" (seed: u8, pick: u8, flip: u8) {
  invented = invent.from_seed(seed)
  first_pid = invented.names.key_at(0)
  own = invented.mappings.keys().filter(place => place.pid == first_pid)

  // Flipping one bit of a mapped address makes lookups that stop at every level.
  address = invented.shape.address(own[pick % own.size].route) ^ (1 << (flip % 24))
  screen = Student.new(invented).press(address.hex(6))
  rows = drawn_tables(screen).values().flat_map(table_rows => table_rows)
  marked = rows.filter(row => row.char_list()[0] is '▶' | '✗').map(row => one_line(row))
  bits = address.to_radix(2, 24)
  for level, entry in marked[..marked.size - 1] {
    expect entry == "▶ {bits[level * 3..level * 3 + 3]} table"
  }

  last = marked[marked.size - 1]
  [mark, index, content, ..] = last.words().list() else panic("not an entry")
  expect index == bits[marked.size * 3 - 3..marked.size * 3]
  if mark == "✗" {
    expect last == "✗ {index} -" and screen.contains("stopped at level {marked.size}.")
  } else {
    expect marked.size == 4 and screen.contains("physical {content}{(address % 4096).hex(3)}")
  }
}

test "an address means the same, typed or pasted, however it's spelled" (
  shape: Shape,
  number: u64,
  has_prefix: Bool,
  capitals: [Bool; 16],
) {
  digits = (number % (1 << shape.address_bits())).hex(shape.address_bits().ceil_div(4))
  plain = if has_prefix { "0x{digits}" } else { digits }
  spelled = List
    .filled_by(plain.size, at => {
      if capitals[at] { plain[at..at + 1].upper_ascii() } else { "{plain[at..at + 1]}" }
    })
    .join("")

  typed = Student.new(lonely(shape)).press(spelled)
  expect typed.contains("Address 0x{digits} in a")
  expect typed == Student.new(lonely(shape)).press(paste(spelled))
}

test "a paste is read in the base that typing uses, unless it starts with 0x" {
  var student = Student.load()
  expect student.press("\r\t").contains("type it in binary")
  for digits in ["0000010110100111", "10110100111", "0x5a7"] {
    expect student.press("x{paste(digits)}").contains("0x05a7 → physical 0x04a7")
  }

  short = one_line(student.press(paste("101")))
  expect short.contains("Address 0x0005 in") and short.contains("stopped at level 3.")

  (digits, base) =
    each(("102", "binary"), ("05a7", "binary"), ("10000000000000000", "binary"), ("0x10000", "hex"))
  expect student.press(paste(digits)).lines().last() == " That isn't a 16-bit address in {base}."
  expect one_line(student.press(" ")) == short

  from_overview = student.press("m{paste("1111111100000000")}")
  expect from_overview.contains("(pid 1)") and from_overview.contains("0xff00 → physical 0x0600")
  expect student.press("\t{paste("101")}").contains("Address 0x0101 in")
}

// A student whose machine has this shape, on the overview or in the tables, and typing in this
// base.
fn typing_in(radix: Radix, shape: Shape, is_on_overview: Bool) -> Student {
  var student = Student.new(lonely(shape))
  expect student.press(if radix is :binary { "\r\t" } else { "\r" })
    .contains("type it in {radix.name}")
  if is_on_overview { _ = student.press("m") }
  student
}

test "a paste looks up what typing all its digits would, in either base and on either screen" (
  shape: Shape,
  number: u64,
  radix: Radix,
  is_on_overview: Bool,
) {
  address = Int(number % (1 << shape.address_bits()))
  base = 1 << radix.digit_bits
  digits = address.to_radix(base, shape.address_bits().ceil_div(radix.digit_bits))
  var typist = typing_in(radix, shape, is_on_overview)
  typed = typist.press(digits)
  expect typed.contains("Address {shape.address_text(address)} in a")

  for spelling in [digits, address.to_radix(base), "0x{address.hex(1)}", "0X{address.hex(1)}"] {
    var student = typing_in(radix, shape, is_on_overview)
    expect student.press(paste(spelling)) == typed
  }
}

test "a paste that's no address names the base that it was read in, and changes nothing" (
  shape: Shape,
  excess: u8,
  radix: Radix,
  is_on_overview: Bool,
) {
  bits = shape.address_bits()
  base = 1 << radix.digit_bits
  too_large = (1 << bits) + Int(excess)
  var student = typing_in(radix, shape, is_on_overview)
  before = student.press(if is_on_overview { "" } else { "1" })
  for text in [too_large.to_radix(base), base.to_radix(17), "", "0x", "0x{too_large.hex(1)}"] {
    read_in = if text.starts_with("0x") { "hex" } else { radix.name }
    expect student.press(paste(text)).lines().last()
      == " That isn't a {bits}-bit address in {read_in}."
    expect student.press(" ") == before
  }
}
