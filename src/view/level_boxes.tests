// Reads the drawn tables as a student would, and compares them with the snapshot that was loaded.
// Addresses are strings of bits here, so that none of the program's own arithmetic is used.
import ../samples { FewPids, are_mixed }
import ./screen_helpers { Student, down, drawn_tables, left, one_line, paste, right, up }

// A line of a snapshot. `bits` is the virtual address, without its offset.
data Mapped { pid: Pid, bits: Text, page: Page, access: Access }

fn number_of(bits: Str) -> Int { bits.parse_digits(2) else panic("not binary") }

fn snapshot_of(shape: Shape, lines: [Mapped]) -> Text {
  var text = "levels {shape.levels.map(bits => "{bits}").join(" ")}\n"
  text.add("offset {shape.offset_bits}\npages 65536\n")
  for pid in 1..=3 {
    text.add("process {pid} p{pid}\n")
    for line in lines.filter(line => line.pid == pid) {
      address = number_of(line.bits + "0".repeat(shape.offset_bits))
      text.add("{address} {line.page} {line.access.word}\n")
    }
  }

  text
}

// These are the marks that the help dialog explains.
table legend(access: Access) -> Str {
  :read_only     => "r-"
  :writable      => "rw"
  :shared_write  => "rws"
  :copy_on_write => "cow"
  :no_access     => "--"
}

// What the entry that these bits lead to should say.
fn content_at(own: [Mapped], bits: Str) -> Text {
  line = own.first_where(line => line.bits.starts_with(bits)) else return "-"
  if line.bits == bits { "0x{line.page.hex(2)} {legend(line.access)}" } else { "table" }
}

// `above` is the bits that lead to this table, and `typed` those that have been typed for it.
fn check_table(rows: [Text], own: [Mapped], width: Int, above: Str, typed: Str) {
  expect rows.size >= min(1 << width, 8)
  var indexes = List<Int>()
  for row in rows {
    mark = row.char_list()[0]
    (name, rest) = row[mark.utf8_size()..].trim().cut(' ')
    content = content_at(own, above + name)
    expect name.size == width and rest == content
    indexes.push(number_of(name))

    if not name.starts_with(typed) {
      expect mark == ' '
    } else if name == typed {
      expect mark == if content == "-" { '✗' } else { '▶' }
    } else {
      expect mark is '·' | '›'
    }
  }

  expect indexes == List.filled_by(rows.size, row => indexes[0] + row)
  expect rows.count(row => row.char_list()[0] is '▶' | '✗' | '›') == 1
}

// Checks a screen on which these first bits of an address have been typed.
fn check_lookup(screen: Str, shape: Shape, own: [Mapped], typed: Str) {
  // The lookup goes down until it meets an entry that isn't a table, or runs out of bits.
  var reached = 0, used = shape.levels[0]
  while used <= typed.size and content_at(own, typed[..used]) == "table" {
    reached += 1
    used += shape.levels[reached]
  }

  // Tables slide out of view only to show the one that's reached.
  tables = drawn_tables(screen)
  levels = tables.keys()
  expect levels == List.filled_by(levels.size, at => levels[0] + at) and levels.has(reached)
  expect levels[0] == 0 or levels.last() == reached
  for level, rows in tables {
    start = shape.levels[..level].sum()
    width = shape.levels[level]
    if level > reached {
      expect rows.join("").trim() == "not reached"
    } else {
      check_table(rows, own, width, typed[..start], typed[start..].first_bytes(width))
    }
  }

  said = one_line(screen)
  if used > typed.size {
    expect said.contains(" an entry in the level {reached + 1} table.")
  } else if own.first_where(line => line.bits == typed[..used]) is some(line) {
    expect said.contains("→ physical {physical_range(shape, line.page, typed[used..])} It's in")
    expect said.contains("It's in page 0x{line.page.hex(2)} ({line.access.word}).")
  } else {
    expect said.contains("Fault: the lookup stopped at level {reached + 1}.")
    expect said.contains(" entry {typed[used - shape.levels[reached]..used]}, which is empty")
  }

  check_ruler(screen, shape, typed)
}

// A physical address is the page's number, followed by the bits of the offset.
fn physical_range(shape: Shape, page: Page, offset: Str) -> Text {
  var ends = "01".bytes.map(fill => {
    address = number_of(page.to_radix(2, 1) + offset.pad_end(shape.offset_bits, fill))
    "0x{address.hex(2 + shape.offset_bits / 4)}"
  })

  ends.dedup()
  ends.join("-")
}

fn check_ruler(screen: Str, shape: Shape, typed: Str) {
  total = shape.levels.sum() + shape.offset_bits
  var ranges: List<Text> = ["bits"], groups: List<Text> = ["binary"], start = 0
  for width in shape.levels.map(bits => Int(bits)) + [Int(shape.offset_bits)] {
    highest = total - 1 - start
    ranges.push(if width == 1 { "{highest}" } else { "{highest}-{highest + 1 - width}" })
    groups.push(typed.pad_end(total, '.')[start..start + width].replace(".", "·"))
    start += width
  }

  lines = screen.lines().map(line => one_line(line))
  expect lines.has(ranges.join(" ")) and lines.has(groups.join(" "))
}

test "a lookup that stops at any level of an x86-64 shape shows the entry that failed" {
  shape = Shape { levels: [9, 9, 9, 9], offset_bits: 12 }
  own: List<Mapped> = [Mapped { pid: 1, bits: "1".repeat(36), page: 8, access: each(Access.all) }]
  address = "1".repeat(each(0, 9, 18, 27, 36)).pad_end(48, '0')
  screen = Student.load(snapshot_of(shape, own)).press(number_of(address).hex(12))
  expect drawn_tables(screen).size == 3
  check_lookup(screen, shape, own, address)
}

// A mapping whose address differs from the typed one in at most one bit, so that lookups reach
// every level.
data Nearby { pid: FewPids, flip: u8?, page: u16, access: Access }

fn lines_near(shape: Shape, address: Int, nearby: [Nearby]) -> List<Mapped> {
  index_bits = shape.levels.sum()
  var lines = List<Mapped>()
  for near in nearby {
    flipped = near.flip.map(flip => 1 << (flip % index_bits)) else 0
    bits = ((address >> shape.offset_bits) ^ flipped).to_radix(2, index_bits)
    if lines.any(line => line.pid == near.pid and line.bits == bits) { continue }
    if lines.any(line => line.page == near.page and are_mixed(line.access, near.access)) {
      continue
    }

    lines.push(Mapped { pid: near.pid, bits, page: near.page, access: near.access })
  }

  lines
}

type Columns = Int where 80 <= it <= 160
type Rows = Int where 24 <= it <= 50

test "the drawn tables and the answer agree with the snapshot, for any shape and process" (
  shape: Shape,
  number: u64,
  nearby: [Nearby; 8],
  pid: FewPids,
  untyped: u8?,
  is_pasted: Bool,
  size: (Columns, Rows),
) {
  set_time_limit(120s)
  total = shape.levels.sum() + shape.offset_bits
  address = Int(number % (1 << total))
  lines = lines_near(shape, address, nearby)

  // Part of an address is typed in binary, and a whole one is typed or pasted in hex.
  typed = address.to_radix(2, total)[..total - (untyped else 0) % (total + 1)]
  whole = if is_pasted { paste(address.hex(1)) } else { address.hex(total.ceil_div(4)) }
  keys = if untyped is none { whole } else { "\r\t{typed}" }
  screen = Student.load(snapshot_of(shape, lines), size).press(down.repeat(pid - 1) + keys)
  expect screen.contains(" in p{pid} (pid {pid})")
  check_lookup(screen, shape, lines.filter(line => line.pid == pid), typed)
}

// The rest of the line that has this text.
fn text_after(screen: Str, start: Str) -> Text? { (try screen.cut_text(start).1).cut('\n').0 }

// The bits that the ruler shows as typed.
fn typed_bits(screen: Str) -> Text {
  row = text_after(screen, " binary  ") else panic("no ruler is drawn")
  row.replace(" ", "").replace("·", "")
}

// The process that the screen's first "(pid N)" names.
fn named_pid(screen: Str) -> Int {
  rest = text_after(screen, "(pid ") else panic("no process is named")
  rest.cut(')').0.to_int() else panic("not a pid")
}

const moves: List<Text> = [up, down, left, right, right, right, "n", "\x7f", "\t", "0", "1"]

test "the tables agree with the snapshot wherever the arrows lead, and after a climb" (
  shape: Shape,
  number: u64,
  nearby: [Nearby; 8],
  choices: [u8; 12],
) {
  set_time_limit(120s)
  address = Int(number % (1 << (shape.levels.sum() + shape.offset_bits)))

  // With only two pages, most have another mapper to climb to.
  lines = lines_near(shape, address, nearby.map(near => Nearby { ..near, page: near.page % 2 }))
  start = lines[0]
  var student = Student.load(snapshot_of(shape, lines))
  listed = student.press(down.repeat(start.pid - 1) + "\r\t{start.bits}\r")
  expect listed.contains("Physical page 0x0{start.page},") and named_pid(listed) == start.pid

  var screen = listed
  for choice in choices {
    before = screen
    if before.contains("Who maps it") {
      selected = student.press([up, down][choice % 2])
      way_up = (text_after(selected, "Back up: ") else panic("no way up")).split_text(" ← ").list()
      screen = student.press("\r")
      expect typed_bits(screen) == way_up[..shape.depth()].reversed().join("")
      expect named_pid(screen) == named_pid(selected)
      page = text_after(screen, "It's in page ") else panic("the climb ended in a fault")
      expect selected.contains("Physical page {page.cut(' ').0},")
    } else {
      key = moves[choice % moves.size]
      screen = student.press(key)
      if screen.contains("Who maps it") { continue }

      // Going down chooses the entry under the cursor, and keeps the levels above it.
      if key == right and text_after(before, "│› ") is some(row) {
        level = drawn_tables(before).filter((_, rows) => rows.join("").contains("›")).key_at(0)
        above = typed_bits(before)[..shape.levels[..level].sum()]
        expect typed_bits(screen) == above + row.cut(' ').0
      }
    }

    own = lines.filter(line => line.pid == named_pid(screen))
    check_lookup(screen, shape, own, typed_bits(screen))
  }
}
