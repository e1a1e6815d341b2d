import ./invent
import ./screens { Student, after, after_loading, down, left, right, screen_of, up }

test "every screen's keys fit, down to the last" {
  keys = each("", "\t", "\r", "\r\t", "05a7", "05a7\r")
  expect after(keys).ends_with("? help q quit")
}

test "help opens over any screen, and closes again" {
  keys = each("", "05", "05a7\r")
  expect after("{keys}?").contains("start the address again")
  expect after("{keys}?\x1b") == after(keys)
}

test "m returns to the machine from anywhere" { expect after("8000\r{down}\r\rm") == after("") }

const one_page = "levels 2 2\noffset 4\npages 2\n"

test "a long name doesn't hide which process is about to end, or what that frees" {
  name = "/usr/lib/firefox/firefox -contentproc -childID 3 -isForBrowser ".repeat(3)
  twins = "{one_page}process 41 {name}\nprocess 42 {name}"
  expect after_loading(twins, "k").contains("(pid 41)?")
  expect after_loading(twins, "").contains("nobody else maps: 0 pages (0 B).")
  expect after_loading(twins, "\r").contains("(pid 41)")
}

test "a long label doesn't hide a page's access" {
  label = "the part of the heap that the parent and the child still share ".repeat(3)
  screen = after_loading("{one_page}process 1 a\n0 0 read-only {label}", each("00", "00{left}"))
  expect screen.contains(", read-only).")
}

test "a page with ten mappers still says that it counts once" {
  mappers = List.filled_by(10, pid => "process {pid} a\n0 0 read-only\n").join("")
  expect after_loading(one_page + mappers, "00\r").contains("and counts once in the total.")
}

const all_keys: List<Text> = [
  "\r",
  "\r\r\r\r\r",
  "\t",
  "\x7f",
  "\x1b",
  up,
  down,
  left,
  right,
  "\x1b[F",
  "0",
  "1",
  "8",
  "f",
  "010",
  "fff",
  "x",
  "n",
  "w",
  "k\r",
  "k",
  "u",
  "m",
  "?",
]

type Extent = Int where 0 <= it <= 130

fn keys_for(choices: [u8]) -> Text {
  choices.map(choice => all_keys[choice % all_keys.size]).join("")
}

test "no keys break the screen, at any size" (seed: u8, choices: [u8; 24], size: (Extent, Extent)) {
  _ = screen_of(App.new(invent.from_seed(seed), ""), keys_for(choices), size)
}

test "no keys break the screen, for any shape" (shape: Shape, address: u32, choices: [u8; 24]) {
  var lonely = Machine.new(shape, 1)
  lonely.add_process(0, "")
  for number in [Int(address), 0] {
    place = Place { pid: 0, route: shape.route(number) }
    if lonely.mappings.has(place) { continue }
    lonely.map(place, machine.Mapping { page: 0, access: :copy_on_write, label: "" })
  }

  _ = screen_of(App.new(lonely, ""), keys_for(choices))
}

type Action =
  | keys(u8)
  | click(column: Extent, row: Extent)
  | wheel(column: Extent, row: Extent, is_down: Bool)
  | paste(u32)
  | resize(Extent, Extent)

test "no click, paste or resize breaks the screen" (seed: u8, actions: [Action; 16]) {
  var student = Student.new(App.new(invent.from_seed(seed), ""))
  for action in actions {
    match action {
      :keys(choice) => student.session.send_keys(keys_for([choice]), uses_alt: false)
      :click(column, row) => student.session.send_keys(mouse_report(0, column, row))
      :wheel(column, row, is_down) =>
        student.session.send_keys(mouse_report(64 + Int(is_down), column, row))
      :paste(number) => student.session.send_event(:paste(number.hex(1)))
      :resize(columns, rows) => student.session.resize((columns, rows))
    }

    _ = student.press("")
  }
}

// What a terminal sends for a button that's pressed somewhere in its first 80 by 24 cells.
fn mouse_report(button: Int, column: Int, row: Int) -> Text {
  "\x1b[<{button};{column % 80 + 1};{row % 24 + 1}M"
}

test "a click selects a page on the map" {
  expect after("{mouse_report(0, 50, 4)}\r").contains("Physical page 0x02")
}
