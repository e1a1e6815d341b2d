// Whatever keys, clicks, pastes and resizes come, nothing panics and only q quits.
import ../invent
import ../machine { Mapping, Place }
import ../position { Pane }
import ../samples { lonely }
import ../shape { Shape }
import ./screen_helpers { Extent, Student, down, left, mouse_report, right, up }

const all_keys: List<Text> = [
  "\r",
  "\r\r\r\r\r",
  "\t",
  "\x7f",
  "\x1b",
  up,
  down,
  left,
  right,
  "\x1b[F",
  "0",
  "1",
  "8",
  "f",
  "010",
  "fff",
  "x",
  "n",
  "l",
  "w",
  "p",
  "+\r",
  "+",
  "k\r",
  "k",
  "u",
  "m",
  "?",
]

fn keys_for(choices: [u8]) -> Text {
  choices.map(choice => all_keys[choice % all_keys.size]).join("")
}

test "no keys break the screen, at any size" (seed: u8, choices: [u8; 24], size: (Extent, Extent)) {
  _ = Student.new(invent.from_seed(seed), size).press(keys_for(choices))
}

test "no keys break the screen, for any shape" (shape: Shape, address: u32, choices: [u8; 24]) {
  var built = lonely(shape, pid: 0, name: "")
  for number in [Int(address), 0] {
    place = Place { pid: 0, route: shape.route(number) }
    if built.mappings.has(place) { continue }
    built.map(place, Mapping { page: 0, access: :copy_on_write, label: "" })
  }

  _ = Student.new(built).press(keys_for(choices))
}

test "q quits after any keys, and nothing else does" (seed: u8, choices: [u8; 6]) {
  var student = Student.new(invent.from_seed(seed))
  _ = student.press(keys_for(choices))
  expect not student.session.has_quit()
  _ = student.press("q")
  expect student.session.has_quit()
}

type Action =
  | keys(u8)
  | click(column: Extent, row: Extent)
  | wheel(column: Extent, row: Extent, is_down: Bool)
  | paste(u32)
  | resize(Extent, Extent)

test "no click, paste or resize breaks the screen" (seed: u8, actions: [Action; 16]) {
  var student = Student.new(invent.from_seed(seed))
  for action in actions {
    match action {
      :keys(choice) => student.session.send_keys(keys_for([choice]), uses_alt: false)
      :click(column, row) => student.session.send_keys(mouse_report(0, column, row))
      :wheel(column, row, is_down) =>
        student.session.send_keys(mouse_report(64 + Int(is_down), column, row))
      :paste(number) => student.session.send_event(:paste(number.hex(1)))
      :resize(columns, rows) => student.session.resize((columns, rows))
    }

    _ = student.press("")

    // The overview's keys and hints go by the pane, so that has to be the list with the focus.
    if Pane.from_name(student.session.focused_name() else "") is some(focused) {
      expect student.app.position.pane == focused
    }
  }
}
