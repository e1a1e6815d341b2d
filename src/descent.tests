import ./samples { Row, at, build, three_processes, to }

test "choosing entries goes down to a page, and back up" {
  var machine = three_processes()
  machine.map(at(1, [1, 0, 1]), to(3))
  var descent = Descent.new(machine, at(1, []))

  // The cursor starts on an entry that's in use, so no other key is needed.
  for _ in 0..3 { descent.go_down(machine) }
  expect descent.lookup(machine) == :page(to(3))

  descent.move_cursor(machine, -1)
  descent.go_down(machine)
  expect descent.lookup(machine) == :stopped(2)

  descent.skip_to_used(machine)
  expect descent.place() == at(1, [1, 0]) and descent.cursor == 1
  descent.go_up(machine)
  expect descent.place() == at(1, [1]) and descent.cursor == 0
}

test "going up from a failure returns to the level that failed, however much was typed" {
  var machine = three_processes()
  machine.map(at(1, [1, 0, 1]), to(3))
  var descent = Descent.new(machine, at(1, [1, 1, 1]))
  descent.go_up(machine)
  expect descent.place() == at(1, [1]) and descent.cursor == 1
}

type Digit = Int where 0 <= it < 16
type Step = digit(Radix, Digit) | erase(Radix) | down | up | move(i8) | skip

test "the cursor is always on an entry that the address could choose" (
  rows: List<Row>,
  steps: List<Step>,
) {
  (machine, _) = build(rows)
  var descent = Descent.new(machine, at(1, []))
  for step in steps {
    match step {
      :digit(radix, digit) => _ = descent.type_digit(machine, radix, digit)
      :erase(radix) => descent.erase_digit(machine, radix)
      :down => descent.go_down(machine)
      :up => descent.go_up(machine)
      :move(rows_down) => descent.move_cursor(machine, rows_down)
      :skip => descent.skip_to_used(machine)
    }

    (first, last) = descent.prefix.candidates(descent.level(machine))
    expect first <= descent.cursor <= last
  }
}
