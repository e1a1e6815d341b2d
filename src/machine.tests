import ./samples { Row, at, build, place_of, three_processes, to }

test "a lookup finds the page, or names the level where it stopped" {
  var machine = three_processes()
  machine.map(at(1, [1, 0, 1]), to(3))

  expect machine.look_up(at(1, [1, 0, 1])) == :page(to(3))
  expect machine.look_up(at(1, [0, 0, 1])) == :stopped(0)
  expect machine.look_up(at(1, [1, 1, 1])) == :stopped(1)
  expect machine.look_up(at(1, [1, 0, 0])) == :stopped(2)
  expect machine.look_up(at(2, [1, 0, 1])) == :stopped(0)
  expect machine.look_up(at(1, [1, 0])) == :table
  expect machine.look_up(at(2, [])) == :table
}

test "what can't be mapped is refused" {
  var machine = three_processes()
  machine.map(at(1, [0, 0, 0]), to(0))

  expect machine.add_process(1, "again") fails :pid_taken
  expect machine.map(at(9, [0, 0, 0]), to(0)) fails :no_process
  expect machine.map(at(1, [0, 0, 1]), to(4)) fails :no_page
  expect machine.map(at(1, [0, 0, 0]), to(1)) fails :already_mapped
}

test "every lookup agrees with a plain list of mappings" (rows: List<Row>) {
  (machine, kept) = build(rows)
  for pid in 1..=3 {
    own = kept.filter(row => row.pid == pid)
    for number in 0..8 {
      expected: Lookup = if own.first_where(row => row.number == number) is some(found) {
        :page(to(found.page, found.access))
      } else if own.any(row => row.number / 2 == number / 2) {
        :stopped(2)
      } else if own.any(row => row.number / 4 == number / 4) {
        :stopped(1)
      } else {
        :stopped(0)
      }

      expect machine.look_up(place_of(pid, number)) == expected
    }
  }
}
