const small = Shape { levels: [1, 1, 1], offset_bits: 4 }

fn at(pid: Pid, route: [Size]) -> Place { Place { pid, route } }

fn to(page: Page, access: Access = :writable) -> Mapping { Mapping { page, access, label: "" } }

// A machine with processes 1, 2 and 3, which map nothing yet.
fn three_processes(page_count: PageCount = 4) -> Machine {
  var machine = Machine.new(small, page_count)
  for pid in 1..=3 { machine.add_process(pid, "p{pid}") }
  machine
}

// There are few of each, so that generated mappings often share a table or a page.
type FewPids = Int where 1 <= it <= 3
type FewPages = Int where 0 <= it < 4
type VirtualPage = Int where 0 <= it < 8
data Row { pid: FewPids, number: VirtualPage, page: FewPages, access: Access }

fn place_of(pid: Pid, number: Size) -> Place { at(pid, [number / 4, number / 2 % 2, number % 2]) }

// Returns the machine, and the plain list of what it maps.
fn build(rows: [Row]) -> (Machine, List<Row>) {
  var machine = three_processes(), kept = List<Row>()
  for row in rows {
    if kept.any(other => other.pid == row.pid and other.number == row.number) { continue }
    machine.map(place_of(row.pid, row.number), to(row.page, row.access))
    kept.push(row)
  }

  (machine, kept)
}

test "a lookup finds the page, or names the level where it stopped" {
  var machine = three_processes()
  machine.map(at(1, [1, 0, 1]), to(3))

  expect machine.look_up(at(1, [1, 0, 1])) == :page(to(3))
  expect machine.look_up(at(1, [0, 0, 1])) == :stopped(0)
  expect machine.look_up(at(1, [1, 1, 1])) == :stopped(1)
  expect machine.look_up(at(1, [1, 0, 0])) == :stopped(2)
  expect machine.look_up(at(2, [1, 0, 1])) == :stopped(0)
  expect machine.look_up(at(1, [1, 0])) == :table
  expect machine.look_up(at(2, [])) == :table
}

test "what can't be mapped is refused" {
  var machine = three_processes()
  machine.map(at(1, [0, 0, 0]), to(0))

  expect machine.add_process(1, "again") fails :pid_taken
  expect machine.map(at(9, [0, 0, 0]), to(0)) fails :no_process
  expect machine.map(at(1, [0, 0, 1]), to(4)) fails :no_page
  expect machine.map(at(1, [0, 0, 0]), to(1)) fails :already_mapped
}

test "every lookup agrees with a plain list of mappings" (rows: List<Row>) {
  (machine, kept) = build(rows)
  for pid in 1..=3 {
    own = kept.filter(row => row.pid == pid)
    for number in 0..8 {
      expected: Lookup = if own.first_where(row => row.number == number) is some(found) {
        :page(to(found.page, found.access))
      } else if own.any(row => row.number / 2 == number / 2) {
        :stopped(2)
      } else if own.any(row => row.number / 4 == number / 4) {
        :stopped(1)
      } else {
        :stopped(0)
      }

      expect machine.look_up(place_of(pid, number)) == expected
    }
  }
}
