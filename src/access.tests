import ./samples { Row, at, build, place_of, three_processes, to }

const parent = at(1, [0, 1, 0])
const child = at(2, [0, 1, 0])

fn sharing_page_zero(access: Access, page_count: PageCount = 4) -> Machine {
  var machine = three_processes(page_count)
  machine.map(parent, to(0, access))
  machine.map(child, to(0, access))
  machine
}

fn outcomes(access: Access) -> (Outcome, Outcome) {
  machine = sharing_page_zero(access)
  (machine.verdict(child, :read).outcome, machine.verdict(child, :write).outcome)
}

test "each kind of access to a shared page" {
  expect outcomes(:writable) == (:succeeds, :succeeds)
  expect outcomes(:shared_write) == (:succeeds, :succeeds)
  expect outcomes(:read_only) == (:succeeds, :faults)
  expect outcomes(:copy_on_write) == (:succeeds, :copies)
  expect outcomes(:no_access) == (:faults, :faults)
}

test "the first writer gets a copy, and the last keeps the page" {
  var machine = sharing_page_zero(:copy_on_write)
  expect machine.write(child) == :must_copy
  expect machine.look_up(child) == :page(to(1, :writable))
  expect machine.look_up(parent) == :page(to(0, :copy_on_write))

  expect machine.write(parent) == :last_mapper
  expect machine.look_up(parent) == :page(to(0, :writable))
}

test "a write to shared memory leaves its entry as it was" {
  before = sharing_page_zero(each(:writable, :shared_write))
  var machine = copy before
  expect machine.write(child) == :allowed and machine == before
}

test "a page that one process maps twice is still copied" {
  var machine = three_processes()
  machine.map(parent, to(0, :copy_on_write))
  machine.map(at(1, [1, 1, 1]), to(0, :copy_on_write))
  expect machine.write(parent) == :must_copy
}

test "with no free page a copy faults, until the other user ends" {
  var machine = sharing_page_zero(:copy_on_write, 1)
  expect machine.verdict(child, :read) == :allowed
  expect machine.write(child) == :out_of_memory

  _ = machine.end_process(1)
  expect machine.write(child) == :last_mapper
}

test "a write uses one more page exactly when it copies" (rows: List<Row>) {
  (built, kept) = build(rows)
  var machine = built
  for row in kept {
    in_use = machine.pages_in_use()
    verdict = machine.write(place_of(row.pid, row.number))
    expect machine.pages_in_use() == in_use + Int(verdict.outcome is :copies)
  }
}
