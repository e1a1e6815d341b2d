import ./samples { FewPids, Row, VirtualPage, at, build, place_of, three_processes, to }

const mine = at(1, [0, 1, 0])
const theirs = at(2, [0, 1, 0])

test "a protected entry can be read but not written, until the protection is lifted" {
  var machine = three_processes()
  machine.map(mine, to(0, each(:writable, :shared_write, :copy_on_write)))
  before = machine
  machine.switch_protection(mine)
  protected = machine
  expect machine.mappings[mine].current_access() == :read_only
  expect machine.verdict(mine, :read) == :allowed
  expect machine.write(mine) == :write_protected and machine == protected

  machine.switch_protection(mine)
  expect machine == before
}

test "the fault comes from the entry, and not from the page" {
  (access, verdict) = each(
    (Access.writable, Verdict.allowed),
    (:shared_write, :allowed),
    (:copy_on_write, :must_copy),
  )

  var machine = three_processes()
  machine.map(mine, to(0, access))
  machine.map(theirs, to(0, access))
  machine.switch_protection(mine)
  expect machine.write(theirs) == verdict and machine.write(mine) == :write_protected
}

test "a fork's question counts a protected entry apart, with the page that it needs once lifted" {
  (access, pages) = each((Access.writable, 1), (:shared_write, 0), (:copy_on_write, 1))
  var protected = three_processes(), read_only = three_processes()
  protected.map(mine, to(0, access))
  protected.switch_protection(mine)
  read_only.map(mine, to(0, :read_only))
  expect protected.plan_fork(1)
    == ForkPlan { ..read_only.plan_fork(1), protected: 1, others: 0, pages_needed_lifted: pages }
}

test "private memory that's protected through a fork is still private once both have lifted" {
  var machine = three_processes()
  machine.map(mine, to(0, :writable))
  machine.switch_protection(mine)
  machine.fork(1, 4)
  childs = mine.in_process(4)
  expect machine.write(mine) == :write_protected and machine.write(childs) == :write_protected

  machine.switch_protection(childs)
  expect machine.write(mine) == :write_protected
  machine.switch_protection(mine)
  expect machine.write(childs) == :must_copy and machine.write(mine) == :last_mapper
}

test "protecting, forking and lifting everything gives the machine that a plain fork does" (
  rows: List<Row>,
  chosen: Set<(FewPids, VirtualPage)>,
  parent: FewPids,
) {
  (built, kept) = build(rows)
  var plain = copy built, machine = built
  for row in kept {
    if chosen.has((row.pid, row.number)) and row.access is not :read_only | :no_access {
      machine.switch_protection(place_of(row.pid, row.number))
    }
  }

  plain.fork(parent, 4)
  machine.fork(parent, 4)
  for place, _ in plain.mappings {
    if machine.mappings[place].is_protected { machine.switch_protection(place) }
  }

  expect machine == plain
}
