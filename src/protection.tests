import ./samples { at, three_processes, to }

const mine = at(1, [0, 1, 0])
const theirs = at(2, [0, 1, 0])

test "a protected entry can be read but not written, until the protection is lifted" {
  var machine = three_processes()
  machine.map(mine, to(0, each(:writable, :shared_write, :copy_on_write)))
  before = machine
  machine.switch_protection(mine)
  protected = machine
  expect machine.mappings[mine].current_access() == :read_only
  expect machine.verdict(mine, :read) == :allowed
  expect machine.write(mine) == :write_protected and machine == protected

  machine.switch_protection(mine)
  expect machine == before
}

test "the fault comes from the entry, and not from the page" {
  (access, verdict) = each(
    (Access.writable, Verdict.allowed),
    (:shared_write, :allowed),
    (:copy_on_write, :must_copy),
  )

  var machine = three_processes()
  machine.map(mine, to(0, access))
  machine.map(theirs, to(0, access))
  machine.switch_protection(mine)
  expect machine.write(theirs) == verdict and machine.write(mine) == :write_protected
}
