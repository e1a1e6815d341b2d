import ./samples { FewPids, Row, at, build, place_of, three_processes, to }
import ./snapshot

const first: List<Size> = [0, 0, 0]
const last: List<Size> = [1, 1, 1]

test "a fork turns a private writable entry copy-on-write, and keeps every other access" {
  access = each(Access.all)
  var machine = three_processes(1)
  machine.map(at(1, first), to(0, access))
  machine.fork(1, 4)

  expected = to(0, if access is :writable { :copy_on_write } else { access })
  expect machine.look_up(at(1, first)) == :page(expected)
  expect machine.look_up(at(4, first)) == :page(expected)
  expect machine.names.keys() == [1, 2, 3, 4] and machine.names[4] == "p1 child"
}

test "a writable page that any other entry maps stays writable" {
  var machine = three_processes()
  machine.map(at(1, first), to(0))
  machine.map(at(each(1, 2), last), to(0, each(:writable, :shared_write, :read_only, :no_access)))
  machine.fork(1, 4)
  expect machine.look_up(at(1, first)) == :page(to(0))
  expect machine.look_up(at(4, first)) == :page(to(0))
}

test "the next pid follows the highest, as far as a snapshot can hold one" {
  var machine = three_processes()
  _ = machine.end_process(2)
  expect machine.next_pid() == 4

  machine.add_process((1 << 56) - 1, "nearly last")
  expect machine.next_pid() == 1 << 56
  machine.fork(1, 1 << 56)
  expect snapshot.parse(snapshot.format(machine)) == machine and machine.next_pid() is none

  too_large = "levels 1 1\noffset 1\npages 1\nprocess {(1 << 56) + 1} a"
  expect snapshot.parse(too_large) fails snapshot.Invalid { line_number: 4, .. }
}

test "a fork takes no page, changes no lookup, and gives a machine that could be loaded" (
  rows: List<Row>,
  parent: FewPids,
) {
  (before, _) = build(rows)
  var machine = copy before
  machine.fork(parent, 4)
  expect machine.pages_in_use() == before.pages_in_use()
  expect snapshot.parse(snapshot.format(machine)) == machine

  for number in 0..8 {
    expect machine.look_up(place_of(4, number)) == machine.look_up(place_of(parent, number))
    for pid in 1..=3 {
      (was, now) = (before.look_up(place_of(pid, number)), machine.look_up(place_of(pid, number)))
      if pid == parent and was is :page(mapping) {
        expect now is :page(forked) and forked.page == mapping.page
      } else {
        expect now == was
      }
    }
  }
}

// A write to what a process maps at one of its virtual pages.
data Write { is_child: Bool, number: samples.VirtualPage }

test "after a fork, writes to private memory never meet, and those to shared memory always do" (
  rows: List<Row>,
  parent: FewPids,
  writes: List<Write>,
) {
  (built, kept) = build(rows, page_count: 6)
  var machine = built
  machine.fork(parent, 4)
  for write in writes {
    row = kept.first_where(row => row.pid == parent and row.number == write.number) else continue
    (writer, other) = if write.is_child { (4, Int(parent)) } else { (Int(parent), 4) }
    verdict = machine.write(place_of(writer, row.number))
    page = machine.mappings[place_of(writer, row.number)].page

    has_company = kept.count(each_row => each_row.page == row.page) > 1
    if row.access is :shared_write or (row.access is :writable and has_company) {
      expect verdict == :allowed and page == row.page
      expect machine.mappings[place_of(other, row.number)].page == page
    } else {
      expect verdict.outcome is :faults or not machine.pages_of(other).has(page)
    }
  }
}

test "the child's writes take the pages that the plan said, and fault only if too few are free" (
  rows: List<Row>,
  parent: FewPids,
) {
  (built, _) = build(rows, page_count: 6)
  var machine = built
  plan = machine.plan_fork(parent)
  machine.fork(parent, 4)
  verdicts = machine.places_of(4).map(place => machine.write(place))
  expect verdicts.count(verdict => verdict is :must_copy) == min(plan.pages_needed, plan.pages_free)
  expect verdicts.count(verdict => verdict is :out_of_memory)
    == max(plan.pages_needed - plan.pages_free, 0)
  expect verdicts.count(verdict => verdict is :allowed) == plan.in_place
  expect verdicts.has(:out_of_memory) == plan.has_too_few_pages()
}
