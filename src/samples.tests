// Small machines for the tests to share.
import ./machine { Access, Machine, Mapping, Page, PageCount, Pid, Place }
import ./shape { Shape }

pub const small = Shape { levels: [1, 1, 1], offset_bits: 4 }

pub fn at(pid: Pid, route: [Size]) -> Place { Place { pid, route } }

pub fn to(page: Page, access: Access = :writable) -> Mapping { Mapping { page, access, label: "" } }

// A machine with processes 1, 2 and 3, which map nothing yet.
pub fn three_processes(page_count: PageCount = 4) -> Machine {
  var machine = Machine.new(small, page_count)
  for pid in 1..=3 { machine.add_process(pid, "p{pid}") }
  machine
}

// A machine of any shape, with one physical page and one process, which maps nothing yet.
pub fn lonely(shape: Shape, pid: Pid = 1, name: Str = "a") -> Machine {
  var machine = Machine.new(shape, 1)
  machine.add_process(pid, name)
  machine
}

// There are few of each, so that generated mappings often share a table or a page.
pub type FewPids = Int where 1 <= it <= 3
pub type FewPages = Int where 0 <= it < 4
pub type VirtualPage = Int where 0 <= it < 8
pub data Row { pid: FewPids, number: VirtualPage, page: FewPages, access: Access }

pub fn place_of(pid: Pid, number: Size) -> Place {
  at(pid, [number / 4, number / 2 % 2, number % 2])
}

// Whether one page would be both written in place and copy-on-write, which a machine refuses.
pub fn are_mixed(a: Access, b: Access) -> Bool {
  (a, b) is (:writable | :shared_write, :copy_on_write)
    | (:copy_on_write, :writable | :shared_write)
}

// Returns the machine, and the plain list of what it maps.
pub fn build(rows: [Row], page_count: PageCount = 4) -> (Machine, List<Row>) {
  var machine = three_processes(page_count), kept = List<Row>()
  for row in rows {
    if kept.any(other => other.pid == row.pid and other.number == row.number) { continue }
    place = place_of(row.pid, row.number)
    rivals = kept.filter(other => other.page == row.page and are_mixed(other.access, row.access))
    if rivals.is_empty() {
      machine.map(place, to(row.page, row.access))
      kept.push(row)
    } else if row.access is :writable or rivals.any(other => other.access is :writable) {
      expect machine.map(place, to(row.page, row.access)) fails :mixed_writes
    } else {
      expect machine.map(place, to(row.page, row.access)) fails :mixed_sharing
    }
  }

  (machine, kept)
}
