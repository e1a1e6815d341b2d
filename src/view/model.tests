// A student writes, protects, forks, ends processes and undoes, by keys. After each step, the
// overview, every physical page's screen and every list of mappings have to agree with a plain list
// of mappings.
import ../machine { Access }
import ../samples { build }
import ./screen_helpers { Student, dialog_text, down, list_rows, one_line, right }

const home = "\x1b[H"
const all_pages = [0, 1, 2, 3]

// A protected row is read-only, and remembers what it would be otherwise.
data Row { pid: Int, number: Int, page: Int, access: Access, lifts_to: Access? = none }
data Model { pids: List<Int>, names: Map<Int, Text>, rows: List<Row> }

fn Model.mappers(self, page: Int) -> List<Row> {
  @rows.filter(row => row.page == page).sorted_by(row => (row.pid, row.number))
}

fn Model.rows_of(self, pid: Int) -> List<Row> {
  @rows.filter(row => row.pid == pid).sorted_by(row => row.number)
}

fn Model.free_pages(self) -> List<Int> { all_pages.filter(page => @mappers(page).is_empty()) }

// The pages that only this process maps, and those that it shares.
fn Model.pages(self, pid: Int) -> (List<Int>, List<Int>) {
  mapped = all_pages.filter(page => @mappers(page).any(row => row.pid == pid))
  own = mapped.filter(page => @mappers(page).all(row => row.pid == pid))
  (own, mapped.filter(page => not own.has(page)))
}

// What a write would do, and why.
fn Model.forecast(self, row: Row) -> Str {
  match row.access {
    :no_access => "faults: the entry allows no access at all."
    :read_only if row.lifts_to is not none => "faults: the entry is protected, and p lifts that."
    :read_only => "faults: the entry is read-only."
    :writable | :shared_write => "succeeds: the entry allows it."
    :copy_on_write if @mappers(row.page).size == 1 =>
      "succeeds: no other entry maps the page, so there's no need for a copy."
    :copy_on_write if @free_pages().is_empty() =>
      "faults: the shared page has to be copied, and no page is free."
    :copy_on_write => "copies the page: another entry maps it, so the writer gets its own."
  }
}

fn Model.outcome(self, row: Row) -> Str { @forecast(row).cut(' ').0.trim_suffix(":") }

// Returns what the student is told afterward.
fn Model.write(edit self, at: Size) -> Text {
  row = @rows[at]
  if @forecast(row).starts_with("faults") { return "The write faulted, and changed nothing." }
  if row.access is :writable | :shared_write {
    return "Wrote to page 0x0{row.page}. The tables are unchanged."
  }

  is_alone = @mappers(row.page).size == 1
  page = if is_alone { row.page } else { @free_pages()[0] }
  @rows[at] = Row { ..row, page, access: :writable }
  if is_alone {
    "Wrote to page 0x0{page}, and the entry is now writable. u undoes it."
  } else {
    "Copied to page 0x0{page}, which the writer now maps instead. u undoes it."
  }
}

// Returns what the student is told after pressing p.
fn Model.protect(edit self, at: Size) -> Text {
  row = @rows[at]
  if row.lifts_to is some(access) {
    @rows[at] = Row { ..row, access, lifts_to: none }
    return "Lifted the protection, and the entry is now {access.word}. u undoes it."
  }

  if row.access is :read_only | :no_access {
    return "The entry is {row.access.word}, so there's no writing to protect."
  }

  @rows[at] = Row { ..row, access: :read_only, lifts_to: row.access }
  "Protected, and the entry is now read-only. u undoes it."
}

// Returns what the student is asked beforehand, which is counted from what the fork has done.
fn Model.fork(edit self, parent: Int) -> Text {
  before = self
  child = (@pids.max() else panic("the parent is running")) + 1
  @pids.push(child)
  @names[child] = "{@names[parent]} child"
  for edit row in @rows {
    if row.pid == parent and before.mappers(row.page) == [row] {
      if row.access is :writable { row.access = :copy_on_write }
      if row.lifts_to == Access.writable { row.lifts_to = Access.copy_on_write }
    }
  }

  copied = @rows_of(parent).map(row => Row { ..row, pid: child })
  @rows.extend(copied)

  // Each of an address's three bits chooses an entry, so its first one or two name a table.
  tables = 1 + [4, 2].sum(span => Set.of(copied.map(row => row.number / span)).size)
  turned = @rows_of(parent).count(row => row.access is :copy_on_write and not before.rows.has(row))
  shared = copied.count(row => row.access is :writable | :shared_write)
  protected = copied.count(row => row.lifts_to is not none)
  others = copied.size - turned - shared - protected
  needed = copied.count(row => row.access is :copy_on_write)
  lifted = needed + copied.count(row => row.lifts_to == Access.copy_on_write)
  free = @free_pages().size
  "The child would be pid {child}. "
    + "It gets a copy of {tables.with_noun("table", "tables")}, but of no page. "
    + "{turned.with_noun("entry turns", "entries turn")} copy-on-write. "
    + "{shared.with_noun("entry stays", "entries stay")} shared for writing. "
    + (if protected > 0 {
      "{protected.with_noun("entry is", "entries are")} protected. "
    } else {
      ""
    })
    + "{others.with_noun("other entry doesn't", "other entries don't")} change. "
    + "To write to all its copy-on-write entries, "
    + "the child would need {needed.with_noun("page", "pages")}"
    + (if protected > 0 { ", or {lifted} with its protection lifted. " } else { ". " })
    + "{free.with_noun("page is", "pages are")} free."
    + if lifted > free { " Too few pages are free, so some writes would fault." } else { "" }
}

fn amount(pages: Int) -> Text { "{pages.with_noun("page", "pages")} ({pages * 16} B)" }

fn listed(pages: [Int]) -> Text {
  amount(pages.size)
    + if pages.is_empty() { "" } else { ":" + pages.map(page => " 0x0{page}").join("") }
}

// Goes to a row of one of the overview's two lists.
fn Student.select(edit self, list: Str, row: Size) -> Text {
  _ = @press("m")
  if @session.focused_name() != list { _ = @press("\t") }
  @press(home + (if list == "pages" { right } else { down }).repeat(row))
}

fn check_overview(edit student: Student, model: Model, row: Size) {
  screen = student.select("processes", row)
  expect screen.contains("In use: {amount(4 - model.free_pages().size)} of 4 pages (64 B).")
  expect screen.contains("The tables hold {model.rows.size} mapping")
  expect list_rows(screen) == model.pids.map(pid => {
    (own, shared) = model.pages(pid)
    "{pid} {model.names[pid]} {own.size + shared.size} {shared.size} {own.size}"
  })

  pid = model.pids.get(row) else return
  (own, shared) = model.pages(pid)
  expect one_line(screen).contains(
    "{model.names[pid]} (pid {pid}) maps {amount(own.size + shared.size)}. "
      + "Ending it would free only what nobody else maps: {amount(own.size)}."
  )

  for page in all_pages {
    unmapped = if model.free_pages().has(page) { "·" } else { "□" }
    mark = if own.has(page) { "■" } else if shared.has(page) { "◆" } else { unmapped }
    expect screen.contains("{mark}0{page}")
  }
}

fn check_page(edit student: Student, model: Model, page: Int) {
  _ = student.select("pages", page)
  screen = student.press("\r")
  mappers = model.mappers(page)
  expect list_rows(screen) == mappers.map(row => {
    read = if row.access is :no_access { "faults" } else { "succeeds" }
    "{row.pid} {model.names[row.pid]} 0x{row.number}0 {row.access.word} {read} {model.outcome(row)}"
  })

  entries = mappers.size.with_noun("entry", "entries")
  processes = model.pids.count(pid => mappers.any(row => row.pid == pid))
  summary = "mapped by {entries} in {processes.with_noun("process", "processes")},"
  expect screen.contains("Page 0x0{page} is {if mappers.is_empty() { "free" } else { summary }}")
}

fn check_mappings(edit student: Student, model: Model, position: Size) {
  _ = student.select("processes", position)
  expect list_rows(student.press("l")) == model.rows_of(model.pids[position]).map(row => {
    others = model.mappers(row.page).size - 1
    "0x{row.number}0 0x0{row.page} {row.access.word} {others} {model.outcome(row)}"
  })
}

// Goes to a screen where `w` and `p` act on this entry.
fn Student.go_to(edit self, model: Model, row: Row, way: Way) -> Text {
  if way is :by_page {
    _ = @select("pages", row.page)
    return @press("\r" + down.repeat(model.mappers(row.page).find(row) else panic("it's a mapper")))
  }

  _ = @select("processes", model.pids.find(row.pid) else panic("it's running"))
  if way is :by_address { return @press("{row.number}0") }
  @press("l" + down.repeat(model.rows_of(row.pid).find(row) else panic("it's listed")))
}

type Way = by_address | by_page | by_list

// With two ways to fork, a third of the steps that are drawn are forks.
type Step = write(u8, Way) | protect(u8, Way) | fork(u8) | fork_from_list(u8) | end(u8) | undo

type Rows = List<samples.Row> where it.size <= 12

// The model before each change, and the screen that the change was made on.
type Past = List<(Model, Text)>

fn take_step(edit student: Student, edit model: Model, edit past: Past, step: Step) {
  before = model
  match step {
    :write(pick, way) if not model.rows.is_empty() => {
      at = pick % model.rows.size
      screen = student.go_to(model, model.rows[at], way)
      expect screen.contains("A write {model.forecast(model.rows[at])}")
      notice = model.write(at)
      expect student.press("w").lines().last() == " {notice}"
      if model != before { past.push((before, screen)) }
    }
    :protect(pick, way) if not model.rows.is_empty() => {
      at = pick % model.rows.size
      screen = student.go_to(model, model.rows[at], way)
      notice = model.protect(at)
      switched = student.press("p")
      expect switched.lines().last() == " {notice}"
      expect switched.contains("A write {model.forecast(model.rows[at])}")
      if model != before { past.push((before, screen)) }
    }
    :fork(pick) | :fork_from_list(pick) if not model.pids.is_empty() => {
      row = pick % model.pids.size
      _ = student.select("processes", row)
      past.push((before, student.press(if step is :fork_from_list(_) { "l" } else { "" })))
      question = model.fork(model.pids[row])
      expect dialog_text(student.press("+")) == question
      expect student.press("\r").contains(" child (pid {model.pids[model.pids.size - 1]}) maps")
    }
    :fork(_) | :fork_from_list(_) => {
      _ = student.select("processes", 0)
      expect student.press("+").lines().last() == " There's no process to fork."
    }
    :end(pick) if not model.pids.is_empty() => {
      row = pick % model.pids.size
      screen = student.select("processes", row)
      pid = model.pids.remove(row)
      model.rows.retain(mapping => mapping.pid != pid)
      (own, shared) = before.pages(pid)
      expect dialog_text(student.press("k"))
        == "This frees what nobody else maps, {listed(own)} "
          + "It keeps what another process maps too, {listed(shared)}"
      expect student.press("\r").contains("Ended pid {pid}, and freed {amount(own.size)}.")
      past.push((before, screen))
    }
    :write(_, _) | :protect(_, _) | :end(_) => {}
    :undo => if past.pop() is some((earlier, screen)) {
      model = earlier
      expect student.press("u").lines().last() == " Undone."
      expect student.press(" ") == screen
    } else {
      expect student.press("u").lines().last() == " There's nothing to undo."
    }
  }
}

fn check_screens(edit student: Student, model: Model, step_number: Size) {
  check_overview(edit student, model, step_number % max(model.pids.size, 1))
  for page in all_pages { check_page(edit student, model, page) }
  for position in 0..model.pids.size { check_mappings(edit student, model, position) }
}

fn start(rows: [samples.Row], size: (Int, Int)) -> (Student, Model) {
  (built, kept) = build(rows)
  model = Model {
    pids: [1, 2, 3],
    names: Map.of([1, 2, 3], pid => (pid, "p{pid}")),
    rows: kept.map(row => Row {
      pid: row.pid,
      number: row.number,
      page: row.page,
      access: row.access,
    }),
  }

  (Student.new(built, size), model)
}

// Each fork makes a longer name and longer lists, and the screen has room for only `most_forks`.
fn check_steps(rows: Rows, steps: [Step], size: (Int, Int), most_forks: Size) {
  var (student, model) = start(rows, size)
  var past: Past = [], forks = 0
  for number, step in steps {
    if step is :fork(_) | :fork_from_list(_) {
      if forks == most_forks { continue }
      forks += 1
    }

    take_step(edit student, edit model, edit past, step)
    check_screens(edit student, model, number)
  }
}

test "the screens agree with a plain list through writes, protections, endings and undos" (
  rows: Rows,
  steps: [Step; 9],
) {
  set_time_limit(120s)
  check_steps(rows, steps, (80, 24), most_forks: 0)
}

test "each fork does what its question said, among writes, protections, endings and undos" (
  rows: Rows,
  steps: [Step; 9],
) {
  set_time_limit(240s)
  check_steps(rows, steps, (140, 72), most_forks: 6)
}

// Steps that are drawn at random seldom come back to one entry this often.
test "an entry is protected and forked, and then parent and child each lift and write" (
  first: samples.Row,
  rows: Rows,
  way: Way,
  is_child_first: Bool,
) {
  set_time_limit(120s)
  var (student, model) = start([first] + rows, (140, 72))
  var past: Past = []
  take_step(edit student, edit model, edit past, :protect(0, way))
  take_step(edit student, edit model, edit past, :fork(u8(first.pid - 1)))
  childs = model.rows.find_where(row => row.pid == 4 and row.number == first.number)
    else panic("the child has the entry too")
  for at in if is_child_first { [childs, 0] } else { [0, childs] } {
    take_step(edit student, edit model, edit past, :write(u8(at), way))
    take_step(edit student, edit model, edit past, :protect(u8(at), way))
    take_step(edit student, edit model, edit past, :write(u8(at), way))
  }

  check_screens(edit student, model, 0)
}
