// The sentences that explain the machine to a student.
import ./machine { Machine, Page, Pid, page_text }

pub fn process_title(machine: Machine, pid: Pid) -> Text { "{machine.names[pid]} (pid {pid})" }

// Uses the largest unit that's exact, so that the sizes on the screen always add up.
pub fn memory_size(machine: Machine, pages: Size) -> Text {
  var amount = pages * machine.shape.page_bytes()
  for unit in ["B", "KiB", "MiB"] {
    if amount == 0 or amount % 1024 != 0 { return "{amount.with_commas()} {unit}" }
    amount /= 1024
  }

  "{amount} GiB"
}

pub fn page_amount(machine: Machine, pages: Size) -> Text {
  "{pages.with_noun("page", "pages")} ({memory_size(machine, pages)})"
}

pub fn machine_total(machine: Machine) -> Text {
  in_use = machine.pages_in_use()
  "In use: {page_amount(machine, in_use)} of {page_amount(machine, machine.page_count)}.\n"
    + "The tables hold {machine.mappings.size.with_noun("mapping", "mappings")}, "
    + "but a shared page counts once."
}

pub fn process_summary(machine: Machine, pid: Pid) -> Text {
  "{process_title(machine, pid)} maps {page_amount(machine, machine.pages_of(pid).size)}. "
    + "Ending it would free only what nobody else maps: "
    + "{page_amount(machine, machine.freed_by(pid).size)}."
}

pub fn page_summary(machine: Machine, page: Page) -> Text {
  mappers = machine.mappers(page)
  if mappers.is_empty() { return "Page {page_text(page)} is free: no entry maps it." }

  processes = Set.of(mappers.map(place => place.pid)).size
  "Page {page_text(page)} is mapped by {mappers.size.with_noun("entry", "entries")} "
    + "in {processes.with_noun("process", "processes")}, and counts once in the machine's total."
}
