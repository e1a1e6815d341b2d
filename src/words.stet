// The sentences that the screen shows a student, grouped by where they appear. The view has only
// captions, the lists of keys, and the few words that join a line's differently styled pieces.
import printf
import extra/tui
import ./descent { Descent }
import ./machine { ForkPlan, Machine, Mapping, Outcome, Page, Pid, Verdict, page_text }
import ./prefix { Prefix, Radix }
import ./shape { Shape }

// ## Names and amounts

// The columns that the sentences can spare on an 80 by 24 screen.
const widest_title = 48
const widest_label = 60

// A snapshot's words may be of any length, and may hold characters that break a line.
fn shortened(text: Str, columns: Size) -> Text {
  tui.truncate(printf.replace_control_chars(text), columns)
}

// The pid is never cut, since two processes may have the same name.
pub fn process_title(machine: Machine, pid: Pid) -> Text {
  ending = " (pid {pid})"
  shortened(machine.names[pid], widest_title - ending.size) + ending
}

// Uses the largest unit that's exact, so that the sizes on the screen always add up.
fn memory_size(machine: Machine, pages: Size) -> Text {
  var amount = pages * machine.shape.page_bytes()
  for unit in ["B", "KiB", "MiB"] {
    if amount == 0 or amount % 1024 != 0 { return "{amount.with_commas()} {unit}" }
    amount /= 1024
  }

  "{amount} GiB"
}

fn page_amount(machine: Machine, pages: Size) -> Text {
  "{pages.with_noun("page", "pages")} ({memory_size(machine, pages)})"
}

// ## The overview, the lists and the help

pub fn machine_total(machine: Machine) -> Text {
  in_use = machine.pages_in_use()
  "In use: {page_amount(machine, in_use)} of {page_amount(machine, machine.page_count)}.\n"
    + "The tables hold {machine.mappings.size.with_noun("mapping", "mappings")}, "
    + "but a shared page counts once."
}

pub fn process_summary(machine: Machine, pid: Pid) -> Text {
  "{process_title(machine, pid)} maps {page_amount(machine, machine.pages_of(pid).size)}. "
    + "Ending it would free only what nobody else maps: "
    + "{page_amount(machine, machine.freed_by(pid).size)}."
}

pub const no_process_summary = "No process is running, so every page is free."

pub fn mappings_heading(machine: Machine, pid: Pid, count: Size) -> Text {
  title = process_title(machine, pid)
  if count == 0 { return "{title} maps nothing." }
  "{title} has {count.with_noun("mapping", "mappings")}."
}

pub fn page_heading(shape: Shape, page: Page) -> Text {
  "Physical page {page_text(page)}, at "
    + "{physical_text(shape, page, 0)}-{physical_text(shape, page, shape.page_bytes() - 1)}"
}

pub fn page_summary(machine: Machine, page: Page) -> Text {
  mappers = machine.mappers(page)
  if mappers.is_empty() { return "Page {page_text(page)} is free: no entry maps it." }

  processes = Set.of(mappers.map(place => place.pid)).size
  "Page {page_text(page)} is mapped by {mappers.size.with_noun("entry", "entries")} "
    + "in {processes.with_noun("process", "processes")}, and counts once in the total."
}

pub const table_legend =
  "In a table, - is an empty entry. A page is r- (read-only), rw (writable), "
    + "rws (shared-write), cow (copy-on-write) or -- (no access)."

// ## A lookup in the tables

// The code counts levels from 0, and students from 1.
pub fn level_name(level: Size) -> Text { "level {level + 1}" }

pub fn bit_range(low_bit: Size, end_bit: Size) -> Text {
  if end_bit - low_bit == 1 { "{low_bit}" } else { "{end_bit - 1}-{low_bit}" }
}

// An entry is named by the bits that choose it.
pub fn entry_name(shape: Shape, level: Size, index: Size) -> Text {
  index.to_radix(2, shape.levels[level])
}

fn bits_choose(shape: Shape, level: Size) -> Text {
  range = bit_range(shape.low_bit(level), shape.end_bit(level))
  if shape.levels[level] == 1 { "Bit {range} chooses" } else { "Bits {range} choose" }
}

// For a lookup that's waiting in a table for more bits.
pub fn narrowing(machine: Machine, descent: Descent) -> Text {
  shape = machine.shape
  level = descent.level(machine)
  (first, last) = descent.prefix.candidates(level)
  used = descent.used_candidates(machine).size
  place = descent.place_in(level, descent.cursor)
  covered = Prefix.of_route(shape, place.route)
  content = match machine.entry(place) {
    :empty => "is empty"
    :table => "leads to a {level_name(level + 1)} table"
    :page(mapping) => "maps {mapped_page(mapping)}"
  }

  "{bits_choose(shape, level)} an entry in the {level_name(level)} table.\n"
    + "{last - first + 1} of its {shape.table_size(level)} entries are possible, "
    + "with {used} of those in use.\n"
    + "Entry {entry_name(shape, level, descent.cursor)} covers "
    + "{shape.address_text(covered.lowest)}-{shape.address_text(covered.highest())}, and {content}."
}

pub fn failure(shape: Shape, descent: Descent, level: Size) -> Text {
  missing = if level + 1 < shape.depth() { "{level_name(level + 1)} table" } else { "page" }
  "Fault: the lookup stopped at {level_name(level)}.\n"
    + "{bits_choose(shape, level)} entry {entry_name(shape, level, descent.index_at(level))}, "
    + "which is empty, so there's no {missing} to go to.\nA read or a write here would fault."
}

// Until the offset is complete, this gives the range of addresses that it could be.
pub fn translation(shape: Shape, prefix: Prefix, mapping: Mapping) -> Text {
  var from = shape.address_text(prefix.lowest)
  var to = physical_text(shape, mapping.page, prefix.lowest)
  if not prefix.is_complete() {
    from.add("-{shape.address_text(prefix.highest())}")
    to.add("-{physical_text(shape, mapping.page, prefix.highest())}")
  }

  "{from} → physical {to}\nIt's in {mapped_page(mapping)}."
}

// Has as many digits as the page's number and the offset need, even if the first are zeros.
fn physical_text(shape: Shape, page: Page, address: Size) -> Text {
  "0x{shape.physical_address(page, address).hex(2 + shape.offset_bits / 4)}"
}

fn mapped_page(mapping: Mapping) -> Text {
  purpose = if mapping.label.is_empty() { "" } else { "{shortened(mapping.label, widest_label)}, " }
  "page {page_text(mapping.page)} ({purpose}{mapping.current_access().word})"
}

// ## What a read or a write would do

pub table reason(verdict: Verdict) -> Str {
  :allowed         => "the entry allows it."
  :last_mapper     => "no other entry maps the page, so there's no need for a copy."
  :must_copy       => "another entry maps it, so the writer gets its own."
  :out_of_memory   => "the shared page has to be copied, and no page is free."
  :write_protected => "the entry is protected, and p lifts that."
  :write_forbidden => "the entry is read-only."
  :all_forbidden   => "the entry allows no access at all."
}

pub table outcome(kind: Outcome) -> Str {
  :succeeds => "succeeds"
  :copies   => "copies the page"
  :faults   => "faults"
}

// ## The last line: what a key did, or why it did nothing

pub fn digit_refused(prefix: Prefix, radix: Radix) -> Text {
  if prefix.is_complete() {
    "The address is complete. Backspace erases a digit, and x starts again."
  } else if radix is :binary {
    "A bit is 0 or 1. Tab switches to hex."
  } else {
    "That digit is too large: an address here has {prefix.shape.address_bits()} bits."
  }
}

pub fn paste_refused(shape: Shape, radix: Radix) -> Text {
  "That isn't a {shape.address_bits()}-bit address in {radix.name}."
}

// `page` is what the entry maps after the write.
pub fn written(verdict: Verdict, page: Page) -> Text {
  match verdict {
    :allowed => "Wrote to page {page_text(page)}. The tables are unchanged."
    :last_mapper => "Wrote to page {page_text(page)}, and the entry is now writable. u undoes it."
    :must_copy =>
      "Copied to page {page_text(page)}, which the writer now maps instead. u undoes it."
    :out_of_memory | :write_protected | :write_forbidden | :all_forbidden =>
      "The write faulted, and changed nothing."
  }
}

// `mapping` is the entry after the change.
pub fn protection_switched(mapping: Mapping) -> Text {
  change = if mapping.is_protected { "Protected" } else { "Lifted the protection" }
  "{change}, and the entry is now {mapping.current_access().word}. u undoes it."
}

pub fn nothing_to_protect(mapping: Mapping) -> Text {
  "The entry is {mapping.current_access().word}, so there's no writing to protect."
}

pub fn ended(machine: Machine, pid: Pid, pages_freed: Size) -> Text {
  "Ended pid {pid}, and freed {page_amount(machine, pages_freed)}. u undoes it."
}

pub fn forked(parent: Pid, child: Pid) -> Text {
  "Forked pid {parent} into pid {child}. u undoes it."
}

pub const no_process_to_fork = "There's no process to fork."
pub const no_pid_for_child = "No fork: the child's pid would be larger than a snapshot can hold."
pub const undone = "Undone."
pub const nothing_to_undo = "There's nothing to undo."

// ## The question about an ending

const most_pages_listed = 12

fn page_list(machine: Machine, pages: [Page]) -> Text {
  amount = page_amount(machine, pages.size)
  if pages.is_empty() { return amount }

  listed = pages.first_items(most_pages_listed).map(page => page_text(page)).join(" ")
  rest = pages.size - most_pages_listed
  if rest > 0 { "{amount}: {listed} and {rest} more" } else { "{amount}: {listed}" }
}

pub fn ending_title(machine: Machine, pid: Pid) -> Text { "End {process_title(machine, pid)}?" }

pub fn ending_frees(machine: Machine, pid: Pid) -> Text {
  "This frees what nobody else maps,\n{page_list(machine, machine.freed_by(pid))}"
}

pub fn ending_keeps(machine: Machine, pid: Pid) -> Text {
  kept = machine.pages_with_other_processes(pid).keys()
  "It keeps what another process maps too,\n{page_list(machine, kept.sorted())}"
}

// ## The question about a fork

pub fn fork_title(machine: Machine, parent: Pid) -> Text {
  "Fork {process_title(machine, parent)}?"
}

pub fn fork_copies(child: Pid, plan: ForkPlan) -> Text {
  "The child would be pid {child}.\n"
    + "It gets a copy of {plan.tables.with_noun("table", "tables")}, but of no page."
}

pub fn fork_entry_counts(plan: ForkPlan) -> Text {
  protected = "{plan.protected.with_noun("entry is", "entries are")} protected.\n"
  "{plan.turned.with_noun("entry turns", "entries turn")} copy-on-write.\n"
    + "{plan.in_place.with_noun("entry stays", "entries stay")} shared for writing.\n"
    + (if plan.protected > 0 { protected } else { "" })
    + "{plan.others.with_noun("other entry doesn't", "other entries don't")} change."
}

pub fn fork_pages_needed(plan: ForkPlan) -> Text {
  lifted = ", or {plan.pages_needed_lifted.with_commas()} with its protection lifted"
  "To write to all its copy-on-write entries, "
    + "the child would need {plan.pages_needed.with_noun("page", "pages")}"
    + (if plan.protected > 0 { lifted } else { "" })
    + ". {plan.pages_free.with_noun("page is", "pages are")} free."
}

pub const fork_warning = "Too few pages are free, so some writes would fault."
