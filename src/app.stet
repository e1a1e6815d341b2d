// What the student is looking at, and what they can do. This module knows nothing about drawing.
import ./descent { Descent }
import ./machine { Access, Change, Entry, Machine, Page, Pid, Place }
import ./position { Position, Selection }
import ./prefix { Radix }
import ./stack { Stack }
import ./words

// What can be open over a screen. A question holds the pids that it's about.
pub type Dialog = ending(Pid) | fork(parent: Pid, child: Pid) | help

// The ways to move through the tables without typing.
pub type Move = down_a_level | up_a_level | previous_entry | next_entry | next_used_entry

// A change to the machine, and where the student stood when they made it.
pub data Checkpoint { change: Change, position: Position }

// The state is copied for every key, so the copies share the machine and all that grows.
pub type App {
  pub readonly machine: Frozen<Machine>,
  pub readonly history: Stack<Checkpoint> = Stack(),
  pub source: Text,  // where the machine came from, such as "seed 7"
  pub readonly position: Position = Position {},
  pub radix: Radix = :hex,
  pub readonly dialog: Dialog? = none,
  pub readonly notice: Text = "",  // what the last key did, or why it did nothing
}
  claim leads_to(@history.items(), @machine)

// Whether each step led to the machine that the next one started from, and the last to this one.
spec fn leads_to(steps: [Checkpoint], machine: Machine) -> Bool {
  last = steps.last() else return true
  last.change.led_to(machine) and leads_to(steps[..steps.size - 1], last.change.before)
}

pub fn App.new(take machine: Machine, source: Str) -> App {
  App { machine: Frozen.of(machine), source }
}

pub fn App.selected_pid(self) -> Pid? {
  row = @position.process_row
  if row < @machine.names.size { @machine.names.key_at(row) } else { none }
}

// A notice lasts until the next key or paste, or until the student moves the selection that it's
// about. Only these two methods clear it. So a step that takes away the selected row selects
// another itself, or the list would do so through `select`, and the step's notice would be lost.
pub fn App.begin_key_or_paste(edit self) { @notice.clear() }

pub fn App.select(edit self, selection: Selection) {
  if @position.select(selection) { @notice.clear() }
}

pub fn App.go_back(edit self) { @position.go_back() }

pub fn App.go_to_overview(edit self) { @position.go_to_overview() }

pub fn App.open_tables(edit self, place: Place) {
  @position.open(:tables(Descent.new(@machine, place)))
}

pub fn App.open_selected_process(edit self) {
  if @selected_pid() is some(pid) { @open_tables(Place { pid, route: [] }) }
}

pub fn App.open_page(edit self, page: Page) { @position.open(:page(page, 0)) }

// Opens the page that this entry maps, with the entry selected among the page's mappers.
fn App.open_page_from(edit self, place: Place) {
  page = @machine.mappings[place].page
  row = @machine.mappers(page).find(place) else panic("a page lists every mapper")
  @position.open(:page(page, row))
}

pub fn App.open_mappings(edit self, pid: Pid) { @position.open(:mappings(pid, 0)) }

// Opens the tables at this entry, with the first address of its page typed in full.
pub fn App.open_address(edit self, place: Place) {
  address = @machine.shape.address(place.route)
  @position.open(:tables(Descent.of_address(@machine, place.pid, :hex, address)))
}

pub fn App.open_help(edit self) { @dialog = :help }

pub fn App.close_dialog(edit self) { @dialog = none }

pub fn App.switch_radix(edit self) {
  @radix = if @radix is :hex { :binary } else { :hex }
}

// On the overview, this starts an address in the selected process.
pub fn App.type_digit(edit self, digit: Size) {
  if @position.screen is :overview { @open_selected_process() }
  :tables(descent) = edit @position.screen else return
  if not descent.type_digit(@machine, @radix, digit) {
    @notice = words.digit_refused(descent.prefix, @radix)
  }
}

pub fn App.erase_digit(edit self) {
  if edit @position.screen is :tables(descent) { descent.erase_digit(@machine, @radix) }
}

pub fn App.clear_address(edit self) {
  if edit @position.screen is :tables(descent) {
    descent = Descent.new(@machine, Place { pid: descent.pid, route: [] })
  }
}

// A pasted address is a whole number, so it may leave out its leading zeros. It's in the base that
// typing uses, unless it starts with 0x.
pub fn App.paste_address(edit self, text: Str) {
  bits = @machine.shape.address_bits()
  pasted = text.trim().lower_ascii()
  radix: Radix = if pasted.starts_with("0x") { :hex } else { @radix }
  number = pasted.trim_prefix("0x").parse_digits(1 << radix.digit_bits)
  if number is some(address) and address < 1 << bits {
    if @position.screen is :overview { @open_selected_process() }
    :tables(descent) = edit @position.screen else return
    descent = Descent.of_address(@machine, descent.pid, radix, address)
  } else {
    @notice = words.paste_refused(@machine.shape, radix)
  }
}

pub fn App.move(edit self, move: Move) {
  :tables(descent) = edit @position.screen else return
  match move {
    :down_a_level if descent.lookup(@machine) is :page(_) => @open_page_from(descent.place())
    :down_a_level => descent.go_down(@machine)
    :up_a_level => descent.go_up(@machine)
    :previous_entry => descent.move_cursor(@machine, -1)
    :next_entry => descent.move_cursor(@machine, 1)
    :next_used_entry => descent.skip_to_used(@machine)
  }
}

// Replaces the machine, as one step to undo.
fn App.step_to(edit self, take changed: Machine) {
  proved require changed.shape == @machine.shape and changed.page_count == @machine.page_count

  @history.push(Checkpoint { change: changed.change_since(@machine), position: @position })
  @machine = Frozen.of(changed)
}

// Whether there's one more step to undo than there was `before`, which leads back to that machine.
spec fn App.can_undo_to(self, before: App) -> Bool {
  @history.items().last() is some(step)
    and identical(@history.items(), before.history.items() + [step])
    and identical(step.change.before, before.machine)
}

// The screens go back too, since the newer ones may not make sense on the older machine.
pub fn App.undo(edit self) {
  claim match (old @history).items().last() {
    some(step) => @machine.is_same_as(step.change.before)
      and identical(@history.items() + [step], (old @history).items())
    none => identical(@machine, old @machine) and @history.items().is_empty()
  }

  earlier = @history.pop() else return @notice.add(words.nothing_to_undo)
  @machine = Frozen.of(@machine.reverted(earlier.change))
  @position = earlier.position
  @notice = words.undone
}

pub fn App.write(edit self, place: Place) {
  require @machine.mappings.has(place)

  // A write that the screen said would go through leaves the entry writable, or shared-write if it
  // was that.
  spec faults = (old @machine).verdict(place, :write).outcome is :faults
  spec was_shared_write = (old @machine).mappings[place].access is :shared_write
  claim faults
    or @machine.mappings[place].current_access()
      == if was_shared_write { Access.shared_write } else { :writable }

  // One through a protected entry faults, and so can't lift the protection.
  claim if (old @machine).mappings[place].is_protected {
    faults and identical(@machine, old @machine)
  }

  // It changes nobody else's entry, and nobody else sees a write to a copy-on-write page.
  claim every other: Place {
    other == place or @machine.entry(other) == (old @machine).entry(other)
  }

  claim identical(@machine.names, (old @machine).names)
  claim if (old @machine).mappings[place].access is :copy_on_write and not faults {
    every other, mapping in @machine.mappings {
      other == place or mapping.page != @machine.mappings[place].page
    }
  }

  // The entry moves only if the screen said that the page would be copied.
  spec copies = (old @machine).verdict(place, :write).outcome is :copies
  claim @machine.mappings[place].page
    == if copies { (old @machine).free_page() } else { (old @machine).mappings[place].page }

  // Either nothing changes, or the entry does and that can be undone.
  claim if @machine.mappings[place] == (old @machine).mappings[place] {
    identical(@machine, old @machine) and identical(@history, old @history)
  } else {
    not faults and @can_undo_to(old self)
  }

  // Only a copy-on-write entry is changed by a write, so nothing else leaves a step to undo.
  verdict = @machine.verdict(place, :write)
  if verdict is :must_copy | :last_mapper {
    others = @machine.other_entries(place)
    var changed = copy @machine.value
    _ = changed.write(place)
    @step_to(changed)

    // After a copy only the others are listed on the page's screen, so one of those is selected.
    if verdict is :must_copy and edit @position.screen is :page(_, row) {
      row = min(row, others - 1)
    }
  }

  @notice = words.written(verdict, @machine.mappings[place].page)
}

// Protects the entry, or lifts its protection if it has one.
pub fn App.switch_protection(edit self, place: Place) {
  require @machine.mappings.has(place)

  // An entry with no writing to protect stays as it is. Any other is switched, as one step to undo.
  claim if (old @machine).mappings[place].access is :read_only | :no_access {
    identical(@machine, old @machine) and identical(@history, old @history)
  } else {
    @machine.is_switch_of(old @machine, place) and @can_undo_to(old self)
  }

  // The screen and the selection stay where they were.
  claim identical(self, App { ..old self, machine: @machine, history: @history, notice: @notice })

  if not @machine.mappings[place].has_writing() {
    @notice = words.nothing_to_protect(@machine.mappings[place])
    return
  }

  var changed = copy @machine.value
  changed.switch_protection(place)
  @step_to(changed)
  @notice = words.protection_switched(@machine.mappings[place])
}

pub fn App.ask_to_end(edit self) {
  if @selected_pid() is some(pid) { @dialog = :ending(pid) }
}

pub fn App.end_process(edit self, pid: Pid) {
  claim not @machine.names.has(pid) and @can_undo_to(old self)
  claim every place: Place {
    @machine.entry(place)
      == if place.pid == pid { Entry.empty } else { (old @machine).entry(place) }
  }

  claim every other: Pid {
    other == pid or @machine.names.get(other) == (old @machine).names.get(other)
  }

  @close_dialog()
  var changed = copy @machine.value
  freed = changed.end_process(pid)
  @step_to(changed)
  @position.process_row = min(@position.process_row, max(@machine.names.size - 1, 0))
  @notice = words.ended(@machine, pid, freed.size)
}

pub fn App.ask_to_fork(edit self, selected: Pid?) {
  // Asking changes nothing, and offers the next pid if there is one.
  claim identical(self, App { ..old self, dialog: @dialog, notice: @notice })
  claim if selected is some(pid) and @machine.next_pid() is some(next) {
    @dialog == Dialog.fork(pid, next)
  } else {
    @dialog == old @dialog
  }

  parent = selected else return @notice.add(words.no_process_to_fork)
  child = @machine.next_pid() else return @notice.add(words.no_pid_for_child)
  @dialog = :fork(parent, child)
}

pub fn App.fork(edit self, parent: Pid, child: Pid) {
  require @machine.names.has(parent), not @machine.names.has(child)

  claim @machine.is_fork_of(old @machine, parent, child) and @can_undo_to(old self)
  claim @selected_pid() == child

  @close_dialog()
  var changed = copy @machine.value
  changed.fork(parent, child)
  @step_to(changed)
  @go_to_overview()
  @position.pane = :processes
  @position.process_row = @machine.names.position(child) else panic("the child is running")
  @notice = words.forked(parent, child)
}
