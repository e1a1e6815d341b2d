// A trip down one process's tables, by typing an address or by choosing entries.
import ./bit_facts { digit_continues }
import ./machine { Lookup, Machine, Pid, Place }
import ./prefix { Prefix, Radix }

pub type Descent {
  pub readonly pid: Pid,
  pub readonly prefix: Prefix,
  // While the lookup is waiting in a table, this is one of the entries that it could still choose.
  pub readonly cursor: Size,
}

// Starts with the place's route already chosen. An empty route starts at the top table.
pub fn Descent.new(machine: Machine, place: Place) -> Descent {
  prefix = Prefix.of_route(machine.shape, place.route)
  var descent = Descent { pid: place.pid, prefix, cursor: 0 }
  descent.reset_cursor(machine)
  descent
}

// Types a whole address, a digit at a time, as a student would.
pub fn Descent.of_address(machine: Machine, pid: Pid, radix: Radix, address: Size) -> Descent {
  require address < 1 << machine.shape.address_bits()

  // The digits give that address, and its route through this process's tables.
  claim result.prefix.is_complete() and result.prefix.lowest == address
  claim result.pid == pid and result.prefix.route().size == machine.shape.depth()
  claim every level, index in result.prefix.route() { index == machine.shape.index(address, level) }

  bits = machine.shape.address_bits()
  var descent = Descent { pid, prefix: Prefix.empty(machine.shape), cursor: 0 }
  for position in reverse 0..bits.ceil_div(radix.digit_bits) {
    // The digits that have been typed are the start of the address.
    invariant descent.prefix.begins(address)

    low_bit = position * radix.digit_bits
    digit = (address >> low_bit) % (1 << radix.digit_bits)
    spec typed = descent.prefix
    proof digit_continues(typed.lowest, address, typed.open_bits, low_bit, radix.digit_bits)
    _ = descent.type_digit(machine, radix, digit)
  }

  descent
}

// The entries that have been chosen so far.
pub fn Descent.place(self) -> Place { Place { pid: @pid, route: @prefix.route() } }

pub fn Descent.lookup(self, machine: Machine) -> Lookup {
  claim result == machine.look_up(Place { pid: @pid, route: @prefix.route() })

  machine.look_up(@place())
}

// The level of the lowest table that the lookup has reached.
pub fn Descent.level(self, machine: Machine) -> Size {
  match @lookup(machine) {
    :stopped(level) => level
    :table => @prefix.route().size
    :page(_) => machine.shape.depth() - 1
  }
}

// The place of an entry in the table that the lookup has reached at this level.
pub fn Descent.place_in(self, level: Size, index: Size) -> Place {
  Place { pid: @pid, route: @prefix.route()[..level] + [index] }
}

// The entry that's chosen at this level, or else the one under the cursor.
pub fn Descent.index_at(self, level: Size) -> Size { @prefix.route().get(level) else @cursor }

// The entries in use that the address could still choose, in the lowest table that's reached.
pub fn Descent.used_candidates(self, machine: Machine) -> List<Size> {
  level = @level(machine)
  (first, last) = @prefix.candidates(level)
  var used = List<Size>()
  for index in first..=last {
    if machine.entry(@place_in(level, index)) is not :empty { used.push(index) }
  }

  used
}

fn Descent.reset_cursor(edit self, machine: Machine) {
  @cursor = @used_candidates(machine).first() else @prefix.candidates(@level(machine)).0
}

// Returns false if the address has no room for the digit.
pub fn Descent.type_digit(edit self, machine: Machine, radix: Radix, digit: Size) -> Bool {
  if not @prefix.type_digit(radix, digit) { return false }
  @reset_cursor(machine)
  true
}

pub fn Descent.erase_digit(edit self, machine: Machine, radix: Radix) {
  @prefix.erase_digit(radix)
  @reset_cursor(machine)
}

// Chooses the entry under the cursor.
pub fn Descent.go_down(edit self, machine: Machine) {
  if @lookup(machine) is not :table { return }

  // allow(slow-guard): the check loops over at most four levels.
  @prefix.choose(@cursor)
  @reset_cursor(machine)
}

// Takes back the last choice that the lookup used, and leaves the cursor on that entry.
pub fn Descent.go_up(edit self, machine: Machine) {
  level = @level(machine)
  @reopen(if @lookup(machine) is :table and level > 0 { level - 1 } else { level })
}

fn Descent.reopen(edit self, level: Size) {
  @cursor = @index_at(level)
  @prefix.reopen_level(level)
}

// A lookup that has ended has no cursor, so moving takes back its last choice first.
fn Descent.show_cursor(edit self, machine: Machine) {
  if @lookup(machine) is not :table { @reopen(@level(machine)) }
}

pub fn Descent.move_cursor(edit self, machine: Machine, step: Int) {
  @show_cursor(machine)
  (first, last) = @prefix.candidates(@level(machine))
  @cursor = (@cursor + step).clamp(first, last)
}

// Moves to the next entry that's in use, and from the last of them to the first.
pub fn Descent.skip_to_used(edit self, machine: Machine) {
  @show_cursor(machine)
  used = @used_candidates(machine)
  @cursor = used.first_where(index => index > @cursor) else used.first() else @cursor
}
