// The start of an address: the bits that have been typed so far, from the highest down.
import ./bit_facts { field_is_added, higher_bits_agree, shifts_add_up }
import ./shape { Route, Shape, indexes_agree }

// It stands for every address from `lowest` to `highest()`, which differ in their `open_bits`.
pub type Prefix {
  pub readonly shape: Shape,
  pub readonly lowest: Size,
  pub readonly open_bits: Size,
}
  // It's within the machine's addresses, and no open bit is set.
  claim @open_bits <= @shape.address_bits() and @lowest < 1 << @shape.address_bits()
  claim @lowest % (1 << @open_bits) == 0

// Whether the address begins with the bits that have been typed.
pub spec fn Prefix.begins(self, address: Size) -> Bool {
  address >> @open_bits == @lowest >> @open_bits
}

pub table Radix | digit_bits: Int {
  hex           | 4
  binary        | 1
}

pub fn Prefix.empty(shape: Shape) -> Prefix {
  claim result.shape == shape and result.open_bits == shape.address_bits()

  Prefix { shape, lowest: 0, open_bits: shape.address_bits() }
}

pub fn Prefix.of_route(shape: Shape, route: [Size]) -> Prefix {
  var prefix = Prefix.empty(shape)

  // allow(slow-guard): the check loops over at most four levels.
  for index in route { prefix.choose(index) }
  prefix
}

pub fn Prefix.highest(self) -> Size { @lowest + (1 << @open_bits) - 1 }

pub fn Prefix.is_complete(self) -> Bool { @open_bits == 0 }

// The bit at this position, if it has been typed.
pub fn Prefix.bit(self, position: Size) -> Int? {
  if position < @open_bits { none } else { (@lowest >> position) % 2 }
}

// The indexes of the levels whose bits have all been typed.
pub fn Prefix.route(self) -> Route {
  claim result.size <= @shape.depth()
  claim every level in 0..@shape.depth() {
    (level < result.size) == (@shape.low_bit(level) >= @open_bits)
  }

  // They're the indexes of every address that begins with these bits.
  claim every address: Size {
    if @begins(address) {
      every level, index in result { index == @shape.index(address, level) }
    }
  } by {
    indexes_agree(@shape, address, @lowest, @open_bits)
  }

  var route = Route()
  for level in 0..@shape.depth() {
    invariant route.size <= level
    invariant every above in 0..level {
      (above < route.size) == (@shape.low_bit(above) >= @open_bits)
    }

    invariant every above, index in route { index == @shape.index(@lowest, above) }

    if @shape.low_bit(level) >= @open_bits { route.push(@shape.index(@lowest, level)) }
  }

  route
}

// The first and the last entry that the address could still choose at this level.
pub fn Prefix.candidates(self, level: Size) -> (Size, Size) {
  (@shape.index(@lowest, level), @shape.index(@highest(), level))
}

// Forgets the lowest bits, so that this many are open.
fn Prefix.reopen(edit self, open_bits: Int) {
  require open_bits >= 0

  claim @shape == old @shape and @open_bits == min(open_bits, @shape.address_bits())
  claim @begins(old @lowest)

  @open_bits = min(open_bits, @shape.address_bits())
  @lowest = (@lowest >> @open_bits) << @open_bits
}

// Forgets this level's bits, and all that follow.
pub fn Prefix.reopen_level(edit self, level: Size) { @reopen(@shape.end_bit(level)) }

// Sets all the bits of the first level that isn't decided yet.
pub fn Prefix.choose(edit self, index: Size) {
  require index < @shape.table_size(@route().size)

  spec chosen = (old self).route().size
  claim @shape == old @shape and @open_bits == @shape.low_bit(chosen)
  claim @shape.index(@lowest, chosen) == index
  claim @lowest >> @shape.end_bit(chosen) == old @lowest >> @shape.end_bit(chosen)

  level = @route().size
  @reopen_level(level)
  proof field_is_added(@lowest, index, @shape.low_bit(level), @open_bits)
  proof higher_bits_agree(@lowest + (index << @shape.low_bit(level)), @lowest, @open_bits)
  @open_bits = @shape.low_bit(level)
  @lowest += index << @open_bits
}

// Types the next digit. If some of its bits were already set, by choosing an entry or in binary, it
// replaces them. Returns false if the address has no room for it: when it's complete, or when it's
// too short for all four bits of a first hex digit.
pub fn Prefix.type_digit(edit self, radix: Radix, digit: Size) -> Bool {
  // The digit goes in the highest position that has an open bit, after the digits above it.
  spec base = 1 << radix.digit_bits
  spec below = max(old @open_bits - 1, 0) / radix.digit_bits * radix.digit_bits
  claim result
    == (old @open_bits > 0 and digit < base and digit << below < 1 << @shape.address_bits())
  claim if result {
    @open_bits == below and @lowest >> below == (old @lowest >> below) / base * base + digit
  }

  claim @shape == old @shape and (result or self == old self)

  if @is_complete() { return false }
  low_bit = (@open_bits - 1) / radix.digit_bits * radix.digit_bits
  end_bit = min(low_bit + radix.digit_bits, @shape.address_bits())
  if digit >= 1 << (end_bit - low_bit) { return false }

  spec above = @lowest >> end_bit
  prove (@lowest >> low_bit) / base == above by {
    shifts_add_up(@lowest, low_bit, radix.digit_bits)
  }

  @reopen(end_bit)
  proof field_is_added(@lowest, digit, low_bit, end_bit)
  proof higher_bits_agree(@lowest + (digit << low_bit), @lowest, end_bit)
  @open_bits = low_bit
  @lowest += digit << low_bit
  prove @lowest >> low_bit == above * base + digit
  true
}

// Erases the last digit, or as much of it as is set.
pub fn Prefix.erase_digit(edit self, radix: Radix) {
  claim @shape == old @shape and @begins(old @lowest)
  claim @open_bits > old @open_bits or @open_bits == @shape.address_bits()

  @reopen((@open_bits / radix.digit_bits + 1) * radix.digit_bits)
}

// The hex digit at this position, counted from the last. It's ? if only some of its bits are set.
pub fn Prefix.hex_digit(self, position: Size) -> Text {
  low_bit = position * 4
  if @open_bits <= low_bit { return ((@lowest >> low_bit) % 16).hex(1) }
  if @open_bits < min(low_bit + 4, @shape.address_bits()) { "?" } else { "_" }
}

pub fn Prefix.text(self) -> Text {
  var text = "0x"
  for position in reverse 0..@shape.address_bits().ceil_div(4) { text.add(@hex_digit(position)) }
  text
}
