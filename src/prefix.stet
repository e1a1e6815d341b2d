// The start of an address: the bits that have been typed so far, from the highest down.
import ./shape { Route, Shape }

// It stands for every address from `lowest` to `highest()`, which differ in their `open_bits`.
pub type Prefix { shape: Shape, pub readonly lowest: Size, pub readonly open_bits: Size }

pub table Radix | digit_bits: Int {
  hex           | 4
  binary        | 1
}

pub fn Prefix.empty(shape: Shape) -> Prefix {
  Prefix { shape, lowest: 0, open_bits: shape.address_bits() }
}

pub fn Prefix.of_route(shape: Shape, route: [Size]) -> Prefix {
  var prefix = Prefix.empty(shape)
  for index in route { prefix.choose(index) }
  prefix
}

pub fn Prefix.highest(self) -> Size { @lowest + (1 << @open_bits) - 1 }

pub fn Prefix.is_complete(self) -> Bool { @open_bits == 0 }

// The bit at this position, if it has been typed.
pub fn Prefix.bit(self, position: Size) -> Int? {
  if position < @open_bits { none } else { (@lowest >> position) % 2 }
}

// The indexes of the levels whose bits have all been typed.
pub fn Prefix.route(self) -> Route {
  var route = Route()
  for level in 0..@shape.depth() {
    if @shape.low_bit(level) >= @open_bits { route.push(@shape.index(@lowest, level)) }
  }

  route
}

// The first and the last entry that the address could still choose at this level.
pub fn Prefix.candidates(self, level: Size) -> (Size, Size) {
  (@shape.index(@lowest, level), @shape.index(@highest(), level))
}

// Forgets the lowest bits, so that this many are open.
fn Prefix.reopen(edit self, open_bits: Int) {
  @open_bits = min(open_bits, @shape.address_bits())
  @lowest = (@lowest >> @open_bits) << @open_bits
}

// Forgets this level's bits, and all that follow.
pub fn Prefix.reopen_level(edit self, level: Size) { @reopen(@shape.end_bit(level)) }

// Sets all the bits of the first level that isn't decided yet.
pub fn Prefix.choose(edit self, index: Size) {
  level = @route().size
  @reopen_level(level)
  @open_bits = @shape.low_bit(level)
  @lowest += index << @open_bits
}

// Types the next digit. If some of its bits were already set, by choosing an entry or in binary, it
// replaces them. Returns false if the address has no room for it: when it's complete, or when it's
// too short for all four bits of a first hex digit.
pub fn Prefix.type_digit(edit self, radix: Radix, digit: Size) -> Bool {
  if @is_complete() { return false }
  low_bit = (@open_bits - 1) / radix.digit_bits * radix.digit_bits
  end_bit = min(low_bit + radix.digit_bits, @shape.address_bits())
  if digit >= 1 << (end_bit - low_bit) { return false }

  @reopen(end_bit)
  @open_bits = low_bit
  @lowest += digit << low_bit
  true
}

// Erases the last digit, or as much of it as is set.
pub fn Prefix.erase_digit(edit self, radix: Radix) {
  @reopen((@open_bits / radix.digit_bits + 1) * radix.digit_bits)
}

// The hex digit at this position, counted from the last. It's ? if only some of its bits are set.
pub fn Prefix.hex_digit(self, position: Size) -> Text {
  low_bit = position * 4
  if @open_bits <= low_bit { return ((@lowest >> low_bit) % 16).hex(1) }
  if @open_bits < min(low_bit + 4, @shape.address_bits()) { "?" } else { "_" }
}

pub fn Prefix.text(self) -> Text {
  var text = "0x"
  for position in reverse 0..@shape.address_bits().ceil_div(4) { text.add(@hex_digit(position)) }
  text
}
