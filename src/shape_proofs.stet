// The lemmas behind the claims about how an address divides.
part of shape

// The bits above a level's index, followed by that index, are all the bits down to its lowest.
proof fn index_is_next_bits(address: Size, low_bit: Size, bits: IndexBits) {
  require low_bit <= 46

  claim address >> low_bit
    == (address >> (low_bit + bits)) * (1 << bits) + (address >> low_bit) % (1 << bits)
}

// The start of an address's route spells its bits, down to the last of those levels.
proof fn indexes_spell(shape: Shape, address: Size, route: [Size]) {
  require address < 1 << shape.address_bits(), 1 <= route.size <= shape.depth()
  require every level in 0..route.size { route[level] == shape.index(address, level) }

  claim shape.spelled(route) == address >> shape.low_bit(route.size - 1)

  last = route.size - 1
  if last > 0 { indexes_spell(shape, address, route[..last]) }
  prove shape.spelled(route[..last]) == address >> shape.end_bit(last)
  index_is_next_bits(address, shape.low_bit(last), shape.levels[last])
}

// Whether adding an index to an address chooses that entry, and keeps those above it.
spec fn Shape.takes_entry(self, address: Int, level: Size, index: Int) -> Bool {
  sum = address + (index << @low_bit(level))
  0 <= address
    and 0 <= sum < 1 << @address_bits()
    and sum % (1 << @low_bit(level)) == 0
    and @index(sum, level) == index
    and every above in 0..level { @index(sum, above) == @index(address, above) }
}

proof fn entry_is_added(shape: Shape, address: Size, level: Size, index: Size) {
  require level < shape.depth(), index < shape.table_size(level)
  require address < 1 << shape.address_bits(), address % (1 << shape.end_bit(level)) == 0

  claim shape.takes_entry(address, level, index)

  field_is_added(address, index, shape.low_bit(level), shape.end_bit(level))
  higher_bits_agree(address + (index << shape.low_bit(level)), address, shape.end_bit(level))
  indexes_agree(shape, address + (index << shape.low_bit(level)), address, shape.end_bit(level))
  prove every above in 0..level { shape.low_bit(above) >= shape.end_bit(level) }
}

// Addresses that agree from a bit up choose the same entries at the levels that those bits index.
pub proof fn indexes_agree(shape: Shape, a: Size, b: Size, bit: Size) {
  require bit <= 56, a >> bit == b >> bit

  claim every level in 0..shape.depth() {
    shape.low_bit(level) < bit or shape.index(a, level) == shape.index(b, level)
  }

  higher_bits_agree(a, b, bit)
}

// No bit is ignored: two addresses that choose the same entries and offset are the same address.
pub proof fn addresses_differ(shape: Shape, a: Size, b: Size) {
  require a < 1 << shape.address_bits(), b < 1 << shape.address_bits()
  require every level in 0..shape.depth() { shape.index(a, level) == shape.index(b, level) }
  require shape.offset(a) == shape.offset(b)

  claim a == b

  agree_down_to(shape, a, b, shape.depth() - 1)
}

proof fn agree_down_to(shape: Shape, a: Size, b: Size, last: Size) {
  require last < shape.depth(), a < 1 << shape.address_bits(), b < 1 << shape.address_bits()
  require every level in 0..shape.depth() { shape.index(a, level) == shape.index(b, level) }

  claim a >> shape.low_bit(last) == b >> shape.low_bit(last)

  if last > 0 { agree_down_to(shape, a, b, last - 1) }
  prove a >> shape.end_bit(last) == b >> shape.end_bit(last)
  index_is_next_bits(a, shape.low_bit(last), shape.levels[last])
  index_is_next_bits(b, shape.low_bit(last), shape.levels[last])
}
