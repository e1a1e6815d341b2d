// How a machine divides a virtual address: an index for each level of tables, and then an offset
// into the page. Level 0 is the top table, which the highest bits index.

// These limits cover the textbook machines, from 32-bit x86 (10 + 10 + 12) to x86-64 (four levels
// of 9, and 12), and keep every level on the screen at once.
pub type IndexBits = Int where 1 <= it <= 10
pub type OffsetBits = Int where 1 <= it <= 16
pub type Levels = List<IndexBits> where 2 <= it.size <= 4

// The index that's chosen in each table, from the top one down. It may stop short of the last.
pub type Route = List<Size>

pub data Shape { levels: Levels, offset_bits: OffsetBits }

pub fn Shape.depth(self) -> Size { @levels.size }

pub fn Shape.page_bytes(self) -> Size { 1 << @offset_bits }

pub fn Shape.table_size(self, level: Size) -> Size { 1 << @levels[level] }

// Whether the route chooses an entry that exists, in every level's table.
pub fn Shape.is_whole_route(self, route: [Size]) -> Bool {
  route.size == @depth() and every level in 0..route.size { route[level] < @table_size(level) }
}

pub fn Shape.widest_index(self) -> IndexBits { @levels.max() else panic("a shape has levels") }

// The position of the lowest bit of this level's index, where bit 0 is the address's last.
pub fn Shape.low_bit(self, level: Size) -> Size { @offset_bits + @levels[level + 1..].sum() }

// The position just above the highest bit of this level's index.
pub fn Shape.end_bit(self, level: Size) -> Size { @low_bit(level) + @levels[level] }

pub fn Shape.address_bits(self) -> Size { @end_bit(0) }

pub fn Shape.index(self, address: Size, level: Size) -> Size {
  (address >> @low_bit(level)) % @table_size(level)
}

pub fn Shape.offset(self, address: Size) -> Size { address % @page_bytes() }

pub fn Shape.route(self, address: Size) -> Route {
  claim result.size == @depth()

  List.filled_by(@depth(), level => @index(address, level))
}

// The lowest address that takes this route.
pub fn Shape.address(self, route: [Size]) -> Size {
  var address = 0
  for level, index in route { address += index << @low_bit(level) }
  address
}

pub fn Shape.physical_address(self, page: Size, address: Size) -> Size {
  page * @page_bytes() + @offset(address)
}

// A virtual address as it's shown and typed, with all of its digits.
pub fn Shape.address_text(self, address: Size) -> Text {
  "0x{address.hex(@address_bits().ceil_div(4))}"
}

// The bits above a level's index, followed by that index, are all the bits down to its lowest.
proof fn index_is_next_bits(address: Size, low_bit: Size, bits: IndexBits) {
  require low_bit <= 46

  claim address >> low_bit
    == (address >> (low_bit + bits)) * (1 << bits) + (address >> low_bit) % (1 << bits)
}

// No bit is ignored: two addresses that choose the same entries and offset are the same address.
pub proof fn addresses_differ(shape: Shape, a: Size, b: Size) {
  require a < 1 << shape.address_bits(), b < 1 << shape.address_bits()
  require every level in 0..shape.depth() { shape.index(a, level) == shape.index(b, level) }
  require shape.offset(a) == shape.offset(b)

  claim a == b

  agree_down_to(shape, a, b, shape.depth() - 1)
}

proof fn agree_down_to(shape: Shape, a: Size, b: Size, last: Size) {
  require last < shape.depth(), a < 1 << shape.address_bits(), b < 1 << shape.address_bits()
  require every level in 0..shape.depth() { shape.index(a, level) == shape.index(b, level) }

  claim a >> shape.low_bit(last) == b >> shape.low_bit(last)

  if last > 0 { agree_down_to(shape, a, b, last - 1) }
  prove a >> shape.end_bit(last) == b >> shape.end_bit(last)
  index_is_next_bits(a, shape.low_bit(last), shape.levels[last])
  index_is_next_bits(b, shape.low_bit(last), shape.levels[last])
}
