// How a machine divides a virtual address: an index for each level of tables, and then an offset
// into the page. Level 0 is the top table, which the highest bits index.
part shape_proofs

import ./bit_facts { field_is_added, higher_bits_agree }

// These limits cover the textbook machines, from 32-bit x86 (10 + 10 + 12) to x86-64 (four levels
// of 9, and 12), and keep every level on the screen at once.
pub type IndexBits = Int where 1 <= it <= 10
pub type OffsetBits = Int where 1 <= it <= 16
pub type Levels = List<IndexBits> where 2 <= it.size <= 4
pub type AddressBits = Int where 0 <= it <= 56  // the most that those add up to

// The index that's chosen in each table, from the top one down. It may stop short of the last.
pub type Route = List<Size>

pub data Shape { levels: Levels, offset_bits: OffsetBits }

pub fn Shape.depth(self) -> Size { @levels.size }

pub fn Shape.page_bytes(self) -> Size { 1 << @offset_bits }

pub fn Shape.table_size(self, level: Size) -> Size { 1 << @levels[level] }

// Whether the route chooses an entry that exists, in every level's table.
pub fn Shape.is_whole_route(self, route: [Size]) -> Bool {
  route.size == @depth() and every level in 0..route.size { route[level] < @table_size(level) }
}

pub fn Shape.widest_index(self) -> IndexBits { @levels.max() else panic("a shape has levels") }

// The position of the lowest bit of this level's index, where bit 0 is the address's last.
pub fn Shape.low_bit(self, level: Size) -> Size { @offset_bits + @levels[level + 1..].sum() }

// The position just above the highest bit of this level's index.
pub fn Shape.end_bit(self, level: Size) -> Size { @low_bit(level) + @levels[level] }

pub fn Shape.address_bits(self) -> AddressBits {
  claim result == @levels.sum() + @offset_bits

  @end_bit(0)
}

// The number that a route's indexes spell when their bits are written in a row, top level first.
pub spec fn Shape.spelled(self, route: [Size]) -> Int {
  level = route.size - 1
  if level < 0 or level >= @levels.size { return 0 }
  @spelled(route[..level]) * (1 << @levels[level]) + route[level]
}

pub fn Shape.index(self, address: Size, level: Size) -> Size {
  (address >> @low_bit(level)) % @table_size(level)
}

pub fn Shape.offset(self, address: Size) -> Size {
  claim result == address % (1 << @offset_bits)

  address % @page_bytes()
}

pub fn Shape.route(self, address: Size) -> Route {
  claim @is_whole_route(result) and every level, index in result { index == @index(address, level) }

  // The indexes, followed by the offset, are the address's bits.
  claim if address < 1 << @address_bits() {
    @spelled(result) * (1 << @offset_bits) + @offset(address) == address
  }

  route = List.filled_by(@depth(), level => @index(address, level))
  prove if address < 1 << @address_bits() { @spelled(route) == address >> @offset_bits } by {
    indexes_spell(self, address, route)
  }

  route
}

// The lowest address that takes this route.
pub fn Shape.address(self, route: [Size]) -> Size {
  claim if @is_whole_route(route) {
    result < 1 << @address_bits()
      and @offset(result) == 0
      and every level, index in route { @index(result, level) == index }
  }

  var address = 0
  for level, index in route {
    invariant if @is_whole_route(route) {
      0 <= address < 1 << @address_bits()
        and address % (1 << (@offset_bits + @levels[level..].sum())) == 0
        and every above in 0..level { @index(address, above) == route[above] }
    }

    prove if @is_whole_route(route) { @takes_entry(address, level, index) } by {
      entry_is_added(self, address, level, index)
    }

    address += index << @low_bit(level)
  }

  address
}

pub fn Shape.physical_address(self, page: Size, address: Size) -> Size {
  // It's the page's start plus the offset, so it never leaves that page.
  claim result == page * (1 << @offset_bits) + address % (1 << @offset_bits)
  claim result >> @offset_bits == page

  page * @page_bytes() + @offset(address)
}

// A virtual address as it's shown and typed, with all of its digits.
pub fn Shape.address_text(self, address: Size) -> Text {
  "0x{address.hex(@address_bits().ceil_div(4))}"
}
