const x86 = Shape { levels: [10, 10], offset_bits: 12 }
const uneven = Shape { levels: [2, 3, 1], offset_bits: 5 }

test "a 32-bit x86 address splits as the textbooks say" {
  expect x86.address_bits() == 32 and x86.page_bytes() == 4096
  expect x86.route(0x0804_8abc) == [32, 72] and x86.offset(0x0804_8abc) == 0xabc
  expect x86.physical_address(0x12, 0x0804_8abc) == 0x12abc
  expect x86.address_text(0x0804_8abc) == "0x08048abc"
}

test "levels may differ in size" {
  expect uneven.route(0b10_011_1_00110) == [2, 3, 1]
  expect (uneven.end_bit(1), uneven.low_bit(1)) == (9, 6)
  expect uneven.address([2, 3]) == 0b10_011_0_00000
  expect uneven.address_text(5) == "0x005"
}

test "the widest shape reaches its last address" {
  widest = Shape { levels: [10, 10, 10, 10], offset_bits: 16 }
  expect widest.route((1 << 56) - 1) == [1023, 1023, 1023, 1023]
  expect widest.address([1023, 1023, 1023, 1023]) == (1 << 56) - (1 << 16)
}

test "the indexes and the offset, written in a row, spell the address" (shape: Shape, bits: u64) {
  address = Int(bits % (1 << shape.address_bits()))
  route = shape.route(address)
  var spelled = ""
  for level, index in route { spelled.add(index.to_radix(2, shape.levels[level])) }
  spelled.add(shape.offset(address).to_radix(2, shape.offset_bits))

  expect spelled == address.to_radix(2, shape.address_bits())
  expect shape.address(route) + shape.offset(address) == address
}
