const teaching = Shape { levels: [3, 3, 3, 3], offset_bits: 12 }

test "a hex digit decides one level and narrows the next" {
  var prefix = Prefix.empty(teaching)
  expect prefix.text() == "0x______" and prefix.candidates(0) == (0, 7)

  expect prefix.type_digit(:hex, 0xb)
  expect prefix.text() == "0xb_____" and prefix.route() == [5] and prefix.candidates(1) == (4, 7)
  expect (prefix.lowest, prefix.highest()) == (0xb00000, 0xbfffff)
}

test "a hex digit replaces one that's partly set" {
  var prefix = Prefix.of_route(teaching, [5, 1])
  expect prefix.text() == "0xa?____"
  expect prefix.type_digit(:hex, 0xf) and prefix.text() == "0xaf____"

  prefix.erase_digit(:binary)
  prefix.erase_digit(:hex)
  expect prefix.text() == "0xa_____"
}

test "a digit that doesn't fit is refused" {
  var prefix = Prefix.empty(Shape { levels: [1, 1], offset_bits: 4 })
  expect not prefix.type_digit(:hex, 4) and not prefix.type_digit(:binary, 2)
  expect prefix.type_digit(:hex, 3) and prefix.type_digit(:hex, 15)
  expect not prefix.type_digit(:hex, 0) and prefix.text() == "0x3f"
}

test "typing narrows each level toward the address's entry, and erasing retraces it" (
  shape: Shape,
  bits: u64,
  radix: Radix,
) {
  address = Int(bits % (1 << shape.address_bits()))
  digits = address.to_radix(1 << radix.digit_bits, shape.address_bits().ceil_div(radix.digit_bits))
  var prefix = Prefix.empty(shape), earlier = List<Prefix>()
  for digit in digits.chars {
    earlier.push(prefix)
    expect prefix.type_digit(radix, digit.to_digit(16) else panic("not a digit"))
    for level, index in shape.route(address) {
      (first, last) = prefix.candidates(level)
      expect first <= index <= last
      expect (first == last) == (level < prefix.route().size)
    }
  }

  expect prefix.is_complete() and prefix.lowest == address
  expect prefix.route() == shape.route(address) and prefix.text() == shape.address_text(address)

  for _, expected in reverse earlier {
    prefix.erase_digit(radix)
    expect prefix == expected
  }
}
