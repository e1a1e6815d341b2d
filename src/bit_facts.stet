// Lemmas about the bits of an address, for the proofs about shapes and prefixes.

// Adding a field into bits that were clear sets those bits, and leaves the higher ones alone.
pub proof fn field_is_added(base: Int, field: Int, low_bit: Int, end_bit: Int) {
  require 0 <= low_bit <= end_bit <= 56, base >= 0, base % (1 << end_bit) == 0
  require 0 <= field < 1 << (end_bit - low_bit)

  spec sum = base + (field << low_bit)
  claim sum >> end_bit == base >> end_bit
  claim sum >> low_bit == (base >> end_bit) * (1 << (end_bit - low_bit)) + field
  claim (sum >> low_bit) % (1 << (end_bit - low_bit)) == field
  claim sum % (1 << low_bit) == 0
}

// Numbers that agree from one bit up also agree from any higher bit up.
pub proof fn higher_bits_agree(a: Int, b: Int, low_bit: Int) {
  require a >= 0, b >= 0, 0 <= low_bit <= 56, a >> low_bit == b >> low_bit

  claim every bit in low_bit..=56 { a >> bit == b >> bit }
  claim every bit in low_bit..=56 { (a < 1 << bit) == (b < 1 << bit) }
}

proof fn low_bits_are_cleared(number: Int, bits: Int) {
  require number >= 0, 0 <= bits <= 56

  spec cleared = (number >> bits) << bits
  claim 0 <= cleared <= number and cleared % (1 << bits) == 0 and cleared >> bits == number >> bits
}

pub proof fn shifts_add_up(number: Int, first: Int, second: Int) {
  require number >= 0, 0 <= first <= 56, 0 <= second <= 4

  claim (number >> first) / (1 << second) == number >> (first + second)
}

// Bits that agree with an address above a digit agree through it, once that digit is typed.
pub proof fn digit_continues(typed: Int, address: Int, open_bits: Int, low_bit: Int, width: Int) {
  require typed >= 0, address >= 0, 1 <= width <= 4
  require 0 <= low_bit < open_bits <= min(low_bit + width, 56), low_bit + width <= 56
  require typed >> open_bits == address >> open_bits

  spec base = 1 << width
  spec digit = (address >> low_bit) % base
  claim (typed >> low_bit) / base * base + digit == address >> low_bit
  claim digit << low_bit <= address

  higher_bits_agree(typed, address, open_bits)
  shifts_add_up(typed, low_bit, width)
  shifts_add_up(address, low_bit, width)
  low_bits_are_cleared(address, low_bit)
}
