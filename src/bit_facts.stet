// Lemmas about the bits of an address, for the proofs about shapes and prefixes.

// Adding a field into bits that were clear sets those bits, and leaves the higher ones alone.
pub proof fn field_is_added(base: Int, field: Int, low_bit: Int, end_bit: Int) {
  require 0 <= low_bit <= end_bit <= 56, base >= 0, base % (1 << end_bit) == 0
  require 0 <= field < 1 << (end_bit - low_bit)

  spec sum = base + (field << low_bit)
  claim sum >> end_bit == base >> end_bit
  claim sum >> low_bit == (base >> end_bit) * (1 << (end_bit - low_bit)) + field
  claim (sum >> low_bit) % (1 << (end_bit - low_bit)) == field
  claim sum % (1 << low_bit) == 0
}

// Numbers that agree from one bit up also agree from any higher bit up.
pub proof fn higher_bits_agree(a: Int, b: Int, low_bit: Int) {
  require a >= 0, b >= 0, 0 <= low_bit <= 56, a >> low_bit == b >> low_bit

  claim every bit in low_bit..=56 { a >> bit == b >> bit }
  claim every bit in low_bit..=56 { (a < 1 << bit) == (b < 1 << bit) }
}
