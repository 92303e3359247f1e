// Bytes and numbers as lists of bits, in which claims describe the format. None of this is
// compiled.

import cursor/bits { bit_at, number_at, word_matches }

// The bits of some bytes, from the top of each.
pub spec fn bits_of(bytes: [u8]) -> [Int] {
  opaque

  claim result.size == 8 * bytes.size
  claim every at in 0..result.size { result[at] == bit_at(bytes, at) }

  range_list(0, 8 * bytes.size).map(at => bit_at(bytes, at))
}

// Whether the bytes have this part, starting at bit `at`.
pub spec fn has_bits(bytes: [u8], at: Int, part: [Int]) -> Bool {
  0 <= at and at + part.size <= 8 * bytes.size and bits_of(bytes)[at..at + part.size] == part
}

pub proof fn has_both(bytes: [u8], at: Int, first: [Int], second: [Int]) {
  about has_bits(bytes, at, first + second)
  claim has_bits(bytes, at, first + second)
    == (has_bits(bytes, at, first) and has_bits(bytes, at + first.size, second))
}

// Whether two lists of bytes have the same bits, before bit `end`.
pub spec fn agree_until(a: [u8], b: [u8], end: Int) -> Bool {
  0 <= end <= 8 * min(a.size, b.size) and bits_of(a)[..end] == bits_of(b)[..end]
}

pub spec fn zeros(count: Int) -> [Int] {
  opaque

  claim result.size == max(count, 0)
  claim every at in 0..result.size { result[at] == 0 }

  range_list(0, count).map(_ => 0)
}

// The lowest `width` bits of a number, highest first.
pub spec fn binary(number: Int, width: Int) -> [Int] {
  decreases width
  claim result.size == max(width, 0)

  if width <= 0 { [] } else { binary(number / 2, width - 1) + [number % 2] }
}

pub proof fn zero_is_zeros(width: Int) { claim binary(0, width) == zeros(width) }

pub proof fn binary_has_bits(number: u64, width: Int) {
  require 0 <= width <= 64
  decreases width
  claim every at in 0..width {
    binary(number, width)[at] == Int(has_bit(number, width - 1 - at))
  }

  if width > 0 { binary_has_bits(number / 2, width - 1) }
}

// Some bits spell the number that's read from them, and no other.
pub proof fn binary_spells(bytes: [u8], at: Int, width: Int, number: Int) {
  require 0 <= at, 0 <= width, at + width <= 8 * bytes.size, 0 <= number < 1 << width
  decreases width
  claim (bits_of(bytes)[at..at + width] == binary(number, width))
    == (number == number_at(bytes, at, width))

  if width > 0 { binary_spells(bytes, at, width - 1, number / 2) }
}

pub proof fn word_has_bits(bytes: [u8], at: Int) {
  require 0 <= at, at + 8 <= bytes.size
  claim word_matches(bytes.load_be64(at), bytes, 8 * at, 64)
}

pub proof fn bits_of_slice(bytes: [u8], from: Int, to: Int) {
  require 0 <= from <= to <= bytes.size
  claim bits_of(bytes[from..to]) == bits_of(bytes)[8 * from..8 * to]
}

pub proof fn same_bytes_agree(before: [u8], after: [u8], size: Int) {
  require 0 <= size <= min(before.size, after.size), before[..size] == after[..size]
  claim agree_until(before, after, 8 * size)
}

pub proof fn same_bits_make_a_byte(a: [u8], b: [u8], at: Int) {
  require 0 <= at < min(a.size, b.size)
  require every bit in 8 * at..8 * at + 8 { bit_at(a, bit) == bit_at(b, bit) }
  claim a[at] == b[at]

  prove every bit in 0..8 { has_bit(a[at], bit) == has_bit(b[at], bit) } by {
    prove bit_at(a, 8 * at + 7 - bit) == bit_at(b, 8 * at + 7 - bit)
  }
}
