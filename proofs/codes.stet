part of codes

// Storing a word with a value in it, where there were only zeros, adds that value's bits.
proof fn stored_word_adds_bits(before: [u8], after: [u8], position: Int, value: u64, width: Int) {
  spec at = position / 8

  require 0 <= position, 1 <= width <= 56, at + 8 <= before.size, after.size == before.size
  require every k in position..8 * before.size { bit_at(before, k) == 0 }
  require after[..at] == before[..at], after[at + 8..] == before[at + 8..]
  require after.load_be64(at) == before.load_be64(at) | ((value <<% (64 - width)) >> (position % 8))

  claim bits_of(after)[..position + width] == bits_of(before)[..position] + binary(value, width)
  claim every k in position + width..8 * after.size { bit_at(after, k) == 0 }

  bit_lists.word_has_bits(before, at)
  bit_lists.binary_has_bits(value, width)
  prove every k in 0..8 * after.size {
    bit_at(after, k)
      == if position <= k < position + width {
        Int(has_bit(value, position + width - 1 - k))
      } else {
        bit_at(before, k)
      }
  } by {
    if 8 * at <= k < 8 * at + 64 {
      merged_bit(before.load_be64(at), value, width, position % 8, k - 8 * at)
    }
  }
}

proof fn merged_bit(word: u64, value: u64, width: Int, used: Int, k: Int) {
  require 1 <= width <= 56, 0 <= used < 8, 0 <= k < 64
  claim has_bit(word | ((value <<% (64 - width)) >> used), 63 - k)
    == (has_bit(word, 63 - k)
      or used <= k < used + width and has_bit(value, used + width - 1 - k)) by bits
}

proof fn starts_with_one(number: Int, width: Int) {
  require 0 <= width, 1 << width <= number < 2 << width
  decreases width
  claim binary(number, width + 1) == [1] + binary(number - (1 << width), width)

  if width > 0 { starts_with_one(number / 2, width - 1) }
}

pub proof fn unary_is_one(count: Size) { claim binary(1, count + 1) == unary(count) }
