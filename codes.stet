// Writes and reads numbers in Exp-Golomb codes, which give small numbers few bits.
//
// The code of `n` at order `k` is `n + 2^k` in binary, after one 0 for each bit that it has beyond
// `k + 1`. So at order 0, the numbers 0, 1, 2 and 3 are 1, 010, 011 and 00100. A signed number is
// first folded, so that 0, 1, -1, 2, -2… become 0, 1, 2, 3, 4… Bits fill a byte from its top.

import cursor/bits { bit_at }
import ./bit_lists { agree_until, binary, bits_of, has_bits, zeros }

part proofs/codes

// Why bytes couldn't be read as a log.
pub type Damaged = unknown_format | truncated | impossible_value | wrong_checksum

Damaged is Shown {
  fn text(self) -> Text {
    match self {
      :unknown_format => "these bytes aren't a soil moisture log"
      :truncated => "the log is cut short"
      :impossible_value => "the log has a value that no logger writes"
      :wrong_checksum => "the log doesn't match its checksum"
    }
  }
}

pub type Order = Int where 0 <= it <= 32
pub type Signed = Int where -(1 << 31) < it < 1 << 31

const max_code_bits = 65
pub const writer_bits = 800

pub spec fn unary(count: Int) -> [Int] {
  opaque

  claim result.size == max(count, 0) + 1 and result[result.size - 1] == 1
  claim every at in 0..count { result[at] == 0 }

  zeros(count) + [1]
}

pub spec fn number_bits(number: u32, order: Order) -> [Int] {
  opaque

  claim 1 <= result.size <= max_code_bits
  claim if order <= 8 and number < 1 << 16 { result.size <= 33 }
  claim if order <= 8 and number <= 3 << 20 { result.size <= 43 }

  width = code_width(number, order) - 1
  unary(width - order) + binary(number + (1 << order) - (1 << width), width)
}

pub spec fn signed_bits(number: Signed, order: Order) -> [Int] { number_bits(fold(number), order) }

// Collects a few codes on the stack, so that their size is known before any of them is stored.
// Its 8 spare bytes let every write be a single 64-bit store.
pub type Writer { buffer: [u8; writer_bits / 8 + 8], pub readonly position: Int }
  where 0 <= position <= writer_bits
  claim every at in @position..8 * @buffer.size { bit_at(@buffer, at) == 0 }

pub spec fn Writer.written(self) -> [Int] { bits_of(@buffer)[..@position] }

// Starts with the top `used` bits of `byte`, to carry on from a byte that's partly filled.
pub fn Writer.new(byte: u8, used: Int) -> Writer {
  require 0 <= used < 8
  claim result.position == used and result.written() == bits_of([byte])[..used]

  var writer = Writer { buffer: [0; writer_bits / 8 + 8], position: used }
  writer.buffer[0] = byte & ~(u8(0xff) >> used)
  writer
}

// Returns what has been written, padded with zeros to a whole byte.
pub fn Writer.bytes(self) -> [u8] {
  claim result.size == (@position + 7) / 8
  claim bits_of(result) == @written() + zeros(8 * result.size - @position)

  @buffer[..(@position + 7) / 8]
}

// Stores what has been written, which carries on from bit `start` of these bytes.
pub inline fn Writer.copy_to(self, edit bytes: [u8], start: Size) {
  spec used = start % 8
  require start / 8 + (@position + 7) / 8 <= bytes.size
  proved require used < @position and @written()[..used] == bits_of([bytes[start / 8]])[..used]
  claim bytes[..start / 8] == (old bytes)[..start / 8] and agree_until(old bytes, bytes, start)
  claim has_bits(bytes, start, @written()[used..] + zeros(padding_after(@position)))

  at = start / 8
  end = at + @bytes().size
  spec before = bytes
  bytes[at..end].copy_from(@bytes())
  proof bit_lists.bits_of_slice(before, at, at + 1)
}

// Writes the lowest `width` bits of `value`.
pub fn Writer.put(edit self, value: u64, width: Int) {
  require 1 <= width <= 56, @position + width <= writer_bits
  claim @position == old @position + width
  claim @written() == (old self).written() + binary(value, width)

  at = @position / 8
  spec before = @buffer
  @buffer.store_be64(at, @buffer.load_be64(at) | ((value <<% (64 - width)) >> (@position % 8)))
  proof stored_word_adds_bits(before, @buffer, @position, value, width)
  @position += width
}

pub fn Writer.put_flag(edit self, flag: Bool) {
  require @position < writer_bits
  claim @position == old @position + 1
  claim @written() == (old self).written() + [Int(flag)]

  @put(u64(Int(flag)), 1)
}

pub fn Writer.put_number(edit self, number: u32, order: Order) {
  require @position + max_code_bits <= writer_bits
  claim old @position < @position <= old @position + max_code_bits
  claim @written() == (old self).written() + number_bits(number, order)

  width = code_width(number, order)
  @position += width - 1 - order
  proof starts_with_one(number + (1 << order), width - 1)
  @put(u64(number) + (u64(1) << order), width)
}

pub fn Writer.put_signed(edit self, number: Signed, order: Order) {
  require @position + max_code_bits <= writer_bits
  claim old @position < @position <= old @position + max_code_bits
  claim @written() == (old self).written() + signed_bits(number, order)

  @put_number(fold(number), order)
}

// Returns how many bits `put_signed` would write.
pub fn signed_size(number: Signed, order: Order) -> Int {
  claim 1 <= result <= max_code_bits
  claim result == signed_bits(number, order).size

  2 * code_width(fold(number), order) - 1 - order
}

// Returns the size of a code without its leading zeros.
fn code_width(number: u32, order: Order) -> Int {
  claim order < result <= 33
  claim 1 << (result - 1) <= number + (1 << order) < 1 << result

  (u64(number) + (u64(1) << order)).bit_width()
}

fn fold(number: Signed) -> u32 {
  claim unfold_sign(result) == number

  u32(if number > 0 { 2 * number - 1 } else { -2 * number })
}

fn unfold_sign(folded: u32) -> Int {
  if folded % 2 == 1 { Int(folded / 2) + 1 } else { -Int(folded / 2) }
}

// Each call that reads a code claims two things. What it returns is what the bits spell, and if
// they spell something, it succeeds and returns that.
pub type Reader { pub readonly bytes: [u8], pub readonly position: Int }
  where 0 <= position <= 8 * bytes.size
  claim every method { @bytes == old @bytes }

pub fn Reader.new(bytes: [u8], position: Int = 0) -> Reader {
  require 0 <= position <= 8 * bytes.size

  Reader { bytes, position }
}

// Whether these bits come next.
pub spec fn Reader.is_at(self, part: [Int]) -> Bool { has_bits(@bytes, @position, part) }

// Whether this is `before`, after it has read just these bits.
pub spec fn Reader.has_read(self, before: Reader, part: [Int]) -> Bool {
  before.is_at(part) and @position == before.position + part.size
}

// Moves past the zeros that fill the rest of a byte, unless it's at the start of one.
pub fn Reader.skip_padding(edit self) fails Damaged {
  spec padding = zeros(padding_after(old @position))
  claim succeeds == (old self).is_at(padding)
  claim if succeeds { @has_read(old self, padding) }

  proof bit_lists.zero_is_zeros(padding.size)
  if @get(padding_after(@position)) != 0 { fail :impossible_value }
}

// Returns how many bits there are from `position` up to a whole byte.
pub fn padding_after(position: Int) -> Int { (8 - position.floor_mod(8)) % 8 }

pub fn Reader.get(edit self, width: Int) -> u32 fails Damaged {
  require 0 <= width <= 32
  claim succeeds == (width <= 8 * @bytes.size - old @position)
  claim if succeeds {
    result < 1 << width and @has_read(old self, binary(result, width))
  }

  claim every number in 0..1 << width {
    if (old self).is_at(binary(number, width)) { succeeds and result == number }
  }

  if width > 8 * @bytes.size - @position { fail :truncated }
  word = bits.peek_at(@bytes, @position)
  proof bits.top_bits_are_number(word, @bytes, @position, width)
  prove every number in 0..1 << width {
    @is_at(binary(number, width)) == (number == bits.number_at(@bytes, @position, width))
  } by {
    bit_lists.binary_spells(@bytes, @position, width, number)
  }

  @position += width
  u32((word >> 1) >> (63 - width))
}

pub fn Reader.get_flag(edit self) -> Bool fails Damaged {
  claim if succeeds { @has_read(old self, [Int(result)]) }
  claim every flag: Bool {
    if (old self).is_at([Int(flag)]) { succeeds and result == flag }
  }

  @get(1) == 1
}

// Counts the zeros before the next 1, and moves past them all.
pub fn Reader.get_zeros(edit self) -> Int fails Damaged {
  claim if succeeds { result >= 0 and @has_read(old self, unary(result)) }
  claim every count: Size {
    if (old self).is_at(unary(count)) { succeeds and result == count }
  }

  start = @position
  for at in start..8 * @bytes.size {
    if (@bytes[at / 8] >> (7 - at % 8)) % 2 == 1 {
      @position = at + 1
      return at - start
    }
  }

  fail :truncated
}

pub fn Reader.get_number(edit self, order: Order) -> u32 fails Damaged {
  claim if succeeds { @has_read(old self, number_bits(result, order)) }
  claim every number: u32 {
    if (old self).is_at(number_bits(number, order)) { succeeds and result == number }
  }

  count = @get_zeros()
  if count > 32 - order { fail :impossible_value }
  width = count + order
  u32.of((1 << width) + Int(@get(width)) - (1 << order)) else fail :impossible_value
}

pub fn Reader.get_signed(edit self, order: Order) -> Signed fails Damaged {
  claim if succeeds { @has_read(old self, signed_bits(result, order)) }
  claim every number: Signed {
    if (old self).is_at(signed_bits(number, order)) { succeeds and result == number }
  }

  Signed.of(unfold_sign(@get_number(order))) else fail :impossible_value
}
