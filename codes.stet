// Writes and reads numbers in Exp-Golomb codes, which give small numbers few bits.
//
// The code of `n` at order `k` is `n + 2^k` in binary, after one 0 for each bit that it has beyond
// `k + 1`. So at order 0, the numbers 0, 1, 2 and 3 are 1, 010, 011 and 00100. A signed number is
// first folded, so that 0, 1, -1, 2, -2… become 0, 1, 2, 3, 4… Bits fill a byte from its top.

import cursor/bits { bit_at }
import ./bit_lists { binary, bits_of, zeros }

part proofs/codes

// Why bytes couldn't be read as a log.
pub type Damaged = unknown_format | truncated | impossible_value | wrong_checksum

Damaged is Shown {
  fn text(self) -> Text {
    match self {
      :unknown_format => "these bytes aren't a soil moisture log"
      :truncated => "the log is cut short"
      :impossible_value => "the log has a value that no logger writes"
      :wrong_checksum => "the log doesn't match its checksum"
    }
  }
}

pub type Order = Int where 0 <= it <= 32
pub type Signed = Int where -(1 << 31) < it < 1 << 31

const max_code_bits = 65
pub const writer_bits = 576

pub spec fn unary(count: Int) -> [Int] {
  opaque

  claim result.size == max(count, 0) + 1

  zeros(count) + [1]
}

pub spec fn number_bits(number: u32, order: Order) -> [Int] {
  opaque

  claim 1 <= result.size <= max_code_bits

  width = code_width(number, order) - 1
  unary(width - order) + binary(number + (1 << order) - (1 << width), width)
}

pub spec fn signed_bits(number: Signed, order: Order) -> [Int] { number_bits(fold(number), order) }

// Collects a few codes on the stack, so that their size is known before any of them is stored.
// Its 8 spare bytes let every write be a single 64-bit store.
pub type Writer { buffer: [u8; writer_bits / 8 + 8], pub readonly position: Int }
  where 0 <= position <= writer_bits
  claim every at in @position..8 * @buffer.size { bit_at(@buffer, at) == 0 }

pub spec fn Writer.written(self) -> [Int] { bits_of(@buffer)[..@position] }

// Starts with the top `used` bits of `byte`, to carry on from a byte that's partly filled.
pub fn Writer.new(byte: u8, used: Int) -> Writer {
  require 0 <= used < 8
  claim result.position == used and result.written() == bits_of([byte])[..used]

  var writer = Writer { buffer: [0; writer_bits / 8 + 8], position: used }
  writer.buffer[0] = byte & ~(u8(0xff) >> used)
  writer
}

// Returns what has been written, padded with zeros to a whole byte.
pub fn Writer.bytes(self) -> [u8] {
  claim result.size == (@position + 7) / 8
  claim bits_of(result) == @written() + zeros(8 * result.size - @position)

  @buffer[..(@position + 7) / 8]
}

// Writes the lowest `width` bits of `value`.
pub fn Writer.put(edit self, value: u64, width: Int) {
  require 1 <= width <= 56, @position + width <= writer_bits
  claim @position == old @position + width
  claim @written() == (old self).written() + binary(value, width)

  at = @position / 8
  spec before = @buffer
  @buffer.store_be64(at, @buffer.load_be64(at) | ((value <<% (64 - width)) >> (@position % 8)))
  proof stored_word_adds_bits(before, @buffer, @position, value, width)
  @position += width
}

pub fn Writer.put_number(edit self, number: u32, order: Order) {
  require @position + max_code_bits <= writer_bits
  claim old @position < @position <= old @position + max_code_bits
  claim @written() == (old self).written() + number_bits(number, order)

  width = code_width(number, order)
  @position += width - 1 - order
  prove @written() == (old self).written() + zeros(width - 1 - order)
  proof starts_with_one(number + (1 << order), width - 1)
  @put(u64(number) + (u64(1) << order), width)
}

pub fn Writer.put_signed(edit self, number: Signed, order: Order) {
  require @position + max_code_bits <= writer_bits
  claim old @position < @position <= old @position + max_code_bits
  claim @written() == (old self).written() + signed_bits(number, order)

  @put_number(fold(number), order)
}

// Returns how many bits `put_signed` would write.
pub fn signed_size(number: Signed, order: Order) -> Int {
  claim 1 <= result <= max_code_bits
  claim result == signed_bits(number, order).size

  2 * code_width(fold(number), order) - 1 - order
}

// Returns the size of a code without its leading zeros.
fn code_width(number: u32, order: Order) -> Int {
  claim order < result <= 33
  claim 1 << (result - 1) <= number + (1 << order) < 1 << result

  (u64(number) + (u64(1) << order)).bit_width()
}

fn fold(number: Signed) -> u32 {
  claim unfold_sign(result) == number

  u32(if number > 0 { 2 * number - 1 } else { -2 * number })
}

fn unfold_sign(folded: u32) -> Int {
  if folded % 2 == 1 { Int(folded / 2) + 1 } else { -Int(folded / 2) }
}

pub type Reader { input: bits.Reader }

pub fn Reader.new(bytes: [u8]) -> Reader { Reader { input: bits.reader(bytes) } }

// Returns how many bits have been read.
pub fn Reader.position(self) -> Int { @input.position }

pub spec fn Reader.bit_count(self) -> Int { @input.position + @input.remaining() }

pub fn Reader.bytes_read(self) -> [u8] { @input.bytes_read() }

// Moves past the zeros that fill the rest of a byte, unless it's at the start of one.
pub fn Reader.skip_padding(edit self) fails Damaged {
  if @input.align() != 0 { fail :impossible_value }
}

pub fn Reader.get(edit self, width: Int) -> u32 fails Damaged {
  require 0 <= width <= 32

  u32(@input.unsigned(width) catch _ { fail :truncated })
}

// Counts the zeros before the next 1, and moves past them all.
pub fn Reader.get_zeros(edit self) -> Int fails Damaged {
  @input.unary() catch _ { fail :truncated }
}

pub fn Reader.get_number(edit self, order: Order) -> u32 fails Damaged {
  zeros = @get_zeros()
  if zeros > 32 - order { fail :impossible_value }
  width = zeros + order
  u32.of((1 << width) + Int(@get(width)) - (1 << order)) else fail :impossible_value
}

pub fn Reader.get_signed(edit self, order: Order) -> Signed fails Damaged {
  Signed.of(unfold_sign(@get_number(order))) else fail :impossible_value
}
