// CRC-16/CCITT-FALSE. It uses no table, to save a small device's memory.

pub const initial: u16 = 0xffff

// Returns the checksum of the bytes that gave `checksum`, followed by `bytes`.
pub fn extended(checksum: u16, bytes: [u8]) -> u16 {
  claim result == after(checksum, bytes)

  var sum = checksum
  for byte in bytes { sum = with_byte(sum, byte) }
  sum
}

pub spec fn after(checksum: u16, bytes: [u8]) -> u16 {
  last = bytes.last() else return checksum
  with_byte(after(checksum, bytes[..bytes.size - 1]), last)
}

pub proof fn changed_byte_shows(checksum: u16, a: [u8], b: [u8], at: Int) {
  require 0 <= at < a.size, a.size == b.size
  require every other in 0..a.size { other == at or a[other] == b[other] }
  decreases a.size
  claim (after(checksum, a) == after(checksum, b)) == (a[at] == b[at])

  last = a.size - 1
  step_keeps_a_difference(after(checksum, a[..last]), after(checksum, b[..last]), a[last], b[last])
  if at < last { changed_byte_shows(checksum, a[..last], b[..last], at) }
}

proof fn step_keeps_a_difference(a: u16, b: u16, byte_a: u8, byte_b: u8) {
  claim if byte_a != byte_b { with_byte(a, byte_a) != with_byte(a, byte_b) } by bits
  claim if a != b { with_byte(a, byte_a) != with_byte(b, byte_a) } by bits
}

// Divides by x^16 + x^12 + x^5 + 1, eight bits at once.
fn with_byte(checksum: u16, byte: u8) -> u16 {
  top = (checksum >> 8) ^ u16(byte)
  quotient = top ^ (top >> 4)
  (checksum <<% 8) ^ (quotient <<% 12) ^ (quotient <<% 5) ^ quotient
}
