// CRC-16/CCITT-FALSE. It uses no table, to save a small device's memory.

pub const initial: u16 = 0xffff

// Returns the checksum of the bytes that gave `checksum`, followed by `bytes`.
pub fn extended(checksum: u16, bytes: [u8]) -> u16 {
  claim result == after(checksum, bytes)

  var sum = checksum
  for at, byte in bytes {
    invariant sum == after(checksum, bytes[..at])

    sum = with_byte(sum, byte)
  }

  sum
}

pub spec fn after(checksum: u16, bytes: [u8]) -> u16 {
  last = bytes.last() else return checksum
  with_byte(after(checksum, bytes[..bytes.size - 1]), last)
}

// Divides by x^16 + x^12 + x^5 + 1, eight bits at once.
fn with_byte(checksum: u16, byte: u8) -> u16 {
  top = (checksum >> 8) ^ u16(byte)
  quotient = top ^ (top >> 4)
  (checksum <<% 8) ^ (quotient <<% 12) ^ (quotient <<% 5) ^ quotient
}
