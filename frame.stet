// A log is a frame and then a body.
//
//   1 byte   0xd2, which names this format
//   3 bytes  the size of the whole log, highest byte first
//   bytes    the body, which layout.stet describes
//
// A body shows where it ends, but damage can move that end, and so have other bytes taken for its
// checksum. The size rules that out. It needs no checksum itself, since the body has to end there.
//
// The first format had 0xd1 and then the body, with no size. It's still read, but never written.

import ./codes { Damaged }
import ./layout { Outline }

// The ids differ in two bits, so one flipped bit can't turn either into the other.
const format_id = 0xd2
const first_format_id = 0xd1

pub const body_start = 4
pub const max_log_size = (1 << 24) - 1

pub fn write(edit buffer: [u8], log_size: Int) {
  require buffer.size >= body_start, 0 <= log_size <= max_log_size

  buffer.store_be32(0, u32((format_id << 24) + log_size))
}

// Checks each part of a log.
pub fn read(bytes: [u8]) -> Outline fails Damaged {
  id = bytes.first() else fail :truncated
  if id == first_format_id { return layout.read(bytes[1..]) }
  if id != format_id { fail :unknown_format }

  log_size = Int(bytes.be32(0) else fail :truncated) % (1 << 24)
  if log_size > bytes.size { fail :truncated }
  outline = layout.read(bytes[body_start..])
  if body_start + outline.body.size != log_size { fail :impossible_value }
  outline
}
