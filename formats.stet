// A log's first byte is the id of its format. There are three:
//
//   first  has no size and no soak step. It's still read, but never written.
//   plain  has the first format's body, after the log's size.
//   soak   is for a log with a soak step. It has the log's size, and more in its body.
//
// frame.stet has what comes before the body, and layout.stet the body.

import ./checksum
import ./settings { Settings }

// Any two ids differ in two bits, so one flipped bit can't turn one into another.
pub const first_id = 0xd1
pub const plain_id = 0xd2
pub const soak_id = 0xd4

pub spec fn is_an_id(byte: u8) -> Bool { byte == first_id or byte == plain_id or byte == soak_id }

// Returns the id that a log with these settings is written with.
pub fn id_for(settings: Settings) -> Int {
  if settings.has_soak_step() { soak_id } else { plain_id }
}

const checksum_of_first_id: u16 = checksum.extended(checksum.initial, [first_id])
const checksum_of_soak_id: u16 = checksum.extended(checksum.initial, [soak_id])

// Returns the value that a body's checksum starts from. The first format's checksum covered its id,
// and the plain format has the same body, so it starts from that id and not its own. The soak
// format starts from its own, so a log with the wrong id has the wrong checksum.
pub fn checksum_seed(settings: Settings) -> u16 {
  if settings.has_soak_step() { checksum_of_soak_id } else { checksum_of_first_id }
}
