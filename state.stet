// A recorder's working state, which is all that it knows and its log doesn't. Numbers have their
// highest byte first.
//
//   1 byte    0xe1, which names this format
//   4 bytes   the time of the last reading, or 0 if there's none
//   1 byte    1 if the log is full, plus 2 if it has a reading
//   12 bytes  what has been learned of the wobble
//   41 bytes  the open curve's candidates, or zeros if there's no curve
//   4 bytes   the CRC-32 of the log's bytes, followed by all that's above
//
// The log has the time and the flags too. They make sure that a state from earlier or later in the
// same log is refused, which is the likeliest mix-up.
//
// The checksum is wider than a log's, since much damage to a log also breaks its entries, while
// almost any bytes make believable candidates.

import crc
import ./fit { Fit }
import ./layout { Contents }
import ./recorder { Recorder }
import ./wobble { Learner }

const format_id = 0xe1
const learner_at = 6
const fit_at = learner_at + wobble.saved_size
const checksum_at = fit_at + fit.saved_size
pub const size = checksum_at + 4

pub data BadState {}

BadState is Shown {
  fn text(self) -> Text { "the state is damaged, or was saved with another log" }
}

// Whether the bytes start with a whole state, for the log that has these bytes and says this.
pub spec fn is_for(bytes: [u8], log: [u8], contents: Contents) -> Bool {
  size <= bytes.size
    and bytes.load_be32(1) == (contents.curves.last()?.end else 0)
    and bytes[5] == Int(contents.ending.is_full) + 2 * Int(contents.curves.size > 0)
    and bytes.load_be32(checksum_at) == crc.crc32_of(crc.crc32_of(0, log), bytes[..checksum_at])
}

// Two states for the same log can't differ in just one byte.
pub proof fn changed_byte_shows(
  bytes: [u8],
  log: [u8],
  a: Contents,
  b: Contents,
  at: Int,
  byte: u8,
) {
  require 0 <= at < size, is_for(bytes, log, a), is_for(bytes.with_item_at(at, byte), log, b)
  claim byte == bytes[at]

  if at < checksum_at {
    crc.crc32_shows_change(crc.crc32_of(0, log), bytes[..checksum_at], at, byte)
  }
}

// `log` is the recorder's whole log.
pub fn write(recorder: Recorder, log: [u8]) -> [u8; size] {
  claim is_for(result, log, recorder.contents())
  claim result[learner_at..fit_at] == recorder.learner.saved()
  claim if recorder.open is some(open) { result[fit_at..checksum_at] == open.saved() }

  var bytes = [u8(0); size]
  bytes[0] = format_id
  bytes[5] = u8(Int(recorder.is_full) + 2 * Int(recorder.open is not none))
  bytes[learner_at..fit_at].copy_from(recorder.learner.saved())
  if recorder.open is some(open) {
    bytes.store_be32(1, open.expected.end)
    bytes[fit_at..checksum_at].copy_from(open.saved())
  }

  bytes.store_be32(checksum_at, crc.crc32(crc.crc32(0, log), bytes[..checksum_at]))
  bytes
}

// Gives a recorder that was resumed from `log` the rest of what it knew.
pub fn read(resumed: Recorder, log: [u8], bytes: [u8]) -> Recorder fails BadState {
  claim if succeeds { result.size() == resumed.size() }
  claim if succeeds {
    result.contents() == resumed.contents() and is_for(bytes, log, resumed.contents())
  }

  claim every buffer: [u8] {
    if succeeds and resumed.is_in(buffer) { result.is_in(buffer) }
  }

  claim every saved: Recorder {
    if saved.contents() == resumed.contents() and write(saved, log).is_prefix_of(bytes) {
      succeeds and result.is_like(saved)
    }
  }

  if bytes.size < size { fail BadState {} }

  learner = Learner.from_saved(bytes[learner_at..fit_at]) else fail BadState {}
  var open: Fit? = none
  if resumed.open is some(only) {
    open = Fit.from_saved(only.curve(), bytes[fit_at..checksum_at]) else fail BadState {}
  }

  // Writing it again checks every other byte.
  recorder = resumed.with_work(open, learner)
  prove every saved: Recorder {
    if write(saved, log).is_prefix_of(bytes) { learner == saved.learner }
  }

  prove every saved: Recorder {
    if saved.contents() == resumed.contents() { saved.open_curve() == resumed.open_curve() }
  }

  if write(recorder, log) != bytes[..size] { fail BadState {} }
  recorder
}
