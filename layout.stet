// The body of a log, which follows its frame. Numbers have their highest byte first.
//
//   14 bytes  the settings: start and interval in 4 bytes each, then tolerance, watering threshold
//             and dry in 2 each
//   bits      the entries, which entries.stet describes
//   1 bit     whether the log is full, and then zeros up to a whole byte
//   2 bytes   the last reading, exactly, or 0 if there's none
//   2 bytes   the checksum of the byte 0xd1, followed by all that's above

import ./bed { Bed }
import ./checksum
import ./codes { Damaged, Reader, Writer }
import ./curve { Curve }
import ./entries
import ./settings { Interval, Settings }

pub const header_size = 14
pub const empty_size = header_size + 5

// The first format's checksum covered its id. Starting from that keeps one body for both formats.
const first_checksum: u16 = checksum.extended(checksum.initial, [0xd1])

// Returns the size in bytes of a body whose last entry ends at this bit.
pub fn size_after(entries_end: Size) -> Int { (entries_end + entries.end_bits + 1 + 7) / 8 + 4 }

pub fn write_header(edit buffer: [u8], settings: Settings) {
  require buffer.size >= header_size

  buffer.store_be32(0, settings.start)
  buffer.store_be32(4, settings.interval)
  buffer.store_be16(8, settings.tolerance)
  buffer.store_be16(10, settings.watering_threshold)
  buffer.store_be16(12, settings.dry)
}

fn read_header(edit reader: Reader) -> Settings fails Damaged {
  Settings {
    start: reader.get(32),
    interval: Interval.of(reader.get(32)) else fail :impossible_value,
    tolerance: u16(reader.get(16)),
    watering_threshold: u16(reader.get(16)),
    dry: u16(reader.get(16)),
  }
}

// What follows the entries.
pub data Ending {
  is_full: Bool,

  // A logger that restarts needs this to tell whether its next reading is a watering.
  last_moisture: u16,
}

// Whether a logger could have ended on this reading, after this curve.
fn Ending.suits(self, settings: Settings, last: Curve?) -> Bool {
  curve = last else return @last_moisture == 0
  (Int(curve.moisture_at(settings, curve.end)) - Int(@last_moisture)).abs() <= settings.tolerance
}

// The checksum of a buffer's first `size` bytes, which are never written again. Keeping it means
// that a reading takes no longer in a large log than in a small one.
pub data Prefix { size: Size = 0, checksum: u16 = first_checksum }

pub fn Prefix.grown_to(self, buffer: [u8], size: Size) -> Prefix {
  require @size <= size <= buffer.size

  Prefix { size, checksum: checksum.extended(@checksum, buffer[@size..size]) }
}

pub fn write_ending(edit buffer: [u8], prefix: Prefix, entries_end: Size, ending: Ending) {
  require prefix.size <= entries_end / 8, size_after(entries_end) <= buffer.size

  at = entries_end / 8
  var writer = Writer.new(buffer[at], entries_end % 8)
  entries.write_end(edit writer)
  writer.put(u64(Int(ending.is_full)), 1)
  end = at + writer.bytes().size
  buffer[at..end].copy_from(writer.bytes())
  buffer.store_be16(end, ending.last_moisture)
  buffer.store_be16(end + 2, prefix.grown_to(buffer, end + 2).checksum)
}

// The reader has to be just past the tag that ends the entries.
fn read_ending(edit reader: Reader) -> Ending fails Damaged {
  claim if succeeds {
    8 * ((old reader.position + 8) / 8 + 4) <= 8 * reader.bytes.size
  }

  is_full = reader.get(1) == 1
  reader.skip_padding()
  last_moisture = u16(reader.get(16))
  expected = checksum.extended(first_checksum, reader.bytes_read())
  if reader.get(16) != expected { fail :wrong_checksum }
  Ending { is_full, last_moisture }
}

// What one pass over a whole body finds.
pub type Outline {
  // Its bytes, without any that follow it.
  pub readonly body: [u8],

  pub readonly settings: Settings,

  // The last curve, where its entry is in bits, and what the bed had learned before it.
  pub readonly last: Curve?,
  pub readonly entry_start: Size,
  pub readonly entry_end: Size,
  pub readonly bed: Bed,

  pub readonly ending: Ending,
}
  claim @entry_start <= @entry_end
  claim empty_size <= @body.size == size_after(@entry_end)
  claim @bed.leads_to(@settings, @last)

// Checks each part of a body.
pub fn read(bytes: [u8]) -> Outline fails Damaged {
  claim if succeeds { result.body.size <= bytes.size }

  var reader = Reader.new(bytes)
  settings = read_header(edit reader)
  var last: Curve? = none
  var entry_start = reader.position, entry_end = reader.position
  var bed = Bed.new(), bed_before = Bed.new()
  while entries.read(edit reader, settings, bed) is some(curve) {
    invariant 8 * header_size <= entry_start <= entry_end == reader.position
      and reader.bytes == bytes

    (last, bed_before) = (curve, bed)
    (entry_start, entry_end) = (entry_end, reader.position)
    bed.learn(settings, curve)
  }

  ending = read_ending(edit reader)
  if not ending.suits(settings, last) { fail :impossible_value }
  body = bytes[..size_after(entry_end)]
  Outline { body, settings, last, entry_start, entry_end, bed: bed_before, ending }
}
