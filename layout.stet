// The body of a log, which follows its frame. Numbers have their highest byte first.
//
//   14 bytes  the settings: start and interval in 4 bytes each, then tolerance, watering threshold
//             and dry in 2 each
//   2 bytes   in the soak format, the soak step
//   bits      the entries, which entries.stet describes
//   1 bit     whether the log is full, and then zeros up to a whole byte
//   bytes     in the soak format, the climb that climb.stet describes
//   2 bytes   the last reading, exactly, or 0 if there's none
//   2 bytes   the checksum of all that's above, starting from `formats.checksum_seed`

import ./bed { Bed }
import ./bit_lists { agree_until, has_bits, zeros }
import ./chain
import ./checksum
import ./climb { Climb }
import ./codes { Damaged, Reader, Writer }
import ./curve { Curve, Reading }
import ./entries
import ./formats { checksum_seed }
import ./settings { Interval, Settings }
import ./stored

part proofs/layout

const plain_header_size = 14
pub const empty_size = plain_header_size + 5

// How much larger a body is with a soak step.
pub const soak_step_size = 2 + climb.saved_size

pub fn header_size(has_soak_step: Bool) -> Int { plain_header_size + 2 * Int(has_soak_step) }

pub fn entries_start(settings: Settings) -> Int { 8 * header_size(settings.has_soak_step()) }

pub fn least_size(settings: Settings) -> Int {
  empty_size + if settings.has_soak_step() { soak_step_size } else { 0 }
}

// Returns the size in bytes of a body whose last entry ends at this bit.
pub fn size_after(settings: Settings, entries_end: Size) -> Int {
  (entries_end + entries.end_bits + 1 + 7) / 8 + climb_size(settings) + 4
}

fn climb_size(settings: Settings) -> Int {
  if settings.has_soak_step() { climb.saved_size } else { 0 }
}

// All that a body says.
pub spec data Contents { settings: Settings, curves: List<Curve>, ending: Ending }

// Whether the bytes start with a body that says this.
pub spec fn Contents.is_in(self, bytes: [u8]) -> Bool {
  has_entries(bytes, @settings, @curves)
    and has_ending(bytes, @settings, end_of(@settings, @curves), @ending)
    and @ends_well()
}

pub spec fn Contents.ends_well(self) -> Bool {
  @ending.suits(@settings, chain.bed_after(@settings, @curves))
}

// Whether this is what a log says after it has taken just these readings.
pub spec fn Contents.holds(self, taken: [Reading]) -> Bool {
  stored.stand_for(@settings, @curves, taken)
    and if taken.last() is some(last) { last.moisture == @ending.last_moisture } else { true }
    and if @curves.last() is some(curve) {
      @ending.climb.is_after(@settings, curve, taken) and every reading in taken {
        @ending.climb.slack.keeps(@settings, curve, @ending.last_moisture, reading)
      }
    } else {
      true
    }
}

pub spec fn Contents.size(self) -> Int {
  require chain.is_chain(@settings, @curves)

  body_size(@settings, end_of(@settings, @curves))
}

// Whether the bytes start with these settings, and then the entries of these curves.
pub spec fn has_entries(bytes: [u8], settings: Settings, curves: [Curve]) -> Bool {
  has_header(bytes, settings)
    and chain.is_chain(settings, curves)
    and has_bits(bytes, entries_start(settings), chain.bits_for(settings, curves))
}

// The same, with no other entry after them.
pub spec fn has_all_entries(bytes: [u8], settings: Settings, curves: [Curve]) -> Bool {
  has_entries(bytes, settings, curves)
    and has_bits(bytes, end_of(settings, curves), entries.ending_tag())
}

// The bit at which those entries end.
pub spec fn end_of(settings: Settings, curves: [Curve]) -> Int {
  require chain.is_chain(settings, curves)

  entries_start(settings) + chain.bits_for(settings, curves).size
}

pub spec fn body_size(settings: Settings, entries_end: Int) -> Int {
  (entries_end + entries.end_bits + 1 + 7) / 8 + climb_size(settings) + 4
}

spec fn has_header(bytes: [u8], settings: Settings) -> Bool {
  header_size(settings.has_soak_step()) <= bytes.size
    and bytes.load_be32(0) == settings.start
    and bytes.load_be32(4) == settings.interval
    and bytes.load_be16(8) == settings.tolerance
    and bytes.load_be16(10) == settings.watering_threshold
    and bytes.load_be16(12) == settings.dry
    and if settings.soak_step is some(step) { bytes.load_be16(14) == step } else { true }
}

pub spec fn has_ending(bytes: [u8], settings: Settings, entries_end: Int, ending: Ending) -> Bool {
  size = body_size(settings, entries_end)
  climb_at = size - 4 - climb_size(settings)
  padding = zeros(8 * climb_at - (entries_end + entries.end_bits + 1))
  has_bits(bytes, entries_end, entries.ending_tag() + [Int(ending.is_full)] + padding)
    and size <= bytes.size
    and ending.climb == climb_in(bytes[climb_at..size - 4])
    and bytes.load_be16(size - 4) == ending.last_moisture
    and bytes.load_be16(size - 2) == checksum.after(checksum_seed(settings), bytes[..size - 2])
}

// `saved` is empty if there's no soak step.
fn climb_in(saved: [u8]) -> Climb {
  if saved.size == climb.saved_size { Climb.from_saved(saved) } else { Climb {} }
}

pub fn write_header(edit buffer: [u8], settings: Settings) {
  require buffer.size >= header_size(settings.has_soak_step())
  claim has_header(buffer, settings)

  buffer.store_be32(0, settings.start)
  buffer.store_be32(4, settings.interval)
  buffer.store_be16(8, settings.tolerance)
  buffer.store_be16(10, settings.watering_threshold)
  buffer.store_be16(12, settings.dry)
  if settings.soak_step is some(step) { buffer.store_be16(14, step) }
}

fn read_header(bytes: [u8], has_soak_step: Bool) -> Settings fails Damaged {
  claim if succeeds {
    has_header(bytes, result) and result.has_soak_step() == has_soak_step
  }

  claim every settings: Settings {
    if has_header(bytes, settings) and settings.has_soak_step() == has_soak_step {
      succeeds and result == settings
    }
  }

  if bytes.size < header_size(has_soak_step) { fail :truncated }

  Settings {
    start: bytes.load_be32(0),
    interval: Interval.of(bytes.load_be32(4)) else fail :impossible_value,
    tolerance: bytes.load_be16(8),
    watering_threshold: bytes.load_be16(10),
    dry: bytes.load_be16(12),
    soak_step: if has_soak_step { bytes.load_be16(14) } else { none },
  }
}

// What follows the entries.
pub data Ending {
  is_full: Bool,

  // A logger that restarts needs this to tell whether its next reading is a watering.
  last_moisture: u16,

  climb: Climb = Climb {},
}

// Whether a logger could have ended on this reading, once the bed had learned from all its curves.
pub fn Ending.suits(self, settings: Settings, bed: Bed) -> Bool {
  if not @climb.suits(settings, bed, @last_moisture) { return false }
  curve = bed.last else return @last_moisture == 0
  (Int(curve.moisture_at(settings, curve.end)) - Int(@last_moisture)).abs() <= settings.tolerance
}

// The checksum of a buffer's first `size` bytes, which are never written again. Keeping it means
// that a reading takes no longer in a large log than in a small one.
pub data Prefix { size: Size, checksum: u16 }

pub fn Prefix.empty(settings: Settings) -> Prefix {
  Prefix { size: 0, checksum: checksum_seed(settings) }
}

pub spec fn Prefix.is_of(self, settings: Settings, buffer: [u8]) -> Bool {
  @size <= buffer.size and @checksum == checksum.after(checksum_seed(settings), buffer[..@size])
}

pub fn Prefix.grown_to(self, buffer: [u8], size: Size) -> Prefix {
  require @size <= size <= buffer.size
  claim result.size == size
  claim every settings: Settings {
    if @is_of(settings, buffer) { result.is_of(settings, buffer) }
  }

  Prefix { size, checksum: checksum.extended(@checksum, buffer[@size..size]) }
}

pub fn write_ending(
  edit buffer: [u8],
  settings: Settings,
  prefix: Prefix,
  entries_end: Size,
  ending: Ending,
) {
  require prefix.size <= entries_end / 8, size_after(settings, entries_end) <= buffer.size
  proved require prefix.is_of(settings, buffer)
    and (settings.has_soak_step() or ending.climb == Climb {})
  claim has_ending(buffer, settings, entries_end, ending)
  claim buffer[..entries_end / 8] == (old buffer)[..entries_end / 8]
  claim agree_until(old buffer, buffer, entries_end)

  var writer = Writer.new(buffer[entries_end / 8], entries_end % 8)
  entries.write_end(edit writer)
  writer.put(u64(Int(ending.is_full)), 1)
  prove writer.written()[entries_end % 8..] == entries.ending_tag() + [Int(ending.is_full)]
  writer.copy_to(edit buffer, entries_end)

  spec before = buffer
  end = size_after(settings, entries_end) - 4
  if settings.has_soak_step() {
    buffer[end - climb.saved_size..end].copy_from(ending.climb.saved())
  }

  buffer.store_be16(end, ending.last_moisture)
  buffer.store_be16(end + 2, prefix.grown_to(buffer, end + 2).checksum)
  proof bit_lists.same_bytes_agree(before, buffer, end - climb_size(settings))
}

// The reader has to be just past the tag that ends the entries.
fn read_ending(take reader: Reader, settings: Settings) -> Ending fails Damaged {
  spec entries_end = old reader.position - entries.end_bits
  proved require has_bits(reader.bytes, entries_end, entries.ending_tag())
  claim if succeeds { has_ending(reader.bytes, settings, entries_end, result) }
  claim every ending: Ending {
    if has_ending(reader.bytes, settings, entries_end, ending) { succeeds and result == ending }
  }

  is_full = reader.get(1) == 1
  reader.skip_padding()
  (bytes, climb_at) = (reader.bytes, reader.position / 8)
  end = climb_at + climb_size(settings)
  if end + 4 > bytes.size { fail :truncated }
  expected = checksum.extended(checksum_seed(settings), bytes[..end + 2])
  if bytes.load_be16(end + 2) != expected { fail :wrong_checksum }
  Ending { is_full, last_moisture: bytes.load_be16(end), climb: climb_in(bytes[climb_at..end]) }
}

// What one pass over a whole body finds.
pub type Outline {
  // Its bytes, without any that follow it.
  pub readonly body: [u8],

  pub readonly settings: Settings,

  // The last curve, where its entry is in bits, and what the bed had learned before it.
  pub readonly last: Curve?,
  pub readonly entry_start: Size,
  pub readonly entry_end: Size,
  pub readonly bed: Bed,

  // The time of the last reading, if there's one.
  pub readonly log_end: u32,

  pub readonly ending: Ending,
  pub readonly curves: ProofOnly<List<Curve>>,
}
  // A user's release needs this for `BedLog.resume`, and can't count on a claim.
  where body.size == size_after(settings, entry_end)
  claim @entry_start <= @entry_end and least_size(@settings) <= @body.size
  claim @bed.leads_to(@settings, @last) and @log_end == (@last?.end else 0)
  claim Contents { settings: @settings, curves: @curves, ending: @ending }.is_in(@body)
  claim @last == @curves.last() and @entry_end == end_of(@settings, @curves)
  claim chain.is_chain(@settings, all_but_last(@curves))
    and @entry_start == end_of(@settings, all_but_last(@curves))
    and @bed == chain.bed_after(@settings, all_but_last(@curves))

pub spec fn all_but_last(curves: [Curve]) -> [Curve] { curves[..max(curves.size - 1, 0)] }

pub spec fn Outline.contents(self) -> Contents {
  Contents { settings: @settings, curves: @curves, ending: @ending }
}

// Checks each part of a body.
pub fn read(bytes: [u8], has_soak_step: Bool) -> Outline fails Damaged {
  claim never panics
  claim terminates
  claim if succeeds {
    result.body.size <= bytes.size and result.body == bytes[..result.body.size]
  }

  // It returns what the bytes say, and if they say something, it succeeds and returns that.
  claim if succeeds {
    result.contents().is_in(bytes) and result.settings.has_soak_step() == has_soak_step
  }

  claim every contents: Contents {
    if contents.is_in(bytes) and contents.settings.has_soak_step() == has_soak_step {
      succeeds and result.contents() == contents
    }
  }

  settings = read_header(bytes, has_soak_step)
  var reader = Reader.new(bytes, entries_start(settings))
  var last: Curve? = none
  var entry_start = reader.position, entry_end = reader.position
  var bed = Bed.new(), bed_before = Bed.new()
  spec var curves: List<Curve> = []
  loop {
    invariant entries_start(settings) <= entry_start <= entry_end == reader.position
      and reader.bytes == bytes
    invariant has_entries(bytes, settings, curves) and entry_end == end_of(settings, curves)
    invariant bed == chain.bed_after(settings, curves) and last == curves.last()
    invariant chain.is_chain(settings, all_but_last(curves))
      and entry_start == end_of(settings, all_but_last(curves))
      and bed_before == chain.bed_after(settings, all_but_last(curves))
    invariant every contents: Contents {
      if contents.is_in(bytes) and contents.settings == settings {
        curves.is_prefix_of(contents.curves)
      }
    }

    decreases 8 * bytes.size - reader.position

    prove every contents: Contents {
      if contents.is_in(bytes)
          and contents.settings == settings
          and curves.size < contents.curves.size {
        bed.can_store(settings, contents.curves[curves.size])
          and reader.is_at(entries.bits_for(settings, bed, contents.curves[curves.size]))
      }
    } by {
      chain.has_next_entry(bytes, entries_start(settings), settings, contents.curves, curves.size)
    }

    curve = entries.read(edit reader, settings, bed) else break
    (last, bed_before) = (curve, bed)
    (entry_start, entry_end) = (entry_end, reader.position)
    bed.learn(settings, curve)
    spec curves = curves + [curve]
  }

  ending = read_ending(reader, settings)
  if not ending.suits(settings, bed) { fail :impossible_value }
  body = bytes[..size_after(settings, entry_end)]
  proof is_in_copy(Contents { settings, curves, ending }, bytes, body)
  Outline {
    body,
    settings,
    last,
    entry_start,
    entry_end,
    bed: bed_before,
    log_end: bed.last?.end else 0,
    ending,
    curves: proof_only(curves),
  }
}
