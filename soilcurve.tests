import crc
import random
import ./bed { Bed }
import ./climb { Climb }
import ./codes { Reader }
import ./entries
import ./layout { Ending, Prefix }

// Reads as many of a body's entries as it can. Returns the bed that has learned from them, and the
// bit at which they end.
fn read_entries(body: [u8], settings: Settings) -> (Bed, Size) {
  var reader = Reader.new(body, layout.entries_start(settings))
  var bed = Bed.new(), end = reader.position
  loop {
    next = entries.read(edit reader, settings, bed) catch _ { break }
    bed.learn(settings, next else break)
    end = reader.position
  }

  (bed, end)
}

// Makes a log that no logger wrote, from as many entries as can be read out of random bits. It has
// the right checksum, so it gets further than damaged bytes do.
fn forged(settings: Settings, seed: u32) -> List<u8> {
  var rng = random.new(seed)
  var bytes = rng.bytes(200)
  layout.write_header(edit bytes, settings)
  (bed, end) = read_entries(bytes[..150], settings)
  last_moisture = bed.last.map(last => last.moisture_at(settings, last.end)) else 0
  ending = Ending {
    is_full: false,
    last_moisture,
    climb: forged_climb(settings, bed, last_moisture),
  }

  if not ending.suits(settings, bed) { return forged(settings, seed +% 1) }
  layout.write_ending(edit bytes, settings, Prefix.empty(settings), end, ending)
  var head = [u8(0); body_start]
  frame.write(edit head, settings, body_start + layout.size_after(settings, end))
  concat([head, bytes])
}

fn forged_climb(settings: Settings, bed: Bed, last_moisture: u16) -> Climb {
  last = bed.last else return Climb {}
  moisture = if last.ends_in_soaking() { 0 } else { last_moisture }
  Climb.from_foot(settings, Reading { time: last.next_foot(), moisture })
}

test "a forged log can be listed, and keeps its readings when it's resumed" (
  settings: Settings,
  seed: u32,
  moisture: u16,
) {
  bytes = forged(settings, seed)
  history = read(bytes)
  _ = history.half_lives()
  expect history.waterings().all(watering => watering.previous_time < watering.time)
  expect history.soakings().all(soaking => soaking.foot.time < soaking.top.time)

  var readings = history.readings()
  var last: Reading? = none
  for _ in 0..5000 { last = readings.next() else break }
  if readings.next() is not none { return }

  var log = BedLog<256>.resume(bytes)
  due = if last is some(reading) { Int(reading.time) + settings.interval } else { settings.start }
  time = u32.of(due) else return
  log.record(time, moisture)
  var resumed = log.history().readings().list()
  added = try resumed.pop()
  expect resumed == history.readings().list()
  expect added.time == time and (Int(added.moisture) - moisture).abs() <= settings.tolerance
}

test "a log with no interval is refused" {
  var bytes = forged(Settings { start: 0, interval: 1, tolerance: 0, watering_threshold: 0 }, 0)
  bytes.store_be32(body_start + 4, 0)
  expect read(bytes) fails :impossible_value
}

const exact = Settings { start: 0, interval: 1, tolerance: 0, watering_threshold: 0 }

// Gives changed bytes the checksum that goes with them, as chance may.
fn with_right_checksum(take bytes: List<u8>) -> List<u8> {
  end = bytes.size - 2
  bytes.store_be16(
    end,
    Prefix.empty(exact).grown_to(bytes[body_start..], end - body_start).checksum,
  )
  bytes
}

test "an ending that no logger writes is refused, even with the right checksum" {
  var log = BedLog<64>.new(exact)
  if each(false, true) { log.record(0, 300) }
  var bytes = copy log.bytes()
  expect read(with_right_checksum(bytes)) succeeds

  // These are the last bit of the padding, and of the last reading.
  bytes[bytes.size - each(5, 3)] ^= 1
  expect read(with_right_checksum(bytes)) fails :impossible_value
}

test "a whole body is refused if it doesn't end at the log's size" {
  var log = BedLog<64>.new(exact)
  log.record(0, 300)
  var page = concat([log.bytes(), [u8(0); 10]])
  expect read(page) succeeds
  frame.write(edit page, exact, log.bytes().size + each(-1, 1, 10))
  expect read(page) fails :impossible_value
}

test "a forged state with the right checksum can't crash a logger, or lose a reading's time" (
  changes: List<(u8, u8)>,
  is_watered: Bool,
  later: List<u16>,
) {
  settings = Settings { start: 0, interval: 3600, tolerance: 10, watering_threshold: 30 }
  var log = BedLog<4096>.new(settings)
  log.record(0, 300)
  log.record(3600, if is_watered { 400 } else { 299 })
  var forged_state = log.state()
  end = state_size - 4
  for (at, byte) in changes { forged_state[at % end] = byte }
  forged_state.store_be32(end, crc.crc32(crc.crc32(0, log.bytes()), forged_state[..end]))

  var resumed = BedLog<4096>.resume_with_state(log.bytes(), forged_state) catch BadState(_) {
    return
  }

  expect resumed.bytes() == log.bytes()
  for at, moisture in later { resumed.record(u32((at + 2) * 3600), moisture) }
  expect resumed.history().readings().count() == 2 + later.size
}

fn in_first_format(log: [u8]) -> List<u8> { concat([[u8(0xd1)], log[body_start..]]) }

// Makes a first-format log that one flipped bit turns into `short` with other bytes after it. It
// flips that bit of `short`, and then takes as many entries as can be read from that and random
// bits.
fn lengthened(short: [u8], settings: Settings, bit: Size, seed: u32) -> List<u8>? {
  var rng = random.new(seed)
  var body = concat([short[1..], rng.bytes(100)])
  body[bit / 8] ^= u8(0x80) >> (bit % 8)
  (bed, end) = read_entries(body[..body.size - 10], settings)
  if end < 8 * short.size { return none }
  last = try bed.last
  ending = Ending { is_full: false, last_moisture: last.moisture_at(settings, last.end) }
  layout.write_ending(edit body, settings, Prefix.empty(settings), end, ending)
  concat([[u8(0xd1)], body[..layout.size_after(settings, end)]])
}

test "no first-format log reads as a shorter one when a bit is flipped" (
  levels: [u8; 4],
  seed: u32,
) {
  var log = BedLog<128>.new(exact)
  for time, level in levels { log.record(u32(time), level) }
  short = in_first_format(log.bytes())
  for bit in layout.entries_start(exact)..8 * (short.size - 1) {
    var long = lengthened(short, exact, bit, seed) else continue
    expect read(long) succeeds
    long[1 + bit / 8] ^= u8(0x80) >> (bit % 8)
    expect read(long) fails _
  }
}
