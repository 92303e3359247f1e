import soilcurve { BedLog }
import ./helpers { hourly, readings_of }

// It has waterings, corrections and a gap.
fn sample() -> List<u8> {
  var log = BedLog<256>.new(hourly)
  events = [
    helpers.Event.dry_out(60, 1),
    :jump(400),
    :dry_out(90, 2),
    :miss(5),
    :drift(-40),
    :jump(420),
    :dry_out(30, 3),
  ]
  for reading in readings_of(hourly, events) { log.record(reading.time, reading.moisture) }
  copy log.bytes()
}

test "a log that's cut short anywhere is refused" {
  bytes = sample()
  for size in 0..bytes.size { expect soilcurve.read(bytes[..size]) fails :truncated }
}

test "a log with any one bit flipped is refused" {
  bytes = sample()
  for bit in 0..8 * bytes.size {
    var damaged = copy bytes
    damaged[bit / 8] ^= u8(1) << (bit % 8)
    expect soilcurve.read(damaged) fails _
  }
}

test "a changed setting is noticed by the checksum" {
  var bytes = sample()
  bytes[10] += 1
  expect soilcurve.read(bytes) fails :wrong_checksum
}

test "blank flash isn't a log" {
  expect soilcurve.read(List.filled(64, each(u8(0), 0xff))) fails :unknown_format
}

test "what follows a log is ignored" (rest: List<u8>) {
  bytes = sample()
  padded = bytes + rest
  expect soilcurve.read(padded).readings().list() == soilcurve.read(bytes).readings().list()
}

test "a save that stops partway gives the old log, the new one or an error" {
  readings = readings_of(hourly, [:dry_out(40, 1), :jump(400), :dry_out(40, 2), :miss(3), :stay])
  var log = BedLog<64>.new(hourly), flash = List.filled(64, u8(0xff))
  flash[..log.bytes().size].copy_from(log.bytes())
  for count, reading in readings {
    log.record(reading.time, reading.moisture)
    for at, byte in log.bytes() {
      if flash[at] == byte { continue }
      flash[at] = byte
      history = soilcurve.read(flash) catch _ { continue }
      stored = history.readings().count()
      expect stored == count or stored == count + 1
      helpers.expect_holds(history, readings[..stored])
    }
  }
}
