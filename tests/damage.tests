import codec
import soilcurve { BedLog, Settings }
import ../demo/garden
import ./helpers { drip, hour, hourly, readings_of, soaked }

// It has waterings, corrections and a gap.
fn sample(settings: Settings = hourly) -> List<u8> {
  var log = BedLog<256>.new(settings)
  events = [
    helpers.Event.dry_out(60, 1),
    :jump(400),
    :dry_out(90, 2),
    :miss(5),
    :drift(-40),
    :jump(420),
    :dry_out(30, 3),
  ]
  for reading in readings_of(hourly, events) { log.record(reading.time, reading.moisture) }
  copy log.bytes()
}

test "a log that's cut short anywhere is refused" {
  bytes = each(sample(), sample(soaked), try codec.from_hex(unlucky))
  for size in 0..bytes.size { expect soilcurve.read(bytes[..size]) fails :truncated }
}

fn expect_flips_refused(bytes: [u8]) {
  expect soilcurve.read(bytes) succeeds
  for bit in 0..8 * bytes.size {
    var damaged = copy bytes
    damaged[bit / 8] ^= u8(1) << (bit % 8)
    expect soilcurve.read(damaged) fails _
  }
}

test "a log with any one bit flipped is refused" {
  expect_flips_refused(sample(each(hourly, soaked)))
}

test "a log is refused if it has another format's id" {
  var bytes = sample(each(hourly, soaked))
  for id in [u8(0xd1), 0xd2, 0xd4].filter(id => id != bytes[0]) {
    bytes[0] = id
    expect soilcurve.read(bytes) fails _
  }
}

test "a log that's partway up a soaking is refused if it's cut short or has a bit flipped" {
  var log = BedLog<320>.new(soaked)
  for reading in drip(8)[..=92] { log.record(reading.time, reading.moisture) }
  expect log.history().soakings().map(soaking => (soaking.foot.time, soaking.top.time))
    == [(88 * hour, 92 * hour)]
  for size in 0..log.bytes().size { expect soilcurve.read(log.bytes()[..size]) fails :truncated }
  expect_flips_refused(log.bytes())
}

// This has the first format. If the last bit of byte 46 is flipped, these entries end early, and by
// chance the bytes there have the right checksum.
const unlucky = "d10000000000000e10000a001e005084911b50d07847f5914d7b1a229ddf5d35"
  + "b4f5d1704b02de68a850cbf8788bb9283d9436b54d0aa3d453cdeef2af16f3c3"
  + "e9098c8be79eae4a6e482fcdc79a1e4b2f4bd9f63519423d64a52f73dd6e4fa7"
  + "928bbb79edb9d9ccf6d4cdbfb52ddbc1b9b0f2e0f4900c6aced1189a8f2e8fd6"
  + "fef4d87425c3ee4d21787ad85cb4c3da8b35b9eec5195e3dfeb52fcaba8a7b58"
  + "6edfd62741e783df8af936ef07255f6e1e956fb876500f6b8b16402dcf079646"
  + "355f68ea96fedce8796a625f9c9623df6c4900af29e5a95029cc408001543477"

test "a flipped bit that the checksum misses is refused" {
  bytes = try codec.from_hex(unlucky)
  expect_flips_refused(bytes)
  expect_flips_refused(BedLog<256>.resume(bytes).bytes())
}

// If the top bit of byte 19 is flipped, this starts with a whole, shorter log in the first format.
const two_in_one =
  "d10000000000000001000000000000cc0af30416210000009c00b4f275cb365fec992a100006d3e2"

test "a flipped bit doesn't make a first-format log read as a shorter one" {
  expect_flips_refused(try codec.from_hex(two_in_one))
}

test "no season's log is read with a bit flipped" (seed: u32) {
  var log = BedLog<256>.new(hourly)
  for reading in garden.season(garden.soils[seed % 3], 20, hour, seed) {
    log.record(reading.time, reading.moisture)
  }

  expect_flips_refused(log.bytes())
}

test "a changed setting is noticed by the checksum" {
  var bytes = sample()
  bytes[13] += 1
  expect soilcurve.read(bytes) fails :wrong_checksum
}

test "blank flash isn't a log" {
  expect soilcurve.read(List.filled(64, each(u8(0), 0xff))) fails :unknown_format
}

test "what follows a log is ignored" (rest: List<u8>) {
  bytes = sample(each(hourly, soaked))
  padded = bytes + rest
  expect soilcurve.read(padded).readings().list() == soilcurve.read(bytes).readings().list()
}

test "a save that stops partway gives the old log, the new one or an error" {
  readings = readings_of(hourly, [:dry_out(40, 1), :jump(400), :dry_out(40, 2), :miss(3), :stay])
  var log = BedLog<64>.new(hourly), flash = List.filled(64, u8(0xff))
  flash[..log.bytes().size].copy_from(log.bytes())
  for count, reading in readings {
    log.record(reading.time, reading.moisture)
    for at, byte in log.bytes() {
      if flash[at] == byte { continue }
      flash[at] = byte
      history = soilcurve.read(flash) catch _ { continue }
      stored = history.readings().count()
      expect stored == count or stored == count + 1
      helpers.expect_holds(history, readings[..stored])
    }
  }
}
