import codec
import soilcurve { BedLog, Damaged, TooLarge }
import ./helpers { hour, hourly, season }

// Thirty days of loam, with waterings, corrections, a gap and a wobble. If this test fails, the
// format has changed, and it needs a new id so that saved logs aren't misread.
const body = "0000000000000e10000a001e005085df7c9ee78e19e49e71fc2442e84b9526"
  + "efc2b13560a2eca4f3a116e933179b20d32ab3a4c3d2cdf50735b02000efd645"

const saved_in_plain_format = "d2000043" + body
const saved_in_first_format = "d1" + body

test "a saved log still reads the same" {
  bytes = try codec.from_hex(each(saved_in_plain_format, saved_in_first_format))
  history = soilcurve.read(bytes)
  var count = 0, weighted_sum = 0
  for reading in history.readings() {
    count += 1
    weighted_sum += count * Int(reading.moisture)
  }

  expect count == 717 and weighted_sum == 68_454_966
  expect history.waterings().map(watering => watering.time / 3600) == [114, 282, 402, 523, 643]
}

test "a saved log lists each of its waterings as a soaking" {
  bytes = try codec.from_hex(each(saved_in_plain_format, saved_in_first_format))
  history = soilcurve.read(bytes)
  expect history.settings.soak_step is none
  expect history.soakings().map(soaking => soaking.top.time / 3600) == [114, 282, 402, 523, 643]
  expect history.soakings().map(soaking => (soaking.foot.time, soaking.half_lives))
    == history.waterings().map(watering => (watering.previous_time, watering.half_lives))
}

test "a log in the first format resumes in the plain format, which takes three more bytes" {
  bytes = try codec.from_hex(saved_in_first_format)
  expect codec.hex(BedLog<67>.resume(bytes).bytes()) == saved_in_plain_format
  expect BedLog<66>.resume(bytes) fails TooLarge { size: 67, capacity: 66 }
}

test "a state goes with the bytes that its log gave, and not with the first format's" {
  first = try codec.from_hex(saved_in_first_format)
  log = BedLog<67>.resume(first)
  expect BedLog<67>.resume_with_state(log.bytes(), log.state()) succeeds
  expect BedLog<67>.resume_with_state(first, log.state()) fails soilcurve.BadState {}
}

test "a log in the first format is refused if anything follows it" {
  bytes = try codec.from_hex(saved_in_first_format + each("ff", "00"))
  expect bytes.size == 65
  expect soilcurve.read(bytes) fails Damaged.impossible_value
  expect BedLog<320>.resume(bytes) fails Damaged.impossible_value
}

test "a log in the plain format may be followed by anything" {
  page = concat([try codec.from_hex(saved_in_plain_format), [u8(0xff); 500]])
  expect soilcurve.read(page).readings().count() == 717
}

// These were saved after hour 100, before there were soak steps.
const early_log = "d20000200000000000000e10000a001e00508791b56840c8d94c8100015ddfe8"

const early_state = "e100057e4002ffffcebe000023d0fffc185c090000003b00000000010001000100"
  + "0100010034353335323430342f332d322b31272e232c1b260e1ee430749d"

test "a saved state still resumes, and goes on as if the log had never stopped" {
  var resumed =
    BedLog<320>.resume_with_state(try codec.from_hex(early_log), try codec.from_hex(early_state))
  var steady = BedLog<320>.new(hourly)
  for reading in season(240) {
    steady.record(reading.time, reading.moisture)
    if reading.time > 100 * hour { resumed.record(reading.time, reading.moisture) }
  }

  expect resumed.bytes() == steady.bytes()
}

// This has the soak format, a gap, and a ramp with some waterings. It ends partway up a third
// soaking.
const saved_in_soak_format = "d40000370000000000000e10000a001e005000088791b674516ed9aaa88494afc368"
  + "ce321ad2ecc0a924100008bbf001812e0e01c77e10"

test "a saved log with a soak step still reads the same, and goes on up its climb" {
  var log = BedLog<320>.resume(try codec.from_hex(saved_in_soak_format))
  var weighted_sum = 0
  for at, reading in log.history().readings().list() {
    weighted_sum += (at + 1) * Int(reading.moisture)
  }

  expect log.history().readings().count() == 164 and weighted_sum == 3_984_952
  expect log.history().waterings().map(watering => watering.time / 3600) == [155, 157]

  log.record(166 * hour, 470)
  expect log.history()
      .soakings()
      .map(soaking => (soaking.foot.time / 3600, soaking.top.time / 3600))
    == [(88, 96), (152, 157), (159, 166)]
}
