import codec
import soilcurve { BedLog, Damaged, TooLarge }

// Thirty days of loam, with waterings, corrections, a gap and a wobble. If this test fails, the
// format has changed, and it needs a new id so that saved logs aren't misread.
const body = "0000000000000e10000a001e005085df7c9ee78e19e49e71fc2442e84b9526"
  + "efc2b13560a2eca4f3a116e933179b20d32ab3a4c3d2cdf50735b02000efd645"

const saved = "d2000043" + body
const saved_in_first_format = "d1" + body

test "a saved log still reads the same" {
  bytes = try codec.from_hex(each(saved, saved_in_first_format))
  history = soilcurve.read(bytes)
  var count = 0, weighted_sum = 0
  for reading in history.readings() {
    count += 1
    weighted_sum += count * Int(reading.moisture)
  }

  expect count == 717 and weighted_sum == 68_454_966
  expect history.waterings().map(watering => watering.time / 3600) == [114, 282, 402, 523, 643]
}

test "a saved log lists each of its waterings as a soaking" {
  bytes = try codec.from_hex(each(saved, saved_in_first_format))
  history = soilcurve.read(bytes)
  expect history.settings.soak_step is none
  expect history.soakings().map(soaking => soaking.top.time / 3600) == [114, 282, 402, 523, 643]
  expect history.soakings().map(soaking => (soaking.foot.time, soaking.half_lives))
    == history.waterings().map(watering => (watering.previous_time, watering.half_lives))
}

test "a log in the first format resumes in the present one, which takes three more bytes" {
  bytes = try codec.from_hex(saved_in_first_format)
  expect codec.hex(BedLog<67>.resume(bytes).bytes()) == saved
  expect BedLog<66>.resume(bytes) fails TooLarge { size: 67, capacity: 66 }
}

test "a state goes with the bytes that its log gave, and not with the first format's" {
  first = try codec.from_hex(saved_in_first_format)
  log = BedLog<67>.resume(first)
  expect BedLog<67>.resume_with_state(log.bytes(), log.state()) succeeds
  expect BedLog<67>.resume_with_state(first, log.state()) fails soilcurve.BadState {}
}

test "a log in the first format is refused if anything follows it" {
  bytes = try codec.from_hex(saved_in_first_format + each("ff", "00"))
  expect bytes.size == 65
  expect soilcurve.read(bytes) fails Damaged.impossible_value
  expect BedLog<320>.resume(bytes) fails Damaged.impossible_value
}

test "the same log in the present format may be followed by anything" {
  page = concat([try codec.from_hex(saved), [u8(0xff); 500]])
  expect soilcurve.read(page).readings().count() == 717
}
