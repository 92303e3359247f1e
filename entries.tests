const hourly = Settings { start: 0, interval: 3600, tolerance: 10, watering_threshold: 30 }

test "an entry, worked by hand" {
  // Two readings are missing. Then a curve holds 3 steps, at the usual rate, for 6 readings.
  curve = Curve { ..Bed.new().expected_at(2 * 3600), held: 3, end: 7 * 3600 }
  var writer = Writer.new(0, 0)
  write(edit writer, hourly, Bed.new(), curve)
  write_end(edit writer)
  expect writer.bytes() == [0b001_010_1_0, 0b1001_1_100, 0b101_00001]
}

type Level = i32 where -100_000 <= it <= 100_000

data Plan {
  missing: u8,
  length: u8,
  is_watering: Bool,
  level: Level,
  excess: u8,
  rate: Rate,
  wobble: Wobble? = none,
}

fn planned(bed: Bed, plan: Plan) -> Curve {
  start = u32(bed.due(hourly) + Int(plan.missing) * 3600)
  var expected = bed.expected_at(start)
  if plan.wobble is some(wobble) { expected.wobble = wobble }
  if plan.is_watering and bed.last is not none {
    expected = bed.expected_soaking(expected, bed.expected_foot(), plan.level + plan.excess)
    expected.is_watering = true
  }

  curve = expected.varied(plan.rate, plan.level) else panic("the excess is a byte")
  Curve { ..curve, end: start + u32(plan.length) * 3600 }
}

test "each curve reads back, whatever came before it" (plans: List<Plan>) {
  var bed = Bed.new()
  for plan in plans {
    curve = planned(bed, plan)
    var writer = Writer.new(0, 0)
    write(edit writer, hourly, bed, curve)
    write_end(edit writer)

    var reader = Reader.new(writer.bytes())
    expect read(edit reader, hourly, bed) == curve
    bed.learn(hourly, curve)
    expect read(edit reader, hourly, bed) is none
    expect reader.position == writer.position
  }
}

test "a watering that repeats the last one takes about two bytes" {
  plan = Plan { missing: 0, length: 30, is_watering: true, level: 50, excess: 12, rate: 3 }
  var bed = Bed.new()
  for _ in 0..2 { bed.learn(hourly, planned(bed, plan)) }
  var writer = Writer.new(0, 0)
  write(edit writer, hourly, bed, planned(bed, plan))
  expect writer.position <= 17
}

fn first_curve(settings: Settings, bytes: [u8]) -> Curve? {
  var reader = Reader.new(bytes)
  read(edit reader, settings, Bed.new())
}

test "impossible entries are refused" {
  expect first_curve(hourly, [0b1_100_1_100, 0b001_00000]) is not none

  // These have an unknown tag, a watering first, a gap at the end, and a rate that's below 0.
  expect first_curve(hourly, [0b000001_00]) fails :impossible_value
  expect first_curve(hourly, [0b01_1000_10, 0b0_1_100000]) fails :impossible_value
  expect first_curve(hourly, [0b001_1_0000, 0b1_0000000]) fails :impossible_value
  expect first_curve(hourly, [0b1_100_0001, 0b111_10000, 0]) fails :impossible_value

  // This has a change of wobble that changes nothing.
  expect first_curve(hourly, [0b0001_1_1_1_1, 0b00_1_10000, 0b1_0000000]) fails :impossible_value
  expect first_curve(hourly, [0b0001_1_010, 0b1_100_1_100, 0b001_00000]) is not none

  // This curve's second reading would be after the clock's last second.
  late = Settings { ..hourly, start: u32.max_value() }
  expect first_curve(late, [0b1_100_1_100, 0b001_00000]) fails :impossible_value
}

const soaked = Settings { ..hourly, soak_step: 8 }

data Approach {
  count: u8,
  from: Level,
  to: Level,
  are_waterings: Bool,
  exceptions: u16,
  is_watering: Bool,
  hidden: u8,
}

test "with a soak step, each curve reads back with its ramp and its foot" (
  plans: List<(Plan, Approach)>,
) {
  var bed = Bed.new()
  for (plan, approach) in plans {
    var curve = planned(bed, Plan { ..plan, missing: u8(plan.missing % 4 + approach.count % 40) })
    if approach.count % 40 > 0 {
      curve.start -= u32(approach.count % 40) * 3600
      curve.ramp = Ramp { from: approach.from, to: approach.to }
      if curve.is_soaking() {
        (curve.ramp.are_waterings, curve.ramp.exceptions) =
          (approach.are_waterings, approach.exceptions)
      }
    }

    if curve.foot is some(foot) {
      curve.is_watering = approach.is_watering
      earlier = u32.of(Int(foot) - Int(approach.hidden) * 3600) else foot
      if bed.allows_foot(earlier) { curve.foot = earlier }
    }

    var writer = Writer.new(0, 0)
    write(edit writer, soaked, bed, curve)
    var reader = Reader.new(writer.bytes())
    expect read(edit reader, soaked, bed) == curve and reader.position == writer.position
    bed.learn(soaked, curve)
  }
}

fn read_back(bed: Bed, curve: Curve) -> Curve? {
  var writer = Writer.new(0, 0)
  write(edit writer, soaked, bed, curve)
  var reader = Reader.new(writer.bytes())
  read(edit reader, soaked, bed)
}

test "soakings that overlap are refused, and so is a watering outside one" {
  plan = Plan { missing: 1, length: 5, is_watering: true, level: 50, excess: 12, rate: 3 }
  var bed = Bed.new()
  for _ in 0..2 { bed.learn(soaked, planned(bed, plan)) }
  next = planned(bed, plan)
  expect read_back(bed, Curve { ..next, foot: bed.last_top }) succeeds
  expect read_back(bed, Curve { ..next, foot: bed.last_top - 3600 }) fails :impossible_value

  correction = planned(bed, Plan { ..plan, is_watering: false })
  ramp = each(Ramp { are_waterings: true }, Ramp { exceptions: 1 })
  expect read_back(bed, Curve {
    ..correction,
    start: correction.top - 3600,
    ramp,
  }) fails :impossible_value
}
