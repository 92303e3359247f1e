import soilcurve { BadState, BedLog, Damaged, Settings, TooLarge }
import ../demo/garden
import ./helpers { Event, drip, hour, hourly, logged_in, readings_of, restarted, season, soaked }

test "a logger that powers off between readings still fits its season" {
  var steady = BedLog<320>.new(hourly), solar = BedLog<320>.new(hourly)
  for reading in season(240) {
    solar = restarted(solar)
    steady.record(reading.time, reading.moisture)
    solar.record(reading.time, reading.moisture)
    expect solar.bytes() == steady.bytes()
  }

  expect solar.bytes().size == 134 and not solar.is_full()
}

test "a logger that powers off between readings still fits a season of slow soaks" {
  var steady = BedLog<320>.new(soaked), solar = BedLog<320>.new(soaked)
  for reading in drip(8) {
    solar = restarted(solar)
    steady.record(reading.time, reading.moisture)
    solar.record(reading.time, reading.moisture)
    expect solar.bytes() == steady.bytes()
  }
}

// Each bit of `restarts` says whether there's one before a reading, in turn.
fn expect_restarts_change_nothing<capacity>(settings: Settings, events: [Event], restarts: u8) {
  var steady = BedLog<capacity>.new(settings), solar = BedLog<capacity>.new(settings)
  for at, reading in readings_of(settings, events).first_items(300) {
    if (restarts >> (at % 8)) % 2 == 1 { solar = restarted(solar) }
    steady.record(reading.time, reading.moisture) catch :full {}
    solar.record(reading.time, reading.moisture) catch :full {}
    expect solar.bytes() == steady.bytes() and solar.is_full() == steady.is_full()
  }
}

test "restarts with the state change no byte of any log, even one that fills up" (
  drawn: Settings,
  events: List<Event>,
  restarts: u8,
) {
  settings = each(drawn, hourly, soaked)
  expect_restarts_change_nothing<4096>(settings, events, restarts)
  expect_restarts_change_nothing<40>(settings, events, restarts)
}

test "restarts with the state don't change how the wobble is learned" (seed: u32) {
  var steady = BedLog<320>.new(hourly), solar = BedLog<320>.new(hourly)
  for reading in garden.season(garden.soils[seed % 3], 20, hour, seed) {
    solar = restarted(solar)
    steady.record(reading.time, reading.moisture)
    solar.record(reading.time, reading.moisture)
    expect solar.bytes() == steady.bytes()
  }
}

test "an empty log and a full one resume with their states" {
  var log = BedLog<soilcurve.empty_size>.new(hourly)
  expect restarted(log).bytes() == log.bytes() and restarted(log).state() == log.state()
  before = log.state()
  expect log.record(0, 300) fails :full
  expect restarted(log).is_full() and restarted(log).bytes() == log.bytes()
  expect BedLog<64>.resume_with_state(log.bytes(), before) fails BadState {}
}

fn after_hour(last: Int, settings: Settings = hourly) -> BedLog<320> {
  logged_in<320>(season(240)[..=last], settings: settings)
}

test "a state that's cut short or has a bit flipped is refused" {
  log = each(after_hour(100), BedLog<320>.new(hourly))
  state = log.state()
  expect state.size == 63
  for size in 0..state.size {
    expect BedLog<320>.resume_with_state(log.bytes(), state[..size]) fails BadState {}
  }

  for bit in 0..8 * state.size {
    var damaged = copy state
    damaged[bit / 8] ^= u8(1) << (bit % 8)
    expect BedLog<320>.resume_with_state(log.bytes(), damaged) fails BadState {}
  }
}

test "blank flash isn't a state" {
  blank = List.filled(96, each(u8(0), 0xff))
  expect BedLog<320>.resume_with_state(after_hour(100).bytes(), blank) fails BadState {}
}

test "a state from other log bytes is refused, and the log alone still resumes" {
  // The last has the same curves and candidates, and differs only in a setting.
  other = each(
    after_hour(99),
    after_hour(101),
    BedLog<320>.new(hourly),
    after_hour(100, Settings { ..hourly, watering_threshold: 31 }),
  )

  log = after_hour(100)
  expect BedLog<320>.resume_with_state(log.bytes(), other.state()) fails BadState {}
  var alone = BedLog<320>.resume(log.bytes())
  alone.record(101 * hour, season(240)[101].moisture)
  helpers.expect_holds(alone.history(), season(240)[..=101])
}

test "a state whose save stopped partway is refused" {
  var log = BedLog<320>.new(hourly)
  for reading in season(240)[..200] {
    var flash = log.state()
    log.record(reading.time, reading.moisture)
    state = log.state()
    for at, byte in state {
      if flash == state { break }
      expect BedLog<320>.resume_with_state(log.bytes(), flash) fails BadState {}
      flash[at] = byte
    }
  }
}

test "what follows a log or a state is ignored, and so is the capacity" (rest: List<u8>) {
  log = after_hour(100)
  resumed = BedLog<64>.resume_with_state(concat([log.bytes(), rest]), concat([log.state(), rest]))
  expect resumed.bytes() == log.bytes() and resumed.state() == log.state()
}

test "a fault in the log isn't blamed on the state" {
  log = after_hour(100)
  no_state = List<u8>()
  expect BedLog<320>.resume_with_state(log.bytes()[..10], no_state) fails Damaged.truncated
  expect BedLog<23>.resume_with_state(log.bytes(), no_state) fails TooLarge { .. }
}
