// The rules of NOTES.md, as programs that use the package as a logger would. Each returns whether
// its rule held, and is proved to return true. The code calls only what a user can, and judges it
// by a plain list, so a mistake in a spec function can't hide behind these claims.
//
// This file has no `pub module` line, so users can't import it.

import ./frame
import ./history
import ./soaking_spec
import ./soilcurve { BadState, BedLog, HalfLives, History, Reading, Settings }
import ./state
import ./stored

// The claims below take these limits from the code, so this ties them to README.md.
pub proof fn limits_are_as_promised() {
  claim soilcurve.empty_size == 23 and soilcurve.max_capacity == 16_777_215
  claim soilcurve.max_reading_size == 58
  claim soilcurve.empty_size_with_soak_step == 33
    and soilcurve.max_reading_size_with_soak_step == 68
  claim soilcurve.state_size == 63
}

pub type Step = record(Reading) | restart | restart_with_state

// A BedLog's own methods are only proved at the capacities that something here uses.
pub fn logs_keep_readings(settings: Settings, steps: [Step], time: u32) -> Bool {
  claim succeeds and result

  (settings.soak_step is not none or keeps_readings<soilcurve.empty_size>(settings, steps, time))
    and keeps_readings<soilcurve.empty_size_with_soak_step>(settings, steps, time)
    and keeps_readings<320>(settings, steps, time)
    and keeps_readings<65536>(settings, steps, time)
}

pub fn logs_go_on_exactly(settings: Settings, steps: [Step]) -> Bool {
  claim succeeds and result

  (settings.soak_step is not none or goes_on_exactly<soilcurve.empty_size>(settings, steps))
    and goes_on_exactly<soilcurve.empty_size_with_soak_step>(settings, steps)
    and goes_on_exactly<320>(settings, steps)
    and goes_on_exactly<65536>(settings, steps)
}

// Rule 10. Whatever its moisture, and even across a restart, a repeat leaves a log with the bytes
// and the state of one that wasn't given it, then and after every later step.
pub fn repeat_changes_nothing(
  take log: BedLog<320>,
  first: Reading,
  restarts_alone: Bool,
  moisture: u16,
  steps: [Step],
) -> Bool {
  claim succeeds and result

  log.record(first.time, first.moisture) catch _ { return true }
  var once = if restarts_alone { BedLog<320>.resume(log.bytes()) } else { log }
  var twice = BedLog<320>.resume_with_state(once.bytes(), once.state())
  twice.record(first.time, moisture) catch _ {}
  if twice.is_full() or not saves_the_same(twice, once) { return false }
  for step in steps {
    // Logs that are alike stay so, which is why a repeat can't show up later.
    invariant twice.is_like(once)

    (twice, once) = both_after(twice, once, step)
    if not saves_the_same(twice, once) { return false }
  }

  true
}

fn saves_the_same(a: BedLog<320>, b: BedLog<320>) -> Bool {
  claim if a.is_like(b) { result }

  proof if a.is_like(b) { soilcurve.alike_have_same_bytes(a, b) }
  a.bytes() == b.bytes() and a.state() == b.state()
}

fn least_capacity(settings: Settings) -> Int {
  if settings.soak_step is none {
    soilcurve.empty_size
  } else {
    soilcurve.empty_size_with_soak_step
  }
}

fn spare_room(settings: Settings) -> Int {
  if settings.soak_step is none {
    soilcurve.max_reading_size
  } else {
    soilcurve.max_reading_size_with_soak_step
  }
}

// Rule 8. A log always has the bytes of one that didn't have its restarts with the state.
fn goes_on_exactly<capacity>(settings: Settings, steps: [Step]) -> Bool {
  require least_capacity(settings) <= capacity <= soilcurve.max_capacity
  claim succeeds and result

  var steady = BedLog<capacity>.new(settings), solar = BedLog<capacity>.new(settings)
  for step in steps {
    invariant solar.is_like(steady)

    (solar, steady) = both_after(solar, steady, step)
    proof soilcurve.alike_have_same_bytes(solar, steady)
    if solar.bytes() != steady.bytes() { return false }
  }

  true
}

fn both_after<capacity>(
  solar: BedLog<capacity>,
  steady: BedLog<capacity>,
  step: Step,
) -> (BedLog<capacity>, BedLog<capacity>) {
  proved require solar.is_like(steady)
  claim succeeds and result.0.is_like(result.1)

  match step {
    :restart => {
      proof soilcurve.alike_have_same_bytes(solar, steady)
      (BedLog<capacity>.resume(solar.bytes()), BedLog<capacity>.resume(steady.bytes()))
    }
    :restart_with_state =>
      (BedLog<capacity>.resume_with_state(solar.bytes(), solar.state()), steady)
    :record(reading) => {
      var next_solar = copy solar, next_steady = copy steady
      next_solar.record(reading.time, reading.moisture) catch _ {}
      next_steady.record(reading.time, reading.moisture) catch _ {}
      proof soilcurve.stay_alike(solar, steady, next_solar, next_steady, reading)
      (next_solar, next_steady)
    }
  }
}

// Rules 1 to 4, 7, 9 and 10, after any readings and restarts.
fn keeps_readings<capacity>(settings: Settings, steps: [Step], time: u32) -> Bool {
  require least_capacity(settings) <= capacity <= soilcurve.max_capacity
  claim succeeds and result

  var log = BedLog<capacity>.new(settings), taken = List<Reading>(), was_full = false
  for step in steps {
    invariant log.holds(taken) and log.contents().settings == settings and log.is_full() == was_full

    match step {
      :restart => log = BedLog<capacity>.resume(log.bytes())
      :restart_with_state => {
        spec saved = log
        log = BedLog<capacity>.resume_with_state(log.bytes(), log.state())
        proof soilcurve.alike_hold_the_same(log, saved, taken)
      }
      :record(reading) => {
        has_room = not was_full and log.bytes().size + spare_room(settings) <= capacity
        must_repeat = not was_full and taken.last() == reading
        log.record(reading.time, reading.moisture) catch refusal {
          if refusal is :full { was_full = true }
          if has_room and is_next(settings, taken, reading.time) { return false }
          if must_repeat { return false }
          continue
        }

        // Whatever succeeds has to come back, and no time may come back twice.
        prove must_repeat == (taken.last() == reading)
        if must_repeat { continue }
        if not is_next(settings, taken, reading.time) { return false }
        taken.push(reading)
      }
    }
  }

  history = soilcurve.read(log.bytes())
  history.settings == settings
    and history.is_full == was_full
    and log.history().is_full == was_full
    and lists_readings(history, taken)
    and finds_reading(history, taken, time)
    and lists_waterings(history, taken)
    and lists_soakings(history, taken)
    and (has_fall(taken) or has_no_half_lives(history, proof_only(taken)))
}

fn is_next(settings: Settings, taken: [Reading], time: u32) -> Bool {
  if taken.last() is some(last) and time <= last.time { return false }
  time >= settings.start and (time - settings.start) % settings.interval == 0
}

fn lists_readings(history: History, taken: [Reading]) -> Bool {
  claim if history.holds(taken) { result }

  var readings = history.readings()
  for at, real in taken {
    invariant at <= history.stored_readings().size
      and readings.remaining() == history.stored_readings()[at..]

    reading = readings.next() else return false
    if reading.time != real.time or not is_near(history, reading.moisture, real) { return false }
  }

  readings.next() is none
}

fn finds_reading(history: History, taken: [Reading], time: u32) -> Bool {
  claim if history.holds(taken) { result }

  found = history.moisture_at(time)
  prove if found is some(moisture) { history.stored_readings().has(Reading { time, moisture }) }
  at = taken.find_where(real => real.time == time) else return found is none
  prove if history.holds(taken) { found == history.stored_readings()[at].moisture }
  found is some(moisture) and is_near(history, moisture, taken[at])
}

fn lists_waterings(history: History, taken: [Reading]) -> Bool {
  claim if history.holds(taken) { result }

  var waterings = history.waterings()
  for at, real in taken {
    invariant if history.holds(taken) {
      waterings.listed() == stored.rises_in(history.settings, taken[..at]).size
    }

    proof stored.earlier_rises_come_first(history.settings, taken, at + 1)
    if at == 0 { continue }
    before = taken[at - 1]
    if Int(real.moisture) - Int(before.moisture) <= history.settings.watering_threshold { continue }
    watering = waterings.next() else return false
    if watering.time != real.time or watering.previous_time != before.time { return false }
    if not is_near(history, watering.peak, real) { return false }
    if not is_near(history, watering.previous_moisture, before) { return false }
  }

  waterings.next() is none
}

fn lists_soakings(log: History, taken: [Reading]) -> Bool {
  proved require log.holds(taken)
  claim result

  settings = log.settings
  var soakings = log.soakings(), foot = 0
  for at, real in taken {
    spec so_far = taken[..at]
    spec is_partway_up =
      soaking_spec.is_soaking(settings, so_far) and soaking_spec.climbs_at(settings, taken, at)

    invariant at == 0 or foot == soaking_spec.foot_of(settings, so_far)
    invariant soakings.listed + Int(is_partway_up)
      == soaking_spec.of_readings(settings, so_far).size

    if not climbs_at(settings, taken, at) { foot = at }
    prove taken[..at + 1][..at] == taken[..at]
      and foot == soaking_spec.foot_of(settings, taken[..at + 1])
    if climbs_at(settings, taken, at + 1) { continue }
    if Int(real.moisture) - Int(taken[foot].moisture) <= settings.watering_threshold { continue }

    proof soaking_spec.later_readings_keep(settings, taken, at + 1)
    prove soakings.listed < log.stored_soakings().size
      and log.stored_soakings()[soakings.listed]
        == soaking_spec.Soak { foot: taken[foot].time, top: real.time }
    soaking = soakings.next() else return false
    proof history.readings_are_in_order(log)
    prove log.stored_readings()[foot].time == taken[foot].time
      and log.stored_readings()[at].time == real.time
    prove soaking.foot == log.stored_readings()[foot] and soaking.top == log.stored_readings()[at]
    if soaking.foot.time != taken[foot].time or soaking.top.time != real.time { return false }
    if not is_near(log, soaking.foot.moisture, taken[foot]) { return false }
    if not is_near(log, soaking.top.moisture, real) { return false }
  }

  soakings.next() is none
}

fn climbs_at(settings: Settings, taken: [Reading], at: Int) -> Bool {
  claim result == soaking_spec.climbs_at(settings, taken, at)

  if at <= 0 or at >= taken.size { return false }
  rise = Int(taken[at].moisture) - Int(taken[at - 1].moisture)
  rise > settings.watering_threshold or (settings.soak_step is some(step) and rise > step)
}

// Whether any reading is lower than an earlier one.
fn has_fall(taken: [Reading]) -> Bool {
  claim result == not stored.never_fall(taken)

  taken.any(a => taken.any(b => a.time <= b.time and b.moisture < a.moisture))
}

fn has_no_half_lives(log: History, taken: ProofOnly<List<Reading>>) -> Bool {
  proved require log.holds(taken) and stored.never_fall(taken)
  claim result

  proof history.lists_hardly_fall(log, taken)
  unknown = HalfLives { draining: none, drying: none }
  var waterings = log.waterings()
  loop {
    watering = waterings.next() else break
    if watering.half_lives != unknown { return false }
  }

  var soakings = log.soakings()
  loop {
    soaking = soakings.next() else break
    if soaking.half_lives != unknown { return false }
  }

  log.half_lives() == unknown
}

fn is_near(history: History, moisture: u16, real: Reading) -> Bool {
  (Int(moisture) - Int(real.moisture)).abs() <= history.settings.tolerance
}

// Rule 6, for a log that's followed by any other bytes.
pub fn refuses_flipped_bit(log: BedLog<320>, rest: [u8], at: Size, bit: Size) -> Bool {
  require at < log.bytes().size, bit < 8
  claim result

  var page = copy log.bytes()
  page.extend(rest)
  spec saved = page
  page[at] ^= u8(1) << bit
  proof {
    frame.log_may_be_followed(log.bytes(), log.contents(), saved)
    frame.changed_byte_is_refused(saved, log.contents(), at, page)
  }

  is_refused(page)
}

pub fn refuses_short_log(log: BedLog<320>, size: Size) -> Bool {
  require size < log.bytes().size
  claim result

  // The frame's size shows that bytes are missing.
  proof frame.short_log_is_refused(log.bytes(), log.contents(), size)
  is_refused(log.bytes()[..size])
}

// Rule 6 in the first format, given any bytes that are read as a log of it.
pub fn refuses_flipped_bit_in_first_format(log: [u8], at: Size, bit: Size) -> Bool {
  require log.first() == 0xd1, not is_refused(log), at < log.size, bit < 8
  claim result

  var damaged = copy log
  damaged[at] ^= u8(1) << bit
  proof frame.changed_first_log_is_refused(log, frame.read(log).contents(), at, damaged)
  is_refused(damaged)
}

pub fn refuses_short_log_in_first_format(log: [u8], size: Size) -> Bool {
  require log.first() == 0xd1, not is_refused(log), size < log.size
  claim result

  proof frame.short_first_log_is_refused(log, frame.read(log).contents(), size)
  is_refused(log[..size])
}

fn is_refused(bytes: [u8]) -> Bool {
  _ = soilcurve.read(bytes) catch _ { return true }
  false
}

// A state is refused if any one byte has changed, whatever follows it.
pub fn refuses_changed_state(log: BedLog<320>, rest: [u8], at: Size, byte: u8) -> Bool {
  require at < soilcurve.state_size, byte != log.state()[at]
  claim succeeds and result

  var page = copy log.state()[..]
  page.extend(rest)
  spec saved = page
  page[at] = byte
  proof if state.is_for(page, log.bytes(), log.contents()) {
    state.changed_byte_shows(saved, log.bytes(), log.contents(), log.contents(), at, byte)
  }

  is_state_refused(log, page)
}

pub fn refuses_short_state(log: BedLog<320>, size: Size) -> Bool {
  require size < soilcurve.state_size
  claim succeeds and result

  is_state_refused(log, log.state()[..size])
}

// The power may fail between the two saves, whichever comes first.
pub fn refuses_stale_state(before: BedLog<320>, reading: Reading) -> Bool {
  claim succeeds and result

  var after = copy before
  after.record(reading.time, reading.moisture) catch _ {
    if after.is_full() == before.is_full() { return true }
  }

  // A repeat leaves the same log, so its state is still good.
  if has_reading_at(before, reading.time) { return true }
  is_state_refused(after, before.state()) and is_state_refused(before, after.state())
}

fn has_reading_at(log: BedLog<320>, time: u32) -> Bool {
  spec contents = log.contents()

  claim if contents.curves.last()?.end == time { result }

  proof if contents.curves.last() is some(last) {
    stored.is_in_order(contents.settings, contents.curves)
    stored.chain_has_reading(
      contents.settings,
      contents.curves,
      last.reading_at(contents.settings, last.end),
    )
  }

  log.history().moisture_at(time) is not none
}

fn is_state_refused(log: BedLog<320>, saved_state: [u8]) -> Bool {
  claim succeeds and (result or state.is_for(saved_state, log.bytes(), log.contents()))

  _ = BedLog<320>.resume_with_state(log.bytes(), saved_state) catch BadState(_) { return true }
  false
}
