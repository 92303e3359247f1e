// Fills the largest log with noise that has each reading twice, resumes it, and reads it back.

import random
import soilcurve { BedLog, Reading, Settings }

pub const exact = Settings { start: 0, interval: 1, tolerance: 0, watering_threshold: 30 }

fn noise(time: Int, edit rng: random.Rng) -> Reading {
  Reading { time: u32(time), moisture: u16(rng.below(65536)) }
}

pub fn check(settings: Settings, spare_room: Int) {
  var log = BedLog<soilcurve.max_capacity>.new(settings), rng = random.new(1), count = 0
  loop {
    reading = noise(count, edit rng)
    log.record(reading.time, reading.moisture) catch :full { break }
    log.record(reading.time, reading.moisture)
    count += 1
  }

  if log.bytes().size + spare_room <= soilcurve.max_capacity { panic("it had room") }

  state = log.state()
  resumed = BedLog<soilcurve.max_capacity>.resume_with_state(log.bytes(), state)
  if resumed.bytes() != log.bytes() or resumed.state() != state { panic("a restart changed it") }

  history = soilcurve.read(log.bytes())
  if history.half_lives().drying is not none { panic("noise never goes 36 hours unwatered") }
  if history.waterings().count() < count / 3 { panic("noise rises about half the time") }
  if history.soakings().count() < count / 4 { panic("a third of its readings are tops") }
  if not history.is_full { panic("it doesn't say that it's full") }

  var readings = history.readings(), again = random.new(1)
  for time in 0..count {
    if readings.next() != noise(time, edit again) { panic("reading {time} changed") }
  }

  if readings.next() is not none { panic("it has a reading that wasn't taken") }
}
