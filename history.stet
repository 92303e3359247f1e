// Reads a log's bytes back. It decodes as it goes, so it needs no memory for the readings.

import ./bed { Bed }
import ./codes { Damaged, Reader }
import ./curve { Curve, Reading }
import ./entries
import ./frame
import ./half_lives { HalfLives, Tally }
import ./layout
import ./settings { Settings }

pub data Watering {
  // The time of the reading that rose, and of the reading before it. They're more than an interval
  // apart if readings are missing, and then the water may have come at any time between them.
  time: u32,
  previous_time: u32,

  // Those two readings, within the tolerance.
  peak: u16,
  previous_moisture: u16,

  // How the bed dried from here until the next watering.
  half_lives: HalfLives,
}

// What a log holds. It borrows the log's bytes.
pub type History {
  pub readonly settings: Settings,

  // Whether the log ran out of room, and so refused a reading after the last one that's here.
  pub readonly is_full: Bool,

  entry_bytes: [u8],
}

// Checks the whole log, so that nothing can go wrong partway through a History.
internal fn read(bytes: [u8]) -> History fails Damaged {
  outline = frame.read(bytes)
  History {
    settings: outline.settings,
    is_full: outline.ending.is_full,
    entry_bytes: outline.body[layout.header_size..],
  }
}

// Returns the stored readings, oldest first. A time with no reading is left out.
pub fn History.readings(self) -> Readings { Readings { curves: @curves() } }

// Returns the reading that was taken at exactly `time`, or none if there wasn't one.
pub fn History.moisture_at(self, time: u32) -> u16? {
  curve = try @curves().first_where(curve => curve.end >= time)
  if time < curve.start or not @settings.is_due(time) { return none }
  curve.moisture_at(@settings, time)
}

// Returns each rise above the watering threshold, oldest first.
pub fn History.waterings(self) -> Waterings { Waterings { curves: @curves() } }

// Returns how the bed dried over the whole log.
pub fn History.half_lives(self) -> HalfLives {
  var tally = Tally.new()
  for curve in @curves() { tally.add(curve) }
  tally.half_lives()
}

fn History.curves(self) -> Curves {
  Curves { settings: @settings, reader: Reader.new(@entry_bytes) }
}

type Curves { settings: Settings, reader: Reader, bed: Bed = Bed.new(), is_done: Bool = false }

Curves is Iterator {
  fn next(edit self) -> Curve? {
    if @is_done { return none }
    next = entries.read(edit @reader, @settings, @bed) catch _ { panic("a History was checked") }
    if next is some(curve) { @bed.learn(@settings, curve) } else { @is_done = true }
    next
  }
}

pub type Readings { curves: Curves, rest: Rest? = none }

// A curve that has readings left, and the time of the first of them.
data Rest { curve: Curve, time: u32 } where curve.start <= time <= curve.end

fn Rest.whole(curve: Curve) -> Rest { Rest { curve, time: curve.start } }

pub Readings is Iterator {
  fn next(edit self) -> Reading? {
    rest = @rest else Rest.whole(try @curves.next())
    Rest { curve, time } = rest
    interval = @curves.settings.interval
    @rest = if curve.end - time >= interval { Rest { curve, time: time + interval } } else { none }
    Reading { time, moisture: curve.moisture_at(@curves.settings, time) }
  }
}

pub type Waterings { curves: Curves }

pub Waterings is Iterator {
  fn next(edit self) -> Watering? {
    loop {
      previous = @curves.bed.last
      curve = try @curves.next()
      if not curve.is_watering { continue }
      before = previous else panic("a log never starts with a watering")
      return Watering {
        time: curve.start,
        previous_time: before.end,
        peak: curve.moisture_at(@curves.settings, curve.start),
        previous_moisture: before.moisture_at(@curves.settings, before.end),
        half_lives: half_lives_after(curve, @curves),
      }
    }
  }
}

fn half_lives_after(watering: Curve, take later: Curves) -> HalfLives {
  var tally = Tally.new()
  tally.add(watering)
  while later.next() is some(curve) and not curve.is_watering { tally.add(curve) }
  tally.half_lives()
}
