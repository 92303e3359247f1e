// Reads a log's bytes back. It decodes as it goes, so it needs no memory for the readings.

import ./codes { Damaged }
import ./curve { Curve, Reading }
import ./curves { Curves }
import ./frame
import ./half_lives { HalfLives }
import ./layout { Contents }
import ./settings { Settings }
import ./soakings { Soakings }
import ./soaking_spec { Soak }
import ./stored
import ./waterings { Waterings }

// What a log holds. It borrows the log's bytes.
pub type History {
  pub readonly settings: Settings,

  // Whether the log ran out of room, and so refused a reading after the last one that's here.
  pub readonly is_full: Bool,

  body: [u8],
  log_end: u32,
  internal readonly all: ProofOnly<List<Curve>>,
}
  claim layout.has_all_entries(@body, @settings, @all)
  claim if @all.last() is some(last) { @log_end == last.end }

// The readings that the log has, and the position among them of each watering.
pub spec fn History.stored_readings(self) -> [Reading] { stored.readings_of(@settings, @all) }
pub spec fn History.stored_waterings(self) -> [Int] { stored.waterings_of(@settings, @all) }

// The times of each soaking's foot and top.
pub spec fn History.stored_soakings(self) -> [Soak] { soaking_spec.of_curves(@all) }

// Whether those are the readings that were taken, within the tolerance, and the rises among them.
pub spec fn History.holds(self, taken: [Reading]) -> Bool {
  stored.stand_for(@settings, @all, taken)
}

internal proof fn readings_are_in_order(history: History) {
  spec readings = history.stored_readings()

  claim every b in 0..readings.size {
    every a in 0..b { readings[a].time < readings[b].time }
  }

  stored.readings_are_in_order(history.settings, history.all)
}

internal proof fn lists_hardly_fall(history: History, taken: [Reading]) {
  require history.holds(taken), stored.never_fall(taken)
  claim history.waterings().hardly_fall() and history.soakings().hardly_fall()

  stored.tolerance_hides_any_fall(history.settings, history.all, taken)
}

// Whether those are this History's soakings.
pub spec fn History.is_listed_by(self, list: Soakings) -> Bool {
  list.settings == @settings and list.all == @all
}

internal spec fn History.shows(self, contents: Contents) -> Bool {
  @settings == contents.settings and @all == contents.curves and @is_full == contents.ending.is_full
}

// Checks the whole log, so that nothing can go wrong partway through a History.
internal fn read(bytes: [u8]) -> History fails Damaged {
  claim succeeds == (frame.read(bytes) succeeds)
  claim if succeeds { result.shows(frame.read(bytes).contents()) }

  outline = frame.read(bytes)
  History {
    settings: outline.settings,
    is_full: outline.ending.is_full,
    body: outline.body,
    log_end: outline.log_end,
    all: outline.curves,
  }
}

// Returns the stored readings, oldest first. A time with no reading is left out.
pub fn History.readings(self) -> Readings {
  claim result.remaining() == @stored_readings()
  claim never panics
  claim never allocates
  claim terminates

  Readings { curves: @curves() }
}

// Returns the reading that was taken at exactly `time`, or none if there wasn't one.
pub fn History.moisture_at(self, time: u32) -> u16? {
  claim every moisture: u16 {
    (result == moisture) == @stored_readings().has(Reading { time, moisture })
  }

  claim never panics
  claim never allocates
  claim terminates

  proof stored.is_in_order(@settings, @all)
  prove every moisture: u16 {
    @stored_readings().has(Reading { time, moisture })
      == any curve in @all { curve.gives(@settings, Reading { time, moisture }) }
  } by {
    stored.chain_has_reading(@settings, @all, Reading { time, moisture })
  }

  if not @settings.is_due(time) { return none }
  var curves = @curves()
  loop {
    invariant curves.all == @all and every at in 0..curves.count { @all[at].end < time }
    decreases curves.remaining().size

    curve = try curves.next()
    if time < curve.start { return none }
    if time <= curve.end { return curve.moisture_at(@settings, time) }
  }
}

// Returns each rise above the watering threshold, oldest first.
pub fn History.waterings(self) -> Waterings {
  claim result.lists(self) and result.listed() == 0
  claim never panics
  claim never allocates
  claim terminates

  Waterings.new(@curves())
}

// Returns each climb that passed the watering threshold, oldest first.
pub fn History.soakings(self) -> Soakings {
  claim @is_listed_by(result) and result.listed == 0
  claim never panics
  claim never allocates
  claim terminates

  Soakings.new(@curves())
}

// Returns how the bed dried over the whole log.
pub fn History.half_lives(self) -> HalfLives {
  claim every taken: List<Reading> {
    if @holds(taken) and stored.never_fall(taken) { result == half_lives.unknown }
  } by {
    stored.tolerance_hides_any_fall(@settings, @all, taken)
  }

  claim result.suits(@settings)
  claim never panics
  claim never allocates
  claim terminates

  half_lives.of_log(@curves())
}

fn History.curves(self) -> Curves { Curves.new(@settings, @body, @log_end, @all) }

pub type Readings { curves: Curves, rest: Rest? = none }

// A curve that has readings left, and the time of the first of them.
data Rest { curve: Curve, time: u32 } where curve.start <= time <= curve.end

fn Rest.whole(curve: Curve) -> Rest { Rest { curve, time: curve.start } }

pub spec fn Readings.remaining(self) -> [Reading] {
  later = stored.readings_of(@curves.settings, @curves.remaining())
  rest = @rest else return later
  stored.readings_from(@curves.settings, rest.curve, rest.time) + later
}

pub Readings is Iterator {
  fn next(edit self) -> Reading? {
    claim if result is some(reading) { (old self).remaining() == [reading] + @remaining() }
    claim if result is none { (old self).remaining() == [] and @remaining() == [] }
    claim never panics
    claim never allocates
    claim terminates

    proof stored.starts_with_first(@curves.settings, @curves.remaining())
    rest = @rest else Rest.whole(try @curves.next())
    Rest { curve, time } = rest
    interval = @curves.settings.interval
    @rest = if curve.end - time >= interval { Rest { curve, time: time + interval } } else { none }
    Reading { time, moisture: curve.moisture_at(@curves.settings, time) }
  }
}
