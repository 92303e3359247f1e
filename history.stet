// Reads a log's bytes back. It decodes as it goes, so it needs no memory for the readings.

import ./codes { Damaged }
import ./curve { Curve, Reading }
import ./curves { Cursor, Curves }
import ./frame
import ./half_lives { HalfLives }
import ./layout { Contents }
import ./settings { Settings }
import ./soakings { Soakings }
import ./soaking_spec { Soak }
import ./stored

pub data Watering {
  // The time of the reading that rose, and of the reading before it. They're more than an interval
  // apart if readings are missing, and then the water may have come at any time between them.
  time: u32,
  previous_time: u32,

  // Those two readings, within the tolerance.
  peak: u16,
  previous_moisture: u16,

  // How the bed dried from here until the next watering.
  half_lives: HalfLives,
}

// What a log holds. It borrows the log's bytes.
pub type History {
  pub readonly settings: Settings,

  // Whether the log ran out of room, and so refused a reading after the last one that's here.
  pub readonly is_full: Bool,

  body: [u8],
  all: ProofOnly<List<Curve>>,
}
  claim layout.has_all_entries(@body, @settings, @all)

// The readings that the log has, and the position among them of each watering.
pub spec fn History.stored_readings(self) -> [Reading] { stored.readings_of(@settings, @all) }
pub spec fn History.stored_waterings(self) -> [Int] { stored.waterings_of(@settings, @all) }

// The times of each soaking's foot and top.
pub spec fn History.stored_soakings(self) -> [Soak] { soaking_spec.of_curves(@all) }

// Whether those are the readings that were taken, within the tolerance, and the rises among them.
pub spec fn History.holds(self, taken: [Reading]) -> Bool {
  stored.stand_for(@settings, @all, taken)
}

internal proof fn readings_are_in_order(history: History) {
  spec readings = history.stored_readings()

  claim every b in 0..readings.size {
    every a in 0..b { readings[a].time < readings[b].time }
  }

  stored.readings_are_in_order(history.settings, history.all)
}

internal proof fn lists_hardly_fall(history: History, taken: [Reading]) {
  require history.holds(taken), stored.never_fall(taken)
  claim history.waterings().hardly_fall() and history.soakings().hardly_fall()

  stored.tolerance_hides_any_fall(history.settings, history.all, taken)
}

// Whether those are this History's soakings.
pub spec fn History.is_listed_by(self, list: Soakings) -> Bool {
  list.settings == @settings and list.all == @all
}

internal spec fn History.shows(self, contents: Contents) -> Bool {
  @settings == contents.settings and @all == contents.curves and @is_full == contents.ending.is_full
}

// Checks the whole log, so that nothing can go wrong partway through a History.
internal fn read(bytes: [u8]) -> History fails Damaged {
  claim succeeds == (frame.read(bytes) succeeds)
  claim if succeeds { result.shows(frame.read(bytes).contents()) }

  outline = frame.read(bytes)
  History {
    settings: outline.settings,
    is_full: outline.ending.is_full,
    body: outline.body,
    all: outline.curves,
  }
}

// Returns the stored readings, oldest first. A time with no reading is left out.
pub fn History.readings(self) -> Readings {
  claim result.remaining() == @stored_readings()
  claim never panics
  claim never allocates
  claim terminates

  Readings { curves: @curves() }
}

// Returns the reading that was taken at exactly `time`, or none if there wasn't one.
pub fn History.moisture_at(self, time: u32) -> u16? {
  claim every moisture: u16 {
    (result == moisture) == @stored_readings().has(Reading { time, moisture })
  }

  claim never panics
  claim never allocates
  claim terminates

  proof stored.is_in_order(@settings, @all)
  prove every moisture: u16 {
    @stored_readings().has(Reading { time, moisture })
      == any curve in @all { curve.gives(@settings, Reading { time, moisture }) }
  } by {
    stored.chain_has_reading(@settings, @all, Reading { time, moisture })
  }

  if not @settings.is_due(time) { return none }
  var curves = @curves()
  loop {
    invariant curves.all == @all and every at in 0..curves.count { @all[at].end < time }
    decreases curves.remaining().size

    curve = try curves.next()
    if time < curve.start { return none }
    if time <= curve.end { return curve.moisture_at(@settings, time) }
  }
}

// Returns each rise above the watering threshold, oldest first.
pub fn History.waterings(self) -> Waterings {
  claim result.lists(self) and result.listed() == 0
  claim never panics
  claim never allocates
  claim terminates

  Waterings { curves: @curves() }
}

// Returns each climb that passed the watering threshold, oldest first.
pub fn History.soakings(self) -> Soakings {
  claim @is_listed_by(result) and result.listed == 0
  claim never panics
  claim never allocates
  claim terminates

  Soakings.new(@curves())
}

// Returns how the bed dried over the whole log.
pub fn History.half_lives(self) -> HalfLives {
  claim every taken: List<Reading> {
    if @holds(taken) and stored.never_fall(taken) { result == half_lives.unknown }
  } by {
    stored.tolerance_hides_any_fall(@settings, @all, taken)
  }

  claim result.suits(@settings)
  claim never panics
  claim never allocates
  claim terminates

  half_lives.of_log(@curves())
}

fn History.curves(self) -> Curves { Curves.new(@settings, @body, @all) }

pub type Readings { curves: Curves, rest: Rest? = none }

// A curve that has readings left, and the time of the first of them.
data Rest { curve: Curve, time: u32 } where curve.start <= time <= curve.end

fn Rest.whole(curve: Curve) -> Rest { Rest { curve, time: curve.start } }

pub spec fn Readings.remaining(self) -> [Reading] {
  later = stored.readings_of(@curves.settings, @curves.remaining())
  rest = @rest else return later
  stored.readings_from(@curves.settings, rest.curve, rest.time) + later
}

pub Readings is Iterator {
  fn next(edit self) -> Reading? {
    claim if result is some(reading) { (old self).remaining() == [reading] + @remaining() }
    claim if result is none { (old self).remaining() == [] and @remaining() == [] }
    claim never panics
    claim never allocates
    claim terminates

    proof stored.starts_with_first(@curves.settings, @curves.remaining())
    rest = @rest else Rest.whole(try @curves.next())
    Rest { curve, time } = rest
    interval = @curves.settings.interval
    @rest = if curve.end - time >= interval { Rest { curve, time: time + interval } } else { none }
    Reading { time, moisture: curve.moisture_at(@curves.settings, time) }
  }
}

pub type Waterings {
  curves: Curves,

  // How many readings it has passed, in the curve that was last decoded.
  passed: Size = 0,
}
  claim if @curves.bed.last is some(last) {
    0 < @passed <= last.ramp_count(@curves.settings) + 1
  } else {
    @passed == 0
  }

// Whether these are that History's waterings.
pub spec fn Waterings.lists(self, history: History) -> Bool {
  @curves.settings == history.settings and @curves.all == history.all
}

internal spec fn Waterings.hardly_fall(self) -> Bool { @curves.hardly_fall() }

// How many have been returned.
pub spec fn Waterings.listed(self) -> Int {
  stored.count_waterings(@curves.settings, @curves.all, @curves.count, @passed)
}

// Whether this is the rise to the reading at this position, from the one before it.
pub spec fn Watering.is_at(self, readings: [Reading], at: Int) -> Bool {
  0 < at < readings.size
    and readings[at - 1] == Reading { time: @previous_time, moisture: @previous_moisture }
    and readings[at] == Reading { time: @time, moisture: @peak }
}

pub Waterings is Iterator {
  fn next(edit self) -> Watering? {
    spec positions = stored.waterings_of(old @curves.settings, old @curves.all)
    spec readings = stored.readings_of(old @curves.settings, old @curves.all)
    spec number = (old self).listed()
    claim @curves.settings == old @curves.settings and @curves.all == old @curves.all
    claim @listed() == number + Int(result is not none)
    claim if result is none { number == positions.size }
    claim if result is some(watering) {
      number < positions.size and watering.is_at(readings, positions[number])
    }

    claim if result is some(watering) and @hardly_fall() {
      watering.half_lives == half_lives.unknown
    }

    claim if result is some(watering) { watering.half_lives.suits(@curves.settings) }
    claim never panics
    claim never allocates
    claim terminates

    settings = @curves.settings
    var earlier: Curve? = none
    loop {
      spec all = @curves.all
      spec count = @curves.count

      invariant @curves.settings == settings and @curves.all == old @curves.all
      invariant @passed <= (@curves.bed.last.map(last => last.ramp_count(settings) + 1) else 0)
      invariant @passed > 0 or earlier == all.get(count - 2)
      invariant stored.count_waterings(settings, all, count, @passed) == number
      decreases @curves.remaining().size

      if Cursor.behind(@curves) is some(cursor) {
        curve = cursor.curve
        spec first = stored.readings_of(settings, all[..count - 1]).size
        if curve.find_watering(settings, @passed) is some(at) {
          proof stored.earlier_waterings_come_first(settings, curve, first, @passed, at)
          proof stored.finds_watering(settings, all, count - 1, at)
          prove at > 0 or earlier == all[count - 2]
          @passed = at + 1
          return watering_at(cursor, at, earlier)
        }

        proof stored.earlier_waterings_come_first(
          settings,
          curve,
          first,
          @passed,
          curve.ramp_count(settings) + 1,
        )
        prove all[..count][..count - 1] == all[..count - 1]
        (earlier, @passed) = (curve, Int(curve.ramp_count(settings)) + 1)
      }

      prove stored.waterings_of(settings, all[..count]).size == number
      prove earlier == all.get(count - 1)
      _ = try @curves.next()
      @passed = 0
    }
  }
}

// `at` is a position in the cursor's curve. If it's 0, `earlier` has to be the curve before.
fn watering_at(cursor: Cursor, at: Size, earlier: Curve?) -> Watering {
  require at <= cursor.curve.ramp_count(cursor.settings()), at > 0 or earlier is not none
  proved require cursor.curve.start + at * cursor.settings().interval <= cursor.curve.top

  (curve, settings) = (cursor.curve, cursor.settings())
  time = u32(Int(curve.start) + at * Int(settings.interval))
  before = if at == 0 { earlier else never } else { curve }
  previous_time = if at == 0 { before.end } else { time - settings.interval }

  // The bed only climbs between two waterings of one curve.
  is_last = curve.find_watering(settings, at + 1) is none
  Watering {
    time,
    previous_time,
    peak: curve.moisture_at(settings, time),
    previous_moisture: before.moisture_at(settings, previous_time),
    half_lives: if is_last { half_lives.after_watering(cursor, time) } else { half_lives.unknown },
  }
}
