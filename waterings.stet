// Lists a log's waterings. One curve may have several, on its ramp and at its top.

import ./curve { Curve, Reading }
import ./curves { Cursor, Curves }
import ./half_lives { HalfLives }
import ./history { History }
import ./settings { Settings }
import ./stored
import ./stretch { Stretch }

pub data Watering {
  // The time of the reading that rose, and of the reading before it. They're more than an interval
  // apart if readings are missing, and then the water may have come at any time between them.
  time: u32,
  previous_time: u32,

  // Those two readings, within the tolerance.
  peak: u16,
  previous_moisture: u16,

  // How the bed dried from here until the next watering.
  half_lives: HalfLives,
}

pub type Waterings {
  // It's none once they've all been listed.
  next: Next?,

  // The log.
  internal readonly settings: ProofOnly<Settings>,
  internal readonly all: ProofOnly<List<Curve>>,
}
  claim if @next is some(next) {
    next.cursor.later.settings == @settings and next.cursor.later.all == @all
  }

// The next watering's curve, its position among that curve's readings, and the reading before it.
type Next { cursor: Cursor, at: Size, previous: Reading }
  claim @at <= @cursor.curve.ramp_count(@cursor.settings())
    and @cursor.curve.is_watering_at(@cursor.settings(), @at)
    and stored.readings_of(@cursor.settings(), @cursor.later.all).get(position_of(@cursor, @at) - 1)
      == @previous
    and @cursor.settings().is_due(@previous.time)

// The position among the whole log's readings, of this one in the cursor's curve.
spec fn position_of(cursor: Cursor, at: Int) -> Int {
  stored.readings_of(cursor.settings(), cursor.later.all[..cursor.later.count - 1]).size + at
}

// How many waterings come before this position in the cursor's curve.
spec fn waterings_before(cursor: Cursor, at: Int) -> Int {
  require at <= 1 << 32

  stored.count_waterings(cursor.settings(), cursor.later.all, cursor.later.count, at)
}

// Whether these are that History's waterings.
pub spec fn Waterings.lists(self, history: History) -> Bool {
  @settings == history.settings and @all == history.all
}

internal spec fn Waterings.hardly_fall(self) -> Bool { stored.hardly_fall(@settings, @all) }

// How many have been returned.
pub spec fn Waterings.listed(self) -> Int {
  next = @next else return stored.waterings_of(@settings, @all).size
  waterings_before(next.cursor, next.at)
}

internal fn Waterings.new(curves: Curves) -> Waterings {
  proved require curves.count == 0
  claim result.settings == curves.settings and result.all == curves.all and result.listed() == 0

  next = if Cursor.first(curves) is some(first) { find_next(first, 0) } else { none }
  Waterings { next, settings: proof_only(curves.settings), all: curves.all }
}

// Whether this is the rise to the reading at this position, from the one before it.
pub spec fn Watering.is_at(self, readings: [Reading], at: Int) -> Bool {
  0 < at < readings.size
    and readings[at - 1] == Reading { time: @previous_time, moisture: @previous_moisture }
    and readings[at] == Reading { time: @time, moisture: @peak }
}

pub Waterings is Iterator {
  fn next(edit self) -> Watering? {
    spec positions = stored.waterings_of(old @settings, old @all)
    spec readings = stored.readings_of(old @settings, old @all)
    spec number = (old self).listed()
    claim @settings == old @settings and @all == old @all
    claim @listed() == number + Int(result is not none)
    claim if result is none { number == positions.size }
    claim if result is some(watering) {
      number < positions.size and watering.is_at(readings, positions[number])
    }

    claim if result is some(watering) and @hardly_fall() {
      watering.half_lives == half_lives.unknown
    }

    claim if result is some(watering) { watering.half_lives.suits(@settings) }
    claim never panics
    claim never allocates
    claim terminates

    Next { cursor, at, previous } = try @next
    (curve, settings) = (cursor.curve, cursor.settings())
    proof stored.finds_watering(settings, @all, cursor.later.count - 1, at)
    time = curve.time_at(settings, at)
    @next = find_next(cursor, at + 1)
    Watering {
      time,
      previous_time: previous.time,
      peak: curve.moisture_at(settings, time),
      previous_moisture: previous.moisture,
      half_lives: half_lives.of_stretch(Stretch.new(cursor, time, @next?.previous.time)),
    }
  }
}

// Returns the first watering from this position in the cursor's curve on.
fn find_next(first: Cursor, first_position: Size) -> Next? {
  spec all = first.later.all
  spec number = waterings_before(first, first_position)

  proved require first_position <= first.curve.ramp_count(first.settings()) + 1
  proved require first_position > 0 or first.later.count == 1
  claim if result is some(next) {
    next.cursor.follows(first) and waterings_before(next.cursor, next.at) == number
  }

  claim if result is none { stored.waterings_of(first.settings(), all).size == number }

  settings = first.settings()
  var cursor = first, from = first_position, earlier = first.curve
  loop {
    spec count = cursor.later.count

    invariant cursor.follows(first) and from <= cursor.curve.ramp_count(settings) + 1
    invariant waterings_before(cursor, from) == number
    invariant from > 0 or count == 1 or earlier == all[count - 2]
    decreases cursor.later.remaining().size

    curve = cursor.curve
    spec start = position_of(cursor, 0)
    if curve.find_watering(settings, from) is some(at) {
      proof stored.earlier_waterings_come_first(settings, curve, start, from, at)
      proof stored.finds_watering(settings, all, count - 1, at)
      previous = if at > 0 {
        curve.reading_at(settings, curve.time_at(settings, at - 1))
      } else {
        earlier.reading_at(settings, earlier.end)
      }

      return Next { cursor, at, previous }
    }

    spec end = curve.ramp_count(settings) + 1
    proof stored.earlier_waterings_come_first(settings, curve, start, from, end)
    prove stored.waterings_of(settings, all[..count]).size == number
    if not cursor.advance() { return none }
    (from, earlier) = (0, curve)
  }
}
