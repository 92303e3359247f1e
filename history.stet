// Reads a log's bytes back. It decodes as it goes, so it needs no memory for the readings.

import ./bed { Bed }
import ./chain
import ./codes { Damaged, Reader }
import ./curve { Curve, Reading }
import ./entries
import ./frame
import ./half_lives { HalfLives, Tally }
import ./layout
import ./settings { Settings }

pub data Watering {
  // The time of the reading that rose, and of the reading before it. They're more than an interval
  // apart if readings are missing, and then the water may have come at any time between them.
  time: u32,
  previous_time: u32,

  // Those two readings, within the tolerance.
  peak: u16,
  previous_moisture: u16,

  // How the bed dried from here until the next watering.
  half_lives: HalfLives,
}

// What a log holds. It borrows the log's bytes.
pub type History {
  pub readonly settings: Settings,

  // Whether the log ran out of room, and so refused a reading after the last one that's here.
  pub readonly is_full: Bool,

  body: [u8],
  stored: ProofOnly<List<Curve>>,
}
  claim layout.has_all_entries(@body, @settings, @stored)

// Checks the whole log, so that nothing can go wrong partway through a History.
internal fn read(bytes: [u8]) -> History fails Damaged {
  outline = frame.read(bytes)
  History {
    settings: outline.settings,
    is_full: outline.ending.is_full,
    body: outline.body,
    stored: outline.curves,
  }
}

// Returns the stored readings, oldest first. A time with no reading is left out.
pub fn History.readings(self) -> Readings {
  claim never panics
  claim never allocates
  claim terminates

  Readings { curves: @curves() }
}

// Returns the reading that was taken at exactly `time`, or none if there wasn't one.
pub fn History.moisture_at(self, time: u32) -> u16? {
  claim never panics
  claim never allocates
  claim terminates

  if not @settings.is_due(time) { return none }
  var curves = @curves()
  loop {
    decreases curves.remaining().size

    curve = try curves.next()
    if time < curve.start { return none }
    if time <= curve.end { return curve.moisture_at(@settings, time) }
  }
}

// Returns each rise above the watering threshold, oldest first.
pub fn History.waterings(self) -> Waterings {
  claim never panics
  claim never allocates
  claim terminates

  Waterings { curves: @curves() }
}

// Returns how the bed dried over the whole log.
pub fn History.half_lives(self) -> HalfLives {
  claim never panics
  claim never allocates
  claim terminates

  var tally = Tally.new(), curves = @curves()
  loop {
    invariant curves.has_passed(tally.until)
    decreases curves.remaining().size

    tally.add(curves.next() else break)
  }

  tally.half_lives()
}

fn History.curves(self) -> Curves {
  Curves { settings: @settings, reader: Reader.new(@body, layout.entries_start), all: @stored }
}

type Curves {
  settings: Settings,
  reader: Reader,
  bed: Bed = Bed.new(),
  is_done: Bool = false,

  // The log's curves, and how many of them have been returned.
  all: ProofOnly<List<Curve>>,
  count: ProofOnly<Int> = proof_only(0),
}
  claim 0 <= @count <= @all.size and chain.is_chain(@settings, @all[..@count])
  claim layout.has_all_entries(@reader.bytes, @settings, @all)
  claim @bed == chain.bed_after(@settings, @all[..@count])
  claim if @is_done {
    @count == @all.size
  } else {
    @reader.position == layout.end_of(@settings, @all[..@count])
  }

spec fn Curves.remaining(self) -> [Curve] { @all[@count..] }

// Whether no curve that's left starts before this time.
spec fn Curves.has_passed(self, time: Int) -> Bool { time <= @bed.due(@settings) }

Curves is Iterator {
  fn next(edit self) -> Curve? {
    claim @settings == old @settings and @all == old @all
    claim result == (old self).remaining().first()
      and @count == old @count + Int(result is not none)
    claim if result is some(curve) { (old @bed).can_store(@settings, curve) }

    if @is_done { return none }
    proof if @count < @all.size {
      chain.has_next_entry(@reader.bytes, layout.entries_start, @settings, @all, @count)
      prove @all[..@count + 1][..@count] == @all[..@count]
    }

    next = entries.read(edit @reader, @settings, @bed) catch _ { never }
    if next is some(curve) {
      @bed.learn(@settings, curve)
      @count = proof_only(@count + 1)
    } else {
      @is_done = true
    }

    next
  }
}

pub type Readings { curves: Curves, rest: Rest? = none }

// A curve that has readings left, and the time of the first of them.
data Rest { curve: Curve, time: u32 } where curve.start <= time <= curve.end

fn Rest.whole(curve: Curve) -> Rest { Rest { curve, time: curve.start } }

pub Readings is Iterator {
  fn next(edit self) -> Reading? {
    claim never panics
    claim never allocates
    claim terminates

    rest = @rest else Rest.whole(try @curves.next())
    Rest { curve, time } = rest
    interval = @curves.settings.interval
    @rest = if curve.end - time >= interval { Rest { curve, time: time + interval } } else { none }
    Reading { time, moisture: curve.moisture_at(@curves.settings, time) }
  }
}

pub type Waterings { curves: Curves }

pub Waterings is Iterator {
  fn next(edit self) -> Watering? {
    claim never panics
    claim never allocates
    claim terminates

    loop {
      decreases @curves.remaining().size

      previous = @curves.bed.last
      curve = try @curves.next()
      if not curve.is_watering { continue }
      before = previous else never
      return Watering {
        time: curve.start,
        previous_time: before.end,
        peak: curve.moisture_at(@curves.settings, curve.start),
        previous_moisture: before.moisture_at(@curves.settings, before.end),
        half_lives: half_lives_after(curve, @curves),
      }
    }
  }
}

fn half_lives_after(watering: Curve, take later: Curves) -> HalfLives {
  proved require later.has_passed(watering.end)

  var tally = Tally.new()
  tally.add(watering)
  loop {
    invariant later.has_passed(tally.until)
    decreases later.remaining().size

    curve = later.next() else break
    if curve.is_watering { break }
    tally.add(curve)
  }

  tally.half_lives()
}
