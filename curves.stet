// Decodes a checked log's curves, one at a time.

import ./bed { Bed }
import ./chain
import ./codes { Reader }
import ./curve { Curve, Reading }
import ./entries
import ./layout
import ./settings { Settings }
import ./soaking_spec { Soak }
import ./stored

pub type Curves {
  pub readonly settings: Settings,

  // The time of the log's last reading, if it has one.
  pub readonly log_end: u32,

  reader: Reader,
  pub readonly bed: Bed = Bed.new(),
  is_done: Bool = false,

  // The log's curves, and how many of them have been returned.
  pub readonly all: ProofOnly<List<Curve>>,
  pub readonly count: ProofOnly<Int> = proof_only(0),
}
  claim 0 <= @count <= @all.size and chain.is_chain(@settings, @all[..@count])
  claim layout.has_all_entries(@reader.bytes, @settings, @all)
  claim @bed == chain.bed_after(@settings, @all[..@count])
  claim if @all.last() is some(last) { @log_end == last.end }
  claim if @is_done {
    @count == @all.size
  } else {
    @reader.position == layout.end_of(@settings, @all[..@count])
  }

pub fn Curves.new(
  settings: Settings,
  body: [u8],
  log_end: u32,
  all: ProofOnly<List<Curve>>,
) -> Curves {
  proved require layout.has_all_entries(body, settings, all)
  proved require if all.last() is some(last) { log_end == last.end }

  Curves { settings, log_end, reader: Reader.new(body, layout.entries_start(settings)), all }
}

pub spec fn Curves.remaining(self) -> [Curve] { @all[@count..] }

// Whether no curve that's left starts before this time.
pub spec fn Curves.has_passed(self, time: Int) -> Bool { time <= @bed.due(@settings) }

pub spec fn Curves.hardly_fall(self) -> Bool { stored.hardly_fall(@settings, @all) }

pub Curves is Iterator {
  fn next(edit self) -> Curve? {
    claim @settings == old @settings and @all == old @all
    claim result == (old self).remaining().first()
      and @count == old @count + Int(result is not none)
    claim if result is some(curve) { (old @bed).can_store(@settings, curve) }

    if @is_done { return none }
    proof if @count < @all.size {
      chain.has_next_entry(@reader.bytes, layout.entries_start(@settings), @settings, @all, @count)
    }

    next = entries.read(edit @reader, @settings, @bed) catch _ { never }
    if next is some(curve) {
      @bed.learn(@settings, curve)
      @count = proof_only(@count + 1)
    } else {
      @is_done = true
    }

    next
  }
}

// One of a log's curves, from which the later ones can be reached.
pub type Cursor { pub readonly curve: Curve, pub readonly later: Curves }
  claim @later.bed.last == @curve

// Returns a cursor at a log's first curve.
pub fn Cursor.first(curves: Curves) -> Cursor? {
  proved require curves.count == 0
  claim (result is none) == (curves.all.size == 0)
  claim if result is some(first) {
    first.later.settings == curves.settings
      and first.later.all == curves.all
      and first.later.count == 1
      and first.later.bed.last_top == first.curve.top
      and not first.curve.is_soaking()
  }

  var later = curves
  curve = try later.next()
  Cursor { curve, later }
}

pub fn Cursor.settings(self) -> Settings { @later.settings }

// Whether it's in the same log as `other`, and isn't before it.
pub spec fn Cursor.follows(self, other: Cursor) -> Bool {
  @later.settings == other.later.settings
    and @later.all == other.later.all
    and @later.count >= other.later.count
    and @curve.start >= other.curve.start
    and @curve.end >= other.curve.end
}

pub fn Cursor.next(self) -> Cursor? {
  claim result?.curve == @later.remaining().first()
  claim if result is some(next) {
    next.follows(self) and next.later.count == @later.count + 1 and next.curve.start > @curve.end
  }

  var later = @later
  curve = try later.next()
  Cursor { curve, later }
}

// Moves to the next curve without a copy, or returns false if there's none.
pub fn Cursor.advance(edit self) -> Bool {
  claim result == ((old self).later.remaining().size > 0)
  claim @follows(old self) and @later.count == old @later.count + Int(result)

  @curve = @later.next() else return false
  true
}

// The soakings of its curve and those before.
pub spec fn Cursor.soaks(self) -> [Soak] { soaking_spec.of_curves(@later.all[..@later.count]) }

// Returns a cursor at the next curve that has a foot.
pub fn Cursor.next_soaking(self) -> Cursor? {
  claim if result is some(next) {
    next.follows(self) and next.later.count > @later.count and next.curve.start > @curve.end
  }

  // It's either more of this soaking, or one that starts no earlier than the last one's top.
  claim if result is some(next) {
    next.curve.foot is some(foot)
      and @settings().is_due(foot)
      and (foot == @curve.foot or foot >= @later.bed.last_top)
  }

  claim if result is some(next) and next.curve.foot is some(foot) {
    next.soaks()
      == soaking_spec.with_soak(@soaks(), Soak { foot, top: next.curve.top }, foot == @curve.foot)
  }

  claim if result is none { soaking_spec.of_curves(@later.all) == @soaks() }

  prove @later.bed.is_sound(@settings())
  var later = @later
  loop {
    invariant later.bed.last_top == @later.bed.last_top
    invariant later.bed.last is some(last)
      and (last == @curve or (not last.is_soaking() and last.end > @curve.end))
    invariant soaking_spec.of_curves(later.all[..later.count]) == @soaks()
    decreases later.remaining().size

    curve = try later.next()
    prove later.all[..later.count][..later.count - 1] == later.all[..later.count - 1]
    prove if curve.is_soaking() {
      soaking_spec.ends_in_one(later.all[..later.count - 1]) == (curve.foot == @curve.foot)
    }

    if curve.is_soaking() { return Cursor { curve, later } }
  }
}

// Whether its curve is the last that has started by `time`.
pub spec fn Cursor.is_at(self, time: u32) -> Bool {
  if @curve.start > time { return false }
  next = @later.remaining().first() else return true
  time <= @curve.end or time < next.start
}

pub fn Cursor.moved_to(self, time: u32) -> Cursor {
  require @curve.start <= time
  claim result.follows(self)
  claim result.is_at(time)

  var cursor = self
  while cursor.curve.end < time {
    decreases cursor.later.remaining().size

    next = cursor.next() else break
    if next.curve.start > time { break }
    cursor = next
  }

  cursor
}

// Returns the reading at `time`, or the last one before it if that's missing.
pub fn Cursor.reading_by(self, time: u32) -> Reading {
  spec readings = stored.readings_of(@later.settings, @later.all)

  require @curve.start <= time
  proved require @settings().is_due(time)

  claim readings.has(result) and (time > @curve.end or result.time == time)
  claim every reading in readings { reading.time != time or result.time == time }

  cursor = @moved_to(time)
  found = cursor.curve.reading_at(@settings(), min(time, cursor.curve.end))
  proof {
    stored.is_in_order(@settings(), @later.all)
    prove @later.all[cursor.later.count - 1].gives(@settings(), found)
    prove every reading in readings { reading.time != time or found.time == time } by {
      stored.chain_has_reading(@settings(), @later.all, reading)
    }
  }

  found
}

pub proof fn are_in_order(a: Cursor, b: Cursor) {
  require a.later.settings == b.later.settings and a.later.all == b.later.all
  require a.later.count <= b.later.count
  claim b.follows(a)

  stored.is_in_order(a.later.settings, a.later.all)
}
