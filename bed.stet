// What a bed's earlier curves say about its next one. The writer and the reader of a log both keep
// a Bed, so only the differences from what it expects are stored.

import ./codes { Order }
import ./curve { Curve, Steps }
import ./decay { Rate }
import ./ramp { Ramp }
import ./settings { Settings }

// Until it has shown otherwise, a bed drains by half in 2 hours, and dries by half in 5.5 days.
const usual_draining: Rate = 9
const usual_drying: Rate = 6

pub type Bed {
  pub readonly last: Curve? = none,

  // What the soil held after its last soaking, and what drained away.
  settled: Steps = 0,
  drained: u8 = 0,

  // The top of its last soaking, or else its first reading. No new soaking has an earlier foot.
  pub readonly last_top: u32 = 0,

  // Running means of how many intervals a correction lasts, and a soaking's curve.
  usual_lengths: [u32; 2] = [32, 32],
}

pub fn Bed.new() -> Bed { Bed {} }

pub fn Bed.learn(edit self, settings: Settings, curve: Curve) {
  claim @last == curve

  if curve.is_soaking() or @last is none {
    (@settled, @drained, @last_top) = (curve.held, curve.excess, curve.top)
  }

  kind = Int(curve.is_soaking())
  length = (curve.end - curve.top) / settings.interval
  @usual_lengths[kind] = u32((3 * Int(@usual_lengths[kind]) + Int(length)) / 4)
  @last = curve
}

// Returns when the reading after the last curve is due.
pub fn Bed.due(self, settings: Settings) -> Int {
  last = @last else return settings.start
  Int(last.end) + Int(settings.interval)
}

pub fn Bed.is_before(self, time: u32) -> Bool {
  last = @last else return true
  last.end < time
}

// Whether `curve` could be the bed's next one. Only a bed with no curves may have none to come.
pub spec fn Bed.leads_to(self, settings: Settings, curve: Curve?) -> Bool {
  next = curve else return @last is none
  @due(settings) <= next.start and settings.is_due(next.end)
}

// Whether it could have learned from curves that entries held.
pub spec fn Bed.is_sound(self, settings: Settings) -> Bool {
  last = @last else return true
  settings.has_slot(@due(settings))
    and settings.is_due(last.next_foot())
    and settings.start <= @last_top
    and if last.is_soaking() { @last_top == last.top } else { @last_top <= last.top }
}

// Whether an entry can hold this curve, as the bed's next one. It has to be on the schedule, and to
// have what an entry leaves out.
pub spec fn Bed.can_store(self, settings: Settings, curve: Curve) -> Bool {
  is_on_schedule = @is_sound(settings)
    and @due(settings) <= curve.start
    and settings.is_due(curve.start)
    and settings.is_due(curve.top)
    and settings.is_due(curve.end)
  if not is_on_schedule { return false }
  if curve.start == curve.top and curve.ramp != Ramp {} { return false }
  if curve.start < curve.top and not settings.has_soak_step() { return false }
  if curve.ramp_count(settings) > ramp.max_count { return false }
  if not @can_store_shape(curve) { return false }
  foot = curve.foot else return not curve.is_watering and not curve.ramp.may_have_waterings()
  settings.is_due(foot)
    and @allows_foot(foot)
    and (settings.has_soak_step() or (curve.is_watering and foot == @expected_foot()))
}

// Whether the curve has the rate and the excess that an entry leaves out.
pub spec fn Bed.can_store_shape(self, curve: Curve) -> Bool {
  require @is_before(curve.top)

  carried = @expected_at(curve.top)
  if curve.is_soaking() {
    curve.drying == carried.drying
  } else {
    curve.excess == carried.excess and curve.draining == carried.draining
  }
}

pub fn Bed.expected_foot(self) -> u32 { @last.map(last => last.next_foot()) else 0 }

// Whether the next curve can have this foot. The first reading has nothing to rise from.
pub fn Bed.allows_foot(self, foot: u32) -> Bool {
  claim if result { @last is some(last) and foot <= @expected_foot() <= last.end }

  last = @last else return false
  if last.ends_in_soaking() { last.foot == foot } else { @last_top <= foot <= last.end }
}

// Returns the curve that would start at `time` if the bed went on as it has.
pub fn Bed.expected_at(self, time: u32) -> Curve {
  require @is_before(time)

  if @last is some(before) { return before.continued_at(time) }
  Curve {
    start: time,
    top: time,
    end: time,
    is_watering: false,
    held: 0,
    excess: 0,
    drying: usual_drying,
    draining: usual_draining,
  }
}

pub fn Bed.expected_peak(self) -> Int { Int(@settled) + Int(@drained) }

// Turns `carried` into a soaking that reaches `peak`, and settles as near as it can to where the
// last one did.
pub fn Bed.expected_soaking(self, carried: Curve, foot: u32, peak: Steps) -> Curve {
  require foot < carried.start

  excess = u8((Int(peak) - Int(@settled)).clamp(0, 255))
  Curve { ..carried, foot, held: peak - excess, excess }
}

// Returns the order of code that suits the length of this kind of curve.
pub fn Bed.length_order(self, is_soaking: Bool) -> Order {
  (@usual_lengths[Int(is_soaking)] / 2).bit_width()
}
