// A chain is a bed's curves, from its first on, each of which an entry can hold. Claims use it to
// say what a log's entries are. None of this is compiled.

import ./bed { Bed }
import ./bit_lists { has_bits }
import ./curve { Curve }
import ./entries
import ./settings { Settings }

pub spec fn is_chain(settings: Settings, curves: [Curve]) -> Bool {
  claim if result { bed_after(settings, curves).is_sound(settings) }

  last = curves.last() else return true
  earlier = curves[..curves.size - 1]
  is_chain(settings, earlier) and bed_after(settings, earlier).can_store(settings, last)
}

// The bed that has learned from all these curves.
pub spec fn bed_after(settings: Settings, curves: [Curve]) -> Bed {
  claim result.last == curves.last()

  last = curves.last() else return Bed.new()
  var bed = bed_after(settings, curves[..curves.size - 1])
  bed.learn(settings, last)
  bed
}

// The bits of all their entries.
pub spec fn bits_for(settings: Settings, curves: [Curve]) -> [Int] {
  require is_chain(settings, curves)
  claim result.size >= curves.size

  last = curves.last() else return []
  earlier = curves[..curves.size - 1]
  bits_for(settings, earlier) + entries.bits_for(settings, bed_after(settings, earlier), last)
}

pub proof fn can_store_each(settings: Settings, curves: [Curve], at: Int) {
  require 0 <= at < curves.size, is_chain(settings, curves)
  decreases curves.size
  claim bed_after(settings, curves[..at]).can_store(settings, curves[at])

  if at < curves.size - 1 { can_store_each(settings, curves[..curves.size - 1], at) }
}

// What a reader of the entries finds when it has read `count` of them.
pub proof fn has_next_entry(bytes: [u8], at: Int, settings: Settings, curves: [Curve], count: Int) {
  spec done = curves[..count]
  spec bed = bed_after(settings, done)

  require 0 <= count < curves.size, is_chain(settings, curves)
  require has_bits(bytes, at, bits_for(settings, curves))
  decreases curves.size

  claim is_chain(settings, done) and bed.can_store(settings, curves[count])
  claim has_bits(
    bytes,
    at + bits_for(settings, done).size,
    entries.bits_for(settings, bed, curves[count]),
  )

  if count < curves.size - 1 {
    has_next_entry(bytes, at, settings, curves[..curves.size - 1], count)
  }
}
