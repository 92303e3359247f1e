// Decodes a checked log's curves, one at a time.

import ./bed { Bed }
import ./chain
import ./codes { Reader }
import ./curve { Curve }
import ./entries
import ./layout
import ./settings { Settings }

pub type Curves {
  pub readonly settings: Settings,
  reader: Reader,
  pub readonly bed: Bed = Bed.new(),
  is_done: Bool = false,

  // The log's curves, and how many of them have been returned.
  pub readonly all: ProofOnly<List<Curve>>,
  pub readonly count: ProofOnly<Int> = proof_only(0),
}
  claim 0 <= @count <= @all.size and chain.is_chain(@settings, @all[..@count])
  claim layout.has_all_entries(@reader.bytes, @settings, @all)
  claim @bed == chain.bed_after(@settings, @all[..@count])
  claim if @is_done {
    @count == @all.size
  } else {
    @reader.position == layout.end_of(@settings, @all[..@count])
  }

pub fn Curves.new(settings: Settings, body: [u8], all: ProofOnly<List<Curve>>) -> Curves {
  proved require layout.has_all_entries(body, settings, all)

  Curves { settings, reader: Reader.new(body, layout.entries_start), all }
}

pub spec fn Curves.remaining(self) -> [Curve] { @all[@count..] }

// Whether no curve that's left starts before this time.
pub spec fn Curves.has_passed(self, time: Int) -> Bool { time <= @bed.due(@settings) }

pub Curves is Iterator {
  fn next(edit self) -> Curve? {
    claim @settings == old @settings and @all == old @all
    claim result == (old self).remaining().first()
      and @count == old @count + Int(result is not none)
    claim if result is some(curve) { (old @bed).can_store(@settings, curve) }

    if @is_done { return none }
    proof if @count < @all.size {
      chain.has_next_entry(@reader.bytes, layout.entries_start, @settings, @all, @count)
    }

    next = entries.read(edit @reader, @settings, @bed) catch _ { never }
    if next is some(curve) {
      @bed.learn(@settings, curve)
      @count = proof_only(@count + 1)
    } else {
      @is_done = true
    }

    next
  }
}
