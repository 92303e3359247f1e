// Lists a log's soakings. One may take several curves, which all name the same foot.

import ./curve { Curve, Reading }
import ./curves { Cursor, Curves }
import ./half_lives { HalfLives }
import ./settings { Settings }
import ./soaking_spec { Soak }
import ./stored
import ./stretch { Stretch }

// One time that the bed got water, however slowly that reached the probe.
pub data Soaking {
  // The reading before the climb, and the climb's last. Their times are exact, and their moistures
  // are within the tolerance.
  foot: Reading,
  top: Reading,

  // How the bed dried from the top until the next soaking's foot.
  half_lives: HalfLives,
}

pub type Soakings {
  // It's none once they've all been listed.
  next: Next?,

  // The log, and how many of its soakings have been returned.
  pub readonly settings: ProofOnly<Settings>,
  pub readonly all: ProofOnly<List<Curve>>,
  pub readonly listed: ProofOnly<Int> = proof_only(0),
}
  claim 0 <= @listed
    and if @next is some(next) {
      next.first.later.settings == @settings
        and next.first.later.all == @all
        and next.first.soaks().size == @listed + 1
    } else {
      soaking_spec.of_curves(@all).size == @listed
    }

// The next soaking's first curve, and a curve from which its foot can be reached.
type Next { first: Cursor, behind: Cursor }
  claim @first.follows(@behind)
    and @first.curve.foot is some(foot)
    and @behind.curve.start <= foot
    and @first.settings().is_due(foot)

internal spec fn Soakings.hardly_fall(self) -> Bool { stored.hardly_fall(@settings, @all) }

internal fn Soakings.new(curves: Curves) -> Soakings {
  proved require curves.count == 0
  claim result.settings == curves.settings and result.all == curves.all and result.listed == 0

  var next: Next? = none
  if Cursor.first(curves) is some(behind) {
    if behind.next_soaking() is some(first) { next = Next { first, behind } }
  }

  Soakings { next, settings: proof_only(curves.settings), all: curves.all }
}

// Whether its foot and top are among these readings, at the soak's times.
pub spec fn Soaking.is_at(self, readings: [Reading], soak: Soak) -> Bool {
  readings.has(@foot)
    and readings.has(@top)
    and @top.time == soak.top
    and every reading in readings { reading.time != soak.foot or @foot.time == soak.foot }
}

pub Soakings is Iterator {
  fn next(edit self) -> Soaking? {
    spec expected = soaking_spec.of_curves(old @all)
    spec number = old @listed
    claim @settings == old @settings and @all == old @all
    claim @listed == number + Int(result is not none)
    claim if result is none { number == expected.size }
    claim if result is some(soaking) {
      number < expected.size
        and soaking.is_at(stored.readings_of(@settings, @all), expected[number])
    }

    claim if result is some(soaking) and @hardly_fall() { soaking.half_lives == half_lives.unknown }
    claim if result is some(soaking) { soaking.half_lives.suits(@settings) }

    claim never panics
    claim never allocates
    claim terminates

    Next { first, behind } = try @next
    foot = first.curve.foot else never
    var top = first, later = first.next_soaking()
    while later is some(cursor) and cursor.curve.foot == foot {
      invariant top.follows(first)
        and top.curve.foot == foot
        and identical(later, top.next_soaking())
      invariant top.soaks().size == number + 1
      decreases top.later.remaining().size

      (top, later) = (cursor, cursor.next_soaking())
    }

    prove top.soaks()[number] == Soak { foot, top: top.curve.top }
    proof if later is some(cursor) {
      soaking_spec.later_curves_keep(@all, cursor.later.count, number)
    }

    prove number < expected.size and expected[number] == Soak { foot, top: top.curve.top }
    proof stored.is_in_order(@settings, @all)
    soaking = Soaking {
      // Only forged bytes can put a foot among missing readings.
      foot: behind.reading_by(foot),
      top: top.reading_by(top.curve.top),
      half_lives: half_lives.of_stretch(Stretch.after_top(top, later)),
    }

    @next = later.map(cursor => Next { first: cursor, behind: top })
    @listed = proof_only(@listed + 1)
    soaking
  }
}
