// Lists a log's soakings. One may take several curves, which all name the same foot.

import ./curve { Reading }
import ./curves { Cursor, Curves }
import ./half_lives { HalfLives }

// One time that the bed got water, however slowly that reached the probe.
pub data Soaking {
  // The reading before the climb, and the climb's last. Their times are exact, and their moistures
  // are within the tolerance.
  foot: Reading,
  top: Reading,

  // How the bed dried from the top until the next soaking's foot.
  half_lives: HalfLives,
}

// It's none once they've all been listed.
pub type Soakings { next: Next? }

// The next soaking's first curve, and a curve from which its foot can be reached.
type Next { first: Cursor, behind: Cursor }
  claim @first.follows(@behind) and @first.curve.foot is some(foot) and @behind.curve.start <= foot

internal fn Soakings.new(curves: Curves) -> Soakings {
  proved require curves.count == 0

  behind = Cursor.first(curves) else return Soakings { next: none }
  Soakings { next: behind.next_soaking().map(first => Next { first, behind }) }
}

pub Soakings is Iterator {
  fn next(edit self) -> Soaking? {
    claim never panics
    claim never allocates
    claim terminates

    Next { first, behind } = try @next
    foot = first.curve.foot else never
    var top = first, later = first.next_soaking()
    while later is some(cursor) and cursor.curve.foot == foot {
      invariant top.follows(first)
        and top.curve.foot == foot
        and identical(later, top.next_soaking())
      decreases top.later.remaining().size

      (top, later) = (cursor, cursor.next_soaking())
    }

    @next = later.map(cursor => Next { first: cursor, behind: top })
    settings = top.settings()

    // Only forged bytes can put a foot among missing readings, and then the reading before stands
    // in.
    before = behind.moved_to(foot).curve
    Soaking {
      foot: before.reading_at(settings, min(foot, before.end)),
      top: top.curve.reading_at(settings, top.curve.top),
      half_lives: half_lives.after_soaking(top, later),
    }
  }
}
