// Lists a log's soakings. One may take several curves, which all name the same foot.

import ./curve { Reading }
import ./curves { Cursor, Curves }
import ./half_lives { HalfLives }

// One time that the bed got water, however slowly that reached the probe.
pub data Soaking {
  // The reading before the climb, and the climb's last. Their times are exact, and their moistures
  // are within the tolerance.
  foot: Reading,
  top: Reading,

  // How the bed dried from the top until the next soaking's foot.
  half_lives: HalfLives,
}

// It's none once they've all been listed.
pub type Soakings { next: Next? }

// The next soaking's first curve, and a curve from which its foot can be reached.
data Next { first: Cursor, behind: Cursor }

internal fn Soakings.new(curves: Curves) -> Soakings {
  behind = Cursor.first(curves) else return Soakings { next: none }
  Soakings { next: behind.next_soaking().map(first => Next { first, behind }) }
}

pub Soakings is Iterator {
  fn next(edit self) -> Soaking? {
    Next { first, behind } = try @next
    foot = first.curve.foot else never
    var top = first, later = first.next_soaking()
    while later is some(cursor) and cursor.curve.foot == foot {
      (top, later) = (cursor, cursor.next_soaking())
    }

    @next = later.map(cursor => Next { first: cursor, behind: top })
    settings = top.settings()
    Soaking {
      foot: Reading {
        time: foot,
        moisture: behind.moved_to(foot).curve.moisture_at(settings, foot),
      },
      top: Reading {
        time: top.curve.top,
        moisture: top.curve.moisture_at(settings, top.curve.top),
      },
      half_lives: half_lives.after_soaking(top, later),
    }
  }
}
