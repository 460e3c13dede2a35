// Spaces the lines of a headline, so that no letter touches another line.
import ./faces { Reach, em }

// Each line has a strip that's `leading` deep, and stands `baseline` below the top of that.
pub data Spacing { leading: Int, baseline: Int }

// Lines that could come closer than the first of these are opened to the second.
const narrowest_gap = 20
const opened_gap = 60

// `reach` is that of the whole headline, so its lines are evenly spaced wherever they're broken.
pub fn spacing_for(reach: Reach, size: Int, is_capitals: Bool) -> Spacing {
  require size > 0

  // There's clear paper between the deepest letter of one line and the tallest of the next.
  claim (reach.depth + reach.height) * size < result.leading * em

  // Capitals have no tails, so their lines can be closer.
  tight = if is_capitals { size * 23 / 25 } else { size * 21 / 20 }
  (above, below) = (reach.height * size, reach.depth * size)
  leading = if above + below + narrowest_gap * size <= tight * em {
    tight
  } else {
    (above + below + opened_gap * size).ceil_div(em)
  }

  // Letters that would stick out of their strip are put in the middle of it.
  usual = size * 41 / 50
  sticks_out = above / em > usual or below / em > leading - usual
  Spacing {
    leading,
    baseline: if sticks_out { (leading + (above - below) / em) / 2 } else { usual },
  }
}
