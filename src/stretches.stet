// Finds where a curve is steep. It follows the curve itself, and not the caller's volumes, which
// may be too far apart to show a jump.

import ./curve { Curve }
import ./ticks { Tick }

// A part of the curve that's steep throughout, including both of its ends.
pub data Stretch { start_ml: F64, end_ml: F64, low_ph: F64, high_ph: F64 }

pub fn Stretch.has_volume(self, volume_ml: F64) -> Bool { @start_ml <= volume_ml <= @end_ml }

// A curve bends over tenths of a pH unit. So a stretch or a gap can only hide between two steps if
// its slope barely differs from the caller's limit.
const scan_step = ticks.per_ph / 1000

// Returns the stretches where the pH rises by at least `steep_slope` for each mL, in order.
pub fn find(curve: Curve, steep_slope: F64) -> List<Stretch> {
  first = curve.tick_at(0.0)
  last = curve.tick_at(F64.max_value())
  runs(first, last, tick => curve.slope_at(tick) >= steep_slope).map(((low, high)) => Stretch {
    // The first tick is a hair below the sample's own pH, so its volume would be negative.
    start_ml: if low == first { 0.0 } else { curve.volume_at(low) },
    end_ml: curve.volume_at(high),
    low_ph: ticks.to_ph(low),
    high_ph: ticks.to_ph(high),
  })
}

// Returns the first and last tick of each run of two or more where `holds` is true.
fn runs(first: Tick, last: Tick, holds: pure fn(Tick) -> Bool) -> List<(Tick, Tick)> {
  var found = List<(Tick, Tick)>()
  var start: Tick? = if holds(first) { first } else { none }
  for from in first..last by scan_step {
    to = min(from + scan_step, last)
    match (start, holds(to)) {
      (none, true) => start = ticks.last_where(from, to, tick => not holds(tick)) + 1
      (some(low), false) => {
        found.push((low, ticks.last_where(from, to, holds)))
        start = none
      }
      else => {}
    }
  }

  if start is some(low) { found.push((low, last)) }
  found.filter(((low, high)) => low < high)
}
